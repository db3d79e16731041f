import ./lexicon

table part_of(word: Str) -> Part {
  "cat" or "owl"   => :noun(:singular)
  "cats" or "owls" => :noun(:plural)
  "milk"           => :noun(:mass)
  "miso" or "ada"  => :name
  "sad" or "old"   => :adjective
  "the"            => :determiner(:the)
  "a"              => :determiner(:a)
  "an"             => :determiner(:an)
  "these"          => :determiner(:these)
  "i"              => :subject(:i)
  "me"             => :object
  "sleep"          => :verb(:intransitive, :sleep)
  "sleeps"         => :verb(:intransitive, :sleeps)
  "saw"            => :verb(:transitive, :slept)
  "am"             => :verb(:linking, :am)
  "are"            => :verb(:linking, :are)
  "be"             => :verb(:linking, :be)
  "may"            => :modal
  "softly"         => :adverb
  "on"             => :preposition
  "and"            => :conjunction
  "o"              => :cry
  else             => :stop
}

fn accepts(poem: Str) -> Bool {
  var state = State.start
  for word in poem.words() {
    sound: Sound = if "aeiou".has(word[0]) { :vowel } else { :consonant }
    state = state.after(part_of(word), sound) else return false
  }

  state.is_final()
}

test "English is accepted" {
  expect accepts(
    each(
      "o",
      "o , sad milk !",
      "the cat sleeps",
      "an old sad cat saw a sad owl",
      "cats sleep softly on me ; and i am sad .",
      "these owls may be old milk sleeps",
    )
  )
}

test "what isn't English is refused" {
  expect not accepts(
    each(
      "",
      "cat sleeps",
      "the cats sleeps",
      "a owl",
      "an sad owl",
      "a old cat",
      "a milk",
      "these cat",
      "i are sad",
      "i be sad",
      "i may may sleep",
      "me sleep",
      "cats saw i",
      "cats saw",
      "cats sleep and",
      "cats sleep milk",
      "cats owls",
      "cats sleep . .",
    )
  )
}

test "a name stands where \"the cat\" could, with no determiner or adjective" {
  name = each("miso", "ada")
  for poem in [
    "_",
    "o , _ !",
    "_ sleeps",
    "_ may be sad",
    "i saw _",
    "i sleep on _ and _ saw _",
    "i am sad _ sleeps",
  ] {
    expect accepts(poem.replace("_", name))
  }

  for poem in [
    "the _", "a _", "an _", "sad _", "_ sleep", "_ _", "_ cat", "i am _", "i saw old _",
  ] {
    expect not accepts(poem.replace("_", name))
  }
}

// Says whether the editor's own vocabulary allows this poem, taking each word in any of its senses.
fn could_write(poem: Str) -> Bool {
  var reached: List<State> = [:start]
  for spelling in poem.words() {
    senses = lexicon.words.filter(word => word.spelling == spelling)
    expect not senses.is_empty()
    reached =
      reached.flat_map(state => senses.filter_map(word => state.after(word.part, word.sound())))
  }

  reached.any(state => state.is_final())
}

fn allowed(opening: Str, endings: [Str]) -> Text {
  endings.filter(ending => could_write("{opening} {ending}")).join(", ")
}

test "each subject takes just the verbs that agree with it" {
  verbs = ["sit", "sits", "sat", "am sad", "is sad", "are sad", "was sad", "were sad", "be sad"]
  expect allowed("i", verbs) == "sit, sat, am sad, was sad"
  expect allowed(each("she", "the cat", "the milk"), verbs) == "sits, sat, is sad, was sad"
  expect allowed(each("we", "you", "mice"), verbs) == "sit, sat, are sad, were sad"
  expect allowed(each("i may", "she may", "mice may"), verbs) == "sit, be sad"
}

test "each determiner takes just the nouns that agree with it" {
  nouns = ["cat", "owl", "cats", "oxen", "milk", "ink"]
  expect allowed("", nouns) == "cats, oxen, milk, ink"
  expect allowed("the", nouns) == "cat, owl, cats, oxen, milk, ink"
  expect allowed("a", nouns) == "cat"
  expect allowed("an", nouns) == "owl"
  expect allowed(each("each", "a sad", "an old"), nouns) == "cat, owl"
  expect allowed("these", nouns) == "cats, oxen"
}

// A word can be filed under a kind that it doesn't wholly fit, so the next two tests try them all.
fn words_that_fit(before: Str, after: Str) -> List<Text> {
  lexicon.words.map(word => word.spelling).filter(word => could_write("{before} {word} {after}"))
}

test "each auxiliary takes just the verbs that it does in English" {
  verbs = ["sit", "hug me", "be sad", "sits", "sat", "am sad", "is sad", "may sit", "did sit"]
  modals: List<Text> = ["may", "can", "will", "shall", "must", "might", "could", "would", "cannot"]
  subject = each("i", "she", "the cats", "i sit and milk")
  expect allowed("{subject} did", verbs) == "sit, hug me"
  for modal in modals {
    expect allowed("{subject} {modal}", verbs) == "sit, hug me, be sad"
  }

  // No other word comes between a subject and "be".
  expect words_that_fit(subject, "be sad") == modals
}

test "every adjective stands before a noun, and all but two can follow a verb on their own" {
  adjectives = words_that_fit("each", "old cat")
  expect adjectives.size > 150
  for word in adjectives {
    expect could_write("each {word} cat") and could_write("i hug each old {word} cat")
  }

  opening = each("i am", "it is", "it seems", "it grows", "we are", "it was", "we were", "i may be")
  expect adjectives.filter(word => not could_write("{opening} {word}")) == ["mere", "indoor"]
}
