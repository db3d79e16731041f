table part_of(word: Str) -> Part {
  "cat" or "owl"   => :noun(:singular)
  "cats" or "owls" => :noun(:plural)
  "milk"           => :noun(:mass)
  "sad" or "old"   => :adjective
  "the"            => :determiner(:the)
  "a"              => :determiner(:a)
  "an"             => :determiner(:an)
  "these"          => :determiner(:these)
  "i"              => :subject(:i)
  "me"             => :object
  "sleep"          => :verb(:intransitive, :sleep)
  "sleeps"         => :verb(:intransitive, :sleeps)
  "saw"            => :verb(:transitive, :slept)
  "am"             => :verb(:linking, :am)
  "are"            => :verb(:linking, :are)
  "be"             => :verb(:linking, :be)
  "may"            => :modal
  "softly"         => :adverb
  "on"             => :preposition
  "and"            => :conjunction
  "o"              => :cry
  else             => :stop
}

fn accepts(poem: Str) -> Bool {
  var state = State.start
  for word in poem.words() {
    sound: Sound = if "aeiou".has(word[0]) { :vowel } else { :consonant }
    state = state.after(part_of(word), sound) else return false
  }

  state.is_final()
}

test "English is accepted" {
  expect accepts(
    each(
      "o",
      "o , sad milk !",
      "the cat sleeps",
      "an old sad cat saw a sad owl",
      "cats sleep softly on me ; and i am sad .",
      "these owls may be old milk sleeps",
    )
  )
}

test "what isn't English is refused" {
  expect not accepts(
    each(
      "",
      "cat sleeps",
      "the cats sleeps",
      "a owl",
      "an sad owl",
      "a old cat",
      "a milk",
      "these cat",
      "i are sad",
      "i be sad",
      "i may may sleep",
      "me sleep",
      "cats saw i",
      "cats saw",
      "cats sleep and",
      "cats sleep milk",
      "cats owls",
      "cats sleep . .",
    )
  )
}
