fn read(arguments: Str) -> Entry? { parse(arguments.words().list()) }

fn taught(arguments: Str) -> List<Word> { (read(arguments) else panic("it's an entry")).words() }

test "an entry is printed as it was given, in small letters, one space apart" {
  expect read(" NOUN  An\tHour/HOURS Night ")?.text() == "noun an hour/hours night"

  arguments = each(
    "name miso",
    "name an",
    "name an love",
    "noun a cat",
    "noun an",
    "noun goose/geese",
    "noun {"x".repeat(20)}/{"y".repeat(20)}",
    "mass love love",
    "adjective an honest",
    "verb do/does",
    "transitive boop hunt",
    "adverb up",
    "cry mrrp hunger",
  )

  expect read(arguments)?.text() == arguments
}

test "arguments that break the form of /teach aren't an entry" {
  arguments = each(
    "",
    "name",
    "miso",
    "intransitive zoom",
    "attributive utter",
    "name m",
    "noun a",
    "name {"x".repeat(21)}",
    "name mis0",
    "name zoë",
    "name miso cats",
    "name miso none",
    "name miso love love",
    "noun a unicorn love love",
    "noun a a unicorn",
    "noun the unicorn",
    "noun goose/",
    "noun /geese",
    "noun goose/g",
    "noun goose/{"x".repeat(21)}",
    "noun goose/geese/geeses",
  )

  expect read(arguments) is none
}

test "only a noun or an adjective takes an article, and only a noun or a verb takes a slash" {
  article = each("a", "an")
  kinds = Kind.all.map(kind => kind.name)
  expect kinds.filter(kind => read("{kind} {article} umm") is not none) == ["noun", "adjective"]
  expect kinds.filter(kind => read("{kind} umm/umms") is not none) == ["noun", "verb", "transitive"]
}

test "a taught word is just like one of his own of that kind" {
  (arguments, own) = each(
    ("noun kitten", "kitten kittens"),
    ("noun box home", "box boxes"),
    ("noun lily", "lily lilies"),
    ("noun mouse/mice hunt", "mouse mice"),
    ("mass milk hunger", "milk"),
    ("adjective old", "old"),
    ("verb sit", "sit sits"),
    ("verb go", "go goes"),
    ("transitive chase hunt", "chase chases"),
    ("transitive have/has", "have has"),
    ("adverb softly", "softly"),
    ("cry alas", "alas"),
  )

  expect taught(arguments).map(word => Word { ..word, is_theme_given: false })
    == lexicon.words.filter(word => own.words().has(word.spelling))
}

test "a word begins with the sound of its first letter, unless I give its article" {
  kind = each("noun", "adjective")
  expect taught("{kind} {each("urchin", "an hour")}")[0].sound() == :vowel
  expect taught("{kind} {each("hour", "a unicorn")}")[0].sound() == :consonant
}

test "in \"noun an love\", the word is \"love\"" {
  expect taught("noun an love")[0].spelling == "love"
}

fn themes_of(arguments: Str) -> Text {
  taught(arguments).map(word => word.theme?.name else "none").join(" ")
}

test "a word with no theme takes his, if he has it as the same kind" {
  expect themes_of("mass tuna") == "hunger"
  expect themes_of("transitive lap") == "hunger hunger"
  expect themes_of("noun lap") == "love love"
  expect themes_of(each("noun mouse", "noun an mouse/meece")) == "hunt hunt"
  expect themes_of("adjective indoor") == "home"

  expect themes_of(each("name tuna", "adjective fast", "mass catnip")) == "none"
  expect themes_of(each("noun tuna", "verb lap", "noun mice", "noun mousie/mice")) == "none none"
}

test "a theme that I give wins over his" {
  expect themes_of("mass tuna love") == "love"
  expect themes_of("noun mouse/mice home") == "home home"
}

const vocabulary: [u8] = embed "lexicon.txt"

// Reads the vocabulary as its author would, and returns each theme by its kind and its word.
fn filed_themes() -> Map<Text, Theme> {
  var filed = Map<Text, Theme>(), heading: Theme? = none
  for line in vocabulary.utf8_lossy().lines() {
    if line.starts_with("[") { heading = Theme.from_name(line[1..line.size - 1]) }
    theme = heading else continue
    (label, some(listed)) = line.cut(':') else continue
    kind = label.replace("intransitive", "verb").replace("attributive", "adjective")
    for word in listed.words() { filed["{kind} {word.cut('/').0}"] = theme }
  }

  filed
}

const his_themes: Map<Text, Theme> = filed_themes()

test "each of his words that has a theme lends it to that kind, and to no other" {
  kind = each(Kind.all)
  for word in Set.of(lexicon.words.map(own => own.spelling)) {
    if word.size < 2 { continue }
    arguments = "{kind.name} {word}"
    expect taught(arguments).all(form => form.theme == his_themes.get(arguments))
  }
}

test "any entry gives him its word, with its theme or else his" (entry: Entry) {
  words = entry.words()
  theme = entry.theme else his_themes.get("{entry.kind.name} {entry.word}")
  expect words[0].spelling == entry.word and words.all(word => word.theme == theme)
  expect read(entry.text())?.text() == entry.text()
}
