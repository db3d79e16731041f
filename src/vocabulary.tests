fn taught(arguments: Str) -> List<Word> {
  taught_by(entry.parse(arguments.words().list()) else panic("it's an entry"))
}

test "a taught word is just like one of his own of that kind" {
  (arguments, own) = each(
    ("noun kitten", "kitten kittens"),
    ("noun box home", "box boxes"),
    ("noun lily", "lily lilies"),
    ("noun mouse/mice hunt", "mouse mice"),
    ("mass milk hunger", "milk"),
    ("adjective old", "old"),
    ("verb sit", "sit sits"),
    ("verb go", "go goes"),
    ("transitive chase hunt", "chase chases"),
    ("transitive have/has", "have has"),
    ("adverb softly", "softly"),
    ("cry alas", "alas"),
  )

  expect taught(arguments).map(word => Word { ..word, is_theme_given: false })
    == lexicon.words.filter(word => own.words().has(word.spelling))
}

test "a word begins with the sound of its first letter, unless I give its article" {
  kind = each("noun", "adjective")
  expect taught("{kind} {each("urchin", "an hour")}")[0].sound() == :vowel
  expect taught("{kind} {each("hour", "a unicorn")}")[0].sound() == :consonant
}

test "in \"noun an love\", the word is \"love\"" {
  expect taught("noun an love")[0].spelling == "love"
}

fn themes_of(arguments: Str) -> Text {
  taught(arguments).map(word => word.theme?.name else "none").join(" ")
}

test "a word with no theme takes his, if he has it as the same kind" {
  expect themes_of("mass tuna") == "hunger"
  expect themes_of("transitive lap") == "hunger hunger"
  expect themes_of("noun lap") == "love love"
  expect themes_of(each("noun mouse", "noun an mouse/meece")) == "hunt hunt"
  expect themes_of("adjective indoor") == "home"

  expect themes_of(each("name tuna", "adjective fast", "mass catnip")) == "none"
  expect themes_of(each("noun tuna", "verb lap", "noun mice", "noun mousie/mice")) == "none none"
}

test "a theme that I give wins over his" {
  expect themes_of("mass tuna love") == "love"
  expect themes_of("noun mouse/mice home") == "home home"
}

const listing: [u8] = embed "lexicon.txt"

// Reads lexicon.txt as its author would, and returns each theme by its kind and its word.
fn filed_themes() -> Map<Text, Theme> {
  var filed = Map<Text, Theme>(), heading: Theme? = none
  for line in listing.utf8_lossy().lines() {
    if line.starts_with("[") { heading = Theme.from_name(line[1..line.size - 1]) }
    theme = heading else continue
    (label, some(listed)) = line.cut(':') else continue
    kind = label.replace("intransitive", "verb").replace("attributive", "adjective")
    for word in listed.words() { filed["{kind} {word.cut('/').0}"] = theme }
  }

  filed
}

const his_themes: Map<Text, Theme> = filed_themes()

test "each of his words that has a theme lends it to that kind, and to no other" {
  kind = each(Kind.all)
  for word in Set.of(lexicon.words.map(own => own.spelling)) {
    if word.size < 2 { continue }
    arguments = "{kind.name} {word}"
    expect taught(arguments).all(form => form.theme == his_themes.get(arguments))
  }
}

test "any entry gives him its word, with its theme or else his" (entry: Entry) {
  words = taught_by(entry)
  theme = entry.theme else his_themes.get("{entry.kind.name} {entry.word}")
  expect words[0].spelling == entry.word and words.all(word => word.theme == theme)
}
