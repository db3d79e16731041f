fn read(arguments: Str) -> Entry? { parse(arguments.words().list()) }

test "an entry is printed as it was given, in small letters, one space apart" {
  expect read(" NOUN  An\tHour/HOURS Night ")?.text() == "noun an hour/hours night"

  arguments = each(
    "name miso",
    "name an",
    "name an love",
    "noun a cat",
    "noun an",
    "noun goose/geese",
    "noun {"x".repeat(20)}/{"y".repeat(20)}",
    "mass love love",
    "adjective an honest",
    "verb do/does",
    "transitive boop hunt",
    "adverb up",
    "cry mrrp hunger",
  )

  expect read(arguments)?.text() == arguments
}

test "arguments that break the form of /teach aren't an entry" {
  arguments = each(
    "",
    "name",
    "miso",
    "intransitive zoom",
    "attributive utter",
    "name m",
    "noun a",
    "name {"x".repeat(21)}",
    "name mis0",
    "name zoë",
    "name miso cats",
    "name miso none",
    "name miso love love",
    "noun a unicorn love love",
    "noun a a unicorn",
    "noun the unicorn",
    "noun goose/",
    "noun /geese",
    "noun goose/g",
    "noun goose/{"x".repeat(21)}",
    "noun goose/geese/geeses",
  )

  expect read(arguments) is none
}

test "only a noun or an adjective takes an article, and only a noun or a verb takes a slash" {
  article = each("a", "an")
  kinds = Kind.all.map(kind => kind.name)
  expect kinds.filter(kind => read("{kind} {article} umm") is not none) == ["noun", "adjective"]
  expect kinds.filter(kind => read("{kind} umm/umms") is not none) == ["noun", "verb", "transitive"]
}

test "any entry reads back as it's printed" (entry: Entry) {
  expect read(entry.text())?.text() == entry.text()
}
