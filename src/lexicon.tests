test "nouns and verbs get their forms in -s" {
  expect parse("noun: cat box fly day mouse/mice\nintransitive: go")
      .map(word => word.spelling)
      .join(" ")
    == "cat cats box boxes fly flies day days mouse mice go goes"
}

test "a heading gives its theme to the words below it" {
  expect parse("[hunger]\nmass: milk\n[none]\ncry: o") == [
    Word { spelling: "milk", part: :noun(:mass), theme: :hunger },
    Word { spelling: "o", part: :cry, theme: none },
  ]
}

test "every word is in small letters, and is listed once for each part of speech" {
  var seen = Set<Text>()
  for word in words {
    expect word.spelling.size > 0 and word.spelling.bytes.all(letter => letter is 'a'..='z')
    entry = "{word.spelling} {word.part}"
    expect not seen.has(entry)
    seen.add(entry)
  }
}

test "every theme has plenty of words" {
  theme = each(Theme.all)
  expect words.count(word => word.theme == theme) >= 60
}

// With these endings, spelling alone doesn't settle the form in -s. Compare "lochs" with "finches",
// "roofs" with "leaves" and "coos" with "goes". Look a new one up before you add it here.
const doubtful_endings: List<Text> = [
  "chs", "ches", "fs", "fes", "lves", "aves", "os", "oes", "zes", "uses", "ums", "mans",
]

const proofread = """
  aches buzzes catches chums coos craves dozes elves finches foes goes graves gulfs houses hums
  lazes leaves lochs mums munches plums reefs roofs seizes selves shelves shoes toes uses watches
  waves woos
  """

test "every form in -s that a rule could get wrong has been proofread" {
  known = proofread.words().list()
  doubtful = words
    .filter(word => word.part is :noun(:plural) | :verb(_, :sleeps))
    .map(word => word.spelling)
    .filter(spelling => doubtful_endings.any(ending => spelling.ends_with(ending)))
  expect doubtful.filter(spelling => not known.has(spelling)) == []
}
