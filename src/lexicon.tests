test "nouns and verbs get their forms in -s" {
  expect parse("noun: cat box fly day mouse/mice\nintransitive: go")
      .map(word => word.spelling)
      .join(" ")
    == "cat cats box boxes fly flies day days mouse mice go goes"
}

test "a heading gives its theme to the words below it" {
  expect parse("[hunger]\nmass: milk\n[none]\ncry: o") == [
    Word { spelling: "milk", part: :noun(:mass), theme: :hunger },
    Word { spelling: "o", part: :cry, theme: none },
  ]
}

test "every word is in small letters, and is listed once for each part of speech" {
  var seen = Set<Text>()
  for word in words {
    expect word.spelling.size > 0 and word.spelling.bytes.all(letter => letter is 'a'..='z')
    entry = "{word.spelling} {word.part}"
    expect not seen.has(entry)
    seen.add(entry)
  }
}

test "every theme has plenty of words" {
  theme = each(Theme.all)
  expect words.count(word => word.theme == theme) >= 60
}
