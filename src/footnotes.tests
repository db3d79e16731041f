import ./mashing { mash }
import ./search

fn notes_on(line: Str) -> List<Footnote> { annotate(search.nearest(line.char_list())) }

test "each word's footnote quotes its stretch of the line, and defends it" {
  notes = notes_on("=THE cst sleepsss.")
  expect notes.map(note => "{note.word}|{note.source}")
    == ["the|=THE ", "cat|cst ", "sleeps|sleepsss."]
  expect notes[0].defense.starts_with("I reject ‹=›, ")
  expect notes[0].defense.ends_with("I have lowered the poet's voice.")
  expect notes[1].defense.starts_with("For ‹s› read a, ")
  expect notes[2].defense.starts_with("I omit ‹ss›, a held key: ")
}

test "the footnotes rebuild the line, and defend every correction" (seed: u64) {
  line = mash(seed, 30)
  found = search.nearest(line.char_list())
  notes = annotate(found)
  expect notes.map(note => note.source).join("") == line
  expect notes.map(note => note.word).join(" ") == found.wording()

  defenses = notes.map(note => note.defense).join(" ")
  var rest: Str = defenses
  for mark in found.marks() {
    :corrected(letter) = mark.fate else continue
    rest = rest.cut_text("For ‹{mark.typed}› read {letter}, ").1 else panic("it isn't defended")
  }
}

test "a correction isn't passed off as nearer than it is" {
  (typed, plea) = each(('s', Plea.neighbor), ('d', :reach), ('f', :conjecture), ('é', :foreign))
  var editor = Advocate { mood: each(0..3) }
  defense = editor.defend([Mark { typed, fate: :corrected('a') }])
  expect arguments(plea).lines().any(argument => defense == "For ‹{typed}› read a, {argument}")
}

test "a defense quotes a character that can't be seen by its number" {
  expect notes_on("mi\u{200b}lk")[0].defense.starts_with("I reject ‹⟨U+200B⟩›, ")
}

test "a heading has the style that its page was published in" {
  held = "j".repeat(10)
  note = Footnote { word: "", source: "{held}\u{200b}\u{a0}", defense: "I reject ‹⟨U+200B⟩›." }
  expect Footnote { ..note, counts_runs: true }.heading() == "‹j×10⟨U+200B⟩⟨U+00A0⟩›"
  expect note.heading() == "‹{held}⟨U+200B⟩⟨U+00A0⟩›"
  expect Footnote { ..note, defense: "I reject ‹\u{200b}›." }.heading()
    == "‹{held}\u{200b}⟨U+00A0⟩›"
}
