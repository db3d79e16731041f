import ./lexicon
import ./mashing { admissions, lie_on_keys, mash, unquote }
import ./search

// Reads the footnotes back from a printed page, with each defense joined up into one line.
fn printed_footnotes(lines: [Text]) -> List<Footnote> {
  var notes = List<Footnote>()
  for line in lines.split_where(line => line.is_empty())[2] {
    if line.strip_prefix("    ") is some(row) {
      notes[notes.size - 1].defense.add("{row} ")
    } else {
      word = line.cut(']').0.cut_last(' ').1 else panic("a footnote has a number")
      notes.push(Footnote { word, source: unquote(line), defense: "" })
    }
  }

  notes
}

// Each printed footnote admits to just the changes that were made in the stretch that it quotes.
fn expect_candor(line: Str) {
  found = search.nearest(line.char_list())
  marked = found.marks()
  var at = 0
  for note in printed_footnotes(Page(found, none).lines(1)) {
    stretch = marked[at..at + note.source.char_count()]
    expect admissions(note.defense) == stretch.filter(mark => mark.fate is not :kept)
    at += stretch.size
  }

  expect at == line.char_count()
}

test "the printed page owns up to every correction and discard" (seed: u64, anything: Text) {
  expect_candor(mash(seed, 30) + anything)
}

test "the printed page owns up to every repeat of a held key" (seed: u64) {
  expect_candor(lie_on_keys(seed, 5))
}

test "the printed page owns up to each kind of discard" {
  expect_candor(each("the kittten", "the kjitten", "the kit ten", "the kit=ten", "m🐈lk", "mi‹›lk"))
}

test "a quotation keeps all its spaces, wherever the row ends" {
  expect_candor(each("     cat", "the kit    ten sleeps"))

  quotation = each("‹ ›", "‹   ›", "‹v b›", "‹ ×30›")
  for before in 60..=80 {
    rows = paragraph("{"x".repeat(before)} {quotation}, and so on")
    expect rows.any(row => row.contains(quotation))
  }
}

fn page_for(line: Str) -> Page { Page(search.nearest(line.char_list()), none) }

fn closing_row(line: Str) -> Text {
  page_for(line).lines(1).last() else panic("a page isn't empty")
}

test "the tally counts each kind of discard, at its price" {
  expect closing_row("o") == "1 character: 1 kept, 0 corrected, 0 discarded. Liberties taken: 0."
  expect closing_row("=the kjit tten skeeps")
    == "21 characters: 16 kept, 1 corrected, 4 discarded. Liberties taken: 21."
}

test "the tally adds up to the line, and agrees with the printed footnotes" (seed: u64) {
  line = mash(seed, 30)
  lines = page_for(line).lines(1)
  admitted = printed_footnotes(lines).flat_map(note => admissions(note.defense))
  corrected = admitted.count(mark => mark.fate is :corrected(_))
  counts = "{30 - admitted.size} kept, {corrected} corrected, {admitted.size - corrected} discarded"
  liberties = admitted.sum(mark => mark.cost())
  expect lines.last() == "30 characters: {counts}. Liberties taken: {liberties}."
}

test "a page lists every word that has a theme" {
  expect page_for("the cat saw mice and I eat ham near mice").motifs
      .map(motif => "{motif.word}:{motif.theme.name}")
    == ["mice:hunt", "eat:hunger", "ham:hunger", "mice:hunt"]
}

test "a name has its capital on the page, and is listed only if it has a theme" {
  taught = lexicon.parse("name: miso\n[love]\nname: mummy")
  poem = Page(search.nearest("miso hugs mummy".char_list(), taught), none)
  expect poem.footnotes.map(note => note.word) == ["Miso", "hugs", "Mummy"]
  expect poem.motifs.map(motif => "{motif.word}:{motif.theme.name}") == ["hugs:love", "Mummy:love"]
}

test "a page records how its line was typed" {
  expect page_for("MILK").manner == :declamatory
  expect page_for("Milk").manner == :classical
  expect page_for("m8lk9").manner == :mathematical
  expect page_for("miiiiilk").manner == :sustained
  expect page_for("mnikjlk").manner == :broad
  expect page_for("asdfghjkl;").manner == :experimental
}

test "a paragraph fills its rows, up to 78 columns" {
  word = "x".repeat(36)
  expect paragraph("{word} {word}y z", indent: "    ") == ["    {word} {word}y", "    z"]
  expect paragraph("{word} {word}yy", indent: "    ") == ["    {word}", "    {word}yy"]
}
