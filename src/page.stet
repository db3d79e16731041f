// A poem as it's published. It holds finished text, so it doesn't depend on today's vocabulary.
import unicode/wrapping
import ./footnotes { Footnote }
import ./lexicon { Theme }
import ./marks { Mark }
import ./reading { Reading }
import ./verse

pub data Tally { kept: Size, corrected: Size, discarded: Size, cost: Int }

spec fn Tally.is_of(self, marked: [Mark]) -> Bool {
  @kept == marked.count(mark => mark.fate is :kept)
    and @corrected == marked.count(mark => mark.fate is :corrected(_))
    and @discarded == marked.count(mark => mark.fate is :discarded(_))
}

pub spec fn Tally.total(self) -> Int { @kept + @corrected + @discarded }

// A word of the poem that belongs to a theme.
pub data Motif { word: Text, theme: Theme }

// How the line was typed.
pub table Manner | title: Str {
  declamatory    | "Declamatory"
  classical      | "Classical"
  mathematical   | "Mathematical"
  sustained      | "Sustained"
  broad          | "Broad-Pawed"
  experimental   | "Experimental"
}

pub data Page {
  title: Text,
  verse: List<Text>,
  footnotes: List<Footnote>,
  confession: Text?,
  tally: Tally,
  motifs: List<Motif>,
  manner: Manner,
}

// The verse, the footnotes and the tally all describe this reading, and its liberties.
pub spec fn Page.presents(self, reading: Reading) -> Bool {
  verse.spells(@verse, reading)
    and footnotes.account_for(@footnotes, reading.all_marks())
    and @tally.is_of(reading.all_marks())
    and @tally.cost == reading.liberties()
}

pub fn Page.new(reading: Reading, confession: Text?) -> Page {
  proved require reading.is_earned()
  claim result.presents(reading) and result.confession == confession
  claim result.original().char_list() == reading.typed()

  // The tally adds up to the length of the line.
  claim result.tally.total() == reading.typed().size

  marked = reading.marks()
  proof each_has_one_fate(marked)
  prove marked.map(mark => mark.typed) == reading.typed()
  Page {
    title: verse.title(reading),
    verse: verse.lines(reading),
    footnotes: footnotes.annotate(reading),
    confession,
    tally: Tally {
      kept: marked.count(mark => mark.fate is :kept),
      corrected: marked.count(mark => mark.fate is :corrected(_)),
      discarded: marked.count(mark => mark.fate is :discarded(_)),
      cost: reading.cost(),
    },
    motifs: reading.words()
      .filter_map(word => word.theme.map(theme => Motif { word: word.in_print(), theme })),
    manner: manner_of(marked),
  }
}

proof fn each_has_one_fate(marked: [Mark]) {
  claim marked.size
    == marked.count(mark => mark.fate is :kept)
      + marked.count(mark => mark.fate is :corrected(_))
      + marked.count(mark => mark.fate is :discarded(_))
}

fn manner_of(marked: [Mark]) -> Manner {
  if marked.count(mark => mark.typed is 'A'..='Z') > marked.size / 2 { return :declamatory }
  if marked.count(mark => mark.fate is :kept) > marked.size * 3 / 4 { return :classical }
  if marked.count(mark => mark.typed.is_digit()) > marked.size / 4 { return :mathematical }
  if marked.count(mark => mark.fate is :discarded(:held)) > marked.size / 3 { return :sustained }
  if marked.count(mark => mark.fate is :discarded(:paw)) > marked.size / 5 { return :broad }
  :experimental
}

pub fn Page.treats(self, theme: Theme) -> Bool { @motifs.any(motif => motif.theme == theme) }

pub fn Page.has_manuscript(self) -> Bool { @footnotes.any(note => not note.source.is_empty()) }

// The footnotes are the only record of what was typed.
pub fn Page.original(self) -> Text {
  Text.from_chars(@footnotes.flat_map(note => note.source.char_list()))
}

pub fn Page.lines(self, number: Int) -> List<Text> {
  // The verse comes after the title and a blank row, and the tally comes last.
  claim result.size > @verse.size + 2
  claim every at, line in @verse { result[at + 2] == "    " + line }
  claim result.last() == @tally.sentence()

  var lines: List<Text> = ["No. {number}. {@title}", ""]
  for line in @verse { lines.push("    {line}") }

  lines.push("")
  for at, note in @footnotes {
    // This line is never wrapped, since that would lose the quotation's spaces.
    lines.push("{"{at + 1}".pad_start(2)}. {note.word}] {note.heading()}")
    lines += paragraph(note.defense, indent: "    ")
  }

  if @confession is some(text) {
    lines.push("")
    lines += paragraph(text)
  }

  lines.push("")
  lines.push(@tally.sentence())
  lines
}

fn Tally.sentence(self) -> Text {
  claim result.starts_with(decimal_with_commas(@total()) + " character")
  claim result.ends_with(
    ": {@kept} kept, {@corrected} corrected, {@discarded} discarded. Liberties taken: {@cost}."
  )

  typed = (@kept + @corrected + @discarded).with_noun("character", "characters")
  "{typed}: {@kept} kept, {@corrected} corrected, {@discarded} discarded. Liberties taken: {@cost}."
}

const columns = 78

// Stands for a quoted space while a paragraph is wrapped. A typed one is quoted by its number.
const quoted_space = "\u{1}"

// Wraps at spaces, but not at those in a quotation, which has to be printed exactly.
pub fn paragraph(text: Str, indent: Str = "") -> List<Text> {
  var bound = "", is_quoted = false
  for symbol in text.chars {
    if symbol is '‹' | '›' { is_quoted = symbol == '‹' }
    if is_quoted and symbol == ' ' { bound.add(quoted_space) } else { bound.push_char(symbol) }
  }

  rows = wrapping.at_spaces(bound, F64(columns - indent.size), word => F64(word.char_count()))
  rows.map(row => indent + row.replace(quoted_space, " "))
}
