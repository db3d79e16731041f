// What he says about the collection, laid out as rows to print. Nothing here changes it.
import ./career
import ./collection { Collection }
import ./notation
import ./page { Page, paragraph }

// Returns the rows that follow a new poem if it has opened a period, and otherwise no rows.
pub fn new_period(before: [Page], after: [Page]) -> List<Text> {
  period = career.periods(after).get(career.periods(before).size) else return []
  news = "I now see that No. {period.start + 1} opened {period.name()}."
  [""] + paragraph("{news} Type /career for my argument.")
}

// Announces an edition, and lists each verse that it changed.
pub fn new_edition(edition: Int, before: [Page], after: [Page]) -> List<Text> {
  var lines =
    paragraph("Edition {edition}, purged of the errors of my predecessor, who was myself.")
  for at, was in before {
    now = after[at]
    if now.verse == was.verse { continue }
    lines += ["", "No. {at + 1}. {now.title}"]
    lines += paragraph("was: {was.verse.join(" / ")}", indent: "    ")
    lines += paragraph("now: {now.verse.join(" / ")}", indent: "    ")
  }

  lines
}

pub fn taught_words(works: Collection) -> List<Text> {
  entries = works.dictionary.entries
  if entries.is_empty() { return ["You have taught me nothing."] }
  entries.map(entry => entry.text())
}

pub fn essay(works: Collection) -> List<Text> {
  var lines: List<Text> = ["The Poet's Career"]
  for point in career.argument(works.pages()) {
    lines.push("")
    lines += paragraph(point)
  }

  lines
}

pub fn contents(works: Collection) -> List<Text> {
  pages = works.pages()
  if pages.is_empty() { return ["Nothing has been published. The world waits."] }
  var lines: List<Text> = ["The Collected Works, edition {works.edition}"]
  periods = career.periods(pages)
  for at, poem in pages {
    if periods.first_where(period => period.start == at) is some(period) {
      lines += ["", "From {period.name()}"]
    } else if at == 0 {
      lines += ["", "Juvenilia"]
    }

    lines.push("{"{at + 1}".pad_start(3)}. {poem.title}")
  }

  lines
}

pub fn read(works: Collection, number: Int, wanted_edition: Int?) -> List<Text> {
  claim if works.page(number, wanted_edition else works.edition) is some(poem) {
    result == poem.lines(number)
  }

  edition = wanted_edition else works.edition
  poem = works.page(number, edition) else return no_such_poem(number, edition)
  poem.lines(number)
}

pub fn original(works: Collection, number: Int) -> List<Text> {
  poem = works.page(number, works.edition) else return no_such_poem(number, works.edition)
  [notation.quote_in_full(poem.original())]
}

fn no_such_poem(number: Int, edition: Int) -> List<Text> {
  ["There is no No. {number} in edition {edition}."]
}
