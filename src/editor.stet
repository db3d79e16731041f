// What the editor does to the collection, and what he says about it.
import ./career
import ./collection { Collection }
import ./footnotes
import ./lexicon { Theme }
import ./page { Page, paragraph }
import ./theory

fn edit_poem(manuscript: Str, themes: [Theme]) -> Page {
  verdict = theory.judge(manuscript.char_list(), themes)
  Page(verdict.chosen, verdict.confession(themes))
}

pub fn publish(edit works: Collection, manuscript: Str) -> List<Text> {
  poem = edit_poem(manuscript, theory.expected_themes(works.pages))
  known_periods = career.periods(works.pages).size
  works.publish(poem)

  var lines = poem.lines(works.pages.size)
  if career.periods(works.pages).get(known_periods) is some(period) {
    lines.push("")
    lines += paragraph(
      "I now see that No. {period.start + 1} opened {period.name()}. Type /career for my argument."
    )
  }

  lines
}

pub fn essay(works: Collection) -> List<Text> {
  var lines: List<Text> = ["The Poet's Career"]
  for point in career.argument(works.pages) {
    lines.push("")
    lines += paragraph(point)
  }

  lines
}

pub fn contents(works: Collection) -> List<Text> {
  if works.pages.is_empty() { return ["Nothing has been published. The world waits."] }
  var lines: List<Text> = ["The Collected Works"]
  periods = career.periods(works.pages)
  for at, poem in works.pages {
    if periods.first_where(period => period.start == at) is some(period) {
      lines += ["", "From {period.name()}"]
    } else if at == 0 {
      lines += ["", "Juvenilia"]
    }

    lines.push("{"{at + 1}".pad_start(3)}. {poem.title}")
  }

  lines
}

pub fn read(works: Collection, number: Int) -> List<Text> {
  poem = works.page(number) else return no_such_poem(number)
  poem.lines(number)
}

pub fn original(works: Collection, number: Int) -> List<Text> {
  poem = works.page(number) else return no_such_poem(number)
  [footnotes.quote(poem.original())]
}

fn no_such_poem(number: Int) -> List<Text> { ["There is no No. {number} in the canon."] }
