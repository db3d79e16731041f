// What the editor does to the collection, and what he says about it.
import ./career
import ./collection { Collection }
import ./footnotes
import ./lexicon { Theme }
import ./page { Page, paragraph }
import ./theory

fn edit_poem(manuscript: Str, themes: [Theme]) -> Page {
  // The footnotes give back exactly what was typed.
  claim result.original() == manuscript

  verdict = theory.judge(manuscript.char_list(), themes)
  poem = Page(verdict.chosen, verdict.confession(themes))
  proof utf8_back(poem.original(), manuscript)
  poem
}

pub fn publish(edit works: Collection, manuscript: Str) -> List<Text> {
  earlier = works.pages()
  poem = edit_poem(manuscript, theory.expected_themes(earlier))
  works.publish(poem)

  var lines = poem.lines(earlier.size + 1)
  if career.periods(works.pages()).get(career.periods(earlier).size) is some(period) {
    news = "I now see that No. {period.start + 1} opened {period.name()}."
    lines.push("")
    lines += paragraph("{news} Type /career for my argument.")
  }

  lines
}

// Reads every manuscript again, and issues a new edition if any poem comes out differently.
pub fn revise(edit works: Collection) -> List<Text> {
  former = works.pages()
  themes = theory.in_hindsight(former)
  var pages = copy former, changes = List<Text>()
  for at, was in former {
    now = edit_poem(was.original(), themes[at])
    if now.verse == was.verse { continue }
    changes += ["", "No. {at + 1}. {now.title}"]
    changes += paragraph("was: {was.verse.join(" / ")}", indent: "    ")
    changes += paragraph("now: {now.verse.join(" / ")}", indent: "    ")
    pages[at] = now
  }

  if changes.is_empty() { return ["I stand by every word of edition {works.edition}."] }
  works.reissue(pages)
  paragraph("Edition {works.edition}, purged of the errors of my predecessor, who was myself.")
    + changes
}

pub fn essay(works: Collection) -> List<Text> {
  var lines: List<Text> = ["The Poet's Career"]
  for point in career.argument(works.pages()) {
    lines.push("")
    lines += paragraph(point)
  }

  lines
}

pub fn contents(works: Collection) -> List<Text> {
  pages = works.pages()
  if pages.is_empty() { return ["Nothing has been published. The world waits."] }
  var lines: List<Text> = ["The Collected Works, edition {works.edition}"]
  periods = career.periods(pages)
  for at, poem in pages {
    if periods.first_where(period => period.start == at) is some(period) {
      lines += ["", "From {period.name()}"]
    } else if at == 0 {
      lines += ["", "Juvenilia"]
    }

    lines.push("{"{at + 1}".pad_start(3)}. {poem.title}")
  }

  lines
}

pub fn read(works: Collection, number: Int, wanted_edition: Int?) -> List<Text> {
  edition = wanted_edition else works.edition
  poem = works.page(number, edition) else return no_such_poem(number, edition)
  poem.lines(number)
}

pub fn original(works: Collection, number: Int) -> List<Text> {
  poem = works.page(number, works.edition) else return no_such_poem(number, works.edition)
  [footnotes.quote(poem.original())]
}

fn no_such_poem(number: Int, edition: Int) -> List<Text> {
  ["There is no No. {number} in edition {edition}."]
}
