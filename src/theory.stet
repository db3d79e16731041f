// How the editor's theories bend a reading, and how far they may.
import ./career
import ./lexicon { Theme, Word }
import ./page { Page }
import ./reading { Reading }
import ./search

// A theory breeds its own evidence, so the first period would last forever if he didn't tire of it
// after this many poems, and rest its theme for this many periods.
const poems_until_bored = 6
const periods_of_rest = 4

// He looks for the theme of the present period, and for the favorite that he thinks will be next.
pub fn expected_themes(pages: [Page]) -> List<Theme> {
  // He has no theory until there are three poems.
  claim if pages.size < 3 { result.is_empty() }

  // A theme that has had one of the last four periods is rested, unless that's the present one and
  // it has fewer than six poems.
  claim every period in career.periods(pages).last_items(4) {
    if result.has(period.theme) {
      career.periods(pages).last() is some(present)
        and present.theme == period.theme
        and pages.size < present.start + 6
    }
  }

  // He only looks for a favorite, or for the theme of the present period.
  claim every theme in result {
    career.favorites(pages).has(theme) or career.periods(pages).last()?.theme == theme
  }

  periods = career.periods(pages)
  var themes = List<Theme>()
  if periods.last() is some(present) and pages.size < present.start + poems_until_bored {
    themes.push(present.theme)
  }

  resting = periods.last_items(periods_of_rest).map(period => period.theme)
  if career.favorites(pages).first_where(theme => not resting.has(theme)) is some(favorite) {
    themes.push(favorite)
  }

  themes
}

// For a new edition, he looks in each poem for its own period's theme and the poet's great subject.
pub fn in_hindsight(pages: [Page]) -> List<List<Theme>> {
  claim result.size == pages.size
  claim every at, themes in result {
    every theme: Theme {
      themes.has(theme)
        == (career.favorites(pages).first() == theme
          or is_in_period_of(career.periods(pages), at, theme))
    }
  }

  periods = career.periods(pages)
  favorites = career.favorites(pages)
  List.filled_by(pages.size, at => {
    var themes = copy favorites.first_items(1)
    if periods.last_where(period => period.start <= at) is some(own) {
      themes.push_unique(own.theme)
    }

    themes
  })
}

// The poem at this index falls between the start of a period on this theme and that of the next.
spec fn is_in_period_of(periods: [career.Period], at: Int, theme: Theme) -> Bool {
  any own, period in periods {
    period.theme == theme
      and period.start <= at
      and (own + 1 == periods.size or at < periods[own + 1].start)
  }
}

// This is the cost of two slips to a neighboring key.
const max_bend = 6

// The clearer the line, the less he may add to its cost.
fn allowance(nearest_cost: Int) -> Int { min(nearest_cost / 4, max_bend) }

pub data Verdict { chosen: Reading, nearest: Reading }

pub fn judge(line: [Char], themes: [Theme], taught: [Word] = []) -> Verdict {
  require line.size > 0
  claim result.chosen.typed() == line
  claim result.chosen.is_earned() and result.chosen.is_grammatical()
  claim result.chosen.keeps_to(taught)
  claim result.nearest == search.nearest(line, taught)
  claim if themes.is_empty() { result.chosen == result.nearest }

  // A theory adds at most 6 to the cost, and at most a quarter.
  claim result.chosen.cost() <= result.nearest.cost() + 6
  claim 4 * result.chosen.cost() <= 5 * result.nearest.cost()

  // He leaves the nearest reading only for one that has more words on his themes.
  claim result.chosen == result.nearest
    or words_on(result.chosen, themes) > words_on(result.nearest, themes)

  // Someone who types a faultless line is never corrected for the sake of a theory.
  claim if result.nearest.is_faultless() { result.chosen.is_faultless() }

  nearest = search.nearest(line, taught)
  if themes.is_empty() { return Verdict { chosen: nearest, nearest } }

  // A pull acts on every favored word, so it can overshoot. Then he tries a weaker one.
  limit = allowance(nearest.cost())
  var pulls: List<Int> = [limit, limit / 2, limit / 4, 0]
  pulls.dedup()
  for pull in pulls {
    bent = search.favoring(line, themes, pull, taught)
    if evidence(bent, themes).size <= evidence(nearest, themes).size { break }
    if bent.cost() <= nearest.cost() + limit { return Verdict { chosen: bent, nearest } }
  }

  Verdict { chosen: nearest, nearest }
}

// While he's looking for any theme, a name counts as being on it.
spec fn words_on(reading: Reading, themes: [Theme]) -> Int {
  reading.words().count(word => {
    (word.theme is some(theme) and themes.has(theme)) or (word.part is :name and themes.size > 0)
  })
}

// Returns the words that bear his theory out.
fn evidence(reading: Reading, themes: [Theme]) -> List<Word> {
  claim result.size == words_on(reading, themes)

  reading.words().filter(word => word.is_sought(themes))
}

// He owns up whenever a theory has changed the words.
pub fn Verdict.confession(self, themes: [Theme]) -> Text? {
  if @chosen.wording() == @nearest.wording() { return none }
  borne_out = evidence(@chosen, themes)
  var topics = List<Text>()
  for theme in themes {
    if borne_out.any(word => word.theme == theme) { topics.push(theme.topic) }
  }

  topics += Set.of(@chosen.names()).keys()
  bend = @chosen.cost() - @nearest.cost()
  price = if bend == 0 {
    "no more liberties"
  } else {
    bend.with_noun("more liberty", "more liberties")
  }

  rival = "Professor Dachshund, who merely counts keys, reads \"{@nearest.wording()}\"."
  preoccupation = topics.join(" and ")
  "{rival} He forgets the poet's preoccupation with {preoccupation}. I take {price} than he does."
}
