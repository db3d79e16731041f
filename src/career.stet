// The editor's account of the poet's favorite themes and periods, worked out from the pages.
import ./lexicon { Theme }
import ./page { Manner, Page }

// He sees a pattern when two poems share a theme, once he has three to look at.
const sample_size = 3
const poems_to_convince = 2

const min_period_size = 4
const max_cited_words = 4

fn poems_on(pages: [Page], theme: Theme) -> Int {
  claim result == mentions(pages, theme)

  pages.count(poem => poem.treats(theme))
}

spec fn mentions(pages: [Page], theme: Theme) -> Int {
  pages.count(poem => any motif in poem.motifs { motif.theme == theme })
}

// Returns the recurring themes, with the one that's in the most poems first.
pub fn favorites(pages: [Page]) -> List<Theme> {
  claim every theme: Theme {
    result.has(theme) == (pages.size >= 3 and mentions(pages, theme) >= 2)
  }

  claim every theme in result { mentions(pages, theme) <= mentions(pages, result[0]) }

  if pages.size < sample_size { return [] }
  recurring = Theme.all.filter(theme => poems_on(pages, theme) >= poems_to_convince)
  prove every theme: Theme { recurring.has(theme) == (mentions(pages, theme) >= 2) }
  recurring.sorted_by(theme => -poems_on(pages, theme))
}

// A period begins with the poem at index `start`, and lasts until the next period begins.
pub data Period { start: Size, theme: Theme, manner: Manner }

pub fn Period.name(self) -> Text { "the {@manner.title} {@theme.title} Period" }

// This never looks ahead, so a new poem can open a period but can't disturb an earlier one.
pub fn periods(pages: [Page]) -> List<Period> {
  // A period lasts at least four poems.
  claim every later in 0..result.size {
    every earlier in 0..later { result[earlier].start + 4 <= result[later].start }
  }

  // It's named for its first poem, which is on its theme.
  claim every period in result {
    period.start < pages.size
      and period.manner == pages[period.start].manner
      and pages[period.start].treats(period.theme)
  }

  claim if pages.size < 3 { result.is_empty() }

  var found = List<Period>()
  for from in 0..=pages.size - sample_size {
    sample = pages[from..from + sample_size]
    theme = favorites(sample).first() else continue
    if found.last() is some(current) {
      if from < current.start + min_period_size { continue }
      if poems_on(sample, theme) <= poems_on(sample, current.theme) { continue }
    }

    first = sample.find_where(poem => poem.treats(theme)) else panic("a favorite is in some poem")
    found.push(Period { start: from + first, theme, manner: sample[first].manner })
  }

  found
}

// Returns the paragraphs of his essay.
pub fn argument(pages: [Page]) -> List<Text> {
  themes = favorites(pages)
  if themes.is_empty() {
    return [
      "With {pages.size.with_noun("poem", "poems")} before me, I have no theory yet. It is an unfamiliar sensation.",
    ]
  }

  leads = ["The poet's great subject is", "Beneath that lies", "Nor may we neglect"]
  var points = List<Text>()
  for rank, theme in themes.first_items(leads.size) {
    share = "{poems_on(pages, theme)} of the {pages.size} poems"
    points.push(
      "{leads[rank]} {theme.topic}, found in {share} ({cite(pages, theme)}). {insight(theme)}"
    )
  }

  points + chronicle(pages)
}

fn chronicle(pages: [Page]) -> List<Text> {
  all = periods(pages)
  first = all.first() else return ["As to periods, all of it is juvenilia so far."]
  var points = List<Text>()
  if first.start > 0 {
    points.push("{numbers(0, first.start)}: juvenilia, which I tactfully pass over.")
  }

  for at, period in all {
    end = all.get(at + 1)?.start else pages.size
    evidence = cite(pages[period.start..end], period.theme)
    is_revival = all[..at].any(earlier => earlier.theme == period.theme)
    verdict = if is_revival {
      "The old subject returns, as I always said it would."
    } else {
      technique(period.manner)
    }

    points.push("{numbers(period.start, end)}: {period.name()} ({evidence}). {verdict}")
  }

  points
}

fn numbers(start: Int, end: Int) -> Text {
  if end == start + 1 { "No. {end}" } else { "Nos. {start + 1} to {end}" }
}

// Quotes the theme's commonest words.
fn cite(pages: [Page], theme: Theme) -> Text {
  var counts = Map<Text, Int>()
  for poem in pages {
    for motif in poem.motifs {
      if motif.theme == theme { counts.increment(motif.word) }
    }
  }

  commonest = counts.entry_list().sorted_by(entry => -entry.value)
  commonest.first_items(max_cited_words).map(entry => "\"{entry.key}\"").join(", ")
}

table insight(theme: Theme) -> Str {
  :hunger => "Only one who has seen the bottom of the bowl could write so."
  :sleep  => "The research occupies some eighteen hours a day."
  :hunt   => "The red dot is never named, and is therefore everywhere."
  :night  => "Much of the work was performed aloud, at four in the morning."
  :water  => "Biographers will recall the incident of the bath."
  :love   => "The poet denies it, and has left the room."
  :sorrow => "A door was once closed, and the poet was on the other side of it."
  :ruin   => "For this artist, a shelf is a question and the floor is its answer."
  :home   => "Given a costly bed, the poet chose the box. The rest is commentary."
}

table technique(manner: Manner) -> Str {
  :declamatory  => "It opens with the discovery of capital letters."
  :classical    => "The spelling is so good that some have suspected a human."
  :mathematical => "Finding letters too small for it, the poet climbs to the numerals."
  :sustained    => "The poet learns to find one true key, and to lie down on it."
  :broad        => "Lesser writers press one key at a time."
  :experimental => "The poet breaks with spelling altogether."
}
