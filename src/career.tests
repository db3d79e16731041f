import ./page { Motif, Tally }

fn pages_on(subjects: [List<Theme>]) -> List<Page> {
  subjects.map(themes => Page {
    title: "",
    verse: [],
    footnotes: [],
    confession: none,
    tally: Tally { kept: 0, corrected: 0, discarded: 0, cost: 0 },
    motifs: themes.map(theme => Motif { word: theme.name, theme }),
    manner: :broad,
  })
}

test "a favorite takes three poems, two of which share it" {
  expect favorites(pages_on([[:love], [:love]])) == []
  expect favorites(pages_on([[:love, :love], [:hunt], []])) == []
  expect favorites(pages_on([[:love, :hunt], [:love], [:hunt, :love]])) == [:love, :hunt]
}

test "a period ends when another theme overtakes it" {
  pages = pages_on([[], [:love], [:love], [:hunt], [:hunt], [:love], [:ruin], [:ruin]])
  expect periods(pages).map(period => (period.start, period.theme)) == [(1, :love), (6, :ruin)]
  expect chronicle(pages).map(point => point.cut('(').0.trim()) == [
    "No. 1: juvenilia, which I tactfully pass over.",
    "Nos. 2 to 6: the Broad-Pawed Romantic Period",
    "Nos. 7 to 8: the Broad-Pawed Demolition Period",
  ]
}

test "a tie doesn't end a period" {
  both: List<Theme> = [:love, :hunger]
  expect periods(pages_on([[:love], [:love], [], [], both, both, both])).size == 1
}

test "a new poem never disturbs the earlier periods" (subjects: List<List<Theme>>) {
  pages = pages_on(subjects)
  for size in 0..pages.size {
    earlier = periods(pages[..size])
    expect periods(pages).first_items(earlier.size) == earlier
  }

  expect not argument(pages).is_empty()
}
