import ./mashing { pages_on, wandering_career }

test "a favorite takes three poems, two of which share it" {
  expect favorites(pages_on([[:love], [:love]])) == []
  expect favorites(pages_on([[:love, :love], [:hunt], []])) == []
  expect favorites(pages_on([[:love, :hunt], [:love], [:hunt, :love]])) == [:love, :hunt]
}

test "a period ends when another theme overtakes it" {
  pages = pages_on([[], [:love], [:love], [:hunt], [:hunt], [:love], [:ruin], [:ruin]])
  expect periods(pages).map(period => (period.start, period.theme)) == [(1, :love), (6, :ruin)]
  expect chronicle(pages).map(point => point.cut('(').0.trim()) == [
    "No. 1: juvenilia, which I tactfully pass over.",
    "Nos. 2 to 6: the Broad-Pawed Romantic Period",
    "Nos. 7 to 8: the Broad-Pawed Demolition Period",
  ]
}

test "a tie doesn't end a period" {
  both: List<Theme> = [:love, :hunger]
  expect periods(pages_on([[:love], [:love], [], [], both, both, both])).size == 1
}

test "a new poem never disturbs the earlier periods" (subjects: List<List<Theme>>) {
  pages = pages_on(subjects)
  for size in 0..pages.size {
    earlier = periods(pages[..size])
    expect periods(pages).first_items(earlier.size) == earlier
  }

  expect not argument(pages).is_empty()
}

test "a period opens where NOTES.md says, and nowhere else" (seed: u64) {
  pages = wandering_career(seed, 40)
  found = periods(pages)
  var opened = 0
  for from in 0..pages.size - 2 {
    three = pages[from..from + 3]
    present = found[..opened].last()
    if present is some(period) and from < period.start + 4 { continue }
    to_beat = max(1, present.map(period => poems_on(three, period.theme)) else 0)
    most = Theme.all.map(theme => poems_on(three, theme)).max() else panic("there are themes")
    if most <= to_beat { continue }

    expect opened < found.size and poems_on(three, found[opened].theme) == most
    expect three.find_where(poem => poem.treats(found[opened].theme)) == found[opened].start - from
    opened += 1
  }

  expect opened == found.size
}
