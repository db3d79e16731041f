import ./mashing { mash }

test "through a career with several editions, every page stays as it was published" (seed: u64) {
  set_time_limit(120s)
  var works = Collection(), manuscripts = List<Text>(), published = List<(Int, Int, Page)>()
  for turn in 1..=10 {
    if turn % 5 == 0 {
      _ = revise(edit works)
    } else {
      line = mash(seed +% u64(turn), 8) + "k"
      manuscripts.push(line)
      _ = publish(edit works, line)
    }

    expect works.pages().map(poem => poem.original()) == manuscripts
    for at, poem in works.pages() { published.push((at + 1, works.edition, poem)) }
  }

  for (number, edition, poem) in published { expect works.page(number, edition) == poem }
}
