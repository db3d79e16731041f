import json
import ./career
import ./entry
import ./mashing { mash }

test "through a career with several editions, every page stays as it was published" (seed: u64) {
  set_time_limit(120s)
  var works = Collection(), manuscripts = List<Text>(), published = List<(Int, Int, Page)>()
  for turn in 1..=10 {
    if turn % 5 == 0 {
      _ = revise(edit works)
    } else {
      line = mash(seed +% u64(turn), 8) + "k"
      manuscripts.push(line)
      _ = publish(edit works, line)
    }

    expect collection.decode(json.encode(works)) == works
    expect works.pages().map(poem => poem.original()) == manuscripts
    for at, poem in works.pages() { published.push((at + 1, works.edition, poem)) }
  }

  for (number, edition, poem) in published { expect works.page(number, edition) == poem }
}

test "a revision reads each poem for its own period's theme, and not for the last period's" {
  set_time_limit(120s)
  var works = Collection()
  for line in ["asdfghjkl;", "mice", "moths", "o", "o", "o", "milk", "ham", "jam", "cod", "tuna"] {
    _ = publish(edit works, line)
  }

  _ = publish(edit works, "asdfghjkl;")
  expect career.periods(works.pages()).map(period => period.theme) == [:hunt, :hunger]
  first = works.pages()[0]
  announcement = revise(edit works)
  pages = works.pages()
  expect pages[0].motifs.count(motif => motif.theme == :hunt) > first.motifs.size
  expect pages[11].verse != pages[0].verse
  expect announcement.has("    was: {first.verse.join(" / ")}")
  expect announcement.has("    now: {pages[0].verse.join(" / ")}")
}

test "a new poem and a revision use the dictionary as it then is" {
  var works = Collection()
  for line in ["kudp", "i sleep", "i nap"] { _ = publish(edit works, line) }

  expect works.teach(entry.parse(["name", "miso"]) else panic("it's an entry"))
  _ = publish(edit works, "kudp")
  expect works.pages().map(poem => poem.verse[0]) == ["Mud.¹", "I¹ sleep.²", "I¹ nap.²", "Miso.¹"]

  _ = revise(edit works)
  expect works.pages()[0] == works.pages()[3]
  expect collection.decode(json.encode(works)) == works

  _ = works.forget("miso")
  _ = revise(edit works)
  expect works.pages().map(poem => poem.verse[0]) == ["Mud.¹", "I¹ sleep.²", "I¹ nap.²", "Mud.¹"]
}
