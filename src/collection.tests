import json
import ./footnotes { Footnote }
import ./mashing { nth_spelling, pages_on }

// This is saved just as a collection is, but it can hold anything.
data Unchecked { edition: Int, works: List<Work> }

Unchecked is Json

fn load(edition: Int, works: [Work]) -> Collection? {
  saved = json.encode(Unchecked { edition, works })
  some(decode(saved)) catch _ { none }
}

type Number = Int where -1 <= it <= 3
type History = List<(Number, Bool)> where 1 <= it.size <= 3

// Each printing has a title of its own, and quotes one of two lines.
fn work_with(history: History) -> Work {
  var printings = List<Printing>()
  for at, (edition, is_milk) in history {
    note = Footnote { word: "", source: if is_milk { "milk" } else { "ham" }, defense: "" }
    page = Page { ..pages_on([[]])[0], title: "{at}", footnotes: [note] }
    printings.push(Printing { edition, page })
  }

  Work { printings }
}

test "a file is refused, unless it reads as a series of editions of the same manuscripts" (
  first: History,
  second: History?,
) {
  present = each(-1..=4)
  var works: List<Work> = [work_with(first)]
  if second is some(history) { works.push(work_with(history)) }
  loaded = load(present, works) else return

  for at, work in works {
    expect loaded.page(at + 1, 0) is none
    for printing in work.printings {
      expect loaded.page(at + 1, printing.edition) == printing.page
      expect printing.page.original() == loaded.pages()[at].original()
    }
  }

  for edition in 2..=present {
    expect [1, 2].any(number => loaded.page(number, edition) != loaded.page(number, edition - 1))
  }
}

test "an empty collection is in its first edition" {
  expect load(1, []) == Collection()
  expect load(each(-1, 0, 2), []) is none
}

test "a file can't count more revisions than it has had" {
  expect decode(`{"edition":1,"works":[],"revisions":0}`) == Collection()
  expect decode(
    each(`{"edition":1,"works":[],"revisions":1}`, `{"edition":1,"works":[],"revisions":-1}`)
  ) fails _
}

fn complaint(edition: Int, works: [Work]) -> Text {
  _ = decode(json.encode(Unchecked { edition, works })) catch json.Error(e) { return "{e}" }
  panic("it was read")
}

test "a refusal names the fields as the file has them" {
  expect complaint(0, []) == `breaks a rule on "edition" and "revisions"`
  expect complaint(2, []) == `breaks a rule on "edition" and "works"`
  expect complaint(1, [work_with([(2, true)])]) == `breaks a rule on "edition" and "works"`
  expect complaint(1, [work_with([(1, true), (1, true)])]) == `breaks a rule on "works"`
}

fn load_entries(entries: Str) -> List<Text>? {
  saved = `{"edition":1,"works":[],"dictionary":{"entries":[` + entries + "]}}"
  some(decode(saved).dictionary.entries.map(entry => entry.text())) catch _ { none }
}

test "a file has its dictionary, or an empty one if it's from before he could be taught" {
  goose = `{"kind":"noun","article":"a","word":"goose","with_s":"geese","theme":"hunt"}`
  expect load_entries(goose + `,{"kind":"verb","word":"goose"}`)
    == some(["noun a goose/geese hunt", "verb goose"])
  expect decode(`{"edition":1,"works":[]}`) == Collection()
}

test "a file with an impossible entry is refused" {
  entries = each(
    `{"kind":"name","word":""}`,
    `{"kind":"name","word":"m"}`,
    `{"kind":"name","word":"Miso"}`,
    `{"kind":"name","word":"misomisomisomisomisom"}`,
    `{"kind":"noun","word":"goose/geese"}`,
    `{"kind":"noun","word":"goose","with_s":"g33se"}`,
    `{"kind":"name","word":"miso","with_s":"misos"}`,
    `{"kind":"name","article":"a","word":"miso"}`,
    `{"kind":"modal","word":"ought"}`,
    `{"kind":"name","word":"miso","theme":"cats"}`,
    `{"kind":"name","word":"miso"},{"kind":"cry","word":"mrrp"},{"kind":"name","word":"miso","theme":"love"}`,
  )

  expect load_entries(entries) is none
}

test "a file with more than 200 entries is refused" {
  entries = List.filled_by(201, at => `{"kind":"cry","word":"_"}`.replace("_", nth_spelling(at)))
  expect load_entries(entries[..200].join(",")) is not none
  expect load_entries(entries.join(",")) is none
}
