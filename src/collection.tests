import json
import ./footnotes { Footnote }
import ./mashing { pages_on }

// This is saved just as a collection is, but it can hold anything.
data Unchecked { edition: Int, works: List<Work> }

Unchecked is Json

fn load(edition: Int, works: [Work]) -> Collection? {
  saved = json.encode(Unchecked { edition, works })
  some(decode(saved)) catch _ { none }
}

type Number = Int where -1 <= it <= 3
type History = List<(Number, Bool)> where 1 <= it.size <= 3

// Each printing has a title of its own, and quotes one of two lines.
fn work_with(history: History) -> Work {
  var printings = List<Printing>()
  for at, (edition, is_milk) in history {
    note = Footnote { word: "", source: if is_milk { "milk" } else { "ham" }, defense: "" }
    page = Page { ..pages_on([[]])[0], title: "{at}", footnotes: [note] }
    printings.push(Printing { edition, page })
  }

  Work { printings }
}

test "a file is refused, unless it reads as a series of editions of the same manuscripts" (
  first: History,
  second: History?,
) {
  present = each(-1..=4)
  var works: List<Work> = [work_with(first)]
  if second is some(history) { works.push(work_with(history)) }
  loaded = load(present, works) else return

  for at, work in works {
    expect loaded.page(at + 1, 0) is none
    for printing in work.printings {
      expect loaded.page(at + 1, printing.edition) == printing.page
      expect printing.page.original() == loaded.pages()[at].original()
    }
  }

  for edition in 2..=present {
    expect [1, 2].any(number => loaded.page(number, edition) != loaded.page(number, edition - 1))
  }
}

test "an empty collection is in its first edition" {
  expect load(1, []) == Collection()
  expect load(each(-1, 0, 2), []) is none
}
