// What the editor does to the collection, and what he says about it.
import ./collection { Collection }
import ./footnotes
import ./page { Page }
import ./search

pub fn publish(edit works: Collection, manuscript: Str) -> List<Text> {
  poem = Page(search.nearest(manuscript.char_list()))
  works.publish(poem)
  poem.lines(works.pages.size)
}

pub fn contents(works: Collection) -> List<Text> {
  if works.pages.is_empty() { return ["Nothing has been published. The world waits."] }
  var lines: List<Text> = ["The Collected Works", ""]
  for at, poem in works.pages { lines.push("{"{at + 1}".pad_start(3)}. {poem.title}") }

  lines
}

pub fn read(works: Collection, number: Int) -> List<Text> {
  poem = works.page(number) else return no_such_poem(number)
  poem.lines(number)
}

pub fn original(works: Collection, number: Int) -> List<Text> {
  poem = works.page(number) else return no_such_poem(number)
  [footnotes.quote(poem.original())]
}

fn no_such_poem(number: Int) -> List<Text> { ["There is no No. {number} in the canon."] }
