// What the editor does to the collection, and what he says about it.
import ./collection { Collection }
import ./page { Page }
import ./search

pub fn publish(edit works: Collection, manuscript: Str) -> List<Text> {
  poem = Page(search.nearest(manuscript.char_list()))
  works.publish(poem)
  poem.lines(works.pages.size)
}
