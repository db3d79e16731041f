// The published works. This is all that's saved.
import json { Json }
import ./page { Page }

pub type Collection { pub readonly pages: List<Page> = [] }

pub Collection is Json { is_saved = true }

pub fn Collection.new() -> Collection { Collection {} }

pub fn Collection.publish(edit self, take page: Page) { @pages.push(page) }

// Poems are numbered from 1.
pub fn Collection.page(self, number: Int) -> read Page? {
  if number < 1 { none } else { @pages.get(number - 1) }
}
