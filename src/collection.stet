// The published works, in all their editions, and the words that he's been taught. This is all
// that's saved.
import json { Json }
import ./dictionary { Dictionary }
import ./entry { Entry }
import ./page { Page }

// A page, and the edition that it first appeared in.
data Printing { edition: Int, page: Page }

// One manuscript's printings, oldest first.
data Work { printings: List<Printing> } where printings.size > 0

pub type Collection {
  pub readonly edition: Int,
  works: List<Work>,
  pub readonly dictionary: Dictionary = Dictionary(),
}
  // A file is tested for the first four of these claims.
  // Every page is from an edition that's out, and quotes a line.
  claim every work in @works {
    every printing in work.printings {
      1 <= printing.edition <= @edition and printing.page.has_manuscript()
    }
  }
  // A poem's printings are from later and later editions.
  claim every work in @works {
    every at in 1..work.printings.size {
      work.printings[at].edition > work.printings[at - 1].edition
    }
  }
  // Editions count from 1, and each after the first revised some poem.
  claim @edition >= 1
  claim every edition in 1..@edition {
    any work in @works {
      any printing in work.printings[1..] { printing.edition - 1 == edition }
    }
  }
  // Whatever has appeared in an edition stays in that edition, exactly as it was.
  claim every method {
    every number: Int, edition: Int {
      if (old self).page(number, edition) is some(was) { @page(number, edition) == was }
    }
  }
  // Nothing is slipped into an edition once the next has come out.
  claim every method {
    every number: Int, edition: Int {
      if edition < @edition { @page(number, edition) == (old self).page(number, edition) }
    }
  }

pub Collection is Json { is_saved = true }

pub fn Collection.new() -> Collection { Collection { edition: 1, works: [] } }

// The printings of the poem with this number don't all quote the same line.
pub data MixedManuscripts { number: Int }

// Reads a saved collection. The manuscripts are compared here, since a claim that a file is tested
// for can't build text.
pub fn decode(saved: [u8]) -> Collection {
  loaded = json.decode_saved<Collection>(saved)
  for at, work in loaded.works {
    for later in work.printings[1..] {
      if later.page.original() != work.printings[0].page.original() {
        fail MixedManuscripts { number: at + 1 }
      }
    }
  }

  loaded
}

// Returns a poem as it stands in an edition. Poems and editions are both numbered from 1.
pub fn Collection.page(self, number: Int, edition: Int) -> Page? {
  if number < 1 or number > @works.size or edition > @edition { return none }
  @works[number - 1].page(edition)
}

fn Work.page(self, edition: Int) -> Page? {
  @printings.last_where(printing => printing.edition <= edition)?.page
}

fn Work.latest(self) -> read Page { @printings[@printings.size - 1].page }

// Returns the present edition.
pub fn Collection.pages(self) -> List<Page> {
  claim result == @present()
  claim every at, poem in result { @page(at + 1, @edition) == poem }

  @works.map(work => copy work.latest())
}

pub spec fn Collection.present(self) -> [Page] {
  @works.map(work => work.printings[work.printings.size - 1].page)
}

// Adds a poem to the present edition.
pub fn Collection.publish(edit self, take page: Page) {
  require page.has_manuscript()
  claim @edition == old @edition and @page(old @works.size + 1, @edition) == old page
  claim @present() == (old self).present() + [old page]

  @works.push(Work { printings: [Printing { edition: @edition, page }] })
}

// Issues a new edition, which has these pages for the same manuscripts.
pub fn Collection.reissue(edit self, pages: [Page]) {
  require pages.size == @works.size
  require every poem in pages { poem.has_manuscript() }
  require every at, poem in pages { poem.original() == @works[at].latest().original() }
  require any at, poem in pages { poem != @works[at].latest() }
  claim @edition == old @edition + 1 and @present() == pages

  @edition += 1
  for at, page in pages {
    if page != @works[at].latest() {
      @works[at].printings.push(Printing { edition: @edition, page })
    }
  }
}

// Returns false if there's no room.
pub fn Collection.teach(edit self, take entry: Entry) -> Bool { @dictionary.teach(entry) }

// Returns the entries that were removed.
pub fn Collection.forget(edit self, word: Str) -> List<Entry> { @dictionary.forget(word) }
