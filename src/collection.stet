// The published works, in all their editions, and the words that he's been taught. This is all
// that's saved.
import json { Json }
import ./dictionary { Dictionary }
import ./entry { Entry }
import ./page { Page }

// A page, and the edition that it first appeared in.
data Printing { edition: Int, page: Page }

// One manuscript's printings, oldest first.
data Work { printings: List<Printing> } where printings.size > 0

// A change to the dictionary sets this back to 0. An older file starts at 0.
type EditionsSinceDictionaryChanged = Size

pub type Collection {
  pub readonly edition: Int,
  works: List<Work>,
  pub readonly dictionary: Dictionary = Dictionary(),
  // This isn't all of them, but it keeps its saved name. If it were renamed with `as "revisions"`,
  // the report on a damaged file would no longer say which fields are at fault.
  revisions: EditionsSinceDictionaryChanged = 0,
}
  // A file is tested for the first four of these claims.
  // Every page is from an edition that's out, and quotes a line.
  claim every work in @works {
    every printing in work.printings {
      1 <= printing.edition <= @edition and printing.page.has_manuscript()
    }
  }
  // A poem's printings are from later and later editions.
  claim every work in @works {
    every at in 1..work.printings.size {
      work.printings[at].edition > work.printings[at - 1].edition
    }
  }
  // Editions count from 1, and each after the first revised some poem.
  claim @edition >= 1 and @revisions < @edition
  claim every edition in 1..@edition {
    any work in @works {
      any printing in work.printings[1..] { printing.edition - 1 == edition }
    }
  }
  // Whatever has appeared in an edition stays in that edition, exactly as it was.
  claim every method {
    every number: Int, edition: Int {
      if (old self).page(number, edition) is some(was) { @page(number, edition) == was }
    }
  }
  // Nothing is slipped into an edition once the next has come out.
  claim every method {
    every number: Int, edition: Int {
      if edition < @edition { @page(number, edition) == (old self).page(number, edition) }
    }
  }
  // The editions that have stood are counted afresh when the dictionary changes, and only then.
  claim every method {
    @dictionary_edition()
      == if @dictionary == old @dictionary { (old self).dictionary_edition() } else { @edition }
  }
  // No new edition has just the verses of one of those, so revising can't go round in circles.
  claim every method {
    if @edition != old @edition {
      every earlier in @dictionary_edition()..@edition {
        any number in 1..=@works.size {
          @page(number, earlier)?.verse != @page(number, @edition)?.verse
        }
      }
    }
  }

pub Collection is Json {
  is_saved = true
  omits_defaults = true
}

pub fn Collection.new() -> Collection { Collection { edition: 1, works: [] } }

// The printings of the poem with this number don't all quote the same line.
pub data MixedManuscripts { number: Int }

// Reads a saved collection. The manuscripts are compared here, since a claim that a file is tested
// for can't build text.
pub fn decode(saved: [u8]) -> Collection {
  loaded = json.decode_saved<Collection>(saved)
  for at, work in loaded.works {
    for later in work.printings[1..] {
      if later.page.original() != work.printings[0].page.original() {
        fail MixedManuscripts { number: at + 1 }
      }
    }
  }

  loaded
}

// Returns a poem as it stands in an edition. Poems and editions are both numbered from 1.
pub fn Collection.page(self, number: Int, edition: Int) -> Page? {
  if number < 1 or number > @works.size or edition > @edition { return none }
  @works[number - 1].page(edition)
}

fn Work.page(self, edition: Int) -> Page? {
  @printings.last_where(printing => printing.edition <= edition)?.page
}

fn Work.latest(self) -> read Page { @printings[@printings.size - 1].page }

// Returns the present edition.
pub fn Collection.pages(self) -> List<Page> {
  claim result == @present()
  claim every at, poem in result { @page(at + 1, @edition) == poem }

  @works.map(work => copy work.latest())
}

pub spec fn Collection.present(self) -> [Page] {
  @works.map(work => work.printings[work.printings.size - 1].page)
}

// Returns the edition that stood when the dictionary last changed.
pub fn Collection.dictionary_edition(self) -> Int { @edition - @revisions }

// Says whether an edition that has stood since then has just the verses of these pages. One from
// before the last poem was written doesn't.
pub fn Collection.has_stood(self, pages: [Page]) -> Bool {
  any edition in @dictionary_edition()..=@edition {
    every at, poem in pages { @page(at + 1, edition)?.verse == poem.verse }
  }
}

// Adds a poem to the present edition.
pub fn Collection.publish(edit self, take page: Page) {
  proved require page.has_manuscript()
  claim @edition == old @edition and @page(old @works.size + 1, @edition) == old page
  claim @present() == (old self).present() + [old page]

  @works.push(Work { printings: [Printing { edition: @edition, page }] })
}

// Issues a new edition, which has these pages for the same manuscripts.
pub fn Collection.reissue(edit self, pages: [Page]) {
  require pages.size == @works.size
  require every poem in pages { poem.has_manuscript() }
  require every at, poem in pages { poem.original() == @works[at].latest().original() }
  require any at, poem in pages { poem != @works[at].latest() }
  proved require not @has_stood(pages)
  claim @edition == old @edition + 1 and @present() == pages

  @edition += 1
  @revisions += 1
  for at, page in pages {
    if page != @works[at].latest() {
      @works[at].printings.push(Printing { edition: @edition, page })
    }
  }

  prove every at, poem in pages { @page(at + 1, @edition) == poem }
  prove every number: Int, earlier: Int {
    if earlier < @edition { @page(number, earlier) == (old self).page(number, earlier) }
  }
}

// Returns false if there's no room.
pub fn Collection.teach(edit self, take entry: Entry) -> Bool {
  is_known = @dictionary.entries.has(entry)
  has_room = @dictionary.teach(entry)
  if has_room and not is_known { @revisions = 0 }
  has_room
}

// Returns the entries that were removed.
pub fn Collection.forget(edit self, word: Str) -> List<Entry> {
  struck = @dictionary.forget(word)
  if not struck.is_empty() { @revisions = 0 }
  struck
}
