// The changes that the editor makes to the collection, and the rules that each is proved to keep.
import ./collection { Collection }
import ./entry { Entry }
import ./lexicon { Theme, Word }
import ./page { Page }
import ./reading { Reading }
import ./reports
import ./search
import ./theory

// The page sets out a grammatical reading of this line whose every letter was typed, at its true
// price, with no words but his own and the taught ones.
spec fn is_faithful(poem: Page, line: [Char], taught: [Word]) -> Bool {
  any reading: Reading {
    reading.typed() == line
      and reading.is_earned()
      and reading.is_grammatical()
      and reading.keeps_to(taught)
      and poem.presents(reading)
  }
}

// The page's liberties are at most 6 more than the nearest reading's, and at most a quarter more.
spec fn bends_little(poem: Page, nearest: Reading) -> Bool {
  poem.tally.cost <= nearest.liberties() + 6 and 4 * poem.tally.cost <= 5 * nearest.liberties()
}

spec fn is_fair_revision(now: Page, was: Page, taught: [Word]) -> Bool {
  if was.original().char_list() returns line {
    if search.nearest(line, taught) returns nearest {
      is_faithful(now, line, taught) and bends_little(now, nearest)
    }
  }
}

// Every page that was out can still be read, and an edition that's been replaced gains none.
spec fn keeps_editions(now: Collection, was: Collection) -> Bool {
  every number: Int, edition: Int {
    if was.page(number, edition) is not none or edition < now.edition {
      now.page(number, edition) == was.page(number, edition)
    }
  }
}

fn edit_poem(manuscript: Str, themes: [Theme], taught: [Word]) -> Page {
  // The footnotes give back exactly what was typed.
  claim result.original() == manuscript
  claim result.has_manuscript()
  claim result.tally.total() == manuscript.char_list().size
  claim is_faithful(result, manuscript.char_list(), taught)
  claim bends_little(result, search.nearest(manuscript.char_list(), taught))
  claim if themes.is_empty() {
    result.presents(search.nearest(manuscript.char_list(), taught))
  }

  // A faultless line is printed with nothing corrected or discarded, whatever the theory.
  claim if search.nearest(manuscript.char_list(), taught).is_faultless() {
    result.tally.corrected == 0 and result.tally.discarded == 0
  }

  verdict = theory.judge(manuscript.char_list(), themes, taught)
  poem = Page(verdict.chosen, verdict.confession(themes))
  proof utf8_back(poem.original(), manuscript)

  // The tally counts the marks of the whole line, and not those of each piece.
  prove if verdict.chosen.is_faultless() {
    every mark in verdict.chosen.all_marks() { mark.fate is :kept }
  }

  poem
}

pub fn publish(edit works: Collection, manuscript: Str) -> List<Text> {
  spec former = (old works).pages()
  spec taught = (old works).dictionary.words()
  spec added = edit_poem(manuscript, theory.expected_themes(former), taught)

  // It adds one page, which was read for the themes that he expects, and keeps to the rules.
  claim works.edition == old works.edition and keeps_editions(works, old works)
  claim works.present() == former + [added] and works.dictionary == old works.dictionary
  claim added.original() == manuscript and is_faithful(added, manuscript.char_list(), taught)
  claim bends_little(added, search.nearest(manuscript.char_list(), taught))

  // That page is the one that's shown.
  claim added.lines(former.size + 1).is_prefix_of(result)

  earlier = works.pages()
  poem = edit_poem(manuscript, theory.expected_themes(earlier), works.dictionary.words())
  works.publish(poem)
  poem.lines(earlier.size + 1) + reports.new_period(earlier, works.pages())
}

// Reads every manuscript again, and issues a new edition unless the verses are those of one that
// has stood since the dictionary last changed.
pub fn revise(edit works: Collection) -> List<Text> {
  spec earlier = (old works).pages()
  spec known = (old works).dictionary.words()
  claim works.present().size == earlier.size and keeps_editions(works, old works)
  claim works.dictionary == old works.dictionary

  // Each poem is read for its own themes. A new edition replaces it just if its verse differs.
  claim if works.edition != old works.edition {
    every at, was in earlier {
      reread = edit_poem(was.original(), theory.in_hindsight(earlier)[at], known)
      works.present()[at] == if reread.verse == was.verse { was } else { reread }
    }
  }

  // He issues none only if those verses have stood, and then he changes nothing.
  claim if works.edition == old works.edition {
    works == old works and any edition in works.dictionary_edition()..=works.edition {
      every at, was in earlier {
        reread = edit_poem(was.original(), theory.in_hindsight(earlier)[at], known)
        works.page(at + 1, edition)?.verse == reread.verse
      }
    }
  }

  // A page that's replaced keeps to the rules, with its bend measured from the nearest reading.
  claim every at, now in works.present() {
    now == earlier[at] or is_fair_revision(now, earlier[at], known)
  }

  claim works.edition == old works.edition + if works.present() == earlier { 0 } else { 1 }

  former = works.pages()
  pages = reread_all(former, works.dictionary.words())
  if works.has_stood(pages) { return ["I stand by every word of edition {works.edition}."] }
  works.reissue(pages)
  reports.new_edition(works.edition, former, pages)
}

// Returns the pages that a new edition would have. A page whose verse is the same stays as it was.
fn reread_all(former: [Page], taught: [Word]) -> List<Page> {
  claim result.size == former.size
  claim every at, was in former {
    reread = edit_poem(was.original(), theory.in_hindsight(former)[at], taught)
    result[at] == if reread.verse == was.verse { was } else { reread }
  }

  claim every at, now in result {
    now == former[at] or is_fair_revision(now, former[at], taught)
  }

  themes = theory.in_hindsight(former)
  var pages = copy former
  for at, was in former {
    invariant pages[at..] == former[at..]
    invariant every done in 0..at {
      reread = edit_poem(former[done].original(), themes[done], taught)
      pages[done] == if reread.verse == former[done].verse { former[done] } else { reread }
    }

    now = edit_poem(was.original(), themes[at], taught)
    if now.verse != was.verse { pages[at] = now }
  }

  pages
}

// No page of any edition differs, and so nor does the career, which he works out from the pages.
spec fn has_same_pages(now: Collection, was: Collection) -> Bool {
  now.edition == was.edition and now.present() == was.present() and keeps_editions(now, was)
}

pub fn teach(edit works: Collection, entry: Entry) -> List<Text> {
  claim has_same_pages(works, old works)

  // He has the entry unless he says that he's full, and he gains no other.
  claim if result == ["My dictionary is full."] {
    works.dictionary == old works.dictionary and works.dictionary.entries.size == 200
  } else {
    works.dictionary.entries.has(entry)
  }

  claim every known in works.dictionary.entries {
    known == entry or (old works).dictionary.entries.has(known)
  }

  // It takes the place of one for the same word and kind, and every other stays where it was.
  claim every at, known in (old works).dictionary.entries {
    if known.word != entry.word or known.kind != entry.kind {
      works.dictionary.entries.get(at) == known
    } else {
      works.dictionary.entries.get(at) == entry
    }
  }

  if not works.teach(entry) { return ["My dictionary is full."] }
  ["Added to my dictionary: {entry.text()}"]
}

pub fn forget(edit works: Collection, word: Str) -> List<Text> {
  claim has_same_pages(works, old works)

  // The word is gone in every kind, and nothing else is.
  claim works.dictionary.entries
    == (old works).dictionary.entries.filter(known => known.word != word)

  struck = works.forget(word)
  if struck.is_empty() { return ["You never taught me that word."] }
  struck.map(entry => "Struck from my dictionary: {entry.text()}")
}
