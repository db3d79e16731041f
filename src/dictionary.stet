// The words that a collection has been taught.
import json { Json }
import ./entry { Entry }
import ./lexicon { Word }
import ./vocabulary

const max_entries = 200

// The oldest entry comes first.
pub type Dictionary { pub readonly entries: List<Entry> }
  // A file is tested for these claims.
  claim @entries.size <= 200
  // There's one entry at most for a word of each kind.
  // allow(slow-guard): the claim above keeps it small
  claim every later in 0..@entries.size {
    every earlier in 0..later {
      @entries[earlier].word != @entries[later].word
        or @entries[earlier].kind != @entries[later].kind
    }
  }

pub Dictionary is Json

pub fn Dictionary.new() -> Dictionary { Dictionary { entries: [] } }

// Returns false if there's no room.
pub fn Dictionary.teach(edit self, take entry: Entry) -> Bool {
  // An entry for the same word and kind is replaced in its place, however full the dictionary is.
  claim every at, known in old @entries {
    if known.word == (old entry).word and known.kind == (old entry).kind {
      result and @entries == (old @entries)[..at] + [old entry] + (old @entries)[at + 1..]
    }
  }

  // Any other goes last, unless there are 200 already.
  claim if not (old @entries).any(
    known => known.word == (old entry).word and known.kind == (old entry).kind
  ) {
    result == (old @entries.size < 200)
      and @entries == if result { old @entries + [old entry] } else { old @entries }
  }

  if @entries.find_where(known => known.word == entry.word and known.kind == entry.kind)
      is some(at) {
    @entries[at] = entry
  } else if @entries.size < max_entries {
    @entries.push(entry)
  } else {
    return false
  }

  true
}

// Returns the entries that were removed.
pub fn Dictionary.forget(edit self, word: Str) -> List<Entry> {
  claim result == (old @entries).filter(entry => entry.word == word)
  claim @entries == (old @entries).filter(entry => entry.word != word)

  struck = @entries.filter(entry => entry.word == word)
  @entries.retain(entry => entry.word != word)
  struck
}

pub fn Dictionary.words(self) -> List<Word> {
  @entries.flat_map(entry => vocabulary.taught_by(entry))
}
