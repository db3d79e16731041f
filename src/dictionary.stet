// The words that a collection has been taught.
import json { Json }
import ./entry { Entry }
import ./lexicon { Word }

const max_entries = 200

// The oldest entry comes first.
pub type Dictionary { pub readonly entries: List<Entry> }
  // A file is tested for these claims.
  claim @entries.size <= 200
  // There's one entry at most for a word of each kind.
  // allow(slow-guard): the claim above keeps it small
  claim every later in 0..@entries.size {
    every earlier in 0..later {
      @entries[earlier].word != @entries[later].word
        or @entries[earlier].kind != @entries[later].kind
    }
  }

pub Dictionary is Json

pub fn Dictionary.new() -> Dictionary { Dictionary { entries: [] } }

// Returns false if there's no room.
pub fn Dictionary.teach(edit self, take entry: Entry) -> Bool {
  if @entries.find_where(known => known.word == entry.word and known.kind == entry.kind)
      is some(at) {
    @entries[at] = entry
  } else if @entries.size < max_entries {
    @entries.push(entry)
  } else {
    return false
  }

  true
}

// Returns the entries that were removed.
pub fn Dictionary.forget(edit self, word: Str) -> List<Entry> {
  struck = @entries.filter(entry => entry.word == word)
  @entries.retain(entry => entry.word != word)
  struck
}

pub fn Dictionary.words(self) -> List<Word> { @entries.flat_map(entry => entry.words()) }
