// Helpers for the tests, which make up lines and careers as a kitten would, and read footnotes as a
// scholar would.
import random
import ./keyboard
import ./lexicon { Theme, Word }
import ./marks { Fate, Mark }
import ./page { Motif, Page, Tally }

// Mostly holds a key or moves to a neighbor, and sometimes leaps.
pub fn mash(seed: u64, size: Size) -> Text {
  keys = "1234567890-qwertyuiop[asdfghjkl;'zxcvbnm,./ ASK!é".char_list()
  var rng = random.new(seed), line = "", key = 'é'
  for _ in 0..size {
    reach = rng.choice([0, 1, 1, 1, 2, 15, 15]) else panic("there's a choice")
    within = keys.filter(other => key == 'é' or keyboard.distance(key, other) <= reach)
    key = within[rng.below(within.size)]
    line.push_char(key)
  }

  line
}

// Holds this many keys in turn, often for about ten repeats. Many of them look like part of a
// count.
pub fn lie_on_keys(seed: u64, runs: Size) -> Text {
  keys = "jsS 103××\t⟨⟩🐈".char_list()
  lengths = [1, 1, 2, 9, 10, 11, 13, 30]
  var rng = random.new(seed), line = ""
  for _ in 0..runs {
    line.add("{keys[rng.below(keys.size)]}".repeat(lengths[rng.below(lengths.size)]))
  }

  line
}

// Types this many words from the vocabulary, with a slip at about one key in six.
pub fn garble(seed: u64, words: Size, vocabulary: [Word] = lexicon.words) -> Text {
  gaps = [" ", " ", " ", "", ", ", ". "]
  var rng = random.new(seed), line = ""
  for _ in 0..words {
    word = vocabulary[rng.below(vocabulary.size)]
    for key in (word.spelling + gaps[rng.below(gaps.size)]).chars {
      match rng.below(18) {
        0 => line.add("{key}{key}")
        1 => line.add(mash(u64(rng.below(1000)), 1))
        2 => line.add("{key}{mash(u64(rng.below(1000)), 2)}")
        else => line.push_char(key)
      }
    }
  }

  line
}

// Makes up words to teach him. Most are one of his own, or one letter from it, so that ties are
// common.
pub fn family_words(seed: u64, size: Size) -> List<Word> {
  var rng = random.new(seed)
  List.filled_by(size, _ => {
    var word = lexicon.words[rng.below(lexicon.words.size)]
    other = lexicon.words[rng.below(lexicon.words.size)]
    match rng.below(6) {
      0 => word.spelling = other.spelling
      1 => word.spelling = word.spelling + other.spelling
      2 => word.spelling = word.spelling[1..] + other.spelling[..1]
      3 => word.said = other.sound()
      4 => word.part = :name
      else => word.theme = other.theme
    }

    word
  })
}

// Counts "aa", "ab", "ac" and so on.
pub fn nth_spelling(number: Size) -> Text {
  "{Char('a' + u8(number / 26))}{Char('a' + u8(number % 26))}"
}

// Returns pages that have these themes, and nothing else.
pub fn pages_on(subjects: [List<Theme>]) -> List<Page> {
  subjects.map(themes => Page {
    title: "",
    verse: [],
    footnotes: [],
    confession: none,
    tally: Tally { kept: 0, corrected: 0, discarded: 0, cost: 0 },
    motifs: themes.map(theme => Motif { word: theme.name, theme }),
    manner: :broad,
  })
}

// Dwells on a theme for a few poems at a time, with digressions.
pub fn wandering_career(seed: u64, size: Size) -> List<Page> {
  var rng = random.new(seed), subjects = List<List<Theme>>(), preoccupation = Theme.home
  for _ in 0..size {
    passing = Theme.all[rng.below(Theme.all.size)]
    if rng.below(4) == 0 { preoccupation = passing }
    subjects.push([preoccupation, passing].filter(_ => rng.below(3) > 0))
  }

  pages_on(subjects)
}

// Returns the typed text that the first quotation in this line stands for. In a footnote, a × with
// digits after it is always a count.
pub fn unquote(line: Str, has_counts: Bool = true) -> Text {
  (_, some(opened)) = line.cut_text("‹") else panic("there's no quotation")
  var typed = List<Char>(), rest = opened.cut_text("›").0
  while rest.decode_char(0) is some((symbol, size)) {
    rest = rest[size..]
    count_size = rest.bytes.find_where(byte => not byte.is_digit()) else rest.size
    if symbol == '⟨' {
      (digits, some(after)) = rest.trim_prefix("U+").cut_text("⟩") else panic("it isn't closed")
      code = digits.parse_digits(16) else panic("an escape isn't a number")
      typed.push(Char.of(u32(code)) else panic("an escape isn't a character"))
      rest = after
    } else if has_counts and symbol == '×' and rest[..count_size].to_int() is some(count) {
      typed.grow_by(count - 1, typed.last() else panic("a count follows a character"))
      rest = rest[count_size..]
    } else {
      typed.push(symbol)
    }
  }

  Text.from_chars(typed)
}

// Returns a mark for each character that a defense admits to correcting or discarding, in order.
pub fn admissions(defense: Str) -> List<Mark> {
  var admitted = List<Mark>(), rest = defense
  loop {
    (lead, quoted) = rest.cut_text("‹")
    for _ in 0..lead.count("I close up a space: ") {
      admitted.push(Mark { typed: ' ', fate: :discarded(:breath) })
    }

    (inside, after) = (quoted else return admitted).cut_text("›")
    rest = after else panic("a quotation isn't closed")
    fate = fate_between(lead, rest)
    for typed in unquote("‹{inside}›").chars { admitted.push(Mark { typed, fate }) }
  }
}

// Says what became of a quotation, going by the words on either side of it.
fn fate_between(lead: Str, rest: Str) -> Fate {
  if lead.ends_with("For ") and rest.strip_prefix(" read ") is some(letter) {
    return :corrected(Char(letter[0]))
  }

  if lead.ends_with("I reject ") { return :discarded(:stray) }
  if not lead.ends_with("I omit ") { panic("a quotation isn't explained") }
  :discarded(if rest.starts_with(", a held key: ") { :held } else { :paw })
}
