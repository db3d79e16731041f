// Sets a reading as lines of verse, with a title, punctuation and footnote numbers.
import ./grammar { State }
import ./reading { Piece, Reading, is_stop }

// A line this long is broken before a preposition.
const full_line_words = 3

const interruption = "[Here the poet was called away.]"

// The verse has the reading's words, in order, and no others but a closing note of the editor's.
pub spec fn spells(verse: [Text], reading: Reading) -> Bool {
  words_in(verse) == words_of(reading.pieces)
    or (verse.last() == interruption
      and words_in(verse[..verse.size - 1]) == words_of(reading.pieces))
}

// This and words_of give each word in small letters, with a space before it.
spec fn words_in(verse: [Text]) -> [u8] { verse.flat_map(line => " " + unadorned(line)) }

spec fn words_of(pieces: [Piece]) -> [u8] {
  pieces.flat_map(piece => if piece.sense is :word(word) { " " + word.spelling } else { "" })
}

// Leaves just the letters and the spaces.
spec fn unadorned(text: [u8]) -> [u8] {
  text.filter(byte => byte.is_letter() or byte == ' ').map(byte => byte.lower_ascii())
}

proof fn unadorned_word(text: [u8], small: [u8]) {
  require text.size == small.size
  require every at, letter in small { letter is 'a'..='z' and text[at].lower_ascii() == letter }
  claim unadorned(text) == small
}

// `stop` is the poet's own punctuation after the word, if there's any.
data SetWord { text: Text, begins_sentence: Bool, begins_line: Bool, stop: Char? = none }

fn set_words(reading: Reading) -> List<SetWord> {
  proved require reading.is_earned()
  claim result.flat_map(word => " " + unadorned(word.text)) == words_of(reading.pieces)
  claim every word in result {
    if word.stop is some(symbol) { is_stop(symbol) }
  }

  var words = List<SetWord>(), state = State.start, on_line = 0
  for at, piece in reading.pieces {
    invariant words.flat_map(word => " " + unadorned(word.text)) == words_of(reading.pieces[..at])
    invariant every word in words {
      if word.stop is some(symbol) { is_stop(symbol) }
    }

    match piece.sense {
      :word(word) => {
        if state is :cried and words[0].text != "O" { words[0].stop = ',' }
        begins_sentence = state.breaks_before(word.part)
        begins_line = begins_sentence
          or word.part is :conjunction
          or (word.part is :preposition and on_line >= full_line_words)
        on_line = if begins_line { 1 } else { on_line + 1 }
        text = word.in_print()
        proof unadorned_word(text, word.spelling)
        words.push(SetWord { text, begins_sentence, begins_line })
        state = state.after(word.part, word.sound()) else panic("a reading is grammatical")
      }
      :stop => {
        words[words.size - 1].stop = piece.marks[0].typed
        state = state.after_stop() else panic("a reading is grammatical")
      }
      :space | :noise => {}
    }
  }

  if state is :cried { words[0].stop = '!' }
  words
}

pub fn lines(reading: Reading) -> List<Text> {
  proved require reading.is_earned()
  claim spells(result, reading)

  words = set_words(reading)
  var verse = List<Text>(), is_after_full_stop = true
  for at, word in words {
    invariant words_in(verse) == words[..at].flat_map(done => " " + unadorned(done.text))

    ends_sentence = at + 1 == words.size or words[at + 1].begins_sentence
    stop: Char? = if word.stop is none and ends_sentence { '.' } else { word.stop }
    add_word(edit verse, adorn(word.text, is_after_full_stop, stop, at + 1), word.begins_line)
    is_after_full_stop = stop is some('.' | '!' | '?')
  }

  if not is_after_full_stop { verse.push(interruption) }
  verse
}

fn add_word(edit verse: List<Text>, word: Str, begins_line: Bool) {
  claim words_in(verse) == words_in(old verse) + " " + unadorned(word)

  if not begins_line and verse.pop() is some(line) {
    verse.push("{line} {word}")
  } else {
    verse.push(word)
  }
}

fn adorn(word: Str, has_capital: Bool, stop: Char?, footnote: Size) -> Text {
  proved require if stop is some(symbol) { is_stop(symbol) }
  claim unadorned(result) == unadorned(word)

  var text: Text = if has_capital { capitalized(word) } else { word }
  if stop is some(symbol) { text.push_char(symbol) }
  text + raised(footnote)
}

fn capitalized(word: Str) -> Text {
  claim unadorned(result) == unadorned(word)

  word[..1].upper_ascii() + word[1..]
}

fn raised(number: Size) -> Text {
  claim unadorned(result).is_empty()

  var text = ""
  for digit in "{number}".bytes {
    text.add(["⁰", "¹", "²", "³", "⁴", "⁵", "⁶", "⁷", "⁸", "⁹"][digit - '0'])
  }

  text
}

const openings: List<Text> = [
  "Ode to", "Lines on", "Elegy for", "Concerning", "In Praise of", "Against",
]

// Names the poem for its first name, or else its longest noun, or the longest that has a theme.
pub fn title(reading: Reading) -> Text {
  opening = openings[reading.cost() % openings.size]
  if reading.names().first() is some(name) { return "{opening} {name}" }

  nouns = reading.words().filter(word => word.part is :noun(_))
  noun = nouns.max_by(word => (word.theme is not none, word.spelling.size)) else return "Fragment"
  article = if noun.part is :noun(:singular) { "the " } else { "" }
  "{opening} {article}{capitalized(noun.spelling)}"
}
