// Sets a reading as lines of verse, with a title, punctuation and footnote numbers.
import ./grammar { State }
import ./reading { Reading }

// A line this long is broken before a preposition.
const full_line_words = 3

// `stop` is the poet's own punctuation after the word, if there's any.
data SetWord { text: Text, begins_sentence: Bool, begins_line: Bool, stop: Char? = none }

fn set_words(reading: Reading) -> List<SetWord> {
  var words = List<SetWord>(), state = State.start, on_line = 0
  for piece in reading.pieces {
    match piece.sense {
      :word(word) => {
        if state is :cried and words[0].text != "O" { words[0].stop = ',' }
        begins_sentence = state.breaks_before(word.part)
        begins_line = begins_sentence
          or word.part is :conjunction
          or (word.part is :preposition and on_line >= full_line_words)
        on_line = if begins_line { 1 } else { on_line + 1 }
        words.push(SetWord { text: word.in_print(), begins_sentence, begins_line })
        state = state.after(word.part, word.sound()) else panic("a reading is grammatical")
      }
      :stop => {
        words[words.size - 1].stop = piece.marks[0].typed
        state = state.after_stop() else panic("a reading is grammatical")
      }
      :space | :noise => {}
    }
  }

  if state is :cried { words[0].stop = '!' }
  words
}

pub fn lines(reading: Reading) -> List<Text> {
  words = set_words(reading)
  var verse = "", is_after_full_stop = true
  for at, word in words {
    if at > 0 {
      verse.add(if word.begins_line { "\n" } else { " " })
    }

    verse.add(if is_after_full_stop { capitalized(word.text) } else { word.text })
    ends_sentence = at + 1 == words.size or words[at + 1].begins_sentence
    stop: Char? = if word.stop is none and ends_sentence { '.' } else { word.stop }
    if stop is some(symbol) { verse.push_char(symbol) }
    verse.add(raised(at + 1))
    is_after_full_stop = stop is some('.' | '!' | '?')
  }

  if not is_after_full_stop { verse.add("\n[Here the poet was called away.]") }
  verse.lines().map(line => "{line}")
}

fn capitalized(word: Str) -> Text { word[..1].upper_ascii() + word[1..] }

fn raised(number: Size) -> Text {
  digits = "⁰¹²³⁴⁵⁶⁷⁸⁹".char_list()
  "{number}".bytes.map(digit => "{digits[digit - '0']}").join("")
}

const openings: List<Text> = [
  "Ode to", "Lines on", "Elegy for", "Concerning", "In Praise of", "Against",
]

// Names the poem for its longest noun, or the longest that has a theme.
pub fn title(reading: Reading) -> Text {
  nouns = reading.words().filter(word => word.part is :noun(_))
  noun = nouns.max_by(word => (word.theme is not none, word.spelling.size)) else return "Fragment"
  article = if noun.part is :noun(:singular) { "the " } else { "" }
  "{openings[reading.cost() % openings.size]} {article}{capitalized(noun.spelling)}"
}
