import ./keyboard
import ./mashing { mash }

fn read(line: Str) -> Text { nearest(line.char_list()).wording() }

test "nonsense becomes poetry" {
  expect read("asdfghjkl;") == "a deft hill"
  expect read("sdfkljsdflkjweroiu") == "a kiss flows too"
  expect read("thecsaaaaatslwepsd") == "the cat sleeps"
  expect read("🐈") == "O"
}

test "a faultless line is left alone" {
  reading = nearest("The cat sleeps on the mat; I weep.".char_list())
  expect reading.wording() == "the cat sleeps on the mat I weep"
  expect reading.marks().all(mark => mark.fate is :kept)
}

test "only a space or a stop is kept outside a word" {
  symbol = Char(u8(each(32..127)))
  found = nearest("i weep{symbol}".char_list())
  is_kept_outside = found.pieces.last()?.sense is some(:space | :stop)
  expect is_kept_outside == " .,;:!?".char_list().has(symbol)
}

fn expect_sound(line: [Char], found: Reading) {
  expect found.marks().map(mark => mark.typed) == line
  var state = State.start
  for piece in found.pieces {
    printed = piece.marks.filter_map(mark => mark.printed())
    match piece.sense {
      :word(word) => {
        expect printed == word.spelling.char_list()
        state = state.after(word.part, word.sound()) else panic("a word is out of place")
      }
      :stop => {
        expect printed.size == 1 and ".,;:!?".char_list().has(printed[0])
        state = state.after(:stop, :consonant) else panic("a stop is out of place")
      }
      :space => expect printed == [' ']
      :noise => expect printed.is_empty()
    }
  }

  expect state.is_final()
}

test "any characters at all get a grammatical reading that accounts for them" (
  first: Char,
  rest: List<Char>,
) {
  line: List<Char> = [first] + rest
  expect_sound(line, nearest(line))
}

test "so does a kitten's line, however hard a theme pulls" (seed: u64, theme: Theme, pull: u8) {
  line = mash(seed, 40).char_list()
  expect_sound(line, favoring(line, [theme], pull))
}

// The model has its own copy of README.md's price list, and tries every word on every stretch.
fn price_to_discard(line: [Char], at: Int) -> Int {
  if at > 0 and keyboard.distance(line[at - 1], line[at]) == 0 { return 1 }
  for beside in [at - 1, at + 1] {
    if line.get(beside) is some(other) and keyboard.distance(other, line[at]) == 1 { return 4 }
  }

  if line[at] == ' ' { 5 } else { 8 }
}

fn price_to_spell(line: [Char], from: Int, to: Int, letters: [u8]) -> Int {
  if from == to { return 0 }
  var prices = List<Int>()
  if letters.size < to - from {
    prices.push(price_to_discard(line, from) + price_to_spell(line, from + 1, to, letters))
  }

  if letters.first() is some(letter) {
    steps = keyboard.distance(line[from], Char(letter))
    prices.push(max(4 * steps - 1, 0) + price_to_spell(line, from + 1, to, letters[1..]))
  }

  prices.min() else panic("the word fits")
}

fn lower_price(edit prices: Map<State, Int>, state: State?, price: Int) {
  edit known = prices.get_or_insert(state else return, price)
  known = min(known, price)
}

fn lowest_price(line: [Char]) -> Int? {
  var best = List.filled(line.size + 1, Map<State, Int>())
  best[0][:start] = 0
  for from, typed in line {
    here = copy best[from]
    for state, price in here {
      lower_price(edit best[from + 1], state, price + price_to_discard(line, from))
      if typed == ' ' and state != :start { lower_price(edit best[from + 1], state, price) }
      if ".,;:!?".char_list().has(typed) {
        lower_price(edit best[from + 1], state.after(:stop, :consonant), price)
      }
    }

    for word in lexicon.words {
      var entered = Map<State, Int>()
      for state, price in here {
        lower_price(edit entered, state.after(word.part, word.sound()), price)
      }

      for to in from + word.spelling.size..=line.size {
        spelled = price_to_spell(line, from, to, word.spelling)
        for state, price in entered { lower_price(edit best[to], state, price + spelled) }
      }
    }
  }

  best[line.size]
    .filter_map((state, price) => if state.is_final() { some(price) } else { none })
    .min()
}

type ShortSize = Int where 1 <= it <= 9

test "no grammatical poem is cheaper than the one that's found" (seed: u64, size: ShortSize) {
  set_time_limit(120s)
  line = mash(seed, size).char_list()
  expect lowest_price(line) == nearest(line).cost()
}

test "nor is one for these longer lines" {
  set_time_limit(120s)
  line = each(" i gp;  wqe fo", "o, sdfkljs. k").char_list()
  expect lowest_price(line) == nearest(line).cost()
}
