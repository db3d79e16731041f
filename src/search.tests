import ./keyboard
import ./mashing { family_words, garble, mash }

fn read(line: Str, taught: [Word] = []) -> Text { nearest(line.char_list(), taught).wording() }

test "nonsense becomes poetry" {
  expect read("asdfghjkl;") == "a deft hill"
  expect read("sdfkljsdflkjweroiu") == "a kiss flows too"
  expect read("thecsaaaaatslwepsd") == "the cat sleeps"
  expect read("🐈") == "O"
}

test "a faultless line is left alone" {
  reading = nearest("The cat sleeps on the mat; I weep.".char_list())
  expect reading.wording() == "the cat sleeps on the mat I weep"
  expect reading.marks().all(mark => mark.fate is :kept)
}

test "the plural of loch is lochs" {
  expect read("the lochs sleep") == "the lochs sleep"
  expect read("the loches sleep") == "the lochs sleep"
}

test "only a space or a stop is kept outside a word" {
  symbol = Char(u8(each(32..127)))
  found = nearest("i weep{symbol}".char_list())
  is_kept_outside = found.pieces.last()?.sense is some(:space | :stop)
  expect is_kept_outside == " .,;:!?".char_list().has(symbol)
}

fn expect_sound(line: [Char], found: Reading) {
  expect found.marks().map(mark => mark.typed) == line
  var state = State.start
  for piece in found.pieces {
    printed = piece.marks.filter_map(mark => mark.printed())
    match piece.sense {
      :word(word) => {
        expect printed == word.spelling.char_list()
        state = state.after(word.part, word.sound()) else panic("a word is out of place")
      }
      :stop => {
        expect printed.size == 1 and ".,;:!?".char_list().has(printed[0])
        state = state.after(:stop, :consonant) else panic("a stop is out of place")
      }
      :space => expect printed == [' ']
      :noise => expect printed.is_empty()
    }
  }

  expect state.is_final()
}

test "any characters at all get a grammatical reading that accounts for them" (
  first: Char,
  rest: List<Char>,
) {
  line: List<Char> = [first] + rest
  expect_sound(line, nearest(line))
}

test "a kitten's line gets a sound reading, however hard a theme pulls" (
  seed: u64,
  theme: Theme,
  pull: u8,
) {
  line = mash(seed, 40).char_list()
  expect_sound(line, favoring(line, [theme], pull))
}

// The models have their own copy of README.md's price list, and try every word on every stretch.
fn price_to_discard(line: [Char], at: Int) -> Int {
  if at > 0 and keyboard.distance(line[at - 1], line[at]) == 0 { return 1 }
  for beside in [at - 1, at + 1] {
    if line.get(beside) is some(other) and keyboard.distance(other, line[at]) == 1 { return 4 }
  }

  if line[at] == ' ' { 5 } else { 8 }
}

fn price_to_read(typed: Char, letter: u8) -> Int {
  max(4 * keyboard.distance(typed, Char(letter)) - 1, 0)
}

fn keep_lowest<K: Key + Plain, V: Ordered + Plain>(edit lowest: Map<K, V>, key: K?, value: V) {
  edit known = lowest.get_or_insert(key else return, value)
  if value < known { known = value }
}

// For stretches that begin at one place and end at each other, the price of each kind of word.
// After the price comes 0 if a taught word has it, and 1 if only one of his own does.
type WordPrices = Map<(Int, Part, Sound), (Int, Int)>

fn own_count(word: Word, taught: [Word]) -> Int {
  if taught.has(word) { 0 } else { 1 }
}

// The first model tries every way to spell a word, so it's only for short lines.
fn price_to_spell(line: [Char], from: Int, to: Int, letters: [u8]) -> Int {
  if from == to { return 0 }
  var prices = List<Int>()
  if letters.size < to - from {
    prices.push(price_to_discard(line, from) + price_to_spell(line, from + 1, to, letters))
  }

  if letters.first() is some(letter) {
    prices.push(
      price_to_read(line[from], letter) + price_to_spell(line, from + 1, to, letters[1..])
    )
  }

  prices.min() else panic("the word fits")
}

fn by_trial(line: [Char], from: Int, taught: [Word]) -> WordPrices {
  var prices = WordPrices()
  for word in lexicon.words + taught {
    for to in from + word.spelling.size..=line.size {
      price = price_to_spell(line, from, to, word.spelling)
      keep_lowest(edit prices, (to, word.part, word.sound()), (price, own_count(word, taught)))
    }
  }

  prices
}

// The second fills in the usual table of edit distances, for each word in turn.
fn by_table(line: [Char], from: Int, taught: [Word]) -> WordPrices {
  impossible = 1_000_000
  to_discard = List.filled_by(line.size, at => price_to_discard(line, at))
  to_read = line.map(typed => List.filled_by(26, letter => price_to_read(typed, 'a' + u8(letter))))
  var prices = WordPrices()
  kinds =
    (lexicon.words + taught).group_by(word => (word.part, word.sound(), own_count(word, taught)))
  for (part, sound, own), words in kinds {
    var cheapest = List.filled(line.size, impossible)
    for word in words {
      letters = word.spelling.bytes

      // The price of having spelled each number of letters.
      var spelled = List.filled(letters.size + 1, impossible)
      spelled[0] = 0
      for at in from..line.size {
        for done in reverse 0..letters.size {
          if_read = spelled[done] + to_read[at][letters[done] - 'a']
          spelled[done + 1] = min(if_read, spelled[done + 1] + to_discard[at])
        }

        spelled[0] += to_discard[at]
        cheapest[at] = min(cheapest[at], spelled[letters.size])
      }
    }

    for at, price in cheapest {
      if price < impossible {
        keep_lowest(edit prices, (at + 1, part, sound), (price, own))
      }
    }
  }

  prices
}

// Returns the lowest price of any grammatical poem, the fewest words at that price, and the fewest
// of those that weren't taught.
fn best_poem(
  line: [Char],
  word_prices: fn([Char], Int, [Word]) -> WordPrices,
  taught: [Word] = [],
) -> (Int, Int, Int)? {
  var best = List.filled(line.size + 1, Map<State, (Int, Int, Int)>())
  best[0][:start] = (0, 0, 0)
  for from, typed in line {
    here = copy best[from]
    offers = word_prices(line, from, taught)
    for state, (price, words, own) in here {
      keep_lowest(edit best[from + 1], state, (price + price_to_discard(line, from), words, own))
      if typed == ' ' and state != :start {
        keep_lowest(edit best[from + 1], state, (price, words, own))
      }

      if ".,;:!?".char_list().has(typed) {
        keep_lowest(edit best[from + 1], state.after(:stop, :consonant), (price, words, own))
      }

      for (to, part, sound), (spelled, more_own) in offers {
        keep_lowest(
          edit best[to],
          state.after(part, sound),
          (price + spelled, words + 1, own + more_own),
        )
      }
    }
  }

  best[line.size]
    .filter_map((state, score) => if state.is_final() { some(score) } else { none })
    .min()
}

fn found_poem(line: [Char], taught: [Word] = []) -> (Int, Int, Int) {
  found = nearest(line, taught)
  (found.cost(), found.words().size, found.words().sum(word => own_count(word, taught)))
}

type ShortSize = Int where 1 <= it <= 9
type LongSize = Int where 10 <= it <= 60

test "no grammatical poem is cheaper than the one that's found, or as cheap in fewer words" (
  seed: u64,
  size: ShortSize,
) {
  set_time_limit(120s)
  line = mash(seed, size).char_list()
  expect best_poem(line, by_trial) == found_poem(line)
  expect by_table(line, 0, []) == by_trial(line, 0, [])
}

test "no poem is nearer than the one that's found, for some longer lines" {
  set_time_limit(120s)
  line = each(" i gp;  wqe fo", "o, sdfkljs. k").char_list()
  expect best_poem(line, by_trial) == found_poem(line)
}

test "no poem is nearer for a kitten's line of the usual length" (seed: u64, size: LongSize) {
  set_time_limit(120s)
  line = mash(seed, size).char_list()
  expect best_poem(line, by_table) == found_poem(line)
}

test "no poem is nearer for words that were badly typed" (seed: u64) {
  set_time_limit(120s)
  line = garble(seed, 7).char_list()
  expect best_poem(line, by_table) == found_poem(line)
}

test "no poem is nearer for a long nap, a key held inside a word, or many short words" {
  set_time_limit(120s)
  line = each(mash(1, 120), "the ca{"a".repeat(70)}t sleeps", "igo".repeat(20) + "k").char_list()
  expect best_poem(line, by_table) == found_poem(line)
}

test "no poem is nearer with taught words, and none is as good with more of them" (seed: u64) {
  set_time_limit(120s)
  taught = family_words(seed, 12)
  line = each(garble(seed, 4, taught), garble(seed, 1, taught) + garble(seed, 2)).char_list()
  expect best_poem(line, by_table, taught) == found_poem(line, taught)
  expect_sound(line, nearest(line, taught))
}

test "no poem is nearer for a kitten's line, with hundreds of taught words" (
  seed: u64,
  size: ShortSize,
) {
  set_time_limit(120s)
  taught = family_words(seed, 400)
  line = mash(seed, size).char_list()
  expect best_poem(line, by_trial, taught) == found_poem(line, taught)
}

test "taught words change no poem that has none of them" (seed: u64) {
  taught = family_words(seed, 40)
  line = mash(seed, 20).char_list()
  found = nearest(line, taught)
  expect found.words().any(word => taught.has(word)) or found == nearest(line)
}

test "a taught word wins a tie, but not against a nearer poem or one with fewer words" {
  taught = lexicon.parse("mass: mulk\nadjective: alo ne")
  expect read("mjlk") == "milk" and read("mjlk", taught) == "mulk"
  expect read("milk", taught) == "milk"
  expect read("alonecats", taught) == "alo ne cats"
  expect read("catssitalonedeersat", taught) == "cats sit alone deer sat"
}

// This goes by the words, and not by the states of his grammar.
fn expect_english(words: [lexicon.Word]) {
  for at, word in words {
    if word.spelling == "did" { expect words[at + 1].spelling != "be" }
    if word.spelling is "mere" | "indoor" {
      expect words[at + 1..].first_items(2).any(next => next.part is :noun(_))
      expect at == 0 or words[at - 1].part is not :verb(:linking, _)
    }
  }
}

test "words that invite a solecism get the nearest poem that has none, whatever his theory" {
  set_time_limit(120s)
  opening = each("i did", "we may", "it is", "i hug")
  middle = each("be", "mere", "indoor")
  ending = each("", " sad", " cats", " mere cats sit", ", i sit")
  line = "{opening} {middle}{ending}".char_list()
  expect_english(nearest(line).words())
  expect_english(favoring(line, [:home], 6).words())
  expect best_poem(line, by_table) == found_poem(line)
}

test "of two faultless readings, he takes the one with fewer words" {
  adjective = each("lone", "new", "loud")
  expect nearest("cats sit a {adjective} deer sat".char_list()).cost() == 0
  expect read("catssita{adjective}deersat") == "cats sit a{adjective} deer sat"
}

test "the search has a route for every word, from every state that allows it" {
  for source, state in states {
    var offered = Map<Size, State>()
    for route in own_routes.filter(route => route.sources.has(source)) {
      for word in route.words { offered[word] = states[route.target] }
    }

    for index, word in lexicon.words {
      expect offered.get(index) == state.after(word.part, word.sound())
    }
  }
}
