// Finds the grammatical poem nearest to a line, by Viterbi's algorithm. It goes through the line
// once, and keeps the best way to reach each state of the grammar and each letter of each word.
import ./grammar { Part, Sound, State }
import ./lexicon { Theme, Word }
import ./marks { Stroke }
import ./reading { Division, Reading, Sense }
import ./vocabulary

// Of the cheapest readings, returns one with the fewest words, and then the most taught ones.
pub fn nearest(line: [Char], taught: [Word] = []) -> Reading { favoring(line, [], 0, taught) }

// Returns the reading that would be cheapest if each word that these themes seek took `pull` off.
pub fn favoring(line: [Char], themes: [Theme], pull: Int, taught: [Word] = []) -> Reading {
  require line.size > 0
  claim result.typed() == line
  claim result.is_earned()
  claim result.is_grammatical()
  claim result.keeps_to(taught)

  var search = Search.new(line.size, themes, pull, taught)
  for at, stroke in marks.strokes(line) {
    invariant search.typed == line[..at] and search.words == vocabulary.all(taught)

    search.advance(stroke)
  }

  found = reading.mark_up(line, search.best_plan())
  if not found.is_grammatical() { panic("the search left the grammar") }
  found
}

// All the states that a poem can reach. The first is the start, and the search uses their
// positions.
const states: List<State> = reachable_states()

// Words of one kind, and all the states from which they lead to one target. Words are numbered from
// the first of his own, and the taught ones follow those.
data Route { sources: List<Size>, target: Size, words: List<Size> }

fn Route.is_taught(self) -> Bool { @words[0] >= lexicon.words.size }

const own_routes: List<Route> = find_routes(lexicon.words, first: 0)

fn words_by_kind(words: [Word], first: Size) -> Map<(Part, Sound), List<Size>> {
  var kinds = Map<(Part, Sound), List<Size>>()
  for index, word in words {
    kinds.get_or_insert((word.part, word.sound()), []).push(first + index)
  }

  kinds
}

fn reachable_states() -> List<State> {
  kinds = words_by_kind(lexicon.words, first: 0).keys()
  var found: List<State> = [:start], visited = 0
  while visited < found.size {
    state = found[visited]
    for (part, sound) in kinds { found.push_unique(state.after(part, sound) else continue) }
    if state.after_stop() is some(next) { found.push_unique(next) }
    visited += 1
  }

  found
}

fn position_of(state: State) -> Size { states.find(state) else panic("every state is listed") }

fn find_routes(listed: [Word], first: Size) -> List<Route> {
  var found = List<Route>()
  for (part, sound), words in words_by_kind(listed, first) {
    var by_target = Map<Size, List<Size>>()
    for source, state in states {
      next = state.after(part, sound) else continue
      by_target.get_or_insert(position_of(next), []).push(source)
    }

    for target, sources in by_target { found.push(Route { sources, target, words }) }
  }

  found
}

// A score that stands for "no way yet". It's far above any real one, even after a word's discount.
const unreached = 1 << 61

type Move = word(Size) | stop | space | noise

// A partial reading, which has this many taught words. That count isn't part of the score, since a
// long nap would overflow it. `origin` is where the last move began. It's two numbers in one, since
// a fourth field slows the search by a quarter.
data Trail { score: Int = unreached, taught: Size = 0, origin: Size = 0 }

// The last move began this many characters into the line, in this state.
fn Trail.from(self) -> Size { @origin / states.size }
fn Trail.source(self) -> Size { @origin % states.size }

data Arrival { trail: Trail = Trail {}, move: Move = :noise }

// A space or a stop takes up one character, at this index, which really is one.
spec fn Arrival.suits(self, typed: Char, at: Int) -> Bool {
  match @move {
    :space => @trail.from() == at and typed == ' '
    :stop => @trail.from() == at and reading.is_stop(typed)
    :word(_) | :noise => true
  }
}

fn Trail.plus(self, score: Int) -> Trail { Trail { ..self, score: @score + score } }

// The lower this is, the better the reading.
fn Trail.rank(self) -> (Int, Int) { (@score, -@taught) }

// The same as comparing ranks, but with no branch, which the inner loops need for their speed.
fn Trail.beats(self, other: Trail) -> Bool { @score < other.score + Int(@taught > other.taught) }

fn Arrival.offer(edit self, trail: Trail, move: Move) {
  if trail.beats(@trail) { self = Arrival { trail, move } }
}

type Search {
  words: List<Word>,
  routes: List<Route>,
  // A score is the cost times this scale, plus a count of words, which so only breaks ties.
  scale: Int,
  word_scores: List<Int>,
  // For each number of characters read, the best way to be between words in each state.
  arrivals: List<List<Arrival>>,
  // For each letter of each word of each route, the best way to have spelled up to and including
  // it.
  spelling: List<Trail>,
  // The characters that have been read so far.
  typed: ProofOnly<List<Char>> = proof_only([]),
}
  claim @arrivals.size == @typed.size + 1
  claim every at, typed in @typed {
    every arrival in @arrivals[at + 1] { arrival.suits(typed, at) }
  }

fn Search.new(line_size: Size, themes: [Theme], pull: Int, taught: [Word]) -> Search {
  claim result.typed.is_empty() and result.words == vocabulary.all(taught)

  // One liberty outweighs all the words that the line could hold.
  claim result.scale > line_size

  scale = line_size + 1
  words = vocabulary.all(taught)
  routes = own_routes + find_routes(taught, first: lexicon.words.size)
  word_scores = words.map(word => if word.is_sought(themes) { -pull * scale } else { 1 })

  var start = List.filled(states.size, Arrival {})
  start[0].trail.score = 0
  letters = routes.sum(route => route.words.sum(word => words[word].spelling.size))
  spelling = List.filled(letters, Trail {})
  Search { words, routes, scale, word_scores, arrivals: [start], spelling }
}

// Begins a move from this state, after the characters that have been read so far.
fn Search.leave(self, source: Size) -> Trail {
  from = @arrivals.size - 1
  Trail { ..@arrivals[from][source].trail, origin: from * states.size + source }
}

fn Search.advance(edit self, stroke: Stroke) {
  claim @typed == old @typed + [stroke.typed] and @words == old @words

  var next = List.filled(states.size, Arrival {})
  @advance_between_words(stroke, edit next)
  @advance_within_words(stroke, edit next)
  @arrivals.push(next)
  @typed = proof_only(@typed + [stroke.typed])
}

fn Search.advance_between_words(self, stroke: Stroke, edit next: List<Arrival>) {
  proved require every arrival in next { arrival.suits(stroke.typed, @typed.size) }
  claim every arrival in next { arrival.suits(stroke.typed, @typed.size) }

  for source, state in states {
    trail = @leave(source)
    next[source].offer(trail.plus(stroke.excuse.cost * @scale), :noise)

    // A space before the first word divides nothing, so it can't be kept.
    if stroke.typed == ' ' and state is not :start { next[source].offer(trail, :space) }
    if stroke.typed is '.' | ',' | ';' | ':' | '!' | '?' and state.after_stop() is some(target) {
      next[position_of(target)].offer(trail, :stop)
    }
  }
}

fn Search.advance_within_words(edit self, stroke: Stroke, edit next: List<Arrival>) {
  proved require every arrival in next { arrival.suits(stroke.typed, @typed.size) }
  claim @typed == old @typed and @words == old @words
  claim every arrival in next { arrival.suits(stroke.typed, @typed.size) }

  to_discard = stroke.excuse.cost * @scale
  to_read = List.filled_by(26, letter => stroke.read_as(Char('a' + u8(letter))).cost() * @scale)
  var cell = 0
  for route in @routes {
    source = route.sources.min_by(state => @leave(state).rank()) else panic("a route has a source")
    var entry = @leave(source)
    if route.is_taught() { entry.taught += 1 }
    for word in route.words {
      letters = @words[word].spelling.bytes
      edit cells = @spelling[cell..cell + letters.size]
      var before = entry.plus(@word_scores[word])
      for at, letter in letters {
        if_read = before.plus(to_read[letter - 'a'])
        before = cells[at]
        if_discarded = before.plus(to_discard)
        cells[at] = if if_read.beats(if_discarded) { if_read } else { if_discarded }
      }

      cell += letters.size
      next[route.target].offer(@spelling[cell - 1], :word(word))
    }
  }
}

// Some final state has always been reached, since any one character can be corrected to "O".
fn Search.best_plan(self) -> List<Division> {
  claim reading.divides(result, @typed)
  claim every division in result {
    if division.sense is :word(word) { @words.has(word) }
  }

  endings = states.filter(state => state.is_final()).map(position_of)
  var state = endings.min_by(ending => @leave(ending).rank()) else panic("a poem can end")
  var plan = List<Division>(), at = @arrivals.size - 1
  while at > 0 {
    invariant 0 <= at <= @typed.size and reading.divides(plan.reversed(), @typed[at..])

    Arrival { trail, move } = @arrivals[at][state]
    plan.push(Division { sense: move.sense(@words), size: at - trail.from() })
    (at, state) = (trail.from(), trail.source())
  }

  plan.reversed()
}

fn Move.sense(self, words: [Word]) -> Sense {
  match self {
    :word(index) => :word(words[index])
    :stop => :stop
    :space => :space
    :noise => :noise
  }
}
