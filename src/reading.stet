// A reading of a typed line: its words, and what became of each character.
import ./grammar { State }
import ./lexicon { Word }
import ./marks { Mark, Stroke }
import ./vocabulary

// What a stretch of the line is taken for. A stop is the poet's own punctuation.
pub type Sense = word(Word) | stop | space | noise

// One step of a plan for reading a line, which takes up the next `size` characters.
pub data Division { sense: Sense, size: Size }

pub data Piece { sense: Sense, marks: List<Mark> }
pub data Reading { pieces: List<Piece> }

pub spec fn Reading.typed(self) -> [Char] {
  @pieces.flat_map(piece => piece.marks.map(mark => mark.typed))
}

pub spec fn Reading.all_marks(self) -> [Mark] { @pieces.flat_map(piece => piece.marks) }

pub spec fn Reading.is_earned(self) -> Bool {
  every piece in @pieces { piece.is_earned() }
}

// Each letter of a word is a typed character that was kept or corrected, in the order typed.
// Outside a word nothing is corrected, and only a space or a stop is kept.
pub spec fn Piece.is_earned(self) -> Bool {
  match @sense {
    :word(word) => @marks.filter_map(mark => mark.printed()) == word.spelling.char_list()
    :space => @marks.size == 1 and @marks[0].fate is :kept and @marks[0].typed == ' '
    :stop => @marks.size == 1 and @marks[0].fate is :kept and is_stop(@marks[0].typed)
    :noise => every mark in @marks { mark.fate is :discarded(_) }
  }
}

// Each word is one of his own, or one of these, and has the theme that it counts toward.
pub spec fn Reading.keeps_to(self, taught: [Word]) -> Bool {
  every piece in @pieces { piece.sense.keeps_to(taught) }
}

pub spec fn Sense.keeps_to(self, taught: [Word]) -> Bool {
  if self is :word(word) { vocabulary.all(taught).has(word) } else { true }
}

pub spec fn is_stop(typed: Char) -> Bool { typed is '.' | ',' | ';' | ':' | '!' | '?' }

spec fn Sense.suits(self, typed: [Char]) -> Bool {
  match self {
    :space => typed.size == 1 and typed[0] == ' '
    :stop => typed.size == 1 and is_stop(typed[0])
    :word(_) | :noise => true
  }
}

// The plan takes up the whole line, and finds spaces and stops only where they were typed.
pub spec fn divides(plan: [Division], line: [Char]) -> Bool {
  first = plan.first() else return line.is_empty()
  first.size <= line.size
    and first.sense.suits(line[..first.size])
    and divides(plan[1..], line[first.size..])
}

pub fn mark_up(line: [Char], plan: [Division]) -> Reading {
  require plan.sum(division => division.size) == line.size
  proved require divides(plan, line)
  claim result.typed() == line
  claim result.is_earned()
  claim result.pieces.map(piece => piece.sense) == plan.map(division => division.sense)

  strokes = marks.strokes(line)
  var pieces = List<Piece>(), at = 0
  for step, division in plan {
    // `at` is where the plan has got to in the line.
    invariant at == plan[..step].sum(done => done.size) and 0 <= at <= line.size
    invariant pieces.flat_map(piece => piece.marks.map(mark => mark.typed)) == line[..at]
    invariant divides(plan[step..], line[at..])
    invariant pieces.map(piece => piece.sense) == plan[..step].map(done => done.sense)

    pieces.push(mark_piece(strokes[at..at + division.size], division.sense))
    at += division.size
  }

  Reading { pieces }
}

fn mark_piece(span: [Stroke], sense: Sense) -> Piece {
  proved require sense.suits(span.map(stroke => stroke.typed))
  claim result.marks.map(mark => mark.typed) == span.map(stroke => stroke.typed)
  claim result.is_earned()

  marked = match sense {
    :word(word) => marks.spell(span, word.spelling.char_list())
    :stop | :space => span.map(stroke => Mark { typed: stroke.typed, fate: :kept })
    :noise => span.map(stroke => stroke.discard())
  }

  Piece { sense, marks: marked }
}

// How far the reading is from what was typed.
pub fn Reading.cost(self) -> Int {
  claim result >= 0 and (result == 0) == @is_faultless()
  claim result == @liberties()

  @pieces.sum(piece => piece.marks.sum(mark => mark.cost()))
}

pub spec fn Reading.liberties(self) -> Int {
  @pieces.sum(piece => piece.marks.sum(mark => mark.price()))
}

pub spec fn Reading.is_faultless(self) -> Bool {
  every piece in @pieces {
    every mark in piece.marks { mark.fate is :kept }
  }
}

pub fn Reading.is_grammatical(self) -> Bool {
  var state = State.start
  for piece in @pieces {
    match piece.sense {
      :word(word) => state = state.after(word.part, word.sound()) else return false
      :stop => state = state.after_stop() else return false
      :space | :noise => {}
    }
  }

  state.is_final()
}

pub fn Reading.marks(self) -> List<Mark> { @pieces.flat_map(piece => piece.marks) }

pub fn Reading.words(self) -> List<Word> {
  @pieces.filter_map(piece => if piece.sense is :word(word) { some(word) } else { none })
}

pub fn Reading.names(self) -> List<Text> {
  @words().filter(word => word.part is :name).map(word => word.in_print())
}

pub fn Reading.wording(self) -> Text { @words().map(word => word.in_print()).join(" ") }
