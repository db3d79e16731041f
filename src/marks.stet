// What the editor may do with one typed character, and what each choice costs him.
import ./keyboard

// The reasons for discarding a character.
pub table Excuse | cost: Int {
  held           | 1  // It repeats the one before.
  paw            | 4  // Its key touches the one before or after, so one paw may have hit both.
  breath         | 5  // It's a space.
  stray          | 8
}

// A typed character, with the best excuse that there would be for discarding it.
pub data Stroke { typed: Char, excuse: Excuse }

pub type Fate = kept | corrected(Char) | discarded(Excuse)
pub data Mark { typed: Char, fate: Fate }

pub fn strokes(line: [Char]) -> List<Stroke> {
  claim result.map(stroke => stroke.typed) == line

  List.filled_by(line.size, at => Stroke { typed: line[at], excuse: excuse_at(line, at) })
}

fn excuse_at(line: [Char], at: Size) -> Excuse {
  behind = line.get(at - 1).map(other => keyboard.distance(other, line[at]))
  ahead = line.get(at + 1).map(other => keyboard.distance(other, line[at]))
  if behind == 0 { return :held }
  if behind == 1 or ahead == 1 { return :paw }
  if line[at] == ' ' { :breath } else { :stray }
}

// A capital counts as kept, since its key was the right one.
pub fn Stroke.read_as(self, letter: Char) -> Mark {
  Mark {
    typed: @typed,
    fate: if @typed.lower_ascii() == letter { :kept } else { :corrected(letter) },
  }
}

pub fn Stroke.discard(self) -> Mark { Mark { typed: @typed, fate: :discarded(@excuse) } }

// The price list in README.md.
pub spec fn Mark.price(self) -> Int {
  match @fate {
    :kept => 0
    :corrected(letter) => max(4 * keyboard.distance(@typed, letter) - 1, 3)
    :discarded(:held) => 1
    :discarded(:paw) => 4
    :discarded(:breath) => 5
    :discarded(:stray) => 8
  }
}

// A correction costs 3 for a neighboring key, and 4 more for each further step.
pub fn Mark.cost(self) -> Int {
  claim result == @price()

  match @fate {
    :kept => 0
    :corrected(letter) => 3 + 4 * max(keyboard.distance(@typed, letter) - 1, 0)
    :discarded(excuse) => excuse.cost
  }
}

// Returns what the mark puts in the poem.
pub fn Mark.printed(self) -> Char? {
  match @fate {
    :kept => @typed.lower_ascii()
    :corrected(letter) => letter
    :discarded(_) => none
  }
}

// Returns the cheapest way to mark up these strokes so that they spell these letters.
pub fn spell(span: [Stroke], letters: [Char]) -> List<Mark> {
  require letters.size <= span.size
  claim result.map(mark => mark.typed) == span.map(stroke => stroke.typed)
  claim result.filter_map(mark => mark.printed()) == letters

  is_read = plan_spelling(span, letters)
  var marks = List<Mark>(), spelled = 0
  for at, stroke in span {
    invariant 0 <= spelled <= letters.size and letters.size - spelled <= span.size - at
    invariant marks.map(mark => mark.typed) == span[..at].map(done => done.typed)
    invariant marks.filter_map(mark => mark.printed()) == letters[..spelled]

    missing = letters.size - spelled
    if missing > 0 and (missing == span.size - at or is_read[at][spelled]) {
      marks.push(stroke.read_as(letters[spelled]))
      spelled += 1
    } else {
      marks.push(stroke.discard())
    }
  }

  marks
}

// For each stroke and each letter, says whether to read the one as the other if it's the next
// needed.
fn plan_spelling(span: [Stroke], letters: [Char]) -> List<List<Bool>> {
  var is_read = List.filled(span.size, List.filled(letters.size, false))

  // The least that the later strokes cost if they spell the letters from each position on.
  var rest: List<Int?> = List.filled(letters.size, none)
  rest.push(0)
  for at, stroke in reverse span {
    for next in 0..=letters.size {
      rest[next] = rest[next].map(cost => cost + stroke.excuse.cost)
      letter = letters.get(next) else continue
      after = rest[next + 1] else continue
      if_read = stroke.read_as(letter).cost() + after
      if rest[next] is some(if_discarded) and if_discarded < if_read { continue }
      rest[next] = if_read
      is_read[at][next] = true
    }
  }

  is_read
}
