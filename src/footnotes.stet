// The apparatus: a footnote for each word, which quotes what was typed and defends each change.
import unicode
import ./keyboard
import ./marks { Mark }
import ./reading { Reading }

// A footnote that was published before he counted held keys is saved without `counts_runs`.
pub data Footnote { word: Text, source: Text, defense: Text, counts_runs: Bool = false }

// Returns the quotation that heads the footnote. Earlier releases spelled out every run, and some
// left hidden characters bare, as the defense then shows. Such a page is still printed as it was
// published.
pub fn Footnote.heading(self) -> Text {
  claim if @counts_runs { result == quotation(@source.char_list()) }

  if @counts_runs { return quote(@source) }

  var quoted = quote_in_full(@source)
  for symbol in Set.of(@defense.char_list().filter(is_hidden)) {
    quoted = quoted.replace(by_number(symbol), "{symbol}")
  }

  quoted
}

// Puts typed text between ‹ and ›, with every character spelled out.
pub fn quote_in_full(typed: Str) -> Text {
  claim result == "‹" + typed.char_list().flat_map(symbol => shown(symbol)) + "›"

  var quoted = "‹"
  for symbol in typed.char_list() { quoted.add(show(symbol)) }
  quoted + "›"
}

const shortest_counted_run = 10

// Puts typed text between ‹ and ›, as a footnote does, with each long run counted.
fn quote(typed: Str) -> Text {
  claim result == quotation(typed.char_list())

  // However long a key is held, it takes little room.
  claim result.size
    <= "‹›".size + typed.char_list().chunks_by(symbol => symbol).sum(run => room_for(run))

  symbols = typed.char_list()
  runs = symbols.chunks_by(symbol => symbol)
  var quoted = "‹", digit_would_count = false
  for at, run in runs {
    invariant quoted == "‹" + written(runs[..at])
    invariant digit_would_count
      == (at > 0 and (runs[at - 1].size >= 10 or runs[at - 1].first() == '×'))
    invariant quoted.size <= "‹".size + runs[..at].sum(done => room_for(done))

    symbol = run[0]
    is_counted = run.size >= shortest_counted_run

    // Twelve j's and a 3 mustn't be taken for 123 j's, and nor must a typed "j×123".
    quoted.add(
      if digit_would_count and symbol.is_digit() { by_number(symbol) } else { show(symbol) }
    )
    quoted.add(if is_counted { "×{run.size}" } else { show(symbol).repeat(run.size - 1) })
    digit_would_count = is_counted or symbol == '×'
  }

  quoted + "›"
}

// A character that a terminal would obey or hide is given by its number, and so are the brackets
// themselves, so that a quotation can be read back in only one way.
fn show(symbol: Char) -> Text {
  claim result == shown(symbol)

  if symbol.is_unsafe_to_print() or is_hidden(symbol) or symbol is '‹' | '›' | '⟨' {
    by_number(symbol)
  } else {
    "{symbol}"
  }
}

// On a screen it takes no room, or passes for a plain space.
fn is_hidden(symbol: Char) -> Bool {
  unicode.char_width(symbol) == 0
    or unicode.is_default_ignorable(symbol)
    or (symbol.is_space() and symbol != ' ')
}

fn by_number(symbol: Char) -> Text { "⟨U+{Int(symbol).hex(4).upper_ascii()}⟩" }

spec fn quotation(typed: [Char]) -> [u8] { "‹" + written(typed.chunks_by(symbol => symbol)) + "›" }

// Ten or more of a character are counted, and a digit after a count or a × is given by its number.
spec fn written(runs: [[Char]]) -> [u8] {
  run = runs.last() else return ""
  earlier = runs[..runs.size - 1]
  symbol = run.first() else return written(earlier)
  is_mistakable = symbol is '0'..='9'
    and earlier.last() is some(before)
    and (before.size >= 10 or before.first() == '×')
  written(earlier)
    + (if is_mistakable { numbered(symbol) } else { shown(symbol) })
    + (if run.size >= 10 { "×{run.size}" } else { shown(symbol).repeat(run.size - 1) })
}

// The most bytes that a run may take. A character's number takes up to 14.
spec fn room_for(run: [Char]) -> Int {
  if run.size < 10 { 14 * run.size } else { 36 }
}

spec fn shown(symbol: Char) -> [u8] {
  is_plain =
    not symbol.is_unsafe_to_print() and not is_hidden(symbol) and symbol is not '‹' | '›' | '⟨'
  if is_plain { "{symbol}" } else { numbered(symbol) }
}

spec fn numbered(symbol: Char) -> [u8] { "⟨U+{Int(symbol).hex(4).upper_ascii()}⟩" }

// A word with all that follows it, up to the next. The first also has whatever came before it.
data Passage { word: Text, marks: List<Mark> }

spec fn typed_in(all: [Passage]) -> [Char] {
  all.flat_map(passage => passage.marks.map(mark => mark.typed))
}

fn passages(reading: Reading) -> List<Passage> {
  claim typed_in(result) == reading.typed()
  claim result.flat_map(passage => passage.marks) == reading.all_marks()

  var finished = List<Passage>(), current = Passage { word: "", marks: [] }
  for at, piece in reading.pieces {
    invariant typed_in(finished) + current.marks.map(mark => mark.typed)
      == reading.pieces[..at].flat_map(done => done.marks.map(mark => mark.typed))
    invariant finished.flat_map(passage => passage.marks) + current.marks
      == reading.pieces[..at].flat_map(done => done.marks)

    if piece.sense is :word(word) {
      if not current.word.is_empty() {
        finished.push(replace(edit current, Passage { word: "", marks: [] }))
      }

      current.word = word.in_print()
    }

    current.marks.extend(piece.marks)
  }

  finished + [current]
}

fn source_of(marked: [Mark]) -> Text {
  claim result.char_list() == marked.map(mark => mark.typed)

  Text.from_chars(marked.map(mark => mark.typed))
}

// The footnotes divide these marks among them, and each quotes its own, with runs counted, and
// owns up to them.
pub spec fn account_for(notes: [Footnote], marked: [Mark]) -> Bool {
  last = notes.last() else return marked.is_empty()
  from = marked.size - last.source.char_list().size
  from >= 0
    and last.source.char_list() == marked[from..].map(mark => mark.typed)
    and last.counts_runs
    and owns_up(last.defense, marked[from..])
    and account_for(notes[..notes.size - 1], marked[..from])
}

// The defense names each correction, and quotes each run of discards, among these marks.
spec fn owns_up(defense: [u8], marked: [Mark]) -> Bool {
  every run in marked.chunks_by(mark => mark.fate) {
    every admission in admissions(run) { defense.contains(admission) }
  }
}

// Returns the words that have to be said about a run of marks that have the same fate.
spec fn admissions(run: [Mark]) -> [[u8]] {
  first = run.first() else return []
  typed = run.map(mark => mark.typed)
  match first.fate {
    :kept => []
    :corrected(letter) => typed.map(symbol => "For " + quotation([symbol]) + " read {letter}")
    :discarded(:held | :paw) => ["I omit " + quotation(typed)]
    :discarded(:breath) => ["I close up a space"]
    :discarded(:stray) => ["I reject " + quotation(typed)]
  }
}

pub fn annotate(reading: Reading) -> List<Footnote> {
  claim result.flat_map(note => note.source.char_list()) == reading.typed()
  claim account_for(result, reading.all_marks())

  all = passages(reading)
  var editor = Advocate { mood: reading.cost() }, notes = List<Footnote>()
  for at, passage in all {
    invariant notes.flat_map(note => note.source.char_list()) == typed_in(all[..at])
    invariant account_for(notes, all[..at].flat_map(done => done.marks))

    defense = editor.defend(passage.marks)
    source = source_of(passage.marks)
    notes.push(Footnote { word: passage.word, source, defense, counts_runs: true })
  }

  notes
}

type Plea = faultless | neighbor | reach | conjecture | foreign | held | paw | breath | stray

// He takes his arguments for each plea in turn, so that a page repeats itself as late as it can.
type Advocate { mood: Int, times_pleaded: Map<Plea, Int> = Map() }

fn Advocate.argue(edit self, plea: Plea) -> Text {
  choices = arguments(plea).lines()
  edit times = @times_pleaded.get_or_insert(plea, 0)
  times += 1
  choices[(@mood + times) % choices.size]
}

fn Advocate.defend(edit self, marked: [Mark]) -> Text {
  claim owns_up(result, marked)

  runs = marked.chunks_by(mark => mark.fate)
  var sentences = List<Text>()
  for at, run in runs {
    invariant every done in runs[..at] {
      every admission in admissions(done) {
        any sentence in sentences { sentence.starts_with(admission) }
      }
    }

    sentences += @defend_run(run)
  }

  if sentences.is_empty() { sentences.push(@argue(:faultless)) }
  if marked.count(mark => mark.typed is 'A'..='Z') > 1 {
    sentences.push("I have lowered the poet's voice.")
  }

  proof join_keeps_openings(sentences.map(sentence => sentence.bytes), " ")
  sentences.join(" ")
}

proof fn join_keeps_openings(parts: [[u8]], gap: [u8]) {
  claim every part in parts {
    every opening: List<u8> {
      if part.starts_with(opening) { parts.join(gap).contains(opening) }
    }
  }
}

fn Advocate.defend_run(edit self, run: [Mark]) -> List<Text> {
  claim result.size == admissions(run).size
  claim every at, admission in admissions(run) { result[at].starts_with(admission) }

  typed = quote(source_of(run))
  match run[0].fate {
    :kept => []
    :corrected(letter) => run.map(mark => @defend_correction(mark, letter))
    :discarded(:held) => ["I omit {typed}, a held key: {@argue(:held)}"]
    :discarded(:paw) => ["I omit {typed}, {@argue(:paw)}"]
    :discarded(:breath) => ["I close up a space: {@argue(:breath)}"]
    :discarded(:stray) => ["I reject {typed}, {@argue(:stray)}"]
  }
}

fn Advocate.defend_correction(edit self, mark: Mark, letter: Char) -> Text {
  claim result.starts_with("For " + quotation([mark.typed]) + " read {letter}")

  argument = @argue(plea_for(keyboard.distance(mark.typed, letter)))
  "For {quote(source_of([mark]))} read {letter}, {argument}"
}

fn plea_for(distance: keyboard.Distance) -> Plea {
  if distance == keyboard.off_keyboard { return :foreign }
  match distance {
    1 => :neighbor
    2 => :reach
    else => :conjecture
  }
}

// Returns one argument on each line.
fn arguments(plea: Plea) -> Str {
  match plea {
    :faultless => """
      So in the manuscript.
      Letter-perfect. Let my critics explain that.
      Here an editor can only stand aside.
      Exactly as typed. I had to sit down.
      """
    :neighbor => """
      the very next key.
      its neighbor, at which the poet was plainly aiming.
      one key away; the desk is known to slope.
      next door. Keats needed more help than this.
      adjacent, and hidden at the time by the tail.
      a whisker's breadth away.
      the key beside it. No serious scholar disputes this.
      which it touches. The sense requires it.
      one key over, a common slip among writers with four feet.
      the next key along; the poet was facing the other way.
      a near miss, of the kind that Homer made daily.
      its neighbor. Professor Dachshund disagrees, which settles it.
      adjacent, and at this paw size much the same thing.
      the next key, which had a crumb on it.
      one key off; I was present, and saw the intention.
      close enough to have been warmed by the same toe.
      a neighbor, and so much more beautiful.
      """
    :reach => """
      two keys off, but the poet was stretching.
      two keys off: the legs were still short at this date.
      two keys off, and demanded by the meter.
      """
    :conjecture => """
      some way off, but within a single pounce.
      a distant key. I stake my reputation on it.
      far away on the keyboard, though not in spirit.
      """
    :foreign => """
      in my own translation.
      since I cannot find the original on any keyboard I own.
      """
    :held => """
      the poet was thinking.
      the poet had sat down.
      this is emphasis, not spelling.
      a bird had passed the window.
      a direction to the singer, no more.
      """
    :paw => """
      which came down with a neighboring key; genius has broad feet.
      the work of the other toes.
      caught by the edge of the same paw.
      pressed in passing by the fur.
      """
    :breath => """
      the poet was only drawing breath.
      a hind foot was resting on the bar.
      """
    :stray => """
      an interpolation by a later paw.
      which I attribute to the dog.
      which the poet would surely have cut in proof.
      """
  }
}
