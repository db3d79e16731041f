// The apparatus: a footnote for each word, which quotes what was typed and defends each change.
import ./keyboard
import ./marks { Mark }
import ./notation { quotation, quote }
import ./reading { Reading }

// A footnote that was published before he counted held keys is saved without `counts_runs`.
pub data Footnote { word: Text, source: Text, defense: Text, counts_runs: Bool = false }

// A heading isn't saved, and has to be printed as it was published. So it has one of three styles,
// by the release that wrote the page.
type Style =
  // Every new page counts its long runs, as in ‹j×12›.
  | counted
  // A page from before he counted spells them out.
  | in_full
  // A page from the earliest releases also leaves these hidden characters bare, without a number.
  | partly_bare(Set<Char>)

fn Footnote.style(self) -> Style {
  if @counts_runs { return :counted }

  // No flag marks the earliest pages, but a saved defense quotes in the same style as its heading.
  bare = Set.of(@defense.char_list().filter(notation.is_hidden))
  if bare.is_empty() { :in_full } else { :partly_bare(bare) }
}

// Returns the quotation that heads the footnote.
pub fn Footnote.heading(self) -> Text {
  claim if @counts_runs { result == quotation(@source.char_list()) }

  match @style() {
    :counted => quote(@source)
    :in_full => notation.quote_in_full(@source)
    :partly_bare(bare) => notation.quote_leaving_bare(@source, bare)
  }
}

// A word with all that follows it, up to the next. The first also has whatever came before it.
data Passage { word: Text, marks: List<Mark> }

spec fn typed_in(all: [Passage]) -> [Char] {
  all.flat_map(passage => passage.marks.map(mark => mark.typed))
}

fn passages(reading: Reading) -> List<Passage> {
  claim typed_in(result) == reading.typed()
  claim result.flat_map(passage => passage.marks) == reading.all_marks()

  var finished = List<Passage>(), current = Passage { word: "", marks: [] }
  for at, piece in reading.pieces {
    invariant typed_in(finished) + current.marks.map(mark => mark.typed)
      == reading.pieces[..at].flat_map(done => done.marks.map(mark => mark.typed))
    invariant finished.flat_map(passage => passage.marks) + current.marks
      == reading.pieces[..at].flat_map(done => done.marks)

    if piece.sense is :word(word) {
      if not current.word.is_empty() {
        finished.push(replace(edit current, Passage { word: "", marks: [] }))
      }

      current.word = word.in_print()
    }

    current.marks.extend(piece.marks)
  }

  finished + [current]
}

fn source_of(marked: [Mark]) -> Text {
  claim result.char_list() == marked.map(mark => mark.typed)

  Text.from_chars(marked.map(mark => mark.typed))
}

// The footnotes divide these marks among them, and each quotes its own, with runs counted, and
// owns up to them.
pub spec fn account_for(notes: [Footnote], marked: [Mark]) -> Bool {
  last = notes.last() else return marked.is_empty()
  from = marked.size - last.source.char_list().size
  from >= 0
    and last.source.char_list() == marked[from..].map(mark => mark.typed)
    and last.counts_runs
    and owns_up(last.defense, marked[from..])
    and account_for(notes[..notes.size - 1], marked[..from])
}

// The defense names each correction, and quotes each run of discards, among these marks.
spec fn owns_up(defense: [u8], marked: [Mark]) -> Bool {
  every run in marked.chunks_by(mark => mark.fate) {
    every admission in admissions(run) { defense.contains(admission) }
  }
}

// Returns the words that have to be said about a run of marks that have the same fate.
spec fn admissions(run: [Mark]) -> [[u8]] {
  first = run.first() else return []
  typed = run.map(mark => mark.typed)
  match first.fate {
    :kept => []
    :corrected(letter) => typed.map(symbol => "For " + quotation([symbol]) + " read {letter}")
    :discarded(:held | :paw) => ["I omit " + quotation(typed)]
    :discarded(:breath) => ["I close up a space"]
    :discarded(:stray) => ["I reject " + quotation(typed)]
  }
}

pub fn annotate(reading: Reading) -> List<Footnote> {
  claim result.flat_map(note => note.source.char_list()) == reading.typed()
  claim account_for(result, reading.all_marks())

  all = passages(reading)
  var editor = Advocate { mood: reading.cost() }, notes = List<Footnote>()
  for at, passage in all {
    invariant notes.flat_map(note => note.source.char_list()) == typed_in(all[..at])
    invariant account_for(notes, all[..at].flat_map(done => done.marks))

    defense = editor.defend(passage.marks)
    source = source_of(passage.marks)
    notes.push(Footnote { word: passage.word, source, defense, counts_runs: true })
  }

  notes
}

type Plea = faultless | neighbor | reach | conjecture | foreign | held | paw | breath | stray

// He takes his arguments for each plea in turn, so that a page repeats itself as late as it can.
type Advocate { mood: Int, times_pleaded: Map<Plea, Int> = Map() }

fn Advocate.argue(edit self, plea: Plea) -> Text {
  choices = arguments(plea).lines()
  edit times = @times_pleaded.get_or_insert(plea, 0)
  times += 1
  choices[(@mood + times) % choices.size]
}

fn Advocate.defend(edit self, marked: [Mark]) -> Text {
  claim owns_up(result, marked)

  runs = marked.chunks_by(mark => mark.fate)
  var sentences = List<Text>()
  for at, run in runs {
    invariant every done in runs[..at] {
      every admission in admissions(done) {
        any sentence in sentences { sentence.starts_with(admission) }
      }
    }

    sentences += @defend_run(run)
  }

  if sentences.is_empty() { sentences.push(@argue(:faultless)) }
  if marked.count(mark => mark.typed is 'A'..='Z') > 1 {
    sentences.push("I have lowered the poet's voice.")
  }

  proof join_keeps_openings(sentences.map(sentence => sentence.bytes), " ")
  sentences.join(" ")
}

proof fn join_keeps_openings(parts: [[u8]], gap: [u8]) {
  claim every part in parts {
    every opening: List<u8> {
      if part.starts_with(opening) { parts.join(gap).contains(opening) }
    }
  }
}

fn Advocate.defend_run(edit self, run: [Mark]) -> List<Text> {
  claim result.size == admissions(run).size
  claim every at, admission in admissions(run) { result[at].starts_with(admission) }

  typed = quote(source_of(run))
  match run[0].fate {
    :kept => []
    :corrected(letter) => run.map(mark => @defend_correction(mark, letter))
    :discarded(:held) => ["I omit {typed}, a held key: {@argue(:held)}"]
    :discarded(:paw) => ["I omit {typed}, {@argue(:paw)}"]
    :discarded(:breath) => ["I close up a space: {@argue(:breath)}"]
    :discarded(:stray) => ["I reject {typed}, {@argue(:stray)}"]
  }
}

fn Advocate.defend_correction(edit self, mark: Mark, letter: Char) -> Text {
  claim result.starts_with("For " + quotation([mark.typed]) + " read {letter}")

  argument = @argue(plea_for(keyboard.distance(mark.typed, letter)))
  "For {quote(source_of([mark]))} read {letter}, {argument}"
}

fn plea_for(distance: keyboard.Distance) -> Plea {
  if distance == keyboard.off_keyboard { return :foreign }
  match distance {
    1 => :neighbor
    2 => :reach
    else => :conjecture
  }
}

// Returns one argument on each line.
fn arguments(plea: Plea) -> Str {
  match plea {
    :faultless => """
      So in the manuscript.
      Letter-perfect. Let my critics explain that.
      Here an editor can only stand aside.
      Exactly as typed. I had to sit down.
      """
    :neighbor => """
      the very next key.
      its neighbor, at which the poet was plainly aiming.
      one key away; the desk is known to slope.
      next door. Keats needed more help than this.
      adjacent, and hidden at the time by the tail.
      a whisker's breadth away.
      the key beside it. No serious scholar disputes this.
      which it touches. The sense requires it.
      one key over, a common slip among writers with four feet.
      the next key along; the poet was facing the other way.
      a near miss, of the kind that Homer made daily.
      its neighbor. Professor Dachshund disagrees, which settles it.
      adjacent, and at this paw size much the same thing.
      the next key, which had a crumb on it.
      one key off; I was present, and saw the intention.
      close enough to have been warmed by the same toe.
      a neighbor, and so much more beautiful.
      """
    :reach => """
      two keys off, but the poet was stretching.
      two keys off: the legs were still short at this date.
      two keys off, and demanded by the meter.
      """
    :conjecture => """
      some way off, but within a single pounce.
      a distant key. I stake my reputation on it.
      far away on the keyboard, though not in spirit.
      """
    :foreign => """
      in my own translation.
      since I cannot find the original on any keyboard I own.
      """
    :held => """
      the poet was thinking.
      the poet had sat down.
      this is emphasis, not spelling.
      a bird had passed the window.
      a direction to the singer, no more.
      """
    :paw => """
      which came down with a neighboring key; genius has broad feet.
      the work of the other toes.
      caught by the edge of the same paw.
      pressed in passing by the fur.
      """
    :breath => """
      the poet was only drawing breath.
      a hind foot was resting on the bar.
      """
    :stray => """
      an interpolation by a later paw.
      which I attribute to the dog.
      which the poet would surely have cut in proof.
      """
  }
}
