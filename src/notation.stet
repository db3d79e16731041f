// How typed text is written between ‹ and ›, so that it's safe to print and reads back exactly.
import unicode

// Puts typed text between ‹ and ›, with every character spelled out.
pub fn quote_in_full(typed: Str) -> Text {
  claim result == "‹" + typed.char_list().flat_map(symbol => shown(symbol)) + "›"

  var quoted = "‹"
  for symbol in typed.char_list() { quoted.add(show(symbol)) }
  quoted + "›"
}

// Quotes in full, but writes these characters as they are, even if they can't be seen.
pub fn quote_leaving_bare(typed: Str, bare: Set<Char>) -> Text {
  var quoted = "‹"
  for symbol in typed.chars {
    quoted.add(if bare.has(symbol) { "{symbol}" } else { show(symbol) })
  }

  quoted + "›"
}

const shortest_counted_run = 10

// Puts typed text between ‹ and ›, as a footnote does, with each long run counted.
pub fn quote(typed: Str) -> Text {
  claim result == quotation(typed.char_list())

  // However long a key is held, it takes little room.
  claim result.size
    <= "‹›".size + typed.char_list().chunks_by(symbol => symbol).sum(run => room_for(run))

  symbols = typed.char_list()
  runs = symbols.chunks_by(symbol => symbol)
  var quoted = "‹", digit_would_count = false
  for at, run in runs {
    invariant quoted == "‹" + written(runs[..at])
    invariant digit_would_count
      == (at > 0 and (runs[at - 1].size >= 10 or runs[at - 1].first() == '×'))
    invariant quoted.size <= "‹".size + runs[..at].sum(done => room_for(done))

    symbol = run[0]
    is_counted = run.size >= shortest_counted_run

    // Twelve j's and a 3 mustn't be taken for 123 j's, and nor must a typed "j×123".
    quoted.add(
      if digit_would_count and symbol.is_digit() { by_number(symbol) } else { show(symbol) }
    )
    quoted.add(if is_counted { "×{run.size}" } else { show(symbol).repeat(run.size - 1) })
    digit_would_count = is_counted or symbol == '×'
  }

  quoted + "›"
}

// A character that a terminal would obey or hide is given by its number, and so are the brackets
// themselves, so that a quotation can be read back in only one way.
fn show(symbol: Char) -> Text {
  claim result == shown(symbol)

  if symbol.is_unsafe_to_print() or is_hidden(symbol) or symbol is '‹' | '›' | '⟨' {
    by_number(symbol)
  } else {
    "{symbol}"
  }
}

// On a screen it takes no room, or passes for a plain space.
pub fn is_hidden(symbol: Char) -> Bool {
  unicode.char_width(symbol) == 0
    or unicode.is_default_ignorable(symbol)
    or (symbol.is_space() and symbol != ' ')
}

fn by_number(symbol: Char) -> Text { "⟨U+{Int(symbol).hex(4).upper_ascii()}⟩" }

pub spec fn quotation(typed: [Char]) -> [u8] {
  "‹" + written(typed.chunks_by(symbol => symbol)) + "›"
}

// Ten or more of a character are counted, and a digit after a count or a × is given by its number.
spec fn written(runs: [[Char]]) -> [u8] {
  run = runs.last() else return ""
  earlier = runs[..runs.size - 1]
  symbol = run.first() else return written(earlier)
  is_mistakable = symbol is '0'..='9'
    and earlier.last() is some(before)
    and (before.size >= 10 or before.first() == '×')
  written(earlier)
    + (if is_mistakable { numbered(symbol) } else { shown(symbol) })
    + (if run.size >= 10 { "×{run.size}" } else { shown(symbol).repeat(run.size - 1) })
}

// The most bytes that a run may take. A character's number takes up to 14.
spec fn room_for(run: [Char]) -> Int {
  if run.size < 10 { 14 * run.size } else { 36 }
}

spec fn shown(symbol: Char) -> [u8] {
  is_plain =
    not symbol.is_unsafe_to_print() and not is_hidden(symbol) and symbol is not '‹' | '›' | '⟨'
  if is_plain { "{symbol}" } else { numbered(symbol) }
}

spec fn numbered(symbol: Char) -> [u8] { "⟨U+{Int(symbol).hex(4).upper_ascii()}⟩" }
