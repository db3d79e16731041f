// A line that's being typed at a terminal, and what each key does to it.
import unicode

pub type Draft { pub readonly typed: List<u8> }

pub type Action =
  | echo(List<u8>)  // Show this, and wait for the next key.
  | submit(List<u8>)
  | leave
  | control(JobControl)

// What Ctrl-C or Ctrl-\ asks for, and what Ctrl-Z does.
pub type JobControl = interrupt | suspend

const ctrl_c = 3
const ctrl_d = 4
const ctrl_h = 8
const ctrl_u = 21
const ctrl_w = 23
const ctrl_z = 26
const ctrl_backslash = 28
const backspace = 127

// A Ctrl-D that was typed before the program started arrives as this.
const early_ctrl_d = 0

pub fn Draft.new() -> Draft { Draft { typed: [] } }

pub fn Draft.press(edit self, key: u8) -> Action {
  // However long the line is, it takes Tab and every byte of a printable character.
  claim if key == '\t' or (key >= ' ' and key != 127) { @typed == old @typed + [key] }

  // Enter hands over all of it, and nothing else does.
  claim (result is :submit(_)) == (key is '\r' | '\n')
  claim if result is :submit(line) { line == old @typed and @typed.is_empty() }

  // Ctrl-Z suspends the session, and leaves the line as it was.
  claim if key == 26 { result is :control(:suspend) and @typed == old @typed }

  // Backspace takes back the UTF-8 character that ends the line, or one byte if there's none.
  claim if key is 8 | 127 {
    was = old @typed
    if any at in 0..was.size { is_last_char(was, at) } {
      every at in 0..was.size {
        if is_last_char(was, at) { @typed == was[..at] }
      }
    } else {
      @typed == was[..max(was.size - 1, 0)]
    }
  }

  if job_control(key) is some(control) { return :control(control) }
  match key {
    '\r' | '\n' => :submit(replace(edit @typed, []))
    draft.ctrl_d | draft.early_ctrl_d if @typed.is_empty() => :leave
    draft.ctrl_d => :echo([])
    draft.backspace | draft.ctrl_h => @erase_from(last_char_start(@typed))
    draft.ctrl_w => @erase_from(last_word_start(@typed))
    draft.ctrl_u => @erase_from(0)
    else => {
      @typed.push(key)
      :echo(shown([key]))
    }
  }
}

// These keys act on the session, whatever the line holds.
pub fn job_control(key: u8) -> JobControl? {
  match key {
    draft.ctrl_c | draft.ctrl_backslash => :interrupt
    draft.ctrl_z => :suspend
    else => none
  }
}

// The bytes from this one on are exactly one character.
spec fn is_last_char(typed: [u8], at: Int) -> Bool {
  0 <= at < typed.size and utf8_whole(typed, at) and at + utf8_width(typed[at]) == typed.size
}

fn Draft.erase_from(edit self, at: Size) -> Action {
  columns = unicode.display_width(shown(@typed.split_off(at)).utf8_lossy())
  :echo("\u{8} \u{8}".repeat(columns).into_bytes())
}

// A last byte that doesn't complete a UTF-8 character counts as one by itself.
fn last_char_start(typed: [u8]) -> Size {
  for size in 2..=4 {
    at = typed.size - size
    if typed.decode_char(at)?.1 == size { return at }
  }

  max(typed.size - 1, 0)
}

fn last_word_start(typed: [u8]) -> Size {
  gap = typed.trim_end().find_last_where(byte => byte.is_space()) else return 0
  gap + 1
}

// A control character is shown as the terminal would show it, as in ^[ for Esc.
pub fn shown(typed: [u8]) -> List<u8> {
  typed.flat_map(byte => if byte < ' ' { concat(["^", [byte + '@']]) } else { concat([[byte]]) })
}
