// A line that's being typed at a terminal, and what each key does to it.
import unicode

pub type Draft { pub readonly typed: List<u8> }

pub type Action =
  | echo(List<u8>)  // Show this, and wait for the next key.
  | submit(List<u8>)
  | leave
  | interrupt
  | suspend

const ctrl_c = 3
const ctrl_d = 4
const ctrl_h = 8
const ctrl_u = 21
const ctrl_w = 23
const ctrl_z = 26
const ctrl_backslash = 28
const backspace = 127

// A Ctrl-D that was typed before the program started arrives as this.
const early_ctrl_d = 0

pub fn Draft.new() -> Draft { Draft { typed: [] } }

pub fn Draft.press(edit self, key: u8) -> Action {
  // However long the line is, it takes Tab and every byte of a printable character.
  claim if key == '\t' or (key >= ' ' and key != 127) { @typed == old @typed + [key] }

  // Enter hands over all of it, and nothing else does.
  claim (result is :submit(_)) == (key is '\r' | '\n')
  claim if result is :submit(line) { line == old @typed and @typed.is_empty() }

  // Ctrl-Z suspends the session, and leaves the line as it was.
  claim if key == 26 { result is :suspend and @typed == old @typed }

  match key {
    '\r' | '\n' => :submit(replace(edit @typed, []))
    draft.ctrl_d | draft.early_ctrl_d if @typed.is_empty() => :leave
    draft.ctrl_d => :echo([])
    draft.ctrl_c | draft.ctrl_backslash => :interrupt
    draft.ctrl_z => :suspend
    draft.backspace | draft.ctrl_h => @erase_from(last_char_start(@typed))
    draft.ctrl_w => @erase_from(last_word_start(@typed))
    draft.ctrl_u => @erase_from(0)
    else => {
      @typed.push(key)
      :echo(shown([key]))
    }
  }
}

fn Draft.erase_from(edit self, at: Size) -> Action {
  columns = unicode.display_width(shown(@typed.split_off(at)).utf8_lossy())
  :echo("\u{8} \u{8}".repeat(columns).into_bytes())
}

fn last_char_start(typed: [u8]) -> Size {
  typed.find_last_where(byte => byte is not 0x80..=0xbf) else 0
}

fn last_word_start(typed: [u8]) -> Size {
  gap = typed.trim_end().find_last_where(byte => byte.is_space()) else return 0
  gap + 1
}

// A control character is shown as the terminal would show it, as in ^[ for Esc.
pub fn shown(typed: [u8]) -> List<u8> {
  typed.flat_map(byte => if byte < ' ' { concat(["^", [byte + '@']]) } else { concat([[byte]]) })
}
