// Where the keys are on a US QWERTY keyboard.

// Each row sits half a key to the right of the one above, so the keys form a hexagonal grid.
data Key { row: Int, column: Int } where 0 <= row <= 4 and 0 <= column <= 13

// Each row, without Shift and with it. The dot stands for Caps Lock or Shift, which type nothing.
const rows: List<(Text, Text)> = [
  ("`1234567890-=", "~!@#$%^&*()_+"),
  ("\tqwertyuiop[]\\", "\tQWERTYUIOP\{}|"),
  ("·asdfghjkl;'", "·ASDFGHJKL:\""),
  ("·zxcvbnm,./", "·ZXCVBNM<>?"),
]

const keys: Map<Char, Key> = lay_out_keys()

fn lay_out_keys() -> Map<Char, Key> {
  var found = Map<Char, Key>()
  for row, (plain, shifted) in rows {
    for column, symbol in plain.char_list() { found[symbol] = Key { row, column } }
    for column, symbol in shifted.char_list() { found[symbol] = Key { row, column } }
  }

  _ = found.swap_remove('·')
  found
}

// The space bar runs from under C to under M, and counts as being wherever it's nearest.
fn key_of(symbol: Char, toward: Char) -> Key? {
  if symbol != ' ' { return keys.get(symbol) }
  other = try keys.get(toward)
  Key { row: 4, column: other.column.clamp(3, 6) }
}

// The distance of a character that isn't on this keyboard, which is more than any key's.
pub const off_keyboard = 15

pub type Distance = Int where 0 <= it <= off_keyboard

// Returns how many steps it takes to get from one character's key to the other's.
pub fn distance(a: Char, b: Char) -> Distance {
  if a == b { return 0 }
  from = key_of(a, b) else return off_keyboard
  to = key_of(b, a) else return off_keyboard
  down = to.row - from.row
  right = to.column - from.column
  max(max(down.abs(), right.abs()), (down + right).abs())
}
