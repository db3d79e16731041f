// Helpers for the tests, which make up lines as a kitten would, and read footnotes as a scholar
// would.
import random
import ./keyboard

// Mostly holds a key or moves to a neighbor, and sometimes leaps.
pub fn mash(seed: u64, size: Size) -> Text {
  keys = "1234567890-qwertyuiop[asdfghjkl;'zxcvbnm,./ ASK!é".char_list()
  var rng = random.new(seed), line = "", key = 'é'
  for _ in 0..size {
    reach = rng.choice([0, 1, 1, 1, 2, 15, 15]) else panic("there's a choice")
    within = keys.filter(other => key == 'é' or keyboard.distance(key, other) <= reach)
    key = within[rng.below(within.size)]
    line.push_char(key)
  }

  line
}

// Returns the typed text that the first quotation in this line stands for.
pub fn unquote(line: Str) -> Text {
  (_, some(opened)) = line.cut_text("‹") else panic("there's no quotation")
  var typed = "", rest = opened.cut_text("›").0
  while rest.cut_text("⟨U+") is (plain, some(escape)) {
    (digits, some(after)) = escape.cut_text("⟩") else panic("an escape isn't closed")
    code = digits.parse_digits(16) else panic("an escape isn't a number")
    typed.add(plain)
    typed.push_char(Char.of(u32(code)) else panic("an escape isn't a character"))
    rest = after
  }

  typed + rest
}
