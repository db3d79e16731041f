// Makes up lines for the tests, as a kitten would.
import random
import ./keyboard

// Mostly holds a key or moves to a neighbor, and sometimes leaps.
pub fn mash(seed: u64, size: Size) -> Text {
  keys = "1234567890-qwertyuiop[asdfghjkl;'zxcvbnm,./ ASK!é".char_list()
  var rng = random.new(seed), line = "", key = 'é'
  for _ in 0..size {
    reach = rng.choice([0, 1, 1, 1, 2, 15, 15]) else panic("there's a choice")
    within = keys.filter(other => key == 'é' or keyboard.distance(key, other) <= reach)
    key = within[rng.below(within.size)]
    line.push_char(key)
  }

  line
}
