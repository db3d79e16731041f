fn neighbors(of: Char) -> Text {
  var found = ""
  for symbol in "1234567890qwertyuiop[asdfghjkl;zxcvbnm,./ ".chars {
    if distance(of, symbol) == 1 { found.push_char(symbol) }
  }

  found
}

test "a key's neighbors are the keys that touch it" {
  expect neighbors('s') == "weadzx"
  expect neighbors('q') == "12wa"
  expect neighbors('p') == "0o[l;"
  expect neighbors('b') == "ghvn "
  expect neighbors(' ') == "cvbnm"
}

test "Shift doesn't move a key" {
  expect distance('A', 'a') == 0
  expect distance(':', 'l') == 1
}

test "a character from elsewhere is further than any key" {
  expect distance('é', 'e') == off_keyboard
  expect distance('·', 'a') == off_keyboard
  expect distance('q', 'p') == 9
  for a in 32..127 {
    for b in 32..127 { expect distance(Char(u8(a)), Char(u8(b))) < off_keyboard }
  }
}

test "it's as far there as back" (a: Char, b: Char) { expect distance(a, b) == distance(b, a) }
