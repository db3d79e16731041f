fn neighbors(of: Char) -> Text {
  var found = ""
  for symbol in "1234567890qwertyuiop[asdfghjkl;zxcvbnm,./ ".chars {
    if distance(of, symbol) == 1 { found.push_char(symbol) }
  }

  found
}

test "a key's neighbors are the keys that touch it" {
  expect neighbors('s') == "weadzx"
  expect neighbors('q') == "12wa"
  expect neighbors('p') == "0o[l;"
  expect neighbors('b') == "ghvn "
  expect neighbors(' ') == "cvbnm"
}

test "Shift doesn't move a key" {
  expect distance('A', 'a') == 0
  expect distance(':', 'l') == 1
}

test "a character from elsewhere is further than any key" {
  expect distance('é', 'e') == off_keyboard
  expect distance('·', 'a') == off_keyboard
  expect distance('q', 'p') == 9
  for a in 32..127 {
    for b in 32..127 { expect distance(Char(u8(a)), Char(u8(b))) < off_keyboard }
  }
}

test "a distance is the same both ways" (a: Char, b: Char) {
  expect distance(a, b) == distance(b, a)
}

// The keyboard as it's seen from above. Keys touch if they're side by side or share a corner.
const picture = """
  ` 1 2 3 4 5 6 7 8 9 0 - =
   \t q w e r t y u i o p [ ] \\
      a s d f g h j k l ; '
       z x c v b n m , . /
  """

test "the distance between two keys is the fewest steps from one touching key to the next" {
  var places = List<(Char, Int, Int)>()
  for row, keys_in_row in picture.lines() {
    for column, symbol in keys_in_row.char_list() {
      if symbol != ' ' { places.push((symbol, row, column)) }
    }
  }

  expect places.size == 48
  for start in places {
    var steps = Map.of_pairs([(start.0, 0)]), queue: List<(Char, Int, Int)> = [start], done = 0
    while done < queue.size {
      (symbol, row, column) = queue[done]
      expect distance(start.0, symbol) == steps[symbol]
      for next in places {
        touches = (next.1 - row).abs() <= 1 and (next.1 - row).abs() + (next.2 - column).abs() == 2
        if touches and not steps.has(next.0) {
          steps[next.0] = steps[symbol] + 1
          queue.push(next)
        }
      }

      done += 1
    }

    expect queue.size == places.size
  }
}

test "every shifted character is on its own key" {
  for pair in "`~ 1! 2@ 3# 4$ 5% 6^ 7& 8* 9( 0) -_ =+ [\{ ]} \\| ;: '\" ,< .> /?".words() {
    expect distance(Char(pair[0]), Char(pair[1])) == 0
  }

  for letter in "abcdefghijklmnopqrstuvwxyz".bytes {
    expect distance(Char(letter), Char(letter.upper_ascii())) == 0
  }
}
