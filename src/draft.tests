// Returns the line that Enter submits after these keys, and all that they showed.
fn enter(keys: [u8]) -> (Text, Text) {
  var draft = Draft(), screen = List<u8>()
  for key in keys {
    :echo(more) = draft.press(key) else panic("the line goes on")
    screen += more
  }

  :submit(line) = draft.press('\r') else panic("Enter submits it")
  (line.utf8_lossy(), screen.utf8_lossy().replace("\u{8} \u{8}", "<"))
}

test "a control character is part of the line, and is shown safely" {
  expect enter("a\t\u{1b}[A\u{0}") == ("a\t\u{1b}[A\u{0}", "a^I^[[A^@")
}

test "Backspace takes back one character, and the columns that it filled" {
  backspace_key = each("\u{7f}", "\u{8}")
  (typed, screen) = each(("x", "x<"), ("é", "é<"), ("猫", "猫<<"), ("\t", "^I<<"))
  expect enter("{backspace_key}a{typed}{backspace_key}b") == ("ab", "a{screen}b")
}

test "Backspace takes back just one byte, if the line doesn't end in a whole character" {
  pound: [u8] = [0xa3]  // This is £ in Latin-1.
  expect enter(concat(["milk", pound, "\u{7f}"])).0 == "milk"
  expect enter(concat(["milk", pound, pound, "\u{7f}\u{7f}"])).0 == "milk"
  expect enter(concat(["milké", pound, "\u{7f}\u{7f}"])).0 == "milk"
}

test "Ctrl-W takes back a word, and Ctrl-U the line" {
  expect enter("a cat  \u{17}") == ("a ", "a cat  <<<<<")
  expect enter("cat\u{17}\u{17}") == ("", "cat<<<")
  expect enter("a cat\u{15}o") == ("o", "a cat<<<<<o")
}

test "Ctrl-D leaves only on an empty line" {
  var draft = Draft()
  expect draft.press(each(ctrl_d, early_ctrl_d)) == :leave
  expect enter("mi\u{4}lk") == ("milk", "milk")
}
