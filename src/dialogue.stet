// Reads lines, and prints the answer to each.
import io
import sockets { Signals }
import terminal { NoTerminal, Screen }
import ./draft { Draft }

// Goes on until the input ends, or `answer` returns none. The greeting is only for a terminal.
pub fn hold<E>(greeting: [Text], answer: fn([u8]) -> List<Text>? fails E) {
  if not Terminal.is_terminal(:input) { return by_lines([], answer) }

  // A terminal silently cuts short a line that it edits itself, at 4,095 bytes on Linux. So the
  // keys are taken raw for the whole session, which also keeps those that come while he's thinking.
  (was_interrupted, signal) = terminal.in_place(
    1s,
    screen => by_keys(screen, greeting, answer),
  ) catch NoTerminal {} {
    return by_lines(greeting, answer)
  }

  if was_interrupted { Signals.exit_with_signal(:int) }
  if signal is some(kind) { Signals.exit_with_signal(kind) }
}

fn by_lines<E>(greeting: [Text], answer: fn([u8]) -> List<Text>? fails E) {
  print(greeting, ending: "")
  var input = io.stdin()
  while input.read_line() is some(line) { print(answer(line) else return, ending: "") }
}

// Returns true if it was ended by Ctrl-C.
fn by_keys<E>(screen: Screen, greeting: [Text], answer: fn([u8]) -> List<Text>? fails E) -> Bool {
  // One draft lasts the whole session.
  claim Draft.new.calls.size <= 1

  print(greeting, ending: "\r")
  var line = Draft()
  loop {
    keys = io.read_stdin_chunk() catch io.Error { reason: :canceled, .. } { return false }
    for key in keys else return false {
      match line.press(key) {
        :echo(shown) => io.write_stdout(shown)
        :submit(typed) => {
          io.write_stdout("\r\n")
          print(answer(typed) else return false, ending: "\r")
        }
        :leave => return false
        :interrupt => return true
        :suspend => {
          screen.suspend()
          io.write_stdout(draft.shown(line.typed))
        }
      }
    }
  }
}

// Prints these rows, if there are any, and a blank one. A raw terminal needs a CR before each LF.
fn print(rows: [Text], ending: Str) {
  if rows.is_empty() { return }
  for row in rows { Console.print(row.replace("\n", "{ending}\n") + ending) }
  Console.print(ending)
}
