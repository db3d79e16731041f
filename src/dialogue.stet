// Reads lines, and prints the answer to each.
import io
import sockets { Signals }
import tasks
import ./draft { Draft }
import ./shelf { Taken }
import ./tty { Tty }
import ./typeahead { Backlog, Typeahead }

// Goes on until the input ends, or `answer` returns none. The greeting is only for a terminal.
pub fn hold<E>(greeting: [Text], answer: fn([u8], Duration) -> List<Text>? fails E | Taken) {
  if not Terminal.is_terminal(:input) { return by_lines(answer) }

  // A terminal silently cuts short a line that it edits itself, at 4,095 bytes on Linux. So the
  // keys are taken raw for the whole session, which also keeps those that come while he's thinking.
  var was_interrupted = false
  with Typeahead = Backlog() {
    tty.with_raw_keys((edit screen) => was_interrupted = by_keys(edit screen, greeting, answer))
  }

  if was_interrupted { Signals.exit_with_signal(:int) }
}

fn by_lines<E>(answer: fn([u8], Duration) -> List<Text>? fails E | Taken) {
  var input = io.stdin()
  while input.read_line() is some(line) { Stdout.write(printed(answer(line, forever) else return)) }
}

// Returns true if it was ended by Ctrl-C.
fn by_keys<E>(
  edit screen: Tty,
  greeting: [Text],
  answer: fn([u8], Duration) -> List<Text>? fails E | Taken,
) -> Bool {
  // One draft lasts the whole session.
  claim Draft.new.calls.size <= 1

  if not print_and_pause(greeting) { return false }
  var line = Draft()
  loop {
    match tty.next_event() else return false {
      :key(key) => match line.press(key) {
        :echo(shown) => screen.show(shown)
        :submit(typed) => {
          screen.show("\n")
          rows = answer_in_turn(edit screen, wait => answer(typed, wait)) catch Interrupted {} {
            return true
          }

          if not print_and_pause(rows else return false) { return false }
        }
        :leave => return false
        :interrupt => return true
        :suspend => screen.suspend()
      }
      :resumed => {
        screen.end_row()
        screen.show(draft.shown(line.typed))
      }
      :ended(failure) => fail failure else return false
    }
  }
}

const silent_wait = 2s
const between_tries = 20ms

data Interrupted {}

// Tries until no other session has the collection. A key is only acted on between tries, so he
// never has the collection himself when Ctrl-Z stops him.
fn answer_in_turn<E>(
  edit screen: Tty,
  attempt: fn(Duration) -> List<Text>? fails E | Taken,
) -> List<Text>? {
  { return attempt(silent_wait) } catch Taken {} {}
  screen.show("Another session has the collection. I am waiting.\n")
  loop {
    if tasks.sleep(between_tries) is not :woke { return none }
    while Typeahead.next_urgent() is some(action) {
      if action is :interrupt {
        screen.show("That line was not taken.\n")
        fail Interrupted {}
      }

      screen.suspend()
    }

    { return attempt(0s) } catch Taken {} {}
  }
}

// Gives tee a moment to show the rows, before any keys that were typed ahead are echoed. Returns
// false if a signal or a closed pipe has ended the session.
fn print_and_pause(rows: [Text]) -> Bool {
  // A print would keep him from listening while the reader is behind. But it's a print that makes
  // lost output count, in the exit code.
  io.write_stdout(printed(rows)) catch _ { Stdout.write(printed(rows)) }
  if Stdout.flush() is :failed(:closed) { return false }
  tasks.sleep(if Terminal.is_terminal(:output) { 0s } else { 10ms }) is :woke
}

// Returns these rows, if there are any, and a blank one.
fn printed(rows: [Text]) -> Text {
  if rows.is_empty() { "" } else { rows.join("\n") + "\n\n" }
}
