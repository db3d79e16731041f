// Reads lines, and prints the answer to each.
import io
import sockets { Signals }
import tasks
import ./draft { Action, Draft }
import ./shelf { Taken }
import ./tty { Tty }
import ./typeahead { Backlog, Typeahead }

// The ways out of a session at a terminal, other than an error. The step that meets one fails with
// it, and `by_keys` catches them all.
type Ending =
  | quit           // /quit, or Ctrl-D on an empty line
  | interrupted    // Ctrl-C or Ctrl-\
  | input_ended    // The terminal has no more keys to give.
  | output_closed  // Nobody is reading the pipe that he prints to.
  | signaled       // A signal canceled a wait, and `with_raw_keys` will end the program by it.

// Goes on until the input ends, or `answer` returns none. The greeting is only for a terminal.
pub fn hold<E>(greeting: [Text], answer: fn([u8], Duration) -> List<Text>? fails E | Taken) {
  if not Terminal.is_terminal(:input) { return by_lines(answer) }

  // A terminal silently cuts short a line that it edits itself, at 4,095 bytes on Linux. So the
  // keys are taken raw for the whole session, which also keeps those that come while he's thinking.
  with Typeahead = Backlog() {
    match tty.with_raw_keys((edit screen) => by_keys(edit screen, greeting, answer)) {
      // A raw Ctrl-C is only a byte, but the shell expects it to end him as a signal does.
      :interrupted => Signals.exit_with_signal(:int)
      :quit | :input_ended | :output_closed | :signaled => {}
    }
  }
}

fn by_lines<E>(answer: fn([u8], Duration) -> List<Text>? fails E | Taken) {
  var input = io.stdin()
  while input.read_line() is some(line) { Stdout.write(printed(answer(line, forever) else return)) }
}

fn by_keys<E>(
  edit screen: Tty,
  greeting: [Text],
  answer: fn([u8], Duration) -> List<Text>? fails E | Taken,
) -> Ending {
  // One draft lasts the whole session.
  claim Draft.new.calls.size <= 1

  {
    print_and_pause(greeting)
    var line = Draft()
    loop {
      match tty.next_event() else fail Ending.signaled {
        :key(key) => act_on(line.press(key), edit screen, answer)
        :resumed => {
          screen.end_row()
          screen.show(draft.shown(line.typed))
        }
        :ended(none) => fail Ending.input_ended
        :ended(some(failure)) => fail failure
      }
    }
  } catch Ending(ending) {
    ending
  }
}

fn act_on<E>(
  action: Action,
  edit screen: Tty,
  answer: fn([u8], Duration) -> List<Text>? fails E | Taken,
) {
  match action {
    :echo(shown) => screen.show(shown)
    :submit(typed) => {
      screen.show("\n")
      rows = answer_in_turn(edit screen, wait => answer(typed, wait) else fail Ending.quit)
      print_and_pause(rows)
    }
    :leave => fail Ending.quit
    :control(:interrupt) => fail Ending.interrupted
    :control(:suspend) => screen.suspend()
  }
}

const silent_wait = 2s
const between_tries = 20ms

// Tries until no other session has the collection. A key is only acted on between tries, so he
// never has the collection himself when Ctrl-Z stops him.
fn answer_in_turn<E>(
  edit screen: Tty,
  attempt: fn(Duration) -> List<Text> fails E | Taken,
) -> List<Text> {
  { return attempt(silent_wait) } catch Taken {} {}
  screen.show("Another session has the collection. I am waiting.\n")
  loop {
    pause(between_tries)
    while Typeahead.next_urgent() is some(control) {
      match control {
        :interrupt => {
          screen.show("That line was not taken.\n")
          fail Ending.interrupted
        }
        :suspend => screen.suspend()
      }
    }

    { return attempt(0s) } catch Taken {} {}
  }
}

// Gives tee a moment to show the rows, before any keys that were typed ahead are echoed.
fn print_and_pause(rows: [Text]) {
  // While a slow reader is behind, `io.write_stdout` lets him go on listening for keys, where an
  // ordinary print would block every task. But the runtime ignores its failures, so he could lose
  // his output and still exit with 0. So if it fails, the rows are printed again in the ordinary
  // way, and it's that failure which sets the exit: SIGPIPE for a closed pipe, or otherwise 101.
  io.write_stdout(printed(rows)) catch _ { Stdout.write(printed(rows)) }
  if Stdout.flush() is :failed(:closed) { fail Ending.output_closed }
  pause(if Terminal.is_terminal(:output) { 0s } else { 10ms })
}

fn pause(length: Duration) {
  if tasks.sleep(length) is not :woke { fail Ending.signaled }
}

// Returns these rows, if there are any, and a blank one.
fn printed(rows: [Text]) -> Text {
  if rows.is_empty() { "" } else { rows.join("\n") + "\n\n" }
}
