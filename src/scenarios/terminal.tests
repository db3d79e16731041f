// Sessions at a simulated terminal. The scripts in test/ try a real one.
import io
import tasks
import server/scenarios { becomes_true, write_file }
import /src/main { open_session, saved_works, session, with_tool, works_file }

test "at a terminal, he introduces himself and answers each line as it comes" with scenarios {
  with_tool(() => {
    process = open_session()
    process.type_text("milk\r")
    expect becomes_true(1s, () => process.stdout().contains("Ode to Milk"))

    // What has been shown has been saved.
    process.signal(:kill)
    expect session("/original 1") == "‹milk›\n\n"
  })
}

test "in a logged session, my keys go to the terminal and his answers to the log" with scenarios {
  with_tool(() => {
    process = open_session(is_logged: true)
    greeting = process.stdout()
    process.type_text("milk\r\u{4}")
    expect process.wait_for_exit(1s) == 0
    expect process.terminal_output().lines() == ["milk"]
    expect process.stdout() == greeting + session("/read 1")
  })
}

test "the line that I was typing is still there after Ctrl-Z" with scenarios {
  with_tool(() => {
    process = open_session(is_logged: each(false, true))
    process.type_text("the cat sl\u{1a}")
    expect becomes_true(1s, () => process.terminal_output().count("the cat sl") == 2)
    process.type_text("eeps\r/quit\r")
    expect process.wait_for_exit(1s) == 0
    expect session("/original 1") == "‹the cat sleeps›\n\n"
  })
}

const waiting = "Another session has the collection. I am waiting."
const not_taken = "That line was not taken."

// Keeps the collection from every session until `scene` is over.
fn while_held(scene: fn()) {
  tasks.cancel_when(
    () => {
      _ = tasks.sleep(1s)
      scene()
    },
    () => io.update(works_file, _ => {
      _ = tasks.sleep(forever)
      fail io.error(works_file, :canceled)
    }) catch _ {},
  )
}

table Key | sends: Str {
  letter  | "o"
  enter   | "\r"
  erase   | "\u{7f}"
  kill    | "\u{15}"
  leave   | "\u{4}"
  suspend | "\u{1a}"
}

type Keys = List<Key> where it.size <= 8

// These are all the kinds of line that have to wait for their turn.
fn any_change() -> Str { each("milk", "/revise", "/teach name jo", "/forget miso") }

test "whatever I've typed while he waits, I can get out in a second, and nothing is changed" (
  keys: Keys,
  is_logged: Bool,
  is_backslash: Bool,
) with scenarios {
  set_time_limit(120s)
  with_tool(() => {
    _ = session("miso\n/teach name miso")
    saved = saved_works()
    process = open_session(is_logged)
    while_held(() => {
      process.type_text("{any_change()}\r")
      expect not becomes_true(1.9s, () => process.terminal_output().contains(waiting))
      expect becomes_true(0.5s, () => process.terminal_output().contains(waiting))
      for key in keys { process.type_text(key.sends) }
      process.type_text(if is_backslash { "\u{1c}" } else { "\u{3}" })
      expect process.wait_for_exit(1s) == 130
    })

    expect process.terminal_output().lines().last_items(2) == [waiting, not_taken]
    expect saved_works() == saved
    if is_logged { expect process.stdout().ends_with("as Ctrl-D does\n\n") }
  })
}

test "left to wait, he answers all my keys just as if he hadn't had to" (early: Keys, late: Keys)
    with scenarios {
  set_time_limit(120s)
  with_tool(() => {
    _ = session("miso\n/teach name miso")
    saved = saved_works()
    first = "{any_change()}\r" + early.map(key => key.sends).join("")
    rest = late.map(key => key.sends).join("") + "\r/quit\r"
    patient = open_session(is_logged: true)
    while_held(() => {
      patient.type_text(first)
      expect becomes_true(3s, () => patient.terminal_output().contains(waiting))
      patient.type_text(rest)
      expect patient.wait_for_exit(15s) is none
    })

    expect patient.wait_for_exit(5s) == 0 and patient.stderr() == ""
    expect patient.terminal_output().count(waiting) == 1
    changed = saved_works()

    write_file(works_file, saved)
    prompt = open_session(is_logged: true)
    prompt.type_text(first + rest)
    expect prompt.wait_for_exit(5s) == 0 and not prompt.terminal_output().contains(waiting)
    expect patient.stdout() == prompt.stdout() and saved_works() == changed
  })
}
