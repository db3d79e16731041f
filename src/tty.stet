// The terminal that's being typed at, whether or not standard output goes there too.
//
// In std's raw modes, and so under `terminal.in_place`, an LF doesn't return to the margin, which
// spoils the rows that tee prints. Here it does, from the first row that's printed to the last.
import exec { TerminalModes }
import io
import net
import sockets { Signals }
import terminal { NoTerminal }
import unix { InputMode }

pub type Tty { stream: net.ConnId, raw_modes: TerminalModes, is_mid_row: Bool = false }

// Runs `f` with each key arriving as it's typed, unedited and unseen. A signal to stop cancels `f`,
// and then ends the program. If `f` fails or is killed, the runtime restores the terminal.
pub fn with_raw_keys<E>(f: fn(edit Tty) fails E) {
  (_, signal) = sockets.until_signal([:term, :int, :hup, :quit], 1s, () => {
    var tty = take_keys()
    f(edit tty)
    as_cleanup(() => tty.end_row())
    _ = Terminal.set_input_mode(:normal)  // This fails if the terminal has closed.
  })

  if signal is some(kind) { Signals.exit_with_signal(kind) }
}

fn take_keys() -> Tty {
  stream = match Exec.standard_stream(:input) {
    :ok(opened) => opened
    :failed(reason) => fail reason
  }

  set_mode(:raw)
  var raw_modes = match Exec.modes(stream) {
    :ok(found) => found
    :failed(reason) => fail reason
  }

  raw_modes.set([:opost, :onlcr], true)
  tty = Tty { stream, raw_modes }
  tty.set_raw_modes()
  tty
}

// Shows these bytes on the terminal, and never in a pipe or a file.
pub fn Tty.show(edit self, bytes: [u8]) {
  if bytes.last() is some(last) { @is_mid_row = last != '\n' }

  // After `< /dev/tty`, standard input is open only to read.
  if Net.write(@stream, bytes) is :closed {
    terminal.take_over_output(() => io.write_stdout(bytes)) catch NoTerminal {} {}
  }
}

// Stops the whole job as Ctrl-Z does, and returns when it's resumed.
pub fn Tty.suspend(edit self) {
  @end_row()
  set_mode(:stopped)

  // This tells the runtime that there's a mode to undo. With :raw, tee could be caught printing.
  set_mode(:no_echo)
  @set_raw_modes()
}

fn Tty.end_row(edit self) {
  if @is_mid_row { @show("\n") }
}

fn Tty.set_raw_modes(self) {
  if Exec.set_modes(@stream, @raw_modes) is :failed(reason) { fail reason }
}

fn set_mode(mode: InputMode) {
  if Terminal.set_input_mode(mode) is :failed(reason) { fail reason }
}
