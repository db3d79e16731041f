// The terminal that's being typed at, whether or not standard output goes there too.
//
// In std's raw modes, and so under `terminal.in_place`, an LF doesn't return to the margin, which
// spoils the rows that tee prints. Here it does, from the first row that's printed to the last.
import exec { TerminalModes }
import io
import net
import sockets { SignalQueue, Signals }
import tasks
import terminal { NoTerminal }
import unix { InputMode }
import ./typeahead { Event, Typeahead }

pub type Tty {
  stream: net.ConnId,
  raw_modes: TerminalModes,
  resumptions: read SignalQueue,
  is_mid_row: Bool = false,
}

// Runs `f` with each key arriving as it's typed, unedited and unseen. A signal to stop cancels `f`,
// and then ends the program. If `f` fails or is killed, the runtime restores the terminal.
pub fn with_raw_keys<R: Owned, E>(f: fn(edit Tty) -> R fails E) -> R {
  (outcome, signal) = sockets.until_signal([:term, :int, :hup, :quit], 1s, () => {
    outcome = sockets.receive_signals([:cont], resumptions => {
      var tty = take_keys(resumptions)
      listener = copy tty
      outcome = tasks.cancel_when(() => f(edit tty), () => listener.listen())
      as_cleanup(() => tty.end_row())
      outcome
    })

    _ = Terminal.set_input_mode(:normal)  // This fails if the terminal has closed.
    outcome
  })

  if signal is some(kind) { Signals.exit_with_signal(kind) }
  outcome
}

fn take_keys(resumptions: SignalQueue) -> Tty {
  stream = match Exec.standard_stream(:input) {
    :ok(opened) => opened
    :failed(reason) => fail reason
  }

  set_mode(:raw)
  var raw_modes = match Exec.modes(stream) {
    :ok(found) => found
    :failed(reason) => fail reason
  }

  raw_modes.set([:opost, :onlcr], true)
  tty = Tty { stream, raw_modes, resumptions }
  tty.set_raw_modes()
  tty
}

// Runs beside the session, since a stop may come while he's thinking. The shell then gets any keys
// that are still in the terminal, and resets its modes.
fn Tty.listen(self) {
  _ = tasks.all(
    () => @read_keys() catch e { Typeahead.end(e) },
    () => {
      while @notice_resumption(wait: forever) {}
    },
  )
}

fn Tty.read_keys(self) {
  while io.read_stdin_chunk() is some(keys) {
    _ = @notice_resumption(wait: 0s)  // These may have been typed straight after `fg`.
    Typeahead.add(keys)
  }

  Typeahead.end(none)
}

// Returns false if there was none.
fn Tty.notice_resumption(self, wait: Duration) -> Bool {
  if @resumptions.next(wait) is none { return false }
  @take_back() catch _ {}  // This fails if the session is being killed, or the terminal has closed.
  true
}

// Waits for a key, a resumption or the end of the input. Returns none if a signal cancels the wait.
pub fn next_event() -> Event? {
  :ok(event) = typeahead.arrived.wait_for_item(() => Typeahead.next()) else return none
  event
}

// Shows these bytes on the terminal, and never in a pipe or a file.
pub fn Tty.show(edit self, bytes: [u8]) {
  if bytes.last() is some(last) { @is_mid_row = last != '\n' }

  // After `< /dev/tty`, standard input is open only to read.
  if Net.write(@stream, bytes) is :closed {
    terminal.take_over_output(() => io.write_stdout(bytes)) catch NoTerminal {} {}
  }
}

// Stops the whole job as Ctrl-Z does, and returns when it's resumed.
pub fn Tty.suspend(edit self) {
  @end_row()
  set_mode(:stopped)
  @take_back()
}

// Makes the keys raw again, unless they still are. To do so, it waits to be in the foreground.
fn Tty.take_back(self) {
  // :no_echo isn't wanted for itself, and is replaced below. The point is to make one change
  // through `Terminal` before `Exec.set_modes`, for two reasons:
  // - The runtime then knows that the mode has changed, and restores it if he fails or is killed.
  // - After `kill %1`, which resumes him in the background, this call fails and lets him end.
  //   `Exec.set_modes` would only get him stopped again.
  // :raw would do both, but a row that tee printed in that moment wouldn't return to the margin.
  if not @is_raw() { set_mode(:no_echo) }

  _ = @resumptions.next(wait: 0s)  // This call does for all the resumptions so far.
  if not @is_raw() { @set_raw_modes() }
  Typeahead.resume()
}

fn Tty.is_raw(self) -> Bool { Exec.modes(@stream) == :ok(@raw_modes) }

pub fn Tty.end_row(edit self) {
  if @is_mid_row { @show("\n") }
}

fn Tty.set_raw_modes(self) {
  if Exec.set_modes(@stream, @raw_modes) is :failed(reason) { fail reason }
}

fn set_mode(mode: InputMode) {
  if Terminal.set_input_mode(mode) is :failed(reason) { fail reason }
}
