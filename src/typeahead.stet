// What has happened at the terminal that the session hasn't yet acted on.
import io
import tasks
import ./draft { JobControl }

pub type Event =
  | key(u8)
  | resumed  // The job was stopped, so the shell may have written over the line.
  | ended(io.Error?)

pub shared port Typeahead = Backlog { add, resume, end, next, next_urgent }

pub const arrived = tasks.Notify.new()

pub type Backlog { keys: Deque<u8>, was_resumed: Bool = false, ending: Event? = none }

pub fn Backlog.new() -> Backlog { Backlog { keys: Deque() } }

pub fn Backlog.add(edit self, keys: [u8]) {
  for key in keys { @keys.push_back(key) }
  arrived.wake_all()
}

pub fn Backlog.resume(edit self) {
  @was_resumed = true
  arrived.wake_all()
}

pub fn Backlog.end(edit self, take failure: io.Error?) {
  @ending = :ended(failure)
  arrived.wake_all()
}

// However often he was resumed, that's told once, and before any keys.
pub fn Backlog.next(edit self) -> Event? {
  if replace(edit @was_resumed, false) { return :resumed }
  if @keys.pop_front() is some(key) { :key(key) } else { @ending }
}

// Takes out the first key that ends or suspends the session, and leaves the others in order.
pub fn Backlog.next_urgent(edit self) -> JobControl? {
  for at, key in @keys {
    if draft.job_control(key) is some(control) {
      _ = @keys.remove(at)
      return control
    }
  }

  none
}
