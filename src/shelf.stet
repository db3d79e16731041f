// Keeps the collection in a file, which several sessions may share.
import cores
import io
import json
import ./collection { Collection }

pub fn load(path: Path) -> Collection {
  saved = io.read(path) catch io.Error { reason: :missing, .. } { return Collection() }
  collection.decode(saved)
}

// Another session had the collection for the whole wait, so nothing was changed.
pub data Taken {}

// Applies a change to the latest collection, and returns its announcement once that has been saved.
pub fn change(
  path: Path,
  wait: Duration,
  apply: pure fn(edit Collection) -> List<Text>,
) -> List<Text> {
  claim if succeeds {
    any io.update(saved_to, _, _, _) returned _ { saved_to == path }
  }

  claim never uses files except [io.update]

  var announcement = List<Text>(), has_had_turn = false
  io.update(path, wait: wait, contents => {
    has_had_turn = true

    // He may think for minutes, and the terminal has to be looked after meanwhile.
    (rows, changed) = cores.compute(() => {
      var works = if contents is some(saved) { collection.decode(saved) } else { Collection() }
      (apply(edit works), json.encode(works).into_bytes())
    }) else fail io.error(path, :canceled)

    announcement = rows
    changed
  }) catch io.Error(e) {
    if e.reason is :busy and not has_had_turn { fail Taken {} } else { fail e }
  }

  announcement
}
