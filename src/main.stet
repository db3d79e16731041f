// kitten [FILE]
//
// Reads lines of keyboard nonsense, and publishes a critical edition of each.
import cli
import io
import json
import system
import ./collection { Collection }
import ./dialogue
import ./editor
import ./reports
import ./request
import ./shelf

// Publishes each line that's typed as a poem. Type /help for the other commands.
data Options {
  file: cli.File?,  // where the works are kept (default: collected-works.json)
}

Options is cli.Cli { file as "FILE" }

// A page gets into the collection only by the two functions that are proved to keep to the rules.
claim never uses Collection.publish except [editor.publish]
claim never uses Collection.reissue except [editor.revise]

// The dictionary changes only by the two that are proved to leave the pages alone.
claim never uses Collection.teach except [editor.teach]
claim never uses Collection.forget except [editor.forget]

// Nothing else writes to a file, so every change is made in turn to the latest collection.
claim never uses files except [files.read, shelf.change]

// Returns the rows to print, or none if it's time to leave. A change waits this long for its turn.
fn answer(path: Path, typed: [u8], wait: Duration) -> List<Text>? {
  line = typed.utf8() else return ["That line isn't UTF-8, and even I cannot read it."]
  match request.parse(line) {
    :nothing => []
    :quit => none
    :help => [request.help]
    :publish => shelf.change(path, wait, (edit works) => editor.publish(edit works, line))
    :contents => reports.contents(shelf.load(path))
    :career => reports.essay(shelf.load(path))
    :revise => shelf.change(path, wait, editor.revise)
    :read(number, edition) => reports.read(shelf.load(path), number, edition)
    :original(number) => reports.original(shelf.load(path), number)
    :teach(entry) => shelf.change(path, wait, (edit works) => editor.teach(edit works, entry))
    :words => reports.taught_words(shelf.load(path))
    :forget(word) => shelf.change(path, wait, (edit works) => editor.forget(edit works, word))
  }
}

fn converse(path: Path) {
  // A damaged collection is reported now, before a poem can be wasted on it.
  _ = shelf.load(path)
  dialogue.hold(
    ["THE KITTEN'S COLLECTED WORKS", "", request.help],
    (typed, wait) => answer(path, typed, wait),
  )
}

fn main() -> u8 {
  options = cli.read<Options>("kitten") catch e { return cli.report(e) }
  path: Path = if options.file is some(named) { named.path() } else { "collected-works.json" }
  converse(path) catch e {
    return match e {
      io.Error(reason) => io.report(1, "kitten: {reason}")
      shelf.Taken(_) => io.report(1, "kitten: the collection is busy")
      system.FsError(reason) => io.report(1, "kitten: the terminal can't be set up: {reason}")
      json.Error(reason) => io.report(1, "kitten: the collection can't be read: {reason}")
      collection.MixedManuscripts(poem) =>
        io.report(1, "kitten: the collection can't be read: No. {poem.number} has two manuscripts")
    }
  }

  0
}
