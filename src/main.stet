// kitten [FILE]
//
// Reads lines of keyboard nonsense, and publishes a critical edition of each.
import cli
import io
import json
import ./collection { Collection }
import ./editor
import ./request
import ./shelf

// Publishes each line that's typed as a poem. Type /help for the other commands.
data Options {
  file: cli.File?,  // where the works are kept (default: collected-works.json)
}

Options is cli.Cli { file as "FILE" }

// A page gets into the collection only by the two functions that are proved to keep to the rules.
claim never uses Collection.publish except [editor.publish]
claim never uses Collection.reissue except [editor.revise]

// Nothing else writes to a file, so every change is made in turn to the latest collection.
claim never uses files except [files.read, shelf.change]

fn say(lines: [Text]) {
  for line in lines { Console.print(line) }
  Console.print("")
}

fn converse(path: Path) {
  // A damaged collection is reported now, before a poem can be wasted on it.
  _ = shelf.load(path)
  if Terminal.is_terminal(:input) { say(["THE KITTEN'S COLLECTED WORKS", "", request.help]) }

  var input = io.stdin()
  while input.read_line() is some(typed) {
    line = typed.utf8() else {
      say(["That line isn't UTF-8, and even I cannot read it."])
      continue
    }

    match request.parse(line) {
      :nothing => {}
      :quit => return
      :help => say([request.help])
      :publish => say(shelf.change(path, (edit works) => editor.publish(edit works, line)))
      :contents => say(editor.contents(shelf.load(path)))
      :career => say(editor.essay(shelf.load(path)))
      :revise => say(shelf.change(path, editor.revise))
      :read(number, edition) => say(editor.read(shelf.load(path), number, edition))
      :original(number) => say(editor.original(shelf.load(path), number))
    }
  }
}

fn main() -> u8 {
  options = cli.read<Options>("kitten") catch e { return cli.report(e) }
  path: Path = if options.file is some(named) { named.path() } else { "collected-works.json" }
  converse(path) catch e {
    return match e {
      io.Error(reason) => io.report(1, "kitten: {reason}")
      json.Error(reason) => io.report(1, "kitten: the collection can't be read: {reason}")
      collection.MixedManuscripts(poem) =>
        io.report(1, "kitten: the collection can't be read: No. {poem.number} has two manuscripts")
    }
  }

  0
}
