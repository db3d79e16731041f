// kitten [FILE]
//
// Reads lines of keyboard nonsense, and publishes a critical edition of each.
import cli
import io
import json
import ./editor
import ./shelf

// Publishes each line that's typed as a poem.
data Options {
  file: cli.File?,  // where the works are kept (default: collected-works.json)
}

Options is cli.Cli { file as "FILE" }

fn answer(path: Path, typed: [u8]) -> List<Text> {
  line = typed.utf8() else return ["That line isn't UTF-8, and even I cannot read it."]
  if line.is_blank() { return [] }
  shelf.change(path, (edit works) => editor.publish(edit works, line))
}

fn converse(path: Path) {
  io.each_stdin_line(typed => {
    for line in answer(path, typed) { Console.print(line) }
  })
}

fn main() -> u8 {
  options = cli.read<Options>("kitten") catch e { return cli.report(e) }
  path: Path = if options.file is some(named) { named.path() } else { "collected-works.json" }
  converse(path) catch e {
    return match e {
      io.Error(reason) => io.report(1, "kitten: {reason}")
      json.Error(reason) => io.report(1, "kitten: the collection can't be read: {reason}")
    }
  }

  0
}
