// kitten
//
// Reads lines of keyboard nonsense, and prints a critical edition of each.
import cli
import io
import ./page { Page }
import ./search

// Publishes each line that's typed as a poem.
data Options {}

Options is cli.Cli

fn answer(typed: [u8]) -> List<Text> {
  line = typed.utf8() else return ["That line isn't UTF-8, and even I cannot read it."]
  if line.is_blank() { return [] }
  Page(search.nearest(line.char_list())).lines(1)
}

fn main() -> u8 {
  _ = cli.read<Options>("kitten") catch e { return cli.report(e) }
  io.each_stdin_line(typed => {
    for line in answer(typed) { Console.print(line) }
  }) catch e {
    return io.report(1, "kitten: {e}")
  }

  0
}
