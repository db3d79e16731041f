// Tells a command from a manuscript.

pub type Request =
  | publish
  | nothing
  | help
  | quit
  | contents
  | career
  | revise
  | read(number: Int, edition: Int?)
  | original(number: Int)

pub const help = """
  Type a line, or have one typed for you, and I shall recover the poem in it.
    /works        the table of contents
    /read N       poem N, with its footnotes
    /read N E     the same, as it stood in edition E
    /original N   the line behind poem N, rebuilt from its footnotes
    /career       my theory of the poet's themes and periods
    /revise       a new edition, in the light of that theory
    /help         this list
    /quit         leave, as Ctrl-D does
  """

// Kittens tread on the slash too, so a line is a command only if its first word is exactly one.
pub fn parse(line: Str) -> Request {
  words = line.words().list()
  if words.is_empty() { return :nothing }
  match words {
    ["/quit"] => :quit
    ["/works"] => :contents
    ["/career"] => :career
    ["/revise"] => :revise
    ["/read", number] => :read(number.to_int() else return :help, none)
    ["/read", number, edition] =>
      :read(number.to_int() else return :help, some(edition.to_int() else return :help))
    ["/original", number] => :original(number.to_int() else return :help)
    ["/help" | "/quit" | "/works" | "/career" | "/revise" | "/read" | "/original", ..] => :help
    else => :publish
  }
}

expect parse(" /read  3 ") == :read(3, none)
expect parse("/read 3 1") == :read(3, 1)
expect parse(" \t") == :nothing

test "a command with the wrong arguments gets help, and isn't published" {
  expect parse(each("/read", "/read x", "/read 99999999999999999999", "/quit now")) == :help
}

test "any other line with a slash is the kitten's" {
  expect parse(each("/", "/.,mnb", "/readddd", "a /quit")) == :publish
}
