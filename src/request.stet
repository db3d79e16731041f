// Tells a command from a manuscript.
import ./entry { Entry, Spelling }

pub type Request =
  | publish
  | nothing
  | help
  | quit
  | contents
  | career
  | revise
  | read(number: Int, edition: Int?)
  | original(number: Int)
  | teach(Entry)
  | words
  | forget(Spelling)

pub const help = """
  Type a line, or have one typed for you, and I shall recover the poem in it.
    /works        the table of contents
    /read N       poem N, with its footnotes
    /read N E     the same, as it stood in edition E
    /original N   the line behind poem N, rebuilt from its footnotes
    /career       my theory of the poet's themes and periods
    /revise       a new edition, in the light of that theory
    /teach KIND [a|an] WORD [THEME]
                  add a word to my dictionary, as in /teach name Miso
                  KIND: name, noun, mass (like "milk"), adjective, verb (like
                    "sit"), transitive (like "chase"), adverb or cry
                  a|an: for a noun or an adjective, if its spelling misleads
                  WORD: 2 to 20 letters, a to z; give an irregular plural or
                    form in -s after a slash, as in goose/geese
                  THEME: hunger, sleep, hunt, night, water, love, sorrow, ruin
                    or home
    /words        the words that you have taught me
    /forget WORD  strike one of those from my dictionary
    /help         this list
    /quit         leave, as Ctrl-D does
  """

// Kittens tread on the slash too, so a line is a command only if its first word is exactly one.
pub fn parse(line: Str) -> Request {
  words = line.words().list()
  if words.is_empty() { return :nothing }
  match words {
    ["/quit"] => :quit
    ["/works"] => :contents
    ["/career"] => :career
    ["/revise"] => :revise
    ["/read", number] => :read(number.to_int() else return :help, none)
    ["/read", number, edition] =>
      :read(number.to_int() else return :help, some(edition.to_int() else return :help))
    ["/original", number] => :original(number.to_int() else return :help)
    ["/teach", ..] => :teach(entry.parse(words[1..]) else return :help)
    ["/words"] => :words
    ["/forget", word] => :forget(Spelling.of(word.lower_ascii()) else return :help)
    ["/words" | "/forget", ..] => :help
    ["/help" | "/quit" | "/works" | "/career" | "/revise" | "/read" | "/original", ..] => :help
    else => :publish
  }
}

expect parse(" /read  3 ") == :read(3, none)
expect parse("/read 3 1") == :read(3, 1)
expect parse("/forget  Miso") == :forget("miso")
expect parse(" \t") == :nothing

test "a command with the wrong arguments gets help, and isn't published" {
  expect parse(each("/read", "/read x", "/read 99999999999999999999", "/quit now")) == :help
  expect parse(
    each(
      "/teach",
      "/teach miso",
      "/words all",
      "/forget",
      "/forget m",
      "/forget a cat",
      "/forget goose/geese",
    )
  ) == :help
}

test "any other line with a slash is the kitten's" {
  expect parse(each("/", "/.,mnb", "/readddd", "a /quit", "/TEACH name miso", "/word")) == :publish
}
