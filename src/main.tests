// Helpers for running the real main on a simulated machine. The tests that do so are in scenarios/,
// one file for each subject.
import server/scenarios {
  CommandResult, HostProcess, becomes_true, read_file, run_command, start_command,
}

pub fn with_tool(scene: fn()) { scenarios.run(main, autostart: false, scene) }

// Types these lines in a session of their own, and returns what's printed.
pub fn session(input: [u8]) -> Text {
  outcome = run_command("", input: input)
  expect outcome == CommandResult { stdout: outcome.stdout }
  outcome.stdout
}

// A line, and his whole answer to it.
pub data Turn { line: Text, answer: Text }

pub fn turn(line: Str, answer: Str) -> Turn { Turn { line, answer } }

pub fn input_of(turns: [Turn]) -> Text { turns.map(one => "{one.line}\n").join("") }

// Types these lines in one session, and expects exactly these answers.
pub fn expect_session(turns: [Turn]) {
  expect session(input_of(turns)) == turns.map(one => "{one.answer}\n\n").join("")
}

pub fn teach(arguments: Str) -> Turn {
  turn("/teach {arguments}", "Added to my dictionary: {arguments}")
}

// Types these words in small letters, and expects a whole page that keeps every character. Each
// word heads its footnote as it's spelled here.
pub fn faultless(wording: Str, heading: Str, verse: Str) -> Turn {
  praise = [
    "Letter-perfect. Let my critics explain that.",
    "Here an editor can only stand aside.",
    "Exactly as typed. I had to sit down.",
    "So in the manuscript.",
  ]

  words = wording.words().list()
  var page = "{heading}\n\n    {verse}\n\n"
  for at, word in words {
    gap = if at + 1 < words.size { " " } else { "" }
    page.add(" {at + 1}. {word}] ‹{word.lower_ascii()}{gap}›\n    {praise[at % praise.size]}\n")
  }

  typed = wording.size.with_noun("character", "characters")
  page.add("\n{typed}: {wording.size} kept, 0 corrected, 0 discarded. Liberties taken: 0.")
  turn(wording.lower_ascii(), page)
}

// After the page, he announces a period, and which poem opened it.
pub fn Turn.announcing(self, period: Str, opened_by: Int = 1) -> Turn {
  news = "I now see that No. {opened_by} opened the {period} Period. Type /career for my\nargument."
  turn(@line, "{@answer}\n\n{news}")
}

// Starts a session at a terminal, and waits for his greeting. A logged one prints to a pipe.
pub fn open_session(is_logged: Bool = false) -> HostProcess {
  process = start_command("", has_piped_output: is_logged, has_terminal: true)
  expect becomes_true(1s, () => process.stdout().contains("/quit"))
  process
}

pub const works_file = "collected-works.json"

pub fn saved_works() -> Text { read_file(works_file) else panic("nothing was saved") }

// Returns the verse of each page that was printed.
pub fn verses(printed: Str) -> List<Text> {
  printed.split_text("\n\n")
    .filter(part => part.starts_with("    "))
    .map(verse => verse.trim().replace("\n    ", " / "))
}
