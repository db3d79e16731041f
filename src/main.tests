// Helpers for running the real main on a simulated machine. The tests that do so are in scenarios/,
// one file for each subject.
import server/scenarios {
  CommandResult, HostProcess, becomes_true, read_file, run_command, start_command,
}
import ./mashing { mash, unquote }

pub fn with_tool(scene: fn()) { scenarios.run(main, autostart: false, scene) }

// Types these lines in a session of their own, and returns what's printed.
pub fn session(input: [u8]) -> Text {
  outcome = run_command("", input: input)
  expect outcome == CommandResult { stdout: outcome.stdout }
  outcome.stdout
}

// A line, and his whole answer to it.
pub data Turn { line: Text, answer: Text }

pub fn turn(line: Str, answer: Str) -> Turn { Turn { line, answer } }

pub fn input_of(turns: [Turn]) -> Text { turns.map(one => "{one.line}\n").join("") }

// Types these lines in one session, and expects exactly these answers.
pub fn expect_session(turns: [Turn]) {
  expect session(input_of(turns)) == turns.map(one => "{one.answer}\n\n").join("")
}

pub fn teach(arguments: Str) -> Turn {
  turn("/teach {arguments}", "Added to my dictionary: {arguments}")
}

// Types these words in small letters, and expects a whole page that keeps every character. Each
// word heads its footnote as it's spelled here.
pub fn faultless(wording: Str, heading: Str, verse: Str) -> Turn {
  praise = [
    "Letter-perfect. Let my critics explain that.",
    "Here an editor can only stand aside.",
    "Exactly as typed. I had to sit down.",
    "So in the manuscript.",
  ]

  words = wording.words().list()
  var page = "{heading}\n\n    {verse}\n\n"
  for at, word in words {
    gap = if at + 1 < words.size { " " } else { "" }
    page.add(" {at + 1}. {word}] ‹{word.lower_ascii()}{gap}›\n    {praise[at % praise.size]}\n")
  }

  typed = wording.size.with_noun("character", "characters")
  page.add("\n{typed}: {wording.size} kept, 0 corrected, 0 discarded. Liberties taken: 0.")
  turn(wording.lower_ascii(), page)
}

// After the page, he announces a period, and which poem opened it.
pub fn Turn.announcing(self, period: Str, opened_by: Int = 1) -> Turn {
  news = "I now see that No. {opened_by} opened the {period} Period. Type /career for my\nargument."
  turn(@line, "{@answer}\n\n{news}")
}

// Starts a session at a terminal, and waits for his greeting. A logged one prints to a pipe.
pub fn open_session(is_logged: Bool = false) -> HostProcess {
  process = start_command("", has_piped_output: is_logged, has_terminal: true)
  expect becomes_true(1s, () => process.stdout().contains("/quit"))
  process
}

pub const works_file = "collected-works.json"

pub fn saved_works() -> Text { read_file(works_file) else panic("nothing was saved") }

// Returns the verse of each page that was printed.
pub fn verses(printed: Str) -> List<Text> {
  printed.split_text("\n\n")
    .filter(part => part.starts_with("    "))
    .map(verse => verse.trim().replace("\n    ", " / "))
}

test "a line of nonsense is published with its footnotes" with scenarios {
  with_tool(() => {
    expect session("asdfghjkl;\n").trim_end() == """
      No. 1. Concerning the Hill

          A¹ deft² hill;³
          [Here the poet was called away.]

       1. a] ‹a›
          So in the manuscript.
       2. deft] ‹sdfg›
          For ‹s› read d, a neighbor, and so much more beautiful. For ‹d› read e,
          the very next key. For ‹g› read t, its neighbor, at which the poet was
          plainly aiming.
       3. hill] ‹hjkl;›
          For ‹j› read i, one key away; the desk is known to slope. For ‹k› read l,
          next door. Keats needed more help than this.

      10 characters: 5 kept, 5 corrected, 0 discarded. Liberties taken: 15.
      """
  })
}

test "a blank line isn't a poem, and nor is one that isn't text" with scenarios {
  with_tool(() => {
    expect session("\n  \n") == ""
    expect session([0xff, '\n']).contains("isn't UTF-8")
    expect session("milk").starts_with("No. 1. Ode to Milk\n")
  })
}

test "\"did be\" is corrected" with scenarios {
  with_tool(() => {
    expect session("i did be sad\n").trim_end() == """
      No. 1. Fragment

          I¹ die.²
          He³ sat.⁴

       1. I] ‹i ›
          Here an editor can only stand aside.
       2. die] ‹did ›
          For ‹d› read e, one key off; I was present, and saw the intention.
       3. he] ‹be ›
          For ‹b› read h, close enough to have been warmed by the same toe.
       4. sat] ‹sad›
          For ‹d› read t, two keys off, and demanded by the meter.

      12 characters: 9 kept, 3 corrected, 0 discarded. Liberties taken: 13.
      """
  })
}

test "\"indoor\" with no noun is corrected" with scenarios {
  with_tool(() => {
    expect session("the milk is indoor\n").trim_end() == """
      No. 1. Ode to Milk

          The¹ milk² is³ minor.⁴

       1. the] ‹the ›
          Letter-perfect. Let my critics explain that.
       2. milk] ‹milk ›
          Here an editor can only stand aside.
       3. is] ‹is›
          Exactly as typed. I had to sit down.
       4. minor] ‹ indoor›
          For ‹ › read m, the next key, which had a crumb on it. I reject ‹d›, which
          I attribute to the dog. I omit ‹o›, a held key: a bird had passed the
          window.

      18 characters: 15 kept, 1 corrected, 2 discarded. Liberties taken: 12.
      """
  })
}

test "\"did\" takes a plain verb other than \"be\"" with scenarios {
  with_tool(() => {
    expect_session([faultless("I did sleep", "No. 1. Fragment", "I¹ did² sleep.³")])
  })
}

test "\"may\" takes \"be\"" with scenarios {
  with_tool(() => {
    expect_session([faultless("I may be sad", "No. 1. Fragment", "I¹ may² be³ sad.⁴")])
  })
}

test "\"mere\" and \"indoor\" stand before nouns" with scenarios {
  with_tool(() => {
    expect_session([
      faultless(
        "mere cats hug an indoor dog",
        "No. 1. Ode to the Dog",
        "Mere¹ cats² hug³ an⁴ indoor⁵ dog.⁶",
      ),
    ])
  })
}

test "a published poem can be listed, read again and rebuilt" with scenarios {
  with_tool(() => {
    expect session("/works") == "Nothing has been published. The world waits.\n\n"
    first = session(" mmilk\t\n")
    expect session("/works\n/quit\nham\n")
      == "The Collected Works, edition 1\n\nJuvenilia\n  1. Lines on Milk\n\n"
    expect session("/read 1") == first
    expect session("/original 1") == "‹ mmilk⟨U+0009⟩›\n\n"
    for number in [0, 2, Int.min_value()] {
      expect session("/read {number}") == "There is no No. {number} in edition 1.\n\n"
    }
  })
}

test "a reader can rebuild the line from the printed page alone" (seed: u64, anything: Text)
    with scenarios {
  line = "{mash(seed, 12)}{anything.replace("\n", "")}x{mash(seed +% 1, 12)}"
  with_tool(() => {
    printed = session(line)
    headings = printed.lines().filter(row => not row.starts_with("    ") and row.contains("] ‹"))
    expect headings.map(row => unquote(row)).join("") == line
  })
}

test "a held key is counted, but /original spells it out" with scenarios {
  with_tool(() => {
    printed = session("{"j".repeat(300)}kl\n")
    expect printed.trim_end() == """
      No. 1. Lines on Junk

          Junk.¹

       1. junk] ‹j×300kl›
          For ‹j› read u, one key away; the desk is known to slope. For ‹j› read n,
          next door. Keats needed more help than this. I omit ‹j×297›, a held key: a
          bird had passed the window. I omit ‹l›, which came down with a neighboring
          key; genius has broad feet.

      302 characters: 2 kept, 2 corrected, 298 discarded. Liberties taken: 307.
      """

    expect session("/read 1\n/original 1\n") == printed + "‹{"j".repeat(300)}kl›\n\n"
  })
}

test "a run of nine is spelled out, and each quotation counts for itself" with scenarios {
  with_tool(() => {
    expect session("jjjjjjjjjkl\njjjjjjjjjjkl\njjjjjjjjjjjjkl\n").trim_end() == """
      No. 1. In Praise of Junk

          Junk.¹

       1. junk] ‹jjjjjjjjjkl›
          For ‹j› read u, the very next key. For ‹j› read n, its neighbor, at which
          the poet was plainly aiming. I omit ‹jjjjjj›, a held key: this is
          emphasis, not spelling. I omit ‹l›, the work of the other toes.

      11 characters: 2 kept, 2 corrected, 7 discarded. Liberties taken: 16.

      No. 2. Against Junk

          Junk.¹

       1. junk] ‹j×10kl›
          For ‹j› read u, its neighbor, at which the poet was plainly aiming. For
          ‹j› read n, one key away; the desk is known to slope. I omit ‹jjjjjjj›, a
          held key: a bird had passed the window. I omit ‹l›, caught by the edge of
          the same paw.

      12 characters: 2 kept, 2 corrected, 8 discarded. Liberties taken: 17.

      No. 3. Lines on Junk

          Junk.¹

       1. junk] ‹j×12kl›
          For ‹j› read u, next door. Keats needed more help than this. For ‹j› read
          n, adjacent, and hidden at the time by the tail. I omit ‹jjjjjjjjj›, a
          held key: the poet was thinking. I omit ‹l›, which came down with a
          neighboring key; genius has broad feet.

      14 characters: 2 kept, 2 corrected, 10 discarded. Liberties taken: 19.
      """
  })
}

test "a quotation may have several runs, and a capital is a different character" with scenarios {
  with_tool(() => {
    expect session("jjjjjjjjjjjjjkl\nssssssssssssSSSSSSSSSSSSdddddddddddddddkkkkkkkkkklllllllll\n")
        .trim_end()
      == """
        No. 1. Elegy for Junk

            Junk.¹

         1. junk] ‹j×13kl›
            For ‹j› read u, adjacent, and hidden at the time by the tail. For ‹j› read
            n, a whisker's breadth away. I omit ‹j×10›, a held key: the poet had sat
            down. I omit ‹l›, the work of the other toes.

        15 characters: 2 kept, 2 corrected, 11 discarded. Liberties taken: 20.

        No. 2. Against Skill

            Skill.¹

         1. skill] ‹s×12S×12d×15k×10lllllllll›
            I omit ‹s×11S×12›, a held key: the poet was thinking. I omit ‹d›, which
            came down with a neighboring key; genius has broad feet. I omit ‹d×14›, a
            held key: the poet had sat down. For ‹k› read i, the next key along; the
            poet was facing the other way. I omit ‹kkkkkkkk›, a held key: this is
            emphasis, not spelling. I omit ‹lllllll›, a held key: a bird had passed
            the window. I have lowered the poet's voice.

        58 characters: 4 kept, 1 corrected, 53 discarded. Liberties taken: 59.
        """
  })
}

test "spaces are counted, and so is a character that's written by its number" with scenarios {
  with_tool(() => {
    expect session("i nap{" ".repeat(30)}on the desk\na cat\t\t\t\t\t\t\t\t\t\t\t\t\n").trim_end()
      == """
        No. 1. Ode to the Desk

            I¹ nap² on³ the⁴ desk.⁵

         1. I] ‹i ›
            Letter-perfect. Let my critics explain that.
         2. nap] ‹nap ×30›
            Here an editor can only stand aside.
         3. on] ‹on ›
            Exactly as typed. I had to sit down.
         4. the] ‹the ›
            So in the manuscript.
         5. desk] ‹desk›
            Letter-perfect. Let my critics explain that.

        46 characters: 46 kept, 0 corrected, 0 discarded. Liberties taken: 0.

        No. 2. Lines on the Cat

            A¹ cat.²

         1. a] ‹a ›
            So in the manuscript.
         2. cat] ‹cat⟨U+0009⟩×12›
            I reject ‹⟨U+0009⟩›, which the poet would surely have cut in proof. I omit
            ‹⟨U+0009⟩×11›, a held key: the poet was thinking.

        17 characters: 5 kept, 0 corrected, 12 discarded. Liberties taken: 19.
        """
  })
}

test "the count of a long run has no commas" with scenarios {
  with_tool(() => {
    expect session("i do{"z".repeat(1200)}e\n").trim_end() == """
      No. 1. Fragment

          I¹ doze.²

       1. I] ‹i ›
          So in the manuscript.
       2. doze] ‹doz×1200e›
          I omit ‹z×1199›, a held key: the poet was thinking.

      1,205 characters: 6 kept, 0 corrected, 1199 discarded. Liberties taken: 1199.
      """
  })
}

test "a line that looks like a count can be told from one, and /original has it as typed"
    with scenarios {
  with_tool(() => {
    line = each("j".repeat(123), "j".repeat(12) + "3", "j×123")
    headings = session(line).lines().filter(row => row.contains("] ‹"))
    expect headings.map(row => unquote(row)).join("") == line
    expect session("/original 1") == "‹{line}›\n\n"
  })
}
