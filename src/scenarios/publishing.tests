// Publishing a line, and reading it again.
import server/scenarios
import /src/main { expect_session, faultless, session, turn, with_tool }
import /src/mashing { mash, unquote }

test "a line of nonsense is published with its footnotes" with scenarios {
  with_tool(() => {
    expect session("asdfghjkl;\n").trim_end() == """
      No. 1. Concerning the Hill

          A¹ deft² hill;³
          [Here the poet was called away.]

       1. a] ‹a›
          So in the manuscript.
       2. deft] ‹sdfg›
          For ‹s› read d, a neighbor, and so much more beautiful. For ‹d› read e,
          the very next key. For ‹g› read t, its neighbor, at which the poet was
          plainly aiming.
       3. hill] ‹hjkl;›
          For ‹j› read i, one key away; the desk is known to slope. For ‹k› read l,
          next door. Keats needed more help than this.

      10 characters: 5 kept, 5 corrected, 0 discarded. Liberties taken: 15.
      """
  })
}

test "a blank line isn't a poem, and nor is one that isn't text" with scenarios {
  with_tool(() => {
    expect session("\n  \n") == ""
    expect session([0xff, '\n']).contains("isn't UTF-8")
    expect session("milk").starts_with("No. 1. Ode to Milk\n")
  })
}

test "a published poem can be listed, read again and rebuilt" with scenarios {
  with_tool(() => {
    expect session("/works") == "Nothing has been published. The world waits.\n\n"
    first = session(" mmilk\t\n")
    expect session("/works\n/quit\nham\n")
      == "The Collected Works, edition 1\n\nJuvenilia\n  1. Lines on Milk\n\n"
    expect session("/read 1") == first
    expect session("/original 1") == "‹ mmilk⟨U+0009⟩›\n\n"
    for number in [0, 2, Int.min_value()] {
      expect session("/read {number}") == "There is no No. {number} in edition 1.\n\n"
    }
  })
}

test "a reader can rebuild the line from the printed page alone" (seed: u64, anything: Text)
    with scenarios {
  line = "{mash(seed, 12)}{anything.replace("\n", "")}x{mash(seed +% 1, 12)}"
  with_tool(() => {
    printed = session(line)
    headings = printed.lines().filter(row => not row.starts_with("    ") and row.contains("] ‹"))
    expect headings.map(row => unquote(row)).join("") == line
  })
}

test "he says when there's no such poem to show, and reads nothing after /quit" with scenarios {
  with_tool(() => {
    expect_session([
      turn("/works", "Nothing has been published. The world waits."),
      turn(
        "/career",
        """
          The Poet's Career

          With 0 poems before me, I have no theory yet. It is an unfamiliar sensation.
          """,
      ),
      turn("/revise", "I stand by every word of edition 1."),
      turn("/read 1", "There is no No. 1 in edition 1."),
      turn("/original 1", "There is no No. 1 in edition 1."),
      faultless("milk", "No. 1. Ode to Milk", "Milk.¹"),
      turn("/read 0", "There is no No. 0 in edition 1."),
      turn("/read 1 2", "There is no No. 1 in edition 2."),
    ])

    expect session("/quit\nham\n") == ""
  })
}

test "a misspelled command is published, and one with the wrong arguments gets the help"
    with scenarios {
  with_tool(() => {
    expect_session([
      turn(
        "/wroks",
        """
          No. 1. Elegy for Larks

              Larks.¹

           1. larks] ‹/wroks›
              For ‹/› read l, two keys off, but the poet was stretching. For ‹w› read a,
              close enough to have been warmed by the same toe. I omit ‹o›, pressed in
              passing by the fur.

          6 characters: 3 kept, 2 corrected, 1 discarded. Liberties taken: 14.
          """,
      ),
      turn(
        "/read x",
        """
          Type a line, or have one typed for you, and I shall recover the poem in it.
            /works        the table of contents
            /read N       poem N, with its footnotes
            /read N E     the same, as it stood in edition E
            /original N   the line behind poem N, rebuilt from its footnotes
            /career       my theory of the poet's themes and periods
            /revise       a new edition, in the light of that theory
            /teach KIND [a|an] WORD [THEME]
                          add a word to my dictionary, as in /teach name Miso
                          KIND: name, noun, mass (like "milk"), adjective, verb (like
                            "sit"), transitive (like "chase"), adverb or cry
                          a|an: for a noun or an adjective, if its spelling misleads
                          WORD: 2 to 20 letters, a to z; give an irregular plural or
                            form in -s after a slash, as in goose/geese
                          THEME: hunger, sleep, hunt, night, water, love, sorrow, ruin
                            or home
            /words        the words that you have taught me
            /forget WORD  strike one of those from my dictionary
            /help         this list
            /quit         leave, as Ctrl-D does
          """,
      ),
    ])
  })
}
