// Publishing a line, and reading it again.
import server/scenarios
import /src/main { session, with_tool }
import /src/mashing { mash, unquote }

test "a line of nonsense is published with its footnotes" with scenarios {
  with_tool(() => {
    expect session("asdfghjkl;\n").trim_end() == """
      No. 1. Concerning the Hill

          A¹ deft² hill;³
          [Here the poet was called away.]

       1. a] ‹a›
          So in the manuscript.
       2. deft] ‹sdfg›
          For ‹s› read d, a neighbor, and so much more beautiful. For ‹d› read e,
          the very next key. For ‹g› read t, its neighbor, at which the poet was
          plainly aiming.
       3. hill] ‹hjkl;›
          For ‹j› read i, one key away; the desk is known to slope. For ‹k› read l,
          next door. Keats needed more help than this.

      10 characters: 5 kept, 5 corrected, 0 discarded. Liberties taken: 15.
      """
  })
}

test "a blank line isn't a poem, and nor is one that isn't text" with scenarios {
  with_tool(() => {
    expect session("\n  \n") == ""
    expect session([0xff, '\n']).contains("isn't UTF-8")
    expect session("milk").starts_with("No. 1. Ode to Milk\n")
  })
}

test "a published poem can be listed, read again and rebuilt" with scenarios {
  with_tool(() => {
    expect session("/works") == "Nothing has been published. The world waits.\n\n"
    first = session(" mmilk\t\n")
    expect session("/works\n/quit\nham\n")
      == "The Collected Works, edition 1\n\nJuvenilia\n  1. Lines on Milk\n\n"
    expect session("/read 1") == first
    expect session("/original 1") == "‹ mmilk⟨U+0009⟩›\n\n"
    for number in [0, 2, Int.min_value()] {
      expect session("/read {number}") == "There is no No. {number} in edition 1.\n\n"
    }
  })
}

test "a reader can rebuild the line from the printed page alone" (seed: u64, anything: Text)
    with scenarios {
  line = "{mash(seed, 12)}{anything.replace("\n", "")}x{mash(seed +% 1, 12)}"
  with_tool(() => {
    printed = session(line)
    headings = printed.lines().filter(row => not row.starts_with("    ") and row.contains("] ‹"))
    expect headings.map(row => unquote(row)).join("") == line
  })
}
