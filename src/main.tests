// These tests run the real main on a simulated machine.
import server/scenarios { CommandResult, run_command }

fn with_tool(scene: fn()) { scenarios.run(main, autostart: false, scene) }

// Types these lines in a session of their own, and returns what's printed.
fn session(input: [u8]) -> Text {
  outcome = run_command("", input: input)
  expect outcome == CommandResult { stdout: outcome.stdout }
  outcome.stdout
}

test "a line of nonsense is published with its footnotes" with scenarios {
  with_tool(() => {
    expect session("asdfghjkl;\n").trim_end() == """
      No. 1. Concerning the Hill

          A¹ deft² hill;³

       1. a] ‹a›
          So in the manuscript.
       2. deft] ‹sdfg›
          For ‹s› read d, a neighbor, and so much more beautiful. For ‹d› read e,
          the very next key. For ‹g› read t, its neighbor, at which the poet was
          plainly aiming.
       3. hill] ‹hjkl;›
          For ‹j› read i, one key away; the desk is known to slope. For ‹k› read l,
          next door. Keats needed more help than this.

      10 characters: 5 kept, 5 corrected, 0 discarded. Liberties taken: 15.
      """
  })
}

test "a blank line isn't a poem, and nor is one that isn't text" with scenarios {
  with_tool(() => {
    expect session("\n  \n") == ""
    expect session([0xff, '\n']).contains("isn't UTF-8")
    expect session("milk").starts_with("No. 1. Ode to Milk\n")
  })
}
