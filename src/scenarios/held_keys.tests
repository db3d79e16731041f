// How a footnote counts a run of one character.
import server/scenarios
import /src/main { expect_session, session, turn, with_tool }
import /src/mashing { unquote }

test "a held key is counted, but /original spells it out" with scenarios {
  with_tool(() => {
    printed = session("{"j".repeat(300)}kl\n")
    expect printed.trim_end() == """
      No. 1. Lines on Junk

          Junk.¹

       1. junk] ‹j×300kl›
          For ‹j› read u, one key away; the desk is known to slope. For ‹j› read n,
          next door. Keats needed more help than this. I omit ‹j×297›, a held key: a
          bird had passed the window. I omit ‹l›, which came down with a neighboring
          key; genius has broad feet.

      302 characters: 2 kept, 2 corrected, 298 discarded. Liberties taken: 307.
      """

    expect session("/read 1\n/original 1\n") == printed + "‹{"j".repeat(300)}kl›\n\n"
  })
}

test "a run of nine is spelled out, and each quotation counts for itself" with scenarios {
  with_tool(() => {
    expect session("jjjjjjjjjkl\njjjjjjjjjjkl\njjjjjjjjjjjjkl\n").trim_end() == """
      No. 1. In Praise of Junk

          Junk.¹

       1. junk] ‹jjjjjjjjjkl›
          For ‹j› read u, the very next key. For ‹j› read n, its neighbor, at which
          the poet was plainly aiming. I omit ‹jjjjjj›, a held key: this is
          emphasis, not spelling. I omit ‹l›, the work of the other toes.

      11 characters: 2 kept, 2 corrected, 7 discarded. Liberties taken: 16.

      No. 2. Against Junk

          Junk.¹

       1. junk] ‹j×10kl›
          For ‹j› read u, its neighbor, at which the poet was plainly aiming. For
          ‹j› read n, one key away; the desk is known to slope. I omit ‹jjjjjjj›, a
          held key: a bird had passed the window. I omit ‹l›, caught by the edge of
          the same paw.

      12 characters: 2 kept, 2 corrected, 8 discarded. Liberties taken: 17.

      No. 3. Lines on Junk

          Junk.¹

       1. junk] ‹j×12kl›
          For ‹j› read u, next door. Keats needed more help than this. For ‹j› read
          n, adjacent, and hidden at the time by the tail. I omit ‹jjjjjjjjj›, a
          held key: the poet was thinking. I omit ‹l›, which came down with a
          neighboring key; genius has broad feet.

      14 characters: 2 kept, 2 corrected, 10 discarded. Liberties taken: 19.
      """
  })
}

test "a quotation may have several runs, and a capital is a different character" with scenarios {
  with_tool(() => {
    expect session("jjjjjjjjjjjjjkl\nssssssssssssSSSSSSSSSSSSdddddddddddddddkkkkkkkkkklllllllll\n")
        .trim_end()
      == """
        No. 1. Elegy for Junk

            Junk.¹

         1. junk] ‹j×13kl›
            For ‹j› read u, adjacent, and hidden at the time by the tail. For ‹j› read
            n, a whisker's breadth away. I omit ‹j×10›, a held key: the poet had sat
            down. I omit ‹l›, the work of the other toes.

        15 characters: 2 kept, 2 corrected, 11 discarded. Liberties taken: 20.

        No. 2. Against Skill

            Skill.¹

         1. skill] ‹s×12S×12d×15k×10lllllllll›
            I omit ‹s×11S×12›, a held key: the poet was thinking. I omit ‹d›, which
            came down with a neighboring key; genius has broad feet. I omit ‹d×14›, a
            held key: the poet had sat down. For ‹k› read i, the next key along; the
            poet was facing the other way. I omit ‹kkkkkkkk›, a held key: this is
            emphasis, not spelling. I omit ‹lllllll›, a held key: a bird had passed
            the window. I have lowered the poet's voice.

        58 characters: 4 kept, 1 corrected, 53 discarded. Liberties taken: 59.
        """
  })
}

test "spaces are counted, and so is a character that's written by its number" with scenarios {
  with_tool(() => {
    expect session("i nap{" ".repeat(30)}on the desk\na cat\t\t\t\t\t\t\t\t\t\t\t\t\n").trim_end()
      == """
        No. 1. Ode to the Desk

            I¹ nap² on³ the⁴ desk.⁵

         1. I] ‹i ›
            Letter-perfect. Let my critics explain that.
         2. nap] ‹nap ×30›
            Here an editor can only stand aside.
         3. on] ‹on ›
            Exactly as typed. I had to sit down.
         4. the] ‹the ›
            So in the manuscript.
         5. desk] ‹desk›
            Letter-perfect. Let my critics explain that.

        46 characters: 46 kept, 0 corrected, 0 discarded. Liberties taken: 0.

        No. 2. Lines on the Cat

            A¹ cat.²

         1. a] ‹a ›
            So in the manuscript.
         2. cat] ‹cat⟨U+0009⟩×12›
            I reject ‹⟨U+0009⟩›, which the poet would surely have cut in proof. I omit
            ‹⟨U+0009⟩×11›, a held key: the poet was thinking.

        17 characters: 5 kept, 0 corrected, 12 discarded. Liberties taken: 19.
        """
  })
}

test "the count of a long run has no commas" with scenarios {
  with_tool(() => {
    expect session("i do{"z".repeat(1200)}e\n").trim_end() == """
      No. 1. Fragment

          I¹ doze.²

       1. I] ‹i ›
          So in the manuscript.
       2. doze] ‹doz×1200e›
          I omit ‹z×1199›, a held key: the poet was thinking.

      1,205 characters: 6 kept, 0 corrected, 1199 discarded. Liberties taken: 1199.
      """
  })
}

test "a line that looks like a count can be told from one, and /original has it as typed"
    with scenarios {
  with_tool(() => {
    line = each("j".repeat(123), "j".repeat(12) + "3", "j×123")
    headings = session(line).lines().filter(row => row.contains("] ‹"))
    expect headings.map(row => unquote(row)).join("") == line
    expect session("/original 1") == "‹{line}›\n\n"
  })
}

test "a digit after a count or a typed × is written by its number, except by /original"
    with scenarios {
  with_tool(() => {
    expect_session([
      turn(
        "jjjjjjjjjjjj3",
        """
          No. 1. Against Mud

              Mud.¹

           1. mud] ‹j×12⟨U+0033⟩›
              For ‹j› read m, which it touches. The sense requires it. For ‹j› read u,
              one key over, a common slip among writers with four feet. I omit ‹j×10›, a
              held key: a direction to the singer, no more. For ‹3› read d, two keys
              off, but the poet was stretching.

          13 characters: 0 kept, 3 corrected, 10 discarded. Liberties taken: 23.
          """,
      ),
      turn(
        "j×123",
        """
          No. 2. Lines on Jaws

              Jaws.¹

           1. jaws] ‹j×⟨U+0031⟩23›
              I reject ‹×›, which the poet would surely have cut in proof. For ‹1› read
              a, two keys off, and demanded by the meter. For ‹2› read w, the next key
              along; the poet was facing the other way. For ‹3› read s, two keys off,
              but the poet was stretching.

          5 characters: 1 kept, 3 corrected, 1 discarded. Liberties taken: 25.
          """,
      ),
      turn("/original 1", "‹jjjjjjjjjjjj3›"),
      turn("/original 2", "‹j×123›"),
    ])
  })
}
