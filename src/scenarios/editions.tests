// When /revise issues an edition, and when it comes to rest.
import server/scenarios
import /src/main { Turn, expect_session, input_of, session, teach, turn, with_tool }

test "a poem changes only in a new edition, and the old one can still be read" with scenarios {
  with_tool(() => {
    first = session("asdfghjkl;")
    expect session("/revise") == "I stand by every word of edition 1.\n\n"
    _ = session("mice\nmoths")
    expect session("/read 1") == first

    expect session("/revise").starts_with("Edition 2, ")
    expect session("/read 1") != first and session("/read 1 1") == first
    expect session("/original 1") == "‹asdfghjkl;›\n\n"

    _ = session("milk")
    expect session("/read 4 1") == "There is no No. 4 in edition 1.\n\n"
    expect session("/read 1 3") == "There is no No. 1 in edition 3.\n\n"
  })
}

test "/revise leaves a page whose verse is the same, whatever its themes would now be"
    with scenarios {
  with_tool(() => {
    _ = session("/teach mass catnip\ncatnip\ncatnip\ncatnip\n/teach mass catnip love")
    expect session("/revise") == "I stand by every word of edition 1.\n\n"
    expect session("/career").contains("I have no theory yet.")
  })
}

test "a page changes only when /revise brings a name in or takes it out" with scenarios {
  with_tool(() => {
    expect_session([
      turn("i love mummy", lines_on_joy),
      teach("name mummy"),
      turn("/read 1", lines_on_joy),
      revise_to_mummy(edition: 2),
      turn("/forget Mummy", "Struck from my dictionary: name mummy"),
      turn("/read 1", ode_to_mummy),
      revise_to_joy(edition: 3),
      turn("/read 1 2", ode_to_mummy),
    ])
  })
}

test "he may go back to earlier verses, if the dictionary has changed since" with scenarios {
  with_tool(() => {
    expect_session([
      turn("i love mummy", lines_on_joy),
      teach("name mummy"),
      revise_to_mummy(edition: 2),
      turn("/forget mummy", "Struck from my dictionary: name mummy"),
      revise_to_joy(edition: 3),
      teach("name mummy"),
      revise_to_mummy(edition: 4),
      turn("/revise", "I stand by every word of edition 4."),
    ])
  })
}

test "/revise comes to rest, in later sessions too, until the dictionary changes" with scenarios {
  with_tool(() => {
    expect_session(
      restless_poems + [
        turn(
          "/revise",
          """
            Edition 2, purged of the errors of my predecessor, who was myself.

            No. 2. Ode to the Rat
                was: Laws¹ nab² a³ rag.⁴
                now: Laws¹ nab² a³ rat.⁴

            No. 3. Against Mice
                was: No¹ dry² sock³ sobs.⁴
                now: Mice¹ hid.² / I³ dine.⁴
            """,
        ),
        turn(
          "/revise",
          """
            Edition 3, purged of the errors of my predecessor, who was myself.

            No. 1. Ode to Pork
                was: Cod¹ rubs² high³ pork.⁴
                now: Cod¹ runs² into³ pork.⁴
            """,
        ),
        turn("/revise", "I stand by every word of edition 3."),
        turn("/revise", "I stand by every word of edition 3."),
      ]
    )

    expect_session([
      turn("/revise", "I stand by every word of edition 3."),
      teach("cry zzzzzzzzzzzzzzzz"),
      turn(
        "/revise",
        """
          Edition 4, purged of the errors of my predecessor, who was myself.

          No. 1. Ode to Pork
              was: Cod¹ runs² into³ pork.⁴
              now: Cod¹ rubs² high³ pork.⁴
          """,
      ),
      turn("/revise", "I stand by every word of edition 4."),
    ])
  })
}

test "/revise stays at rest after a command that leaves the dictionary as it was" with scenarios {
  set_time_limit(120s)
  with_tool(() => {
    _ = session("{input_of(restless_poems)}/teach cry zzzzzzzzzzzzzzzz\n/revise\n/revise")
    expect session("/teach cry zzzzzzzzzzzzzzzz\n/forget zz\n/revise")
      .ends_with("\n\nI stand by every word of edition 3.\n\n")
  })
}

test "an edition from before the last poem doesn't hold back a revision" with scenarios {
  set_time_limit(120s)
  with_tool(() => {
    _ = session("{input_of(restless_poems)}/revise\n/revise\no")
    expect session("/revise").starts_with("Edition 4, ")
    expect session("/revise") == "I stand by every word of edition 4.\n\n"
  })
}

// These are the pages for "i love mummy", without that name and with it.
const lines_on_joy = """
  No. 1. Lines on Joy

      I¹ love² my³ joy.⁴

   1. I] ‹i ›
      Here an editor can only stand aside.
   2. love] ‹love ›
      Exactly as typed. I had to sit down.
   3. my] ‹mu›
      For ‹u› read y, one key off; I was present, and saw the intention.
   4. joy] ‹mmy›
      For ‹m› read j, close enough to have been warmed by the same toe. For ‹m›
      read o, two keys off, and demanded by the meter.

  12 characters: 9 kept, 3 corrected, 0 discarded. Liberties taken: 13.
  """

const ode_to_mummy = """
  No. 1. Ode to Mummy

      I¹ love² Mummy.³

   1. I] ‹i ›
      Letter-perfect. Let my critics explain that.
   2. love] ‹love ›
      Here an editor can only stand aside.
   3. Mummy] ‹mummy›
      Exactly as typed. I had to sit down.

  12 characters: 12 kept, 0 corrected, 0 discarded. Liberties taken: 0.
  """

fn revise_to_mummy(edition: Int) -> Turn {
  turn(
    "/revise",
    """
      Edition {edition}, purged of the errors of my predecessor, who was myself.

      No. 1. Ode to Mummy
          was: I¹ love² my³ joy.⁴
          now: I¹ love² Mummy.³
      """,
  )
}

fn revise_to_joy(edition: Int) -> Turn {
  turn(
    "/revise",
    """
      Edition {edition}, purged of the errors of my predecessor, who was myself.

      No. 1. Lines on Joy
          was: I¹ love² Mummy.³
          now: I¹ love² my³ joy.⁴
      """,
  )
}

// From edition 2 on, each revision of these would undo the one before.
pub const restless_poems: List<Turn> = [
  turn(
    "clfrkbdumghoioek",
    """
      No. 1. Ode to Pork

          Cod¹ rubs² high³ pork.⁴

       1. cod] ‹clf›
          For ‹l› read o, next door. Keats needed more help than this. For ‹f› read
          d, adjacent, and hidden at the time by the tail.
       2. rubs] ‹rkbd›
          For ‹k› read u, two keys off: the legs were still short at this date. For
          ‹d› read s, a whisker's breadth away.
       3. high] ‹umgh›
          For ‹u› read h, the key beside it. No serious scholar disputes this. For
          ‹m› read i, two keys off, and demanded by the meter.
       4. pork] ‹oioek›
          For ‹o› read p, which it touches. The sense requires it. I omit ‹i›, the
          work of the other toes. For ‹e› read r, one key over, a common slip among
          writers with four feet.

      16 characters: 7 kept, 8 corrected, 1 discarded. Liberties taken: 36.
      """,
  ),
  turn(
    "lawxhnqnzrqj",
    """
      No. 2. Elegy for the Rag

          Laws¹ nab² a³ rag.⁴

       1. laws] ‹lawxh›
          For ‹x› read s, a near miss, of the kind that Homer made daily. I omit
          ‹h›, pressed in passing by the fur.
       2. nab] ‹nqn›
          For ‹q› read a, its neighbor. Professor Dachshund disagrees, which settles
          it. For ‹n› read b, adjacent, and at this paw size much the same thing.
       3. a] ‹z›
          For ‹z› read a, the next key, which had a crumb on it.
       4. rag] ‹rqj›
          For ‹q› read a, one key off; I was present, and saw the intention. For ‹j›
          read g, two keys off, but the poet was stretching.

      12 characters: 5 kept, 6 corrected, 1 discarded. Liberties taken: 26.
      """,
  ),
  turn(
    "nkcdbskxixobe",
    """
      No. 3. Lines on the Sock

          No¹ dry² sock³ sobs.⁴

       1. no] ‹nk›
          For ‹k› read o, close enough to have been warmed by the same toe.
       2. dry] ‹cdb›
          For ‹c› read d, a neighbor, and so much more beautiful. For ‹d› read r,
          the very next key. For ‹b› read y, two keys off, and demanded by the
          meter.
       3. sock] ‹skxi›
          For ‹k› read o, its neighbor, at which the poet was plainly aiming. For
          ‹x› read c, one key away; the desk is known to slope. For ‹i› read k, next
          door. Keats needed more help than this.
       4. sobs] ‹xobe›
          For ‹x› read s, adjacent, and hidden at the time by the tail. For ‹e› read
          s, a whisker's breadth away.

      13 characters: 4 kept, 9 corrected, 0 discarded. Liberties taken: 31.
      """,
  ),
  turn(
    "vwwoqsnllyxrzp",
    """
      No. 4. Ode to the Trap

          Alas,¹ no² trap.³

       1. alas] ‹vwwoqs›
          I reject ‹v›, which I attribute to the dog. For ‹w› read a, next door.
          Keats needed more help than this. I omit ‹w›, a held key: this is
          emphasis, not spelling. For ‹o› read l, adjacent, and hidden at the time
          by the tail. For ‹q› read a, a whisker's breadth away.
       2. no] ‹nll›
          For ‹l› read o, the key beside it. No serious scholar disputes this. I
          omit ‹l›, a held key: a bird had passed the window.
       3. trap] ‹yxrzp›
          For ‹y› read t, which it touches. The sense requires it. I reject ‹x›,
          which the poet would surely have cut in proof. For ‹z› read a, one key
          over, a common slip among writers with four feet.

      14 characters: 4 kept, 6 corrected, 4 discarded. Liberties taken: 36.

      I now see that No. 2 opened the Experimental Hunting Period. Type /career for
      my argument.
      """,
  ),
]
