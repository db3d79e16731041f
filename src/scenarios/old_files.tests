// Collections that earlier releases wrote. Never bring the files in old_files/ up to date.
import server/scenarios { write_file }
import /src/main {
  expect_session, input_of, saved_works, session, turn, verses, with_tool, works_file,
}
import ./editions { restless_poems }

// The first release wrote this poem and revised it.
pub const two_editions: [u8] = embed "old_files/two_editions.json"

test "a collection from an earlier release is printed as it was published" with scenarios {
  with_tool(() => {
    write_file(works_file, two_editions)
    expect session("/read 1 1").starts_with("No. 1. Concerning the Hill\n\n    A¹ deft² hill;³\n")
    expect session("/read 1").trim_end() == """
      No. 1. Ode to the Gull

          A¹ deft² gull;³
          [Here the poet was called away.]

       1. a] ‹a›
          Exactly as typed. I had to sit down.
       2. deft] ‹sdfg›
          For ‹s› read d, one key away; the desk is known to slope. For ‹d› read e,
          next door. Keats needed more help than this. For ‹g› read t, adjacent, and
          hidden at the time by the tail.
       3. gull] ‹hjkl;›
          For ‹h› read g, a whisker's breadth away. For ‹j› read u, the key beside
          it. No serious scholar disputes this. For ‹k› read l, which it touches.
          The sense requires it.

      Professor Dachshund, who merely counts keys, reads "a deft hill". He forgets
      the poet's preoccupation with the hunt. I take 3 more liberties than he does.

      10 characters: 4 kept, 6 corrected, 0 discarded. Liberties taken: 18.
      """
  })
}

test "a collection from an earlier release can be taught, and keeps its pages" with scenarios {
  with_tool(() => {
    write_file(works_file, two_editions)
    published = session("/read 1 1\n/read 1\n/works\n/career")
    expect session("/words") == "You have taught me nothing.\n\n"
    expect session("/teach mass asdf hunt\n/words").ends_with("\n\nmass asdf hunt\n\n")
    expect session("/read 1 1\n/read 1\n/works\n/career") == published
  })
}

// An earlier release left this poem's zero-width space bare.
const bare_quotation: [u8] = embed "old_files/bare_quotation.json"

test "a page that was published with an invisible character bare stays that way" with scenarios {
  with_tool(() => {
    write_file(works_file, bare_quotation)
    expect session("/read 1")
      .contains(" 1. milk] ‹mi\u{200b}lk⟨U+0009⟩›\n    I reject ‹\u{200b}›, ")
  })
}

// An earlier release published "I did be sad", "I am mere", "The milk is indoor" and "I did sleep".
const bad_english: [u8] = embed "old_files/bad_english.json"

test "bad English that's been published stays, until a new edition corrects it" with scenarios {
  with_tool(() => {
    write_file(works_file, bad_english)
    first = session("/read 1\n/read 2\n/read 3\n/read 4")
    expect verses(first)
      == ["I¹ did² be³ sad.⁴", "I¹ am² mere.³", "The¹ milk² is³ indoor.⁴", "I¹ did² sleep.³"]

    expect session("/revise").starts_with("Edition 2, ")
    expect verses(session("/read 1\n/read 2\n/read 3\n/read 4"))
      == ["I¹ die.² / He³ sat.⁴", "I¹ am² new.³", "The¹ milk² is³ minor.⁴", "I¹ did² sleep.³"]
    expect session("/read 1 1\n/read 2 1\n/read 3 1\n/read 4 1") == first
  })
}

// An earlier release spelled out the held keys in these two poems.
const spelled_out: [u8] = embed "old_files/spelled_out.json"

test "a page that was published with its held keys spelled out stays that way" with scenarios {
  with_tool(() => {
    write_file(works_file, spelled_out)
    first = session("/read 1")
    expect first.trim_end() == """
      No. 1. Elegy for Junk

          I¹ nap² on³ junk.⁴

       1. I] ‹i ›
          Letter-perfect. Let my critics explain that.
       2. nap] ‹nap            ›
          Here an editor can only stand aside.
       3. on] ‹on ›
          Exactly as typed. I had to sit down.
       4. junk] ‹jjjjjjjjjjjjjkl›
          For ‹j› read u, adjacent, and hidden at the time by the tail. For ‹j› read
          n, a whisker's breadth away. I omit ‹jjjjjjjjjj›, a held key: the poet had
          sat down. I omit ‹l›, the work of the other toes.

      35 characters: 22 kept, 2 corrected, 11 discarded. Liberties taken: 20.
      """

    expect session("/revise") == "I stand by every word of edition 1.\n\n"
    expect session("/read 1") == first
  })
}

test "an earlier release's page is counted once its verse changes, in the new edition alone"
    with scenarios {
  with_tool(() => {
    write_file(works_file, spelled_out)
    published = session("/read 1\n/read 2")
    expect session("/teach name kud\n/revise").contains("Edition 2, ")
    expect session("/read 2").contains(" 1. Kud] ‹kudp×13›\n")
    expect session("/read 1\n/read 2 1") == published
  })
}

test "in an earlier release's file, /revise avoids only the editions from its present one on"
    with scenarios {
  set_time_limit(120s)
  with_tool(() => {
    _ = session("{input_of(restless_poems)}/revise\n/revise")
    saved = saved_works()
    write_file(works_file, saved.replace(`,"revisions":2`, ""))
    expect session("/revise").starts_with("Edition 4, ")
    expect session("/revise") == "I stand by every word of edition 4.\n\n"
  })
}

test "beside an old page, /original and a new page give its invisible character by number"
    with scenarios {
  with_tool(() => {
    write_file(works_file, bare_quotation)
    as_published = turn(
      "/read 1",
      """
        No. 1. In Praise of Milk

            Milk.¹

         1. milk] ‹mi\u{200b}lk⟨U+0009⟩›
            I reject ‹\u{200b}›, which the poet would surely have cut in proof. I reject
            ‹⟨U+0009⟩›, an interpolation by a later paw.

        6 characters: 4 kept, 0 corrected, 2 discarded. Liberties taken: 16.
        """,
    )

    expect_session([
      as_published,
      turn("/original 1", "‹mi⟨U+200B⟩lk⟨U+0009⟩›"),
      turn(
        "mi\u{200b}lk\t",
        """
          No. 2. In Praise of Milk

              Milk.¹

           1. milk] ‹mi⟨U+200B⟩lk⟨U+0009⟩›
              I reject ‹⟨U+200B⟩›, which the poet would surely have cut in proof. I
              reject ‹⟨U+0009⟩›, an interpolation by a later paw.

          6 characters: 4 kept, 0 corrected, 2 discarded. Liberties taken: 16.
          """,
      ),
      as_published,
    ])
  })
}
