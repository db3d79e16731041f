// Teaching him words, and having him forget them.
import json
import server/scenarios { becomes_true, read_file, run_command, write_file }
import /src/collection { Collection }
import /src/entry
import /src/main {
  expect_session, faultless, open_session, session, teach, turn, verses, with_tool, works_file,
}
import /src/mashing { nth_spelling }

test "he learns a name, and still has it in the next session" with scenarios {
  with_tool(() => {
    expect_session([
      turn("/words", "You have taught me nothing."),
      turn("/teach name Miso", "Added to my dictionary: name miso"),
      faultless("Miso naps on the desk", "No. 1. Ode to Miso", "Miso¹ naps² on³ the⁴ desk.⁵"),
    ])

    expect_session([
      turn("/words", "name miso"),
      turn(
        "i love misp",
        """
          No. 2. Concerning Miso

              I¹ love² Miso.³

           1. I] ‹i ›
              So in the manuscript.
           2. love] ‹love ›
              Letter-perfect. Let my critics explain that.
           3. Miso] ‹misp›
              For ‹p› read o, adjacent, and hidden at the time by the tail.

          11 characters: 10 kept, 1 corrected, 0 discarded. Liberties taken: 3.
          """,
      ),
    ])
  })
}

test "a taught word has its article and its form in -s" with scenarios {
  with_tool(() => {
    expect_session([
      teach("noun a unicorn"),
      turn("/teach  noun Goose/Geese", "Added to my dictionary: noun goose/geese"),
      teach("verb zoom"),
      faultless("a unicorn zooms", "No. 1. Ode to the Unicorn", "A¹ unicorn² zooms.³"),
      faultless("geese zoom", "No. 2. Ode to Geese", "Geese¹ zoom.²"),
    ])
  })
}

test "each kind of taught word is read where his own would be" with scenarios {
  with_tool(() => {
    _ = session(
      "/teach cry mrrp\n/teach adjective an honest\n/teach noun puppy\n/teach transitive squish"
    )
    _ = session("/teach mass catnip\n/teach verb do/does\n/teach adverb up\n/teach name miso")
    printed = session("mrrp an honest puppy squishes catnip and miso does up near puppies")
    expect verses(printed)
      == ["Mrrp,¹ an² honest³ puppy⁴ squishes⁵ catnip⁶ / and⁷ Miso⁸ does⁹ up¹⁰ / near¹¹ puppies.¹²"]
    expect printed.contains("Liberties taken: 0.")
    expect not session(each("a honest puppy", "the miso", "a catnip", "i squish", "i do catnip"))
      .contains("Liberties taken: 0.")
  })
}

test "he keeps his own use of a word that's taught and forgotten" with scenarios {
  with_tool(() => {
    expect_session([
      teach("name joy"),
      faultless("I love Joy", "No. 1. Ode to Joy", "I¹ love² Joy.³"),
      turn("/forget joy", "Struck from my dictionary: name joy"),
      turn("/forget joy", "You never taught me that word."),
      faultless("I love joy", "No. 2. Ode to Joy", "I¹ love² joy.³"),
    ])
  })
}

test "an entry is replaced in its place, and a word is forgotten in every kind" with scenarios {
  with_tool(() => {
    expect_session([
      teach("verb zoom"),
      teach("cry mrrp"),
      teach("noun zoom"),
      teach("verb zoom hunt"),
      turn(
        "/words",
        """
          verb zoom hunt
          cry mrrp
          noun zoom
          """,
      ),
      turn(
        "/forget zoom",
        """
          Struck from my dictionary: verb zoom hunt
          Struck from my dictionary: noun zoom
          """,
      ),
      turn("/forget cat", "You never taught me that word."),
      turn("/words", "cry mrrp"),
      turn("/works", "Nothing has been published. The world waits."),
    ])
  })
}

test "the wrong arguments print the help, and teach him nothing" with scenarios {
  with_tool(() => {
    help = session("/help")
    expect ["/teach KIND [a|an] WORD [THEME]", "/words", "/forget WORD"].all(
      use => help.contains(use)
    )
    expect session(each("/teach name a miso", "/teach", "/words now", "/forget")) == help
    expect read_file(works_file) is none
  })
}

test "he says when his dictionary is full" with scenarios {
  set_time_limit(120s)
  with_tool(() => {
    var works = Collection()
    for number in 0..199 {
      expect works.teach(entry.parse(["cry", nth_spelling(number)]) else panic("it's an entry"))
    }

    write_file(works_file, json.encode(works))
    expect session("/teach name miso") == "Added to my dictionary: name miso\n\n"
    listed = session("/words")
    expect session("/teach noun miso") == "My dictionary is full.\n\n"
    expect session("/words") == listed
    expect session("/teach cry aa love") == "Added to my dictionary: cry aa love\n\n"
    expect session("/words") == listed.replace("cry aa\n", "cry aa love\n")
  })
}

test "a session that's open uses a word from its next line, and another collection doesn't"
    with scenarios {
  with_tool(() => {
    process = open_session()
    _ = session("/teach name miso")
    process.type_text("miso\r")
    expect becomes_true(1s, () => process.stdout().contains("No. 1. Ode to Miso"))
    expect not run_command("toddler.json", input: "miso\n").stdout.contains("Miso")

    _ = session("/forget miso")
    process.type_text("miso\r/quit\r")
    expect process.wait_for_exit(1s) == 0
    expect not session("/read 2").contains("Miso")
  })
}
