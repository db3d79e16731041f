// The collection's file, when it's damaged, shared by several sessions or on a failing disk.
import server/scenarios {
  check_all_or_nothing, check_concurrent, main_host, run_command, write_file,
}
import /src/main { saved_works, session, with_tool, works_file }
import ./old_files { two_editions }

test "the works accumulate from one session to the next, in the file that's named" with scenarios {
  with_tool(() => {
    _ = session("milk\n")
    expect session("ham\n").starts_with("No. 2. ")
    expect run_command("toddler.json", input: "jam\n").stdout.starts_with("No. 1. ")
  })
}

// A session on this file ends with a report, answers none of its input, and leaves the file alone.
fn expect_refused(damaged: Str, input: Str) {
  write_file(works_file, damaged)
  outcome = run_command("", input: input)
  expect outcome.exit_code == 1 and outcome.stdout == ""
  expect outcome.stderr.starts_with("kitten: the collection can't be read: ")
  expect saved_works() == damaged
}

test "a damaged collection is reported, and left as it is" with scenarios {
  with_tool(() => {
    damaged = each("", "my shopping list", `{"name":"another program's"}`)
    expect_refused(damaged, input: "milk\n")
  })
}

test "a collection with a page that he couldn't have written is reported, and left as it is"
    with scenarios {
  with_tool(() => {
    _ = session("milk\n")
    saved = saved_works()
    damaged = each(
      saved.replace(`"source":"milk"`, `"source":""`),
      saved.replace(`"edition":1,"page"`, `"edition":2,"page"`),
    )

    expect_refused(damaged, input: "/revise\n")
  })
}

test "a collection with an impossible series of editions is reported, and left as it is"
    with scenarios {
  with_tool(() => {
    saved = two_editions.utf8_lossy()
    damaged = each(
      saved.replace(`"edition":2,"works"`, `"edition":9223372036854775807,"works"`),
      saved.replace(`"edition":1,"page"`, `"edition":-1,"page"`),
      saved.replace(`"edition":1,"page"`, `"edition":2,"page"`),
      saved.replace(`"word":"gull","source":"hjkl;"`, `"word":"gull","source":"gull;"`),
    )

    expect_refused(damaged, input: "/revise\n")
  })
}

test "a collection with an impossible entry is reported, and left as it is" with scenarios {
  with_tool(() => {
    _ = session("/teach name miso")
    damaged = saved_works().replace("miso", "mi5o")
    expect_refused(damaged, input: "/teach name jo\n")
  })
}

test "two kittens at once are published one after the other" with scenarios {
  with_tool(() => check_concurrent("", "", first_input: "milk\n", second_input: "ham\n"))
}

test "a poem that arrives during a revision isn't lost" with scenarios {
  set_time_limit(120s)
  with_tool(() => {
    _ = session("asdfghjkl;\nmice\nmoths")
    check_concurrent("", "", first_input: "/revise\n", second_input: "ham\n")
  })
}

test "two sessions that teach, forget or publish at once take turns" with scenarios {
  set_time_limit(120s)
  with_tool(() => {
    _ = session("/teach name jo")
    other = each("/teach cry mrrp\n", "/forget jo\n", "miso\n")
    check_concurrent("", "", first_input: "/teach name miso\n", second_input: other)
  })
}

test "whatever fails, a poem is published whole or not at all" with scenarios {
  with_tool(() => {
    _ = session("milk\n")
    check_all_or_nothing("", input: "ham\n")
  })
}

test "whatever fails, a word is taught or forgotten whole or not at all" with scenarios {
  set_time_limit(120s)
  with_tool(() => {
    _ = session("milk\n/teach noun zoom\n/teach verb zoom")
    check_all_or_nothing("", input: each("/teach name miso\n", "/forget zoom\n"))
  })
}

test "a poem that can't be saved isn't shown, and the session ends" with scenarios {
  with_tool(() => {
    _ = session("asdfghjkl;\nmice\nmoths")
    saved = saved_works()
    main_host().edit_disk((edit disk) => disk.free_bytes = 0)
    outcome = run_command("", input: each("ham\n/works\n", "/revise\n/works\n"))
    expect outcome.exit_code == 1
      and outcome.stdout == ""
      and outcome.stderr.starts_with("kitten: ")
    expect saved_works() == saved
  })
}

test "a change to the dictionary that can't be saved isn't announced" with scenarios {
  with_tool(() => {
    _ = session("/teach name jo")
    saved = saved_works()
    main_host().edit_disk((edit disk) => disk.free_bytes = 0)
    outcome = run_command("", input: each("/teach name miso\n", "/forget jo\n"))
    expect outcome.exit_code == 1 and outcome.stdout == ""
    expect saved_works() == saved
  })
}
