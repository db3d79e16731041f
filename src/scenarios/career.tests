// His theory of the poet's career, and how it bends what he reads.
import server/scenarios
import /src/main { session, with_tool }

test "he announces a period, and argues for it" with scenarios {
  with_tool(() => {
    expect session("milk\nham\n/career").contains("I have no theory yet.")
    expect session("a vase").contains("No. 1 opened the Classical Hunger Period.")
    expect session("/career").contains("great subject is hunger, found in 2 of the 3 poems")
    expect session("/works").contains("From the Classical Hunger Period\n  1. Ode to Milk\n")
  })
}

test "the same line is read differently once he has a theory, until he tires of it" with scenarios {
  with_tool(() => {
    expect session("asdfghjkl;").contains("A¹ deft² hill;³")
    _ = session("mice\nmoths")
    expect session("asdfghjkl;").contains("reads \"a deft hill\"")
    _ = session("o\no")
    expect session("asdfghjkl;").contains("A¹ deft² hill;³")
  })
}
