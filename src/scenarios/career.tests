// His theory of the poet's career, and how it bends what he reads.
import server/scenarios
import /src/main { Turn, expect_session, faultless, session, turn, with_tool }

test "he announces a period, and argues for it" with scenarios {
  with_tool(() => {
    expect session("milk\nham\n/career").contains("I have no theory yet.")
    expect session("a vase").contains("No. 1 opened the Classical Hunger Period.")
    expect session("/career").contains("great subject is hunger, found in 2 of the 3 poems")
    expect session("/works").contains("From the Classical Hunger Period\n  1. Ode to Milk\n")
  })
}

test "the same line is read differently once he has a theory, until he tires of it" with scenarios {
  with_tool(() => {
    expect session("asdfghjkl;").contains("A¹ deft² hill;³")
    _ = session("mice\nmoths")
    expect session("asdfghjkl;").contains("reads \"a deft hill\"")
    _ = session("o\no")
    expect session("asdfghjkl;").contains("A¹ deft² hill;³")
  })
}

test "/works and /career set out the juvenilia and each period" with scenarios {
  with_tool(() => {
    expect_session([
      faultless("O", "No. 1. Fragment", "O!¹"),
      faultless("milk", "No. 2. Ode to Milk", "Milk.¹"),
      faultless("ham", "No. 3. Ode to Ham", "Ham.¹").announcing("Classical Hunger", opened_by: 2),
      faultless("jam", "No. 4. Ode to Jam", "Jam.¹"),
      faultless("cod", "No. 5. Ode to Cod", "Cod.¹"),
      faultless("I sleep", "No. 6. Fragment", "I¹ sleep.²"),
      faultless("I nap", "No. 7. Fragment", "I¹ nap.²"),
      faultless("I sit", "No. 8. Fragment", "I¹ sit.²")
        .announcing("Classical Slumber", opened_by: 6),
      turn(
        "/works",
        """
          The Collected Works, edition 1

          Juvenilia
            1. Fragment

          From the Classical Hunger Period
            2. Ode to Milk
            3. Ode to Ham
            4. Ode to Jam
            5. Ode to Cod

          From the Classical Slumber Period
            6. Fragment
            7. Fragment
            8. Fragment
          """,
      ),
      turn(
        "/career",
        """
          The Poet's Career

          The poet's great subject is hunger, found in 4 of the 8 poems ("milk", "ham",
          "jam", "cod"). Only one who has seen the bottom of the bowl could write so.

          Beneath that lies sleep, found in 2 of the 8 poems ("sleep", "nap"). The
          research occupies some eighteen hours a day.

          No. 1: juvenilia, which I tactfully pass over.

          Nos. 2 to 5: the Classical Hunger Period ("milk", "ham", "jam", "cod"). The
          spelling is so good that some have suspected a human.

          Nos. 6 to 8: the Classical Slumber Period ("sleep", "nap"). The spelling is so
          good that some have suspected a human.
          """,
      ),
    ])
  })
}

// After these three poems, he's looking for hunger.
pub const hunger_period: List<Turn> = [
  faultless("milk", "No. 1. Ode to Milk", "Milk.¹"),
  faultless("ham", "No. 2. Ode to Ham", "Ham.¹"),
  faultless("jam", "No. 3. Ode to Jam", "Jam.¹").announcing("Classical Hunger"),
]

test "no period opens on three poems that include one of the present period's first four"
    with scenarios {
  with_tool(() => {
    expect_session(
      hunger_period + [
        faultless("the cat", "No. 4. Ode to the Cat", "The¹ cat.²"),
        faultless("slumber", "No. 5. Ode to Slumber", "Slumber.¹"),
        faultless("warm milk", "No. 6. Ode to Milk", "Warm¹ milk.²"),
        faultless("jam", "No. 7. Ode to Jam", "Jam.¹"),
        turn(
          "/works",
          """
            The Collected Works, edition 1

            From the Classical Hunger Period
              1. Ode to Milk
              2. Ode to Ham
              3. Ode to Jam
              4. Ode to the Cat
              5. Ode to Slumber
              6. Ode to Milk
              7. Ode to Jam
            """,
        ),
      ]
    )
  })
}
