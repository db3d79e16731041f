// Which theme a taught word counts toward, and when he looks for it.
import server/scenarios
import /src/main { Turn, expect_session, faultless, session, teach, turn, with_tool }
import ./career { hunger_period }

test "a taught word's theme counts toward the career, even once it's forgotten" with scenarios {
  with_tool(() => {
    expect_session([
      teach("mass catnip love"),
      faultless("catnip", "No. 1. Ode to Catnip", "Catnip.¹"),
      faultless("I need catnip", "No. 2. Ode to Catnip", "I¹ need² catnip.³"),
      faultless("I sit", "No. 3. Fragment", "I¹ sit.²").announcing("Classical Romantic"),
      turn("/forget catnip", "Struck from my dictionary: mass catnip love"),
      turn(
        "/career",
        """
          The Poet's Career

          The poet's great subject is love, found in 2 of the 3 poems ("catnip"). The
          poet denies it, and has left the room.

          Nos. 1 to 3: the Classical Romantic Period ("catnip"). The spelling is so good
          that some have suspected a human.
          """,
      ),
    ])
  })
}

test "a name makes a favorite only if it has a theme" with scenarios {
  with_tool(() => {
    expect session("/teach name miso\nmiso\nmiso\nmiso\n/career").contains("I have no theory yet.")
    expect session("/teach name mummy love\nmummy\nmummy\n/career")
      .contains("great subject is love, found in 2 of the 5 poems (\"Mummy\").")
  })
}

test "once he has a theory, he looks for names too" with scenarios {
  with_tool(() => {
    expect_session([
      teach("name miso"),
      faultless("I sleep", "No. 1. Fragment", "I¹ sleep.²"),
      faultless("I nap", "No. 2. Fragment", "I¹ nap.²"),
      faultless("I sit", "No. 3. Fragment", "I¹ sit.²").announcing("Classical Slumber"),
      turn(
        "kudp",
        """
          No. 4. Ode to Miso

              Miso.¹

           1. Miso] ‹kudp›
              For ‹k› read m, the next key, which had a crumb on it. For ‹u› read i, one
              key off; I was present, and saw the intention. For ‹d› read s, close
              enough to have been warmed by the same toe. For ‹p› read o, a neighbor,
              and so much more beautiful.

          Professor Dachshund, who merely counts keys, reads "mud". He forgets the
          poet's preoccupation with Miso. I take 1 more liberty than he does.

          4 characters: 0 kept, 4 corrected, 0 discarded. Liberties taken: 12.
          """,
      ),
    ])
  })
}

test "a word that I teach with no theme still counts toward his" with scenarios {
  with_tool(() => {
    expect_session([
      teach("mass tuna"),
      faultless("tuna", "No. 1. Ode to Tuna", "Tuna.¹"),
      faultless("I need tuna", "No. 2. Ode to Tuna", "I¹ need² tuna.³"),
      faultless("I sit", "No. 3. Fragment", "I¹ sit.²").announcing("Classical Hunger"),
      turn("/words", "mass tuna"),
      turn(
        "/career",
        """
          The Poet's Career

          The poet's great subject is hunger, found in 2 of the 3 poems ("tuna"). Only
          one who has seen the bottom of the bowl could write so.

          Nos. 1 to 3: the Classical Hunger Period ("tuna"). The spelling is so good
          that some have suspected a human.
          """,
      ),
    ])
  })
}

test "a theme that I give counts in place of his" with scenarios {
  with_tool(() => {
    expect_session([
      teach("mass tuna love"),
      faultless("tuna", "No. 1. Ode to Tuna", "Tuna.¹"),
      faultless("I need tuna", "No. 2. Ode to Tuna", "I¹ need² tuna.³"),
      faultless("I sit", "No. 3. Fragment", "I¹ sit.²").announcing("Classical Romantic"),
    ])
  })
}

// The nearest reading of this line is "fun sags", which he leaves only for the theme of "tuna".
fn bent_to_tuna(number: Int, toward: Str) -> Turn {
  turn(
    "tunsxvz",
    """
      No. {number}. Lines on Tuna

          Tuna.¹

       1. tuna] ‹tunsxvz›
          I omit ‹sx›, which came down with a neighboring key; genius has broad
          feet. I reject ‹v›, which the poet would surely have cut in proof. For ‹z›
          read a, next door. Keats needed more help than this.

      Professor Dachshund, who merely counts keys, reads "fun sags". He forgets the
      poet's preoccupation with {toward}. I take 3 more liberties than he does.

      7 characters: 3 kept, 1 corrected, 3 discarded. Liberties taken: 19.
      """,
  )
}

test "my theme wins even while he's looking for his" with scenarios {
  with_tool(() => {
    expect_session(
      hunger_period + [
        teach("mass tuna love"),
        faultless("tuna", "No. 4. Ode to Tuna", "Tuna.¹"),
        faultless("I need tuna", "No. 5. Ode to Tuna", "I¹ need² tuna.³"),
        bent_to_tuna(6, toward: "love"),
        turn(
          "/career",
          """
            The Poet's Career

            The poet's great subject is hunger, found in 3 of the 6 poems ("milk", "ham",
            "jam"). Only one who has seen the bottom of the bowl could write so.

            Beneath that lies love, found in 3 of the 6 poems ("tuna"). The poet denies
            it, and has left the room.

            Nos. 1 to 6: the Classical Hunger Period ("milk", "ham", "jam"). The spelling
            is so good that some have suspected a human.
            """,
        ),
      ]
    )
  })
}

test "he doesn't bend toward a word that I've taken from his theme, until I forget it"
    with scenarios {
  with_tool(() => {
    expect_session(
      hunger_period + [
        teach("mass tuna love"),
        turn(
          "tunsxvz",
          """
            No. 4. In Praise of Fun

                Fun¹ sags.²

             1. fun] ‹tun›
                For ‹t› read f, the very next key.
             2. sags] ‹sxvz›
                For ‹x› read a, two keys off, and demanded by the meter. For ‹v› read g,
                its neighbor, at which the poet was plainly aiming. For ‹z› read s, one
                key away; the desk is known to slope.

            7 characters: 3 kept, 4 corrected, 0 discarded. Liberties taken: 16.
            """,
        ),
        turn("/forget tuna", "Struck from my dictionary: mass tuna love"),
        bent_to_tuna(5, toward: "hunger"),
      ]
    )
  })
}

test "my theme is for the form in -s too" with scenarios {
  with_tool(() => {
    expect_session(
      hunger_period + [
        teach("noun egg love"),
        faultless("two eggs", "No. 4. Ode to Eggs", "Two¹ eggs.²"),
        faultless("I see an egg", "No. 5. Ode to the Egg", "I¹ see² an³ egg.⁴"),
        turn(
          "/career",
          """
            The Poet's Career

            The poet's great subject is hunger, found in 3 of the 5 poems ("milk", "ham",
            "jam"). Only one who has seen the bottom of the bowl could write so.

            Beneath that lies love, found in 2 of the 5 poems ("eggs", "egg"). The poet
            denies it, and has left the room.

            Nos. 1 to 5: the Classical Hunger Period ("milk", "ham", "jam"). The spelling
            is so good that some have suspected a human.
            """,
        ),
      ]
    )
  })
}

test "my theme takes his plural and his past tense too" with scenarios {
  with_tool(() => {
    expect_session([
      teach("noun mice love"),
      teach("verb lay love"),
      faultless("mice", "No. 1. Ode to Mice", "Mice.¹"),
      faultless("I lay", "No. 2. Fragment", "I¹ lay.²"),
      faultless("a mouse", "No. 3. Ode to the Mouse", "A¹ mouse.²")
        .announcing("Classical Romantic"),
      turn(
        "/career",
        """
          The Poet's Career

          The poet's great subject is love, found in 2 of the 3 poems ("mice", "lay").
          The poet denies it, and has left the room.

          Nos. 1 to 3: the Classical Romantic Period ("mice", "lay"). The spelling is so
          good that some have suspected a human.
          """,
      ),
    ])
  })
}
