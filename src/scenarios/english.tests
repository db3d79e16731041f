// What his grammar corrects, and what it lets stand.
import server/scenarios
import /src/main { expect_session, faultless, session, with_tool }

test "\"did be\" is corrected" with scenarios {
  with_tool(() => {
    expect session("i did be sad\n").trim_end() == """
      No. 1. Fragment

          I¹ die.²
          He³ sat.⁴

       1. I] ‹i ›
          Here an editor can only stand aside.
       2. die] ‹did ›
          For ‹d› read e, one key off; I was present, and saw the intention.
       3. he] ‹be ›
          For ‹b› read h, close enough to have been warmed by the same toe.
       4. sat] ‹sad›
          For ‹d› read t, two keys off, and demanded by the meter.

      12 characters: 9 kept, 3 corrected, 0 discarded. Liberties taken: 13.
      """
  })
}

test "\"indoor\" with no noun is corrected" with scenarios {
  with_tool(() => {
    expect session("the milk is indoor\n").trim_end() == """
      No. 1. Ode to Milk

          The¹ milk² is³ minor.⁴

       1. the] ‹the ›
          Letter-perfect. Let my critics explain that.
       2. milk] ‹milk ›
          Here an editor can only stand aside.
       3. is] ‹is›
          Exactly as typed. I had to sit down.
       4. minor] ‹ indoor›
          For ‹ › read m, the next key, which had a crumb on it. I reject ‹d›, which
          I attribute to the dog. I omit ‹o›, a held key: a bird had passed the
          window.

      18 characters: 15 kept, 1 corrected, 2 discarded. Liberties taken: 12.
      """
  })
}

test "\"did\" takes a plain verb other than \"be\"" with scenarios {
  with_tool(() => {
    expect_session([faultless("I did sleep", "No. 1. Fragment", "I¹ did² sleep.³")])
  })
}

test "\"may\" takes \"be\"" with scenarios {
  with_tool(() => {
    expect_session([faultless("I may be sad", "No. 1. Fragment", "I¹ may² be³ sad.⁴")])
  })
}

test "\"mere\" and \"indoor\" stand before nouns" with scenarios {
  with_tool(() => {
    expect_session([
      faultless(
        "mere cats hug an indoor dog",
        "No. 1. Ode to the Dog",
        "Mere¹ cats² hug³ an⁴ indoor⁵ dog.⁶",
      ),
    ])
  })
}
