import ./mashing { mash }

test "a theory tips a close reading" {
  verdict = judge("asdfghjkl;".char_list(), [:hunt])
  expect verdict.nearest.wording() == "a deft hill"
  expect evidence(verdict.chosen, [:hunt]).size > evidence(verdict.nearest, [:hunt]).size
  expect (verdict.confession([:hunt]) else "").contains("reads \"a deft hill\"")
}

test "no theory corrects a faultless line" {
  verdict = judge("the cat sat on the mat".char_list(), [each(Theme.all)])
  expect verdict.chosen.wording() == "the cat sat on the mat"
}

test "a theory bends a reading only a little, and only toward itself" (seed: u64, theme: Theme) {
  line = mash(seed, 24).char_list()
  verdict = judge(line, [theme])
  bend = verdict.chosen.cost() - verdict.nearest.cost()
  expect 0 <= bend <= 6 and 4 * bend <= verdict.nearest.cost()
  expect verdict.chosen == verdict.nearest
    or evidence(verdict.chosen, [theme]).size > evidence(verdict.nearest, [theme]).size
}
