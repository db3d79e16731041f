import ./mashing { family_words, garble, mash, pages_on }

test "a theory tips a close reading" {
  verdict = judge("asdfghjkl;".char_list(), [:hunt])
  expect verdict.nearest.wording() == "a deft hill"
  expect evidence(verdict.chosen, [:hunt]).size > evidence(verdict.nearest, [:hunt]).size
  expect (verdict.confession([:hunt]) else "").contains("reads \"a deft hill\"")
}

test "no theory corrects a faultless line" {
  verdict = judge("the cat sat on the mat".char_list(), [each(Theme.all)])
  expect verdict.chosen.wording() == "the cat sat on the mat"
}

test "he may go right up to the limit, and then says what it cost" {
  verdict = judge("f,e6-[.".char_list(), [:hunt])
  expect verdict.nearest.cost() == 24 and verdict.chosen.cost() == 30
  expect verdict.confession([:love, :hunt])
    == "Professor Dachshund, who merely counts keys, reads \"clay\". He forgets the poet's preoccupation with the hunt. I take 6 more liberties than he does."
}

test "he owns up to a theory even if it only broke a tie" {
  verdict = judge("sA,-lww".char_list(), [:hunt])
  expect verdict.chosen.wording() == "a mole" and verdict.chosen.cost() == verdict.nearest.cost()
  confession = verdict.confession([:hunt]) else ""
  expect confession.contains("reads \"walls\"") and confession.contains("no more liberties")
}

test "if a theory would take him too far, he settles for less of it" {
  line = "00tg326tcf/[fxe".char_list()
  verdict = judge(line, [:hunt])
  expect search.favoring(line, [:hunt], 6).cost() > verdict.nearest.cost() + 6
  expect verdict.nearest.wording() == "O the tree" and verdict.chosen.wording() == "O they flee"
}

test "a theory bends a reading only a little, and only toward itself" (seed: u64, theme: Theme) {
  line = mash(seed, 24).char_list()
  verdict = judge(line, [theme])
  bend = verdict.chosen.cost() - verdict.nearest.cost()
  expect 0 <= bend <= 6 and 4 * bend <= verdict.nearest.cost()
  expect verdict.chosen == verdict.nearest
    or evidence(verdict.chosen, [theme]).size > evidence(verdict.nearest, [theme]).size

  rival = verdict.nearest.wording()
  if verdict.confession([theme]) is some(text) {
    expect verdict.chosen.wording() != rival and text.contains("reads \"{rival}\"")
  } else {
    expect verdict.chosen.wording() == rival
  }
}

const family: List<Word> = lexicon.parse("name: miso jo\n[love]\nname: mummy\n[ruin]\nmass: catnip")

test "he looks for a name whenever he's looking for a theme, and only then" {
  line = "kudp".char_list()
  expect judge(line, [], family).chosen.wording() == "mud"

  themes: List<Theme> = [each(Theme.sleep, :hunt, :love, :home)]
  verdict = judge(line, themes, family)
  expect verdict.chosen.wording() == "Miso"
  expect verdict.confession(themes)
    == "Professor Dachshund, who merely counts keys, reads \"mud\". He forgets the poet's preoccupation with Miso. I take 1 more liberty than he does."
}

test "he looks for a taught word on its own theme, and on no other" {
  taught = lexicon.parse("[ruin]\nmass: miso")
  expect judge("kudp".char_list(), [:ruin], taught).chosen.wording() == "miso"
  expect judge("kudp".char_list(), [:love], taught).chosen.wording() == "mud"
}

fn preoccupation(line: Str, themes: [Theme]) -> Text {
  confession = judge(line.char_list(), themes, family).confession(themes) else panic("he owns up")
  (confession.cut_text("preoccupation with ").1 else panic("he says why")).cut('.').0
}

test "he lists themes and then names, each once, and only those that the poem has" {
  line = "mummy saw miso and mummy saw catnip and i saw kudp"
  expect preoccupation(line, [:night]) == "Mummy and Miso"
  expect preoccupation(line, [:night, :love]) == "love and Mummy and Miso"
  expect preoccupation(line, [:ruin, :love]) == "ruin and love and Mummy and Miso"
}

test "with any taught words, he bends no further, and names what he bent toward" (
  seed: u64,
  theme: Theme,
) {
  set_time_limit(120s)
  taught = family_words(seed, 200)
  line = each(mash(seed, 16), garble(seed, 3, taught)).char_list()
  verdict = judge(line, [theme], taught)
  bend = verdict.chosen.cost() - search.nearest(line, taught).cost()
  expect 0 <= bend <= 6 and 4 * bend <= verdict.nearest.cost()

  confession = verdict.confession([theme]) else return
  words = verdict.chosen.words()
  expect not confession.contains("with .")
  expect confession.contains("with {theme.topic}") == words.any(word => word.theme == theme)
}

// Returns a career that has this many poems on each theme in turn.
fn phases(lengths: [(Theme, Size)]) -> List<Page> {
  pages_on(lengths.flat_map(((theme, poems)) => List.filled_by(poems, _ => List.filled(1, theme))))
}

test "he looks for the present period's theme until it has six poems" {
  expect expected_themes(phases([(:love, 2)])) == []
  expect expected_themes(phases([(:love, each(3..=5))])) == [:love]
  expect expected_themes(phases([(:love, 6)])) == []
  expect expected_themes(phases([(:love, 6), (:hunt, 5)])) == [:hunt]
  expect expected_themes(phases([(:love, 6), (:hunt, 6)])) == []
}

test "he also looks for the top favorite that hasn't had a period" {
  pages = pages_on([[:love, :hunt], [:love], [:love, :ruin], [:hunt, :ruin], [:love, :ruin]])
  expect expected_themes(pages) == [:love, :ruin]
}

test "a theme rests for four periods, and then he looks for it again" {
  var lengths: List<(Theme, Size)> = [(:love, 9)]
  for theme in [Theme.hunt, :ruin, :home] {
    lengths.push((theme, 5))
    expect expected_themes(phases(lengths)) == [theme]
  }

  lengths.push((:night, 5))
  expect expected_themes(phases(lengths)) == [:night, :love]
}

test "in hindsight, each poem has the top favorite and its own period's theme" {
  pages = phases([(:home, 1), (:hunt, 5), (:love, 6), (:ruin, 3)])
  themes = in_hindsight(pages)
  expect themes.size == 15 and themes[0] == [:love]
  expect themes[1..6].all(sought => sought == [:love, :hunt])
  expect themes[6..12].all(sought => sought == [:love])
  expect themes[12..].all(sought => sought == [:love, :ruin])
}
