import random
import ./dictionary { Dictionary }
import ./entry { Article, Entry, Kind }
import ./grammar { Part }
import ./mashing { family_words, garble, mash, pages_on }
import ./vocabulary

test "a theory tips a close reading" {
  verdict = judge("asdfghjkl;".char_list(), [:hunt])
  expect verdict.nearest.wording() == "a deft hill"
  expect evidence(verdict.chosen, [:hunt]).size > evidence(verdict.nearest, [:hunt]).size
  expect (verdict.confession([:hunt]) else "").contains("reads \"a deft hill\"")
}

test "no theory corrects a faultless line" {
  verdict = judge("the cat sat on the mat".char_list(), [each(Theme.all)])
  expect verdict.chosen.wording() == "the cat sat on the mat"
}

test "he may go right up to the limit, and then says what it cost" {
  verdict = judge("f,e6-[.".char_list(), [:hunt])
  expect verdict.nearest.cost() == 24 and verdict.chosen.cost() == 30
  expect verdict.confession([:love, :hunt])
    == "Professor Dachshund, who merely counts keys, reads \"clay\". He forgets the poet's preoccupation with the hunt. I take 6 more liberties than he does."
}

test "he owns up to a theory even if it only broke a tie" {
  verdict = judge("sA,-lww".char_list(), [:hunt])
  expect verdict.chosen.wording() == "a mole" and verdict.chosen.cost() == verdict.nearest.cost()
  confession = verdict.confession([:hunt]) else ""
  expect confession.contains("reads \"walls\"") and confession.contains("no more liberties")
}

test "if a theory would take him too far, he settles for less of it" {
  line = "00tg326tcf/[fxe".char_list()
  verdict = judge(line, [:hunt])
  expect search.favoring(line, [:hunt], 6).cost() > verdict.nearest.cost() + 6
  expect verdict.nearest.wording() == "O the tree" and verdict.chosen.wording() == "O they flee"
}

test "a theory bends a reading only a little, and only toward itself" (seed: u64, theme: Theme) {
  line = mash(seed, 24).char_list()
  verdict = judge(line, [theme])
  bend = verdict.chosen.cost() - verdict.nearest.cost()
  expect 0 <= bend <= 6 and 4 * bend <= verdict.nearest.cost()
  expect verdict.chosen == verdict.nearest
    or evidence(verdict.chosen, [theme]).size > evidence(verdict.nearest, [theme]).size

  rival = verdict.nearest.wording()
  if verdict.confession([theme]) is some(text) {
    expect verdict.chosen.wording() != rival and text.contains("reads \"{rival}\"")
  } else {
    expect verdict.chosen.wording() == rival
  }
}

const family: List<Word> = lexicon.parse("name: miso jo\n[love]\nname: mummy\n[ruin]\nmass: catnip")

test "he looks for a name whenever he's looking for a theme, and only then" {
  line = "kudp".char_list()
  expect judge(line, [], family).chosen.wording() == "mud"

  themes: List<Theme> = [each(Theme.sleep, :hunt, :love, :home)]
  verdict = judge(line, themes, family)
  expect verdict.chosen.wording() == "Miso"
  expect verdict.confession(themes)
    == "Professor Dachshund, who merely counts keys, reads \"mud\". He forgets the poet's preoccupation with Miso. I take 1 more liberty than he does."
}

test "he looks for a taught word on its own theme, and on no other" {
  taught = lexicon.parse("[ruin]\nmass: miso")
  expect judge("kudp".char_list(), [:ruin], taught).chosen.wording() == "miso"
  expect judge("kudp".char_list(), [:love], taught).chosen.wording() == "mud"
}

fn preoccupation(line: Str, themes: [Theme]) -> Text {
  confession = judge(line.char_list(), themes, family).confession(themes) else panic("he owns up")
  (confession.cut_text("preoccupation with ").1 else panic("he says why")).cut('.').0
}

test "he lists themes and then names, each once, and only those that the poem has" {
  line = "mummy saw miso and mummy saw catnip and i saw kudp"
  expect preoccupation(line, [:night]) == "Mummy and Miso"
  expect preoccupation(line, [:night, :love]) == "love and Mummy and Miso"
  expect preoccupation(line, [:ruin, :love]) == "ruin and love and Mummy and Miso"
}

test "with any taught words, he bends no further, and names what he bent toward" (
  seed: u64,
  theme: Theme,
) {
  set_time_limit(120s)
  taught = family_words(seed, 200)
  line = each(mash(seed, 16), garble(seed, 3, taught)).char_list()
  verdict = judge(line, [theme], taught)
  bend = verdict.chosen.cost() - search.nearest(line, taught).cost()
  expect 0 <= bend <= 6 and 4 * bend <= verdict.nearest.cost()

  confession = verdict.confession([theme]) else return
  words = verdict.chosen.words()
  expect not confession.contains("with .")
  expect confession.contains("with {theme.topic}") == words.any(word => word.theme == theme)
}

// The kind that I'd give to teach him a word like this. It checks the table in vocabulary.stet, so
// the two have to stay apart.
table kind_of(part: Part) -> Kind? {
  :noun(:mass)               => :mass
  :noun(_)                   => :noun
  :adjective or :attributive => :adjective
  :verb(:intransitive, _)    => :verb
  :verb(:transitive, _)      => :transitive
  :adverb                    => :adverb
  :name                      => :name
  :cry                       => :cry
  else                       => none
}

// Returns a faultless line that has this word of his.
fn line_with(word: Word) -> Text {
  article = if word.sound() is :vowel { "an" } else { "a" }
  match word.part {
    :noun(:singular) => "{article} {word.spelling}"
    :adjective | :attributive => "{article} {word.spelling} cat"
    :verb(pattern, form) => {
      subject = if form is :sleeps { "she" } else { "i" }
      "{subject} {word.spelling}{if pattern is :transitive { " me" } else { "" }}"
    }
    :adverb => "i sit {word.spelling}"
    else => word.spelling
  }
}

// Makes up an entry that's close to this word of his, though it may be of another kind, or have it
// only after the slash.
fn entry_near(own: Word, edit rng: random.Rng) -> Entry {
  his_kind = kind_of(own.part) else panic("a word with a theme can be taught")
  kind = if rng.below(4) == 0 { Kind.all[rng.below(Kind.all.size)] } else { his_kind }
  is_form = kind.has_form_in_s and rng.below(3) == 0
  Entry {
    kind,
    article: if kind.takes_article { Article.all.get(rng.below(3)) } else { none },
    word: if is_form { "zz" } else { own.spelling },
    with_s: if is_form { some(own.spelling) } else { none },
    theme: Theme.all.get(rng.below(Theme.all.size + 4)),
  }
}

test "whatever he's looking for, a word counts toward my theme, and otherwise keeps its own" (
  seed: u64,
) {
  set_time_limit(120s)
  var rng = random.new(seed), dictionary = Dictionary()
  themed = lexicon.words.filter(word => word.theme is not none)
  part = each(Set.of(themed.map(word => word.part)).keys())
  own = rng.choice(themed.filter(word => word.part == part)) else panic("he has such a word")
  for _ in 0..=rng.below(3) { expect dictionary.teach(entry_near(own, edit rng)) }

  sought: List<Theme> = [own.theme else panic("it has a theme")]
  verdict = judge(line_with(own).char_list(), sought, dictionary.words())
  for word in verdict.chosen.words() + verdict.nearest.words() {
    mine = dictionary.entries.filter(given => {
      given.theme is not none
        and kind_of(word.part) == given.kind
        and vocabulary.taught_by(given).any(form => form.spelling == word.spelling)
    })

    if mine.is_empty() {
      expect lexicon.words.has(word)
        or dictionary.entries.any(known => vocabulary.taught_by(known).has(word))
    } else {
      expect mine.any(given => given.theme == word.theme)
    }
  }
}

// Returns a career that has this many poems on each theme in turn.
fn phases(lengths: [(Theme, Size)]) -> List<Page> {
  pages_on(lengths.flat_map(((theme, poems)) => List.filled_by(poems, _ => List.filled(1, theme))))
}

test "he looks for the present period's theme until it has six poems" {
  expect expected_themes(phases([(:love, 2)])) == []
  expect expected_themes(phases([(:love, each(3..=5))])) == [:love]
  expect expected_themes(phases([(:love, 6)])) == []
  expect expected_themes(phases([(:love, 6), (:hunt, 5)])) == [:hunt]
  expect expected_themes(phases([(:love, 6), (:hunt, 6)])) == []
}

test "he also looks for the top favorite that hasn't had a period" {
  pages = pages_on([[:love, :hunt], [:love], [:love, :ruin], [:hunt, :ruin], [:love, :ruin]])
  expect expected_themes(pages) == [:love, :ruin]
}

test "a theme rests for four periods, and then he looks for it again" {
  var lengths: List<(Theme, Size)> = [(:love, 9)]
  for theme in [Theme.hunt, :ruin, :home] {
    lengths.push((theme, 5))
    expect expected_themes(phases(lengths)) == [theme]
  }

  lengths.push((:night, 5))
  expect expected_themes(phases(lengths)) == [:night, :love]
}

test "in hindsight, each poem has the top favorite and its own period's theme" {
  pages = phases([(:home, 1), (:hunt, 5), (:love, 6), (:ruin, 3)])
  themes = in_hindsight(pages)
  expect themes.size == 15 and themes[0] == [:love]
  expect themes[1..6].all(sought => sought == [:love, :hunt])
  expect themes[6..12].all(sought => sought == [:love])
  expect themes[12..].all(sought => sought == [:love, :ruin])
}
