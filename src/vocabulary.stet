// The words that he reads with, his own and the taught ones, and the theme that each counts toward.
//
// The first of these that applies gives a word its theme:
// 1. It comes from an entry that was given a theme, and has that one.
// 2. It has the spelling and kind of such a word, which overrules it.
// 3. It's his, and has the theme that it's listed under.
// 4. It's taught, and borrows the theme of the same headword and kind of his, if there is one.
//
// `taught_by` settles 1 and 4, which need just one entry, and `all` settles 2, which needs them
// all.
import ./entry { Entry, Kind }
import ./grammar { Part }
import ./lexicon { Theme, Word }

// The part of speech that an entry of this kind gives its word.
table part_of(kind: Kind) -> Part {
  :name       => :name
  :mass       => :noun(:mass)
  :noun       => :noun(:singular)
  :adjective  => :adjective
  :verb       => :verb(:intransitive, :sleep)
  :transitive => :verb(:transitive, :sleep)
  :adverb     => :adverb
  :cry        => :cry
}

// The kind that I'd name to teach him a word like this, whichever of its forms it's in. To whoever
// teaches it, "indoor" is an adjective.
table kind_of(part: Part) -> Kind? {
  :name                      => :name
  :noun(:mass)               => :mass
  :noun(_)                   => :noun
  :adjective or :attributive => :adjective
  :verb(:intransitive, _)    => :verb
  :verb(:transitive, _)      => :transitive
  :adverb                    => :adverb
  :cry                       => :cry
  else                       => none
}

// Returns the entry's word, and then any form in -s.
pub fn taught_by(entry: Entry) -> List<Word> {
  theme = entry.theme else borrowed_theme(entry)
  is_theme_given = entry.theme is not none
  lexicon.forms(entry.word, part_of(entry.kind), entry.with_s).map(((spelling, part)) => {
    Word { spelling, part, theme, said: entry.article?.sound, is_theme_given }
  })
}

// Only a headword lends its theme. `/teach noun mice` makes a new noun, as in "a mice", which isn't
// his "mouse", so it borrows nothing from his plural.
fn borrowed_theme(entry: Entry) -> Theme? {
  lexicon.words.first_where(own => {
    own.spelling == entry.word and kind_of(own.part) == entry.kind and is_headword(own.part)
  })?.theme
}

table is_headword(part: Part) -> Bool {
  :noun(:plural)   => false
  :verb(_, :sleep) => true
  :verb(_, _)      => false
  else             => true
}

// Returns his own words and then the taught ones, each with the theme that it counts toward.
pub fn all(taught: [Word]) -> List<Word> {
  // Nothing but a theme is changed.
  claim result.size == lexicon.words.size + taught.size
  claim every at, listed in lexicon.words + taught {
    result[at] == Word { ..listed, theme: result[at].theme }
  }

  // A theme that's been given wins over his, and any other word keeps the one that it has.
  claim every at, listed in lexicon.words + taught {
    if any mine in taught { overrules(mine, listed) } {
      any mine in taught { overrules(mine, listed) and result[at].theme == mine.theme }
    } else {
      result[at].theme == listed.theme
    }
  }

  given = given_themes(taught)
  if given.is_empty() { return lexicon.words + taught }
  lexicon.words.map(word => deferring(word, given)) + taught.map(word => deferring(word, given))
}

spec fn overrules(mine: Word, other: Word) -> Bool {
  mine.is_theme_given
    and not other.is_theme_given
    and mine.spelling == other.spelling
    and kind_of(mine.part) == kind_of(other.part)
}

// A plural or a past tense is overruled too, though it lends no theme. Otherwise, after
// `/teach noun mice love`, he could still read "mice" as his own plural, and count it toward the
// hunt.
fn deferring(word: Word, given: GivenThemes) -> Word {
  if not word.is_theme_given and given.get(spelling_and_kind(word)) is some(theme) {
    Word { ..word, theme }
  } else {
    word
  }
}

type GivenThemes = Map<(Text, Kind?), Theme?>

fn given_themes(taught: [Word]) -> GivenThemes {
  claim every mine in taught {
    if mine.is_theme_given { result.has(spelling_and_kind(mine)) }
  }

  claim every key, theme in result {
    any mine in taught {
      mine.is_theme_given and spelling_and_kind(mine) == key and mine.theme == theme
    }
  }

  Map.of(taught.filter(word => word.is_theme_given), word => (spelling_and_kind(word), word.theme))
}

fn spelling_and_kind(word: Word) -> (Text, Kind?) { (word.spelling, kind_of(word.part)) }
