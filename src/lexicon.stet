// The words that the editor knows, which are read from lexicon.txt when the program is built.
import ./grammar { Part, Sound }

pub table Theme | title: Str   | topic: Str {
  hunger        | "Hunger"     | "hunger"
  sleep         | "Slumber"    | "sleep"
  hunt          | "Hunting"    | "the hunt"
  night         | "Nocturnal"  | "the night"
  water         | "Maritime"   | "water"
  love          | "Romantic"   | "love"
  sorrow        | "Blue"       | "sorrow"
  ruin          | "Demolition" | "ruin"
  home          | "Domestic"   | "the furniture"
}

pub data Word {
  spelling: Text,
  part: Part,
  theme: Theme?,
  said: Sound? = none,           // the sound that the word begins with, if someone has told him
  is_theme_given: Bool = false,  // by whoever taught it, as vocabulary.stet explains
} where spelling.size > 0 and every letter in spelling.bytes { letter is 'a'..='z' }

// Unless he's told, he goes by spelling, so lexicon.txt has to leave out "hour" and "ewe".
pub fn Word.sound(self) -> Sound {
  if @said is some(sound) { return sound }
  if "aeiou".has(@spelling[0]) { :vowel } else { :consonant }
}

pub fn Word.in_print(self) -> Text {
  if @part is :name or @spelling is "i" | "o" {
    @spelling[..1].upper_ascii() + @spelling[1..]
  } else {
    @spelling
  }
}

// Mashing seldom spells a name, so whenever he's looking for a theme, every name counts as on it.
pub fn Word.is_sought(self, themes: [Theme]) -> Bool {
  themes.any(theme => @theme == theme or @part is :name)
}

const source: [u8] = embed "lexicon.txt"
pub const words: List<Word> = parse(source.utf8() else panic("the vocabulary isn't UTF-8"))

pub fn parse(text: Str) -> List<Word> {
  var found = List<Word>(), theme: Theme? = none
  for line in text.lines() {
    if line.is_blank() or line.starts_with("#") { continue }
    (label, some(listed)) = line.cut(':') else {
      theme = parse_heading(line)
      continue
    }

    filed_as = part_for(label) else panic("an unknown kind of word")
    for written in listed.words() {
      (base, with_s) = written.cut('/')
      for (spelling, part) in forms(base, filed_as, with_s) {
        found.push(Word { spelling, part, theme })
      }
    }
  }

  found
}

fn parse_heading(line: Str) -> Theme? {
  if line == "[none]" { return none }
  Theme.all.first_where(theme => line == "[{theme.name}]") else panic("an unknown theme")
}

// Returns the word itself, and then its form in -s if it's a singular noun or a plain verb. That's
// a regular one, unless it's given.
pub fn forms(base: Str, part: Part, with_s: Str?) -> List<(Text, Part)> {
  part_with_s: Part = match part {
    :noun(:singular) => :noun(:plural)
    :verb(pattern, :sleep) => :verb(pattern, :sleeps)
    else => return [(base, part)]
  }

  [(base, part), (if with_s is some(given) { given } else { add_s(base) }, part_with_s)]
}

fn add_s(base: Str) -> Text {
  if base == "go" or ["s", "x", "z", "sh", "ch"].any(end => base.ends_with(end)) {
    return "{base}es"
  }

  if base.strip_suffix("y") is some(stem) and not "aeiou".has(stem[stem.size - 1]) {
    return "{stem}ies"
  }

  "{base}s"
}

// What the label at the start of a line of lexicon.txt means.
table part_for(label: Str) -> Part? {
  "the"               => :determiner(:the)
  "a"                 => :determiner(:a)
  "an"                => :determiner(:an)
  "each"              => :determiner(:each)
  "these"             => :determiner(:these)
  "i"                 => :subject(:i)
  "she"               => :subject(:she)
  "they"              => :subject(:they)
  "object"            => :object
  "am"                => :verb(:linking, :am)
  "is"                => :verb(:linking, :sleeps)
  "are"               => :verb(:linking, :are)
  "was"               => :verb(:linking, :was)
  "be"                => :verb(:linking, :be)
  "intransitive"      => :verb(:intransitive, :sleep)
  "transitive"        => :verb(:transitive, :sleep)
  "intransitive-past" => :verb(:intransitive, :slept)
  "transitive-past"   => :verb(:transitive, :slept)
  "modal"             => :modal
  "did"               => :did
  "preposition"       => :preposition
  "conjunction"       => :conjunction
  "cry"               => :cry
  "adverb"            => :adverb
  "name"              => :name
  "noun"              => :noun(:singular)
  "mass"              => :noun(:mass)
  "adjective"         => :adjective
  "attributive"       => :attributive
  else                => none
}
