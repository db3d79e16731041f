// One entry of our own dictionary, and how it's written. vocabulary.stet turns it into his words.
import ./grammar { Sound }
import ./lexicon { Theme }

// The kinds of word that can be taught.
pub table Kind | takes_article: Bool | has_form_in_s: Bool {
  name         | false               | false
  noun         | true                | true
  mass         | false               | false
  adjective    | true                | false
  verb         | false               | true
  transitive   | false               | true
  adverb       | false               | false
  cry          | false               | false
}

pub table Article | sound: Sound {
  a               | :consonant
  an              | :vowel
}

pub type Spelling = Text
  where 2 <= it.size <= 20 and every letter in it.bytes { letter is 'a'..='z' }

// This holds just what was typed. He works out a missing article, form or theme as he reads.
pub data Entry { kind: Kind, article: Article?, word: Spelling, with_s: Spelling?, theme: Theme? }
  where (article is none or kind.takes_article) and (with_s is none or kind.has_form_in_s)

// Reads `KIND [a|an] WORD[/FORM] [THEME]`, in either case.
pub fn parse(arguments: [Str]) -> Entry? {
  small = arguments.map(argument => argument.lower_ascii())
  kind = try Kind.from_name(try small.first())

  // "An" is the word itself if nothing follows it, or if this kind takes no article.
  article = if kind.takes_article and small.size > 2 { Article.from_name(small[1]) } else { none }
  rest = small[if article is none { 1 } else { 2 }..]
  if rest.size > 2 { return none }

  (word, form) = (try rest.first()).cut('/')
  if form is not none and not kind.has_form_in_s { return none }
  Entry {
    kind,
    article,
    word: try Spelling.of(word),
    with_s: if form is some(spelled) { some(try Spelling.of(spelled)) } else { none },
    theme: if rest.get(1) is some(name) { some(try Theme.from_name(name)) } else { none },
  }
}

// Returns the arguments that taught it.
pub fn Entry.text(self) -> Text {
  var parts: List<Text> = [@kind.name]
  if @article is some(article) { parts.push(article.name) }
  parts.push(if @with_s is some(form) { "{@word}/{form}" } else { @word })
  if @theme is some(theme) { parts.push(theme.name) }
  parts.join(" ")
}
