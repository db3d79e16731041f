// The editor's English, as a machine that takes one part of speech at a time.
//
//     poem      = [cry [stop]] (phrase [stop] | sentences) | cry [stop]
//     sentences = sentence {[stop] [conjunction] sentence} [stop]
//     sentence  = subject [modal | "did"] predicate {preposition object}
//     predicate = intransitive [adverb] | transitive object | linking adjective
//     phrase    = [determiner] [modifier [modifier]] noun | name
//     modifier  = adjective | attributive
//
// A subject or an object is a phrase or a pronoun. Verbs agree with their subjects, and determiners
// with their nouns, and a singular noun needs a determiner. "Did" never takes "be".

pub type Number = singular | plural | mass
pub type Sound = vowel | consonant
pub type Pattern = intransitive | transitive | linking

// Each of these is named for one word that behaves that way.
pub type Determiner = the | a | an | each | these
pub type Subject = i | she | they | may | did
pub type Form = sleep | sleeps | slept | am | are | was | be

pub type Part =
  | noun(Number)
  | name
  | adjective
  | attributive  // an adjective that stands only before a noun, such as "mere"
  | determiner(Determiner)
  | subject(Subject)
  | object
  | verb(Pattern, Form)
  | modal
  | did
  | adverb
  | preposition
  | conjunction
  | cry
  | stop

pub type Role = opening | subject | object

// A phrase that's waiting for its noun.
pub data Phrase { role: Role, determiner: Determiner? = none, adjectives: Size = 0 }

const max_adjectives = 2

pub type State =
  | start
  | cried
  | cried_and_stopped
  | in_phrase(Phrase)
  | named(Subject)  // The poem so far is one phrase, which may stand alone or get a verb.
  | named_and_stopped
  | wants_verb(Subject)
  | wants_adjective
  | acted
  | complete
  | stopped

table agrees(subject: Subject, form: Form) -> Bool {
  :i    | :sleep or :slept or :am or :was => true
  :she  | :sleeps or :slept or :was       => true
  :they | :sleep or :slept or :are        => true
  :may  | :sleep or :be                   => true
  :did  | :sleep                          => true
  _     | _                               => false
}

table determines(determiner: Determiner, number: Number) -> Bool {
  :the               | _         => true
  :a or :an or :each | :singular => true
  :these             | :plural   => true
  _                  | _         => false
}

// Says whether a poem may end here.
pub fn State.is_final(self) -> Bool {
  match self {
    :start | :in_phrase(_) | :wants_verb(_) | :wants_adjective => false
    :cried | :cried_and_stopped | :named(_) | :named_and_stopped => true
    :acted | :complete | :stopped => true
  }
}

// Says whether a word here would begin a new sentence, with no conjunction to join it to the last.
pub fn State.breaks_before(self, part: Part) -> Bool {
  self is :acted | :complete | :stopped and part is not :adverb | :preposition | :conjunction
}

// Returns the state after one more word, which begins with this sound, or none if it can't go here.
pub fn State.after(self, part: Part, sound: Sound) -> State? {
  match (self, part) {
    (:start, :cry) => :cried
    (:cried, :stop) => :cried_and_stopped
    (:start | :cried | :cried_and_stopped, _) => Phrase { role: :opening }.after(part, sound)
    (:in_phrase(phrase), _) => phrase.after(part, sound)
    (:named(_), :stop) => :named_and_stopped
    (:named(subject) | :wants_verb(subject), _) => after_subject(subject, part)
    (:wants_adjective, :adjective) | (:acted, :adverb) => :complete
    (:wants_adjective | :named_and_stopped, _) => none
    (:acted | :complete, :preposition) => :in_phrase(Phrase { role: :object })
    (:acted | :complete, :stop) => :stopped
    (:acted | :complete | :stopped, :conjunction) => :in_phrase(Phrase { role: :subject })
    (:acted | :complete | :stopped, _) => Phrase { role: :subject }.after(part, sound)
  }
}

pub fn State.after_stop(self) -> State? { @after(:stop, :consonant) }

// Wherever "did" stands, a verb comes next, and it's a plain one such as "sleep", which "be" isn't.
claim every state: State, next: Part, sound: Sound {
  if state.after(:did, :consonant) is some(waiting) {
    not waiting.is_final() and (waiting.after(next, sound) is none or next is :verb(_, :sleep))
  }
}

// Wherever an attributive stands, a noun comes next, or after one more adjective.
claim every state: State, sound: Sound {
  if state.after(:attributive, sound) is some(waiting) { needs_noun(waiting, words: 2) }
}

spec fn needs_noun(state: State, words: Int) -> Bool {
  words > 0 and not state.is_final() and every next: Part, sound: Sound {
    if state.after(next, sound) is some(later) {
      next is :noun(_) or (next is :adjective | :attributive and needs_noun(later, words - 1))
    }
  }
}

// A name stands just where "the cat" could, and the poem goes on from it in the same way.
claim every state: State, sound: Sound {
  state.after(:name, sound)
    == if state.after(:determiner(:the), :consonant) is some(waiting) {
      waiting.after(:noun(:singular), :consonant)
    } else {
      none
    }
}

// It never follows a determiner or an adjective in the same phrase.
claim every state: State, part: Part, sound: Sound, next_sound: Sound {
  if part is :determiner(_) | :adjective | :attributive
      and state is not :wants_adjective
      and state.after(part, sound) is some(waiting) {
    waiting.after(:name, next_sound) is none
  }
}

fn after_subject(subject: Subject, part: Part) -> State? {
  if subject is not :may | :did {
    if part is :modal { return :wants_verb(:may) }
    if part is :did { return :wants_verb(:did) }
  }

  :verb(pattern, form) = part else return none
  if not agrees(subject, form) { return none }
  match pattern {
    :intransitive => :acted
    :transitive => :in_phrase(Phrase { role: :object })
    :linking => :wants_adjective
  }
}

fn Phrase.after(self, part: Part, sound: Sound) -> State? {
  if @determiner == :a and sound is :vowel { return none }
  if @determiner == :an and sound is :consonant { return none }

  is_empty = @determiner is none and @adjectives == 0
  match part {
    :determiner(kind) if is_empty => :in_phrase(Phrase { ..self, determiner: kind })
    :subject(subject) if is_empty and @role is not :object => :wants_verb(subject)
    :object if is_empty and @role is :object => :complete
    :adjective | :attributive if @adjectives < max_adjectives => {
      // Past the next word's sound, "a" and "an" are like "each". That saves the search some
      // states.
      determiner: Determiner? = if @determiner is some(:a | :an) { :each } else { @determiner }
      :in_phrase(Phrase { role: @role, determiner, adjectives: @adjectives + 1 })
    }
    :noun(number) => @after_noun(number)
    :name if is_empty => Phrase { ..self, determiner: :the }.after_noun(:singular)
    else => none
  }
}

fn Phrase.after_noun(self, number: Number) -> State? {
  fits = if @determiner is some(kind) { determines(kind, number) } else { number is not :singular }
  if not fits { return none }
  subject: Subject = if number is :plural { :they } else { :she }
  match @role {
    :opening => :named(subject)
    :subject => :wants_verb(subject)
    :object => :complete
  }
}
