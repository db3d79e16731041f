// Returns a reading of these words, in which a full stop stands for the poet's own.
fn reading_of(poem: Str) -> Reading {
  pieces = poem.words().map(spelling => {
    word = lexicon.words.first_where(known => known.spelling == spelling)
    Piece { sense: if word is some(known) { :word(known) } else { :stop }, marks: [] }
  })

  Reading { pieces }
}

// The search never gives this check a bad reading, so nothing else shows that it would refuse one.
test "the check of a reading's grammar refuses a misplaced word or stop, and an unfinished poem" {
  expect reading_of("the cat sits .").is_grammatical()
  expect not reading_of(each("the cat sits the", "the cat sit", "the . cat sits", ""))
    .is_grammatical()
}
