fn fates(line: Str, word: Str) -> List<Fate> {
  spell(strokes(line.char_list()), word.char_list()).map(mark => mark.fate)
}

test "each character gets its best excuse" {
  expect strokes("ppP qw m".char_list()).map(stroke => stroke.excuse)
    == [:stray, :held, :held, :breath, :paw, :paw, :paw, :paw]
}

test "a word is spelled through neighboring keys, held keys and a broad paw" {
  expect fates("Cst", "cat") == [:kept, :corrected('a'), :kept]
  expect fates("caaat", "cat") == [:kept, :kept, :discarded(:held), :discarded(:held), :kept]
  expect fates("csat", "cat") == [:kept, :discarded(:paw), :kept, :kept]
}

test "of two characters, the nearer one is corrected" {
  expect fates("cdst", "cat") == [:kept, :discarded(:paw), :corrected('a'), :kept]
}
