import ./lexicon
import ./mashing { mash }
import ./search

fn set(line: Str) -> Text { lines(search.nearest(line.char_list())).join(" / ") }

test "the editor adds the capitals, the stops and the line breaks" {
  expect set("o") == "O!¹"
  expect set("o milk") == "O¹ milk.²"
  expect set("alas i weep the cat sleeps on me and owls hoot")
    == "Alas,¹ I² weep.³ / The⁴ cat⁵ sleeps⁶ / on⁷ me⁸ / and⁹ owls¹⁰ hoot.¹¹"
}

test "the poet's own punctuation stands" {
  expect set("i weep; owls hoot? but we dine,")
    == "I¹ weep;² / owls³ hoot?⁴ / But⁵ we⁶ dine,⁷ / [Here the poet was called away.]"
}

test "each word has its footnote's number, and any stop that was kept after it" (seed: u64) {
  found = search.nearest("{mash(seed, 20)}, {mash(seed +% 1, 20)}!".char_list())
  printed = lines(found).join(" ").words().map(word => word.lower_ascii())
  var number = 0, spelling = ""
  for piece in found.pieces {
    match piece.sense {
      :word(word) => {
        (number, spelling) = (number + 1, word.spelling)
        ending = printed[number - 1].strip_prefix(spelling) else panic("a word is missing")
        expect ending.trim_chars(ascii_set(".,;:!?")) == raised(number)
      }
      :stop => expect printed[number - 1] == "{spelling}{piece.marks[0].typed}{raised(number)}"
      :space | :noise => {}
    }
  }
}

expect raised(1234567890) == "¹²³⁴⁵⁶⁷⁸⁹⁰"

test "a poem is named for a noun" {
  expect title(search.nearest("the kitten saw a moth".char_list())) == "Ode to the Moth"
  expect title(search.nearest("milk".char_list())) == "Ode to Milk"
  expect title(search.nearest("i weep".char_list())) == "Fragment"
}

test "a name has a capital, and the poem is named for the first one" {
  taught = lexicon.parse("name: miso jo\n[love]\nname: grandmother")
  found = search.nearest("the sardine saw jo and miso saw grandmother".char_list(), taught)
  expect lines(found) == ["The¹ sardine² saw³ Jo⁴", "and⁵ Miso⁶ saw⁷ Grandmother.⁸"]
  expect title(found) == "Ode to Jo"
}
