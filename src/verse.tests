import ./search

fn set(line: Str) -> Text { lines(search.nearest(line.char_list())).join(" / ") }

test "the editor adds the capitals, the stops and the line breaks" {
  expect set("o") == "O!¹"
  expect set("o milk") == "O¹ milk.²"
  expect set("alas i weep the cat sleeps on me and owls hoot")
    == "Alas,¹ I² weep.³ / The⁴ cat⁵ sleeps⁶ / on⁷ me⁸ / and⁹ owls¹⁰ hoot.¹¹"
}

test "the poet's own punctuation stands" {
  expect set("i weep; owls hoot? but we dine,")
    == "I¹ weep;² / owls³ hoot?⁴ / But⁵ we⁶ dine,⁷ / [Here the poet was called away.]"
}

test "a poem is named for a noun" {
  expect title(search.nearest("the kitten saw a moth".char_list())) == "Ode to the Moth"
  expect title(search.nearest("milk".char_list())) == "Ode to Milk"
  expect title(search.nearest("i weep".char_list())) == "Fragment"
}
