import ./entry { Kind }
import ./lexicon { Theme }
import ./mashing { nth_spelling }

fn entry_for(kind: Kind, word: Str, theme: Theme? = none) -> Entry {
  Entry { kind, article: none, word, with_s: none, theme }
}

type Pet = miso | zoom | cat
type Lesson = teach(Pet, is_name: Bool, Theme?) | forget(Pet)

test "a dictionary agrees with a plain map that keeps its order" (lessons: List<Lesson>) {
  var dictionary = Dictionary(), model = Map<(Pet, Bool), Entry>()
  for lesson in lessons {
    match lesson {
      :teach(pet, is_name, theme) => {
        taught = entry_for(if is_name { :name } else { :verb }, pet.name, theme)
        expect dictionary.teach(taught)
        model[(pet, is_name)] = taught
      }
      :forget(pet) => {
        expect dictionary.forget(pet.name)
          == model.filter_map((key, known) => if key.0 == pet { some(known) } else { none })
        model.retain((key, _) => key.0 != pet)
      }
    }

    expect dictionary.entries == model.values()
  }
}

test "there's room for 200 entries, and then only to replace one" {
  var dictionary = Dictionary()
  for number in 0..200 {
    expect dictionary.teach(entry_for(:noun, nth_spelling(number)))
  }

  full = copy dictionary
  expect not dictionary.teach(each(entry_for(:noun, "miso"), entry_for(:verb, "ab")))
  expect dictionary == full

  expect dictionary.teach(entry_for(:noun, "ab", :love))
  expect dictionary.entries.size == 200 and dictionary.entries[1].theme == :love

  _ = dictionary.forget("ab")
  expect dictionary.teach(entry_for(:noun, "miso"))
}
