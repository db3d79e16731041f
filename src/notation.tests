import ./mashing { lie_on_keys, unquote }

test "a quotation is safe to print, and reads back exactly" (typed: Text) {
  expect not quote(typed).char_list().any(symbol => symbol.is_unsafe_to_print())
  expect unquote(quote(typed)) == typed
  expect not quote_in_full(typed).char_list().any(symbol => symbol.is_unsafe_to_print())
  expect unquote(quote_in_full(typed), has_counts: false) == typed
}

test "a run of ten or more of one character is counted" {
  expect quote("j".repeat(9)) == "‹jjjjjjjjj›"
  expect quote("j".repeat(10)) == "‹j×10›"
  expect quote("do{"z".repeat(1200)}e") == "‹doz×1200e›"
  expect quote("s".repeat(12) + "S".repeat(12)) == "‹s×12S×12›"
  expect quote("sS".repeat(12)) == "‹{"sS".repeat(12)}›"
  expect quote("nap" + " ".repeat(30)) == "‹nap ×30›"
  expect quote("\t".repeat(12)) == "‹⟨U+0009⟩×12›"
  expect quote("2" + "1".repeat(12)) == "‹21×12›"
  expect quote("×".repeat(12)) == "‹××12›"
  expect quote("\t" + "⟩".repeat(9)) == "‹⟨U+0009⟩⟩⟩⟩⟩⟩⟩⟩⟩⟩›"
}

test "a typed digit is never taken for part of a count" {
  expect quote("j".repeat(123)) == "‹j×123›"
  expect quote("j".repeat(12) + "3") == "‹j×12⟨U+0033⟩›"
  expect quote("j×123") == "‹j×⟨U+0031⟩23›"
  expect quote("j".repeat(12) + "333") == "‹j×12⟨U+0033⟩33›"
  expect quote("1".repeat(12) + "2".repeat(10)) == "‹1×12⟨U+0032⟩×10›"
  expect quote("j×k3") == "‹j×k3›"
  expect quote_in_full("j×123") == "‹j×123›"
}

test "a quotation of held keys reads back exactly, and none is spelled out at length" (seed: u64) {
  typed = lie_on_keys(seed, 8)
  expect unquote(quote(typed)) == typed

  // The ⟩ that closes a character's number is no part of a run of typed ones.
  var printed = quote(typed)
  for symbol in Set.of(typed.char_list()) {
    printed = printed.replace(by_number(symbol), if symbol.is_digit() { "#" } else { "{symbol}" })
  }

  expect printed.char_list().chunks_by(symbol => symbol).all(run => run.size < 10)
}

test "a quotation can hold what looks like its own brackets" {
  expect quote("a\t›") == "‹a⟨U+0009⟩⟨U+203A⟩›"
  expect unquote(quote("‹⟨U+0041⟩›")) == "‹⟨U+0041⟩›"
}

test "a character that can't be seen, or that passes for a space, is quoted by its number" {
  expect quote("mi\u{200b}lk") == "‹mi⟨U+200B⟩lk›"
  expect quote("a\u{a0}cat") == "‹a⟨U+00A0⟩cat›"
}

// Spaces, controls, marks that sit on the character before, and whatever a font may leave out.
test "a reader can see every character of a quotation, and tell it from a space" {
  kind = each("White_Space", "Default_Ignorable_Code_Point", "Cc", "Mn", "Me")
  ranges = unicode.property_ranges(kind) else panic("Unicode has this property")
  for range in ranges.chunks(2) {
    for code in range[0]..=range[1] {
      typed = "{Char.of(u32(code)) else panic("it's a character")}"
      expect quote(typed).trim_prefix("‹").starts_with(if typed == " " { " ›" } else { "⟨U+" })
      expect unquote(quote(typed)) == typed
      expect quote_in_full(typed) == quote(typed)
    }
  }
}

test "a character that can be seen is quoted as it is" {
  typed = each("é", "£", "猫", "🐈", "⟩")
  expect quote(typed) == "‹{typed}›" and quote_in_full(typed) == "‹{typed}›"
}
