expect tidy("  Tomato\n   soup\u{a0}") == "Tomato soup"

test "typesetting doesn't change a name" {
  expect key("CRÈME  Brûlée") == key("cre\u{300}me\u{a0}brûlée\n")
  expect key("Chef’s “special”") == key("chef's \"special\"")
  expect key("Slow\u{2011}roast lamb") == key("slow roast lamb")
  expect key("Mac&cheese") == key("Mac and cheese")
  expect key("Bouilla\u{ad}baisse") == key("Bouillabaisse")
}

test "accents and words change a name" {
  expect key("pâté") != key("pâte")
  expect key("nut roast") != key("nut-free roast")
  expect key("pea nut") != key("peanut")
}

// printed_names.stet relies on this, to find the notes that came off a key.
test "a key has just its name's brackets, in order, whatever character is beside them" {
  plane = each(0..=16)
  var name = ""
  for code in plane * 0x10000..(plane + 1) * 0x10000 {
    if Char.of(u32(code)) is some(char) { name.add("{char}{["(", "]", "[", ")", ") "][code % 5]}") }
  }

  expect Text(key(name)).bytes.filter(is_bracket) == name.bytes.filter(is_bracket)
}
