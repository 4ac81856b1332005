import ./fixtures { pattern_named }

// Returns the word with the letters of the pattern's first place in capitals.
fn shown(name: Str, written: Str) -> Text {
  pattern = pattern_named(name)
  word = written.char_list()
  for at in 0..word.size {
    piece = pattern.place(word, at) else continue
    return words.text(List.filled_by(word.size, position => {
      if piece.positions().has(position) { word[position].upper_ascii() } else { word[position] }
    }))
  }

  written
}

test "a pattern's name reads back as it was written" {
  name = each("s", "sh", "a-e", "ea-e", "-le", "'", "-'s", "é")
  expect Pattern.parse(name)?.name() == name
}

test "case doesn't matter, and an underscore can stand for the gap" {
  expect Pattern.parse("A_E") == Pattern.parse("a-e")
}

test "a name with a stray hyphen, space or symbol isn't a pattern" {
  expect Pattern.parse(each("", "-", "a-", "a--e", "-a-e", "a-e-i", "s h", "sh,", "/a/")) is none
}

test "a group is found anywhere in a word" {
  expect shown("sh", "ship") == "SHip" and shown("sh", "fishing") == "fiSHing"
  expect shown("sh", "sip") == "sip" and shown("sh", "s") == "s"
}

test "an ending is found only at the end" {
  expect shown("-le", "little") == "littLE" and shown("-le", "leg") == "leg"
}

test "an ending is also found before an apostrophe or a plural's s" {
  expect shown("-le", "apples") == "appLEs" and shown("-y", "puppy's") == "puppY's"
  expect shown("-e", "yes") == "yes"
}

test "a split pattern has one consonant in its gap" {
  expect shown("a-e", "cake") == "cAkE" and shown("a-e", "lately") == "lAtEly"
  expect shown("ea-e", "leave") == "lEAvE"
  word = each("apple", "dance", "played", "axe", "sundae", "cat", "a")
  expect shown("a-e", word) == word
}

test "a vowel with an accent isn't a consonant, and nor is a digit or an apostrophe" {
  (name, word) = each(("i-e", "liée"), ("a-e", "aøe"), ("a-e", "a4e"), ("a-e", "a'e"))
  expect shown(name, word) == word
  expect shown("i-e", "niñe") == "nIñE"
}

test "a split pattern's gap may be th, if the pattern closes the word" {
  expect shown("a-e", "bathe") == "bAthE" and shown("o-e", "clothes") == "clOthEs"
  expect shown("o-e", "mother") == "mother"
}
