import ./join { Joined }

fn guessed(word: Str) -> Text {
  guesses(word.char_list()).map(guess => Joined.of(guess).text()).join(", ")
}

test "'s comes off whatever is before it" {
  expect guessed("he's") == "he +'s" and guessed("boss's") == "boss +'s"
}

test "ss, eed and an s after the only vowel aren't suffixes" {
  expect guessed(each("dress", "unless", "seed", "agreed", "his", "is", "yes", "flys", "cat")) == ""
}

test "letters with no vowel before them aren't a suffix" {
  expect guessed(each("sled", "thing", "ying", "mr's", "1990s", "s", "ed", "ing", "'s", "")) == ""
  expect guessed("flying") == "fly +ing, flye +ing" and guessed("élfs") == "élf +s"
}

test "ies and ied come from y, or else from ie" {
  expect guessed("pies") == "py +es, pie +s" and guessed("tried") == "try +ed, trie +ed"
}

test "+es follows ss, x, zz, ch and sh, and any other s is +s" {
  for base in ["kiss", "box", "buzz", "lunch", "wish"] {
    expect guessed("{base}es") == "{base} +es"
  }

  for base in ["buse", "maze", "bathe", "goe", "toy", "sea"] {
    expect guessed("{base}s") == "{base} +s"
  }
}

test "a doubled consonant is undoubled first, unless it's f, l, s or z" {
  expect guessed("added") == "ad +ed, add +ed"
  stem = each("puff", "fill", "kiss", "buzz", "boo", "sayy", "a11")
  expect guessed("{stem}ing") == "{stem} +ing, {stem}e +ing"
}

test "an e is added after c or v, or the only vowel and one consonant" {
  stem = each("danc", "solv", "hop", "us", "typ", "yok")
  expect guessed("{stem}ed") == "{stem}e +ed"
}

test "a stem that no other rule fits is tried as it is, and then with an e" {
  stem = each("jump", "glu", "row", "box", "play", "rain", "invit", "ok'")
  expect guessed("{stem}ed") == "{stem} +ed, {stem}e +ed"
}
