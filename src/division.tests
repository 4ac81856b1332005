import ./fixtures { pattern_named }

fn patterns(names: Str) -> List<Pattern> { names.words().map(name => pattern_named(name)) }

fn divided(word: Str, names: Str) -> Text { text(divide(word.char_list(), patterns(names))) }

test "letters that are in no group stand alone, listed or not" {
  expect divided("ship", "s h i p") == "s h i p" and divided("ship", "") == "s h i p"
}

test "a listed group stays together" {
  expect divided("ship", "s h i p sh") == "sh i p"
  expect divided("shush", "sh") == "sh u sh"
  expect divided("cake", "a e a-e") == "c a-e k"
  expect divided("homemade", "a-e o-e") == "h o-e m m a-e d"
}

test "the longest pattern wins, wherever it starts" {
  expect divided("night", "gh igh") == "n igh t"
  expect divided("patch", "at ch tch") == "p a tch"
}

test "of two patterns that are as long, the leftmost wins" {
  expect divided("quite", "ui qu i-e") == "qu i-e t"
  expect divided("cheese", "e-e ee ch") == "ch ee s e"
  expect divided("tale", "-le a-e") == "t a-e l"
}

test "a split pattern beats a group at the end of a word, and loses in the middle" {
  expect divided("cared", "ar a-e") == "c a-e r d"
  expect divided("never", "e-e er") == "n e v er"
  expect divided("lately", "a-e") == "l a-e t l y"
}

test "an ending beats the same letters as a plain pattern" {
  expect divided("yummy", "y -y") == "y u m m -y"
}

test "a split pattern shares its tail with a listed group that begins in its gap" {
  expect divided("face", "a-e ce") == "f a-e ce" and divided("face", "a-e -ce") == "f a-e c"
  expect divided("peaceful", "ea-e ce") == "p ea-e ce f u l"
  expect divided("vague", "a-ue gue") == "v a-ue gue"
}

test "a split pattern doesn't share its tail if its gap is th, or it has lost" {
  expect divided("breathe", "ea-e he the") == "b r ea-e t h"
  expect divided("nicely", "i-e ce") == "n i ce l y"
}

// There are few letters, so that patterns often overlap.
table Letter | char: Char {
  a          | 'a'
  e          | 'e'
  h          | 'h'
  t          | 't'
}

const overlapping = "a -e th ae ea eat the a-e e-e ea-e t-t -te hh"

test "each letter is in exactly one piece, in whatever order patterns are listed" (
  letters: List<Letter>,
) {
  word = letters.map(letter => letter.char)
  pieces = divide(word, patterns(overlapping))
  expect pieces == divide(word, patterns(overlapping).reversed())
  expect pieces.flat_map(piece => piece.positions()).sorted() == List.filled_by(word.size, at => at)
  for piece in pieces {
    expect piece.positions().map(at => word[at]) == piece.pattern.head + piece.pattern.tail
  }
}

fn positions(word: Str, written: Str) -> List<List<Int>> {
  parse(word.char_list(), written).map(piece => piece.positions())
}

test "a written division can have any pieces that spell the word" {
  expect positions("mishap", "m i s h a p") == [[0], [1], [2], [3], [4], [5]]
  expect positions("mishap", "  MIS hap ") == [[0, 1, 2], [3, 4, 5]]
  expect positions("paste", "p a-e s t") == [[0], [1, 4], [2], [3]]
  expect positions("have", "h a -ve") == [[0], [1], [2, 3]]
  expect positions("abler", "a b -le r") == [[0], [1], [2, 3], [4]]
}

test "a written division that doesn't spell the word is refused, with the reason" {
  expect positions("cake", "c a k") fails Misfit { message: `the "e" is left out` }
  expect positions("cake", "") fails Misfit { message: `the "c" is left out` }
  expect positions("cake", "c a-e k e") fails Misfit { message: `"e" doesn't come next in "cake"` }
  expect positions("toe", "t o-e") fails Misfit { message: `"o-e" doesn't come next in "toe"` }
  expect positions("cake", "c.a.k.e") fails Misfit { message: `"c.a.k.e" isn't a pattern` }
}

test "a written group may share the tail of the split pattern whose gap it begins in" {
  expect positions("faces", "f a-e ce s") == [[0], [1, 3], [2, 3], [4]]
  expect positions("face", "f a-e c") == [[0], [1, 3], [2]]
  expect positions("cake", "c a-e ke") == [[0], [1, 3], [2, 3]]
  expect positions("vague", "v a-ue gue") == [[0], [1, 3, 4], [2, 3, 4]]
}

test "written pieces may share letters only as a-e and ce do" {
  (word, start, last) = each(
    ("face", "f a-e ce", "e"),
    ("face", "f a-e ce", "ce"),
    ("face", "f a-e c", "ce"),
    ("faces", "f a-e", "ces"),
    ("whale", "wh a-e", "-le"),
    ("paste", "p a-e s", "te"),
    ("bathe", "b a-e", "the"),
    ("cookie", "c oo k-e", "ie"),
    ("tate", "t-t a-e", "te"),
  )
  expect positions(word, "{start} {last}") fails Misfit {
    message: "\"{last}\" doesn't come next in \"{word}\"",
  }
}

test "a division reads back as it's shown" (letters: List<Letter>) {
  word = letters.map(letter => letter.char)
  for names in [overlapping, "{overlapping} te he ht"] {
    pieces = divide(word, patterns(names))
    expect parse(word, text(pieces)) == pieces
  }
}

// Each has some letters, and a way to write them.
const stretches: List<(Text, Text)> = [
  ("e", "e"),
  ("c", "c"),
  ("ce", "ce"),
  ("le", "-le"),
  ("'s", "'s"),
  ("ace", "a-e c"),
  ("ace", "a-e ce"),
  ("awe", "a-e we"),
  ("ague", "a-ue gue"),
  ("aste", "a-e s t"),
  ("eathe", "ea-e th"),
  ("eee", "e-e e"),
  ("tate", "t-t a-e"),
]

// The claims on `parse` would all hold if it refused everything.
test "a division is accepted however its pieces are strung together" (choices: List<u8>) {
  chosen = choices.map(choice => stretches[choice % stretches.size])
  word = chosen.map(((letters, _)) => letters).join("")
  written = chosen.map(((_, names)) => names).join(" ")
  expect text(parse(word.char_list(), written)) == written
}
