// Returns the division as it's kept, or why it's refused.
fn parsed(word: Str, written: Str) -> Text {
  found = Parts.parse(words.spell(word), written) catch misfit { return misfit.message }
  found.text()
}

test "a division is pieces, or a base and a suffix" {
  expect parsed("buses", "b u s e s") == "b u s e s"
  expect parsed("buses", "  Bus   +ES ") == "bus +es"
  expect parsed("it'd's", "it’d +’s") == "it'd +'s"
}

test "before +es, +ed or +ing, an e may drop, a consonant may double and a y may become i" {
  (word, written) = each(
    ("baking", "bake +ing"),
    ("baked", "bake +ed"),
    ("bakes", "bake +es"),
    ("hopping", "hop +ing"),
    ("travelled", "travel +ed"),
    ("quizzes", "quiz +es"),
    ("tried", "try +ed"),
    ("tries", "try +es"),
    ("taxiing", "taxy +ing"),
  )
  expect parsed(word, written) == written
}

test "a written base can't change in any other way than by an e, a doubling or a y" {
  (word, written) = each(
    ("buses", "bus +ing"),
    ("buses", "box +es"),
    ("buses", "bus +s"),
    ("buses", "buses +s"),
    ("baks", "bake +s"),
    ("hopps", "hop +s"),
    ("puppi's", "puppy +'s"),
    ("dying", "die +ing"),
    ("seeing", "se +ing"),
    ("sayying", "say +ing"),
    ("hopping", "hope +ing"),
  )
  expect parsed(word, written) == "\"{written}\" doesn't spell \"{word}\""
}

test "a division with a + has to have one base word and one suffix" {
  expect parsed("buses", each("b u s +es", "+es", "bus+es", "bu +s +es", "bus + es"))
    == `expected one base word and one suffix, as in "bus +es"`
  expect parsed("buses", "bu +ses") == `"+ses" isn't one of +s, +es, +ed, +ing, +'s`
  expect parsed("buses", "+es bus") == `"bus" isn't one of +s, +es, +ed, +ing, +'s`
  expect parsed("it's", "it' +s") == `"it'" isn't one word`
  expect parsed("½s", "½ +s") == `"½" isn't one word`
}
