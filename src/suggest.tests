import ./fixtures { own_divisions, small_course }

fn suggested(typed: Str, lesson: LessonNumber, count: Size, own: OwnDivisions = Map()) -> Text {
  usable = usable_words(small_course(), own, lesson)
  best(usable, typed.char_list(), count).map(suggestion => suggestion.written).join(" ")
}

test "all the words that can be read are suggested, and no others" {
  expect suggested("", 1, 99) == "a sat sit tap the"
  expect suggested("", 5, 99).words().count() == small_course().vocabulary.size - 1
  expect not suggested("do", 5, 99).contains("dog")
}

test "practice comes first, and then what's newest" {
  expect suggested("", 4, 5) == "ship shin this was mishap"
}

test "words that finish what's typed come before those that are like it" {
  expect suggested("sh", 5, 4) == "shake ship shin sat"
  expect suggested("ship", 2, 1) == "hip"
}

test "the word that's typed isn't suggested" { expect suggested("sat", 1, 2) == "sit a" }

test "the author's divisions decide what's usable" {
  expect suggested("sh", 2, 1, own_divisions(["s h i p"])) == "ship"
  expect not suggested("", 5, 99, own_divisions(["c at"])).contains("cat")
}

test "a word is suggested once, as it was first written" {
  var course = course.parse("lesson:\npatterns: s a m\nsight: I")
  course.add_vocabulary("Sam, sam and i.")
  expect usable_words(course, Map(), 1).map(suggestion => suggestion.written) == ["I", "Sam"]
}
