import ./fixtures { own_divisions, small_course }

fn need(word: Str, own: OwnDivisions = Map()) -> Need {
  read(small_course(), own, word.char_list()).need
}

test "a word needs the latest of its patterns" {
  expect need("sat") == :lesson(1) and need("cat") == :lesson(2)
  expect need("shake") == :lesson(5)
}

test "a word with a listed group waits for the group, and not just its letters" {
  expect need("hips") == :lesson(2) and need("ship") == :lesson(4)
  expect need("cake") == :lesson(5)
}

test "it waits even if the group's line follows a CR alone" {
  course = course.parse("lesson:\npatterns: s h i p\nlesson: Groups\rpatterns: sh")
  expect read(course, Map(), "ship".char_list()).need == :lesson(2)
}

test "a letter that no lesson teaches is never passed" {
  expect need(each("dog", "3", "sam's", "cât")) == :untaught
}

test "a sight word needs its lesson, unless it can be sounded out earlier" {
  expect need("this") == :lesson(3)
  course = course.parse("lesson:\npatterns: a t\nlesson:\nsight: at")
  expect read(course, Map(), ['a', 't']).need == :lesson(1)
}

test "an exception can only be learned by sight" {
  expect need("was") == :lesson(3) and need("said") == :untaught
}

test "the course can divide a word itself" { expect need("mishap") == :lesson(2) }

test "the author's division wins over the rule, the course, an exception and a sight lesson" {
  own = own_divisions(["s h i p", "m i sh a p", "s a i d", "th e", "c at"])
  expect need("ship", own) == :lesson(2)
  expect need("mishap", own) == :lesson(4)
  expect need("said", own) == :lesson(2)
  expect need("the", own) == :lesson(4)
  expect need("cat", own) == :untaught
  expect need("ships", own) == :lesson(4)
}

test "a word like face waits for whichever of its split pattern and its group comes later" {
  face = "face".char_list()
  (first, second) = each(("ce", "a-e"), ("a-e", "ce"))
  start = "lesson:\npatterns: f a c e\nlesson:\npatterns: {first}\n"
  end = "lesson:\npatterns: {second}\n"
  expect read(course.parse(start + end), Map(), face).need == :lesson(3)
  expect read(course.parse(start + "sight: face\n" + end), Map(), face).need == :lesson(2)
}

test "a suffix's letters aren't a group" {
  course = course.parse("lesson:\npatterns: i n g o t\nlesson:\npatterns: +ing")
  expect read(course, Map(), "ingot".char_list()).need == :lesson(1)
}
