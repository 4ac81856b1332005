import ./fixtures { allowing, judged, own_divisions, sample_text, small_course }
import ./survey { Survey }

fn need(word: Str, own: Own = Own {}) -> Need { read(small_course(), own, word.char_list()).need }

test "a word needs the latest of its patterns" {
  expect need("sat") == :lesson(1) and need("cat") == :lesson(2)
  expect need("shake") == :lesson(5)
}

test "a word with a listed group waits for the group, and not just its letters" {
  expect need("hips") == :lesson(2) and need("ship") == :lesson(4)
  expect need("cake") == :lesson(5)
}

test "a word waits for its group even if the group's line follows a CR alone" {
  course = course.parse("lesson:\npatterns: s h i p\nlesson: Groups\rpatterns: sh")
  expect read(course, Own {}, "ship".char_list()).need == :lesson(2)
}

test "a letter that no lesson teaches is never passed" {
  expect need(each("dog", "3", "sam's", "cât")) == :untaught
}

test "a sight word needs its lesson, unless it can be sounded out earlier" {
  expect need("this") == :lesson(3)
  course = course.parse("lesson:\npatterns: a t\nlesson:\nsight: at")
  expect read(course, Own {}, ['a', 't']).need == :lesson(1)
}

test "an exception can only be learned by sight" {
  expect need("was") == :lesson(3) and need("said") == :untaught
}

test "the course can divide a word itself" { expect need("mishap") == :lesson(2) }

test "the author's division wins over the rule, the course, an exception and a sight lesson" {
  own = own_divisions(["s h i p", "m i sh a p", "s a i d", "th e", "c at"])
  expect need("ship", own) == :lesson(2)
  expect need("mishap", own) == :lesson(4)
  expect need("said", own) == :lesson(2)
  expect need("the", own) == :lesson(4)
  expect need("cat", own) == :untaught
  expect need("ships", own) == :lesson(4)
}

test "an allowed word needs lesson 1, whatever the course says of it" {
  word = each("sat", "shake", "dog", "said", "was", "this", "mishap", "3")
  expect need(word, allowing([word])) == :lesson(1)
  expect need("ship", allowing([word])) == :lesson(4)
}

test "the author's division wins over allowing the word" {
  own = Own { ..allowing(["ship", "cat"]), divisions: own_divisions(["s h i p", "c at"]).divisions }
  expect need("ship", own) == :lesson(2) and need("cat", own) == :untaught
}

test "don't is marked when it's typed with an opening quote" {
  survey = Survey.new(course.parse(sample_text()), Own {}, "I don‘t sit")
  expect survey.marked_count(3) == 1 and survey.level == :untaught
}

test "an abbreviation passes on its letters" { expect judged("Mr") == ("m r", :lesson(4)) }
