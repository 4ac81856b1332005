import ./fixtures { allowing, own_divisions, small_course }

fn need(word: Str, own: Own = Own {}) -> Need { read(small_course(), own, word.char_list()).need }

test "a word needs the latest of its patterns" {
  expect need("sat") == :lesson(1) and need("cat") == :lesson(2)
  expect need("shake") == :lesson(5)
}

test "a word with a listed group waits for the group, and not just its letters" {
  expect need("hips") == :lesson(2) and need("ship") == :lesson(4)
  expect need("cake") == :lesson(5)
}

test "a word waits for its group even if the group's line follows a CR alone" {
  course = course.parse("lesson:\npatterns: s h i p\nlesson: Groups\rpatterns: sh")
  expect read(course, Own {}, "ship".char_list()).need == :lesson(2)
}

test "a letter that no lesson teaches is never passed" {
  expect need(each("dog", "3", "sam's", "cât")) == :untaught
}

test "a sight word needs its lesson, unless it can be sounded out earlier" {
  expect need("this") == :lesson(3)
  course = course.parse("lesson:\npatterns: a t\nlesson:\nsight: at")
  expect read(course, Own {}, ['a', 't']).need == :lesson(1)
}

test "an exception can only be learned by sight" {
  expect need("was") == :lesson(3) and need("said") == :untaught
}

test "the course can divide a word itself" { expect need("mishap") == :lesson(2) }

test "the author's division wins over the rule, the course, an exception and a sight lesson" {
  own = own_divisions(["s h i p", "m i sh a p", "s a i d", "th e", "c at"])
  expect need("ship", own) == :lesson(2)
  expect need("mishap", own) == :lesson(4)
  expect need("said", own) == :lesson(2)
  expect need("the", own) == :lesson(4)
  expect need("cat", own) == :untaught
  expect need("ships", own) == :lesson(4)
}

test "an allowed word needs lesson 1, whatever the course says of it" {
  word = each("sat", "shake", "dog", "said", "was", "this", "mishap", "3")
  expect need(word, allowing([word])) == :lesson(1)
  expect need("ship", allowing([word])) == :lesson(4)
}

test "the author's division wins over allowing the word" {
  own = Own { ..allowing(["ship", "cat"]), divisions: own_divisions(["s h i p", "c at"]).divisions }
  expect need("ship", own) == :lesson(2) and need("cat", own) == :untaught
}

test "a word like face waits for whichever of its split pattern and its group comes later" {
  face = "face".char_list()
  (first, second) = each(("ce", "a-e"), ("a-e", "ce"))
  start = "lesson:\npatterns: f a c e\nlesson:\npatterns: {first}\n"
  end = "lesson:\npatterns: {second}\n"
  expect read(course.parse(start + end), Own {}, face).need == :lesson(3)
  expect read(course.parse(start + "sight: face\n" + end), Own {}, face).need == :lesson(2)
}

test "a suffix's letters aren't a group" {
  course = course.parse("lesson:\npatterns: i n g o t\nlesson:\npatterns: +ing")
  expect read(course, Own {}, "ingot".char_list()).need == :lesson(1)
}

const suffix_lessons = """
  lesson:
    patterns: a b e g h i l n o p s u
  lesson:
    patterns: +s
    sight: go
  lesson:
    patterns: +ing
  lesson:
    patterns: pp
  lesson:
    patterns: o-e oi
  exceptions: go pull

  """

// `divisions` are the author's, and `more` is added to the lesson file.
fn read_with_suffixes(word: Str, divisions: [(Str, Str)], more: Str = "") -> Reading {
  var own = Own {}
  for (divided, written) in divisions {
    own.divisions[divided.char_list()] = Parts.parse(divided.char_list(), written)
  }

  read_written(course.parse(suffix_lessons + more), own, word)
}

test "a word that's divided with a suffix needs that, its base and any listed pair" {
  (word, written, expected) = each(
    ("hops", "hop +s", Need.lesson(2)),
    ("going", "go +ing", Need.lesson(3)),
    ("hugging", "hug +ing", Need.lesson(3)),
    ("hopping", "hop +ing", Need.lesson(4)),
    ("hoping", "hope +ing", Need.lesson(5)),
    ("pulls", "pull +s", Need.untaught),
    ("buses", "bus +es", Need.untaught),
  )
  expect read_with_suffixes(word, [(word, written)]).need == expected
  expect read_with_suffixes(word, [], "divide: {word} = {written}").need == expected
}

test "a base's own division carries over to its word" {
  expect read_with_suffixes("pulls", [("pulls", "pull +s"), ("pull", "p u l l")]).need == :lesson(2)
  expect read_with_suffixes("goings", [("goings", "going +s"), ("going", "go +ing")]).need
    == :lesson(3)
}

test "a divided word's sight lesson counts, unless it's the author who divided it" {
  expect read_with_suffixes("pulls", [], "sight: pulls\ndivide: pulls = pull +s").need == :lesson(5)
  expect read_with_suffixes("pulls", [("pulls", "pull +s")], "sight: pulls").need == :untaught
}

fn practiced(found: Reading, lesson: Int) -> Text {
  patterns = course.parse(suffix_lessons).patterns
  patterns
    .filter(form => found.times_practicing(form, lesson) > 0)
    .map(form => form.name())
    .join(" ")
}

test "once all its parts pass, a word practices its suffix, its pair and whatever its base would" {
  hopping = read_with_suffixes("hopping", [("hopping", "hop +ing")])
  expect practiced(hopping, 3) == "" and practiced(hopping, 4) == "h o p +ing pp"
  expect practiced(read_with_suffixes("going", [("going", "go +ing")]), 5) == "+ing"
}

fn parts_of(word: Str, more: Str = "") -> Text { read_with_suffixes(word, [], more).parts.text() }

test "the base is the first that the lesson file has, and else the first" {
  line = each("words: Glue", "sight: glue", "exceptions: glue", "divide: glue = g l ue")
  expect parts_of("gluing") == "glu +ing" and parts_of("gluing", line) == "glue +ing"
  expect parts_of("gluing", "{line}\nwords: glu") == "glu +ing"
  expect read_with_suffixes("gluing", [("glue", "g l ue")]).parts.text() == "glu +ing"
}

test "a word is whole if its suffix isn't listed, or it's an exception or is divided into pieces" {
  expect parts_of("hoped") == "h o-e p d"
  expect parts_of("pies") == "p i e s" and parts_of("pies", "words: pie") == "pie +s"
  expect parts_of("hops", each("exceptions: hops", "divide: hops = h o p s")) == "h o p s"
  expect parts_of("hops", each("sight: hops", "words: hops")) == "hop +s"
}
