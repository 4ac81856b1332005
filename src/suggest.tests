import ./fixtures { own_divisions, sample_text, small_course }

fn suggested(typed: Str, lesson: LessonNumber, count: Size, own: Own = Own {}) -> Text {
  usable = usable_words(small_course(), own, lesson)
  best(usable, typed.char_list(), count).map(suggestion => suggestion.written).join(" ")
}

test "all the words that can be read are suggested, and no others" {
  expect suggested("", 1, 99) == "a sat sit tap the"
  expect suggested("", 5, 99).words().count() == small_course().vocabulary.size - 1
  expect not suggested("do", 5, 99).contains("dog")
}

test "practice is suggested first, and then what's newest" {
  expect suggested("", 4, 5) == "ship shin this was mishap"
}

test "words that finish what's typed come before those that are like it" {
  expect suggested("sh", 5, 4) == "shake ship shin sat"
  expect suggested("ship", 2, 1) == "hip"
}

test "the word that's typed isn't suggested" { expect suggested("sat", 1, 2) == "sit a" }

test "the author's divisions decide what's usable" {
  expect suggested("sh", 2, 1, own_divisions(["s h i p"])) == "ship"
  expect not suggested("", 5, 99, own_divisions(["c at"])).contains("cat")
}

test "a word is suggested once, and as the lesson file has it if it's there" {
  var course = course.parse("lesson:\npatterns: s a m\nsight: I")
  course.add_vocabulary("Sam, sam and i.")
  expect usable_words(course, Own {}, 1).map(suggestion => suggestion.written) == ["I", "sam"]
}

test "a word of --words keeps its capital only if it's never seen without" {
  var course = course.parse(sample_text())
  course.add_vocabulary("Fog! The fog is bad. MEG got a MUG. Meg has a mug. Hum, Meg, i said.")
  usable = usable_words(course, Own {}, 5).map(suggestion => suggestion.written)
  for word in ["fog", "mug", "Meg", "Hum", "I"] {
    expect usable.filter(other => other.equals_no_case_ascii(word)) == [word]
  }
}

// Ways to write three words, of which the last has a letter with a title form.
table Form    | written: Str | word: Int | capitals: Int {
  sam_small   | "sam"        | 0         | 0
  sam_name    | "Sam"        | 0         | 1
  sam_odd     | "saM"        | 0         | 1
  sam_shouted | "SAM"        | 0         | 3
  em_small    | "ém's"       | 1         | 0
  em_curly    | "ém’s"       | 1         | 0
  em_name     | "Ém's"       | 1         | 1
  em_shouted  | "ÉM's"       | 1         | 2
  greek_small | "ᾳ"          | 2         | 0
  greek_title | "ᾼ"          | 2         | 1
}

fn spaced(forms: [Form]) -> Text { forms.map(form => form.written).join(" ") }

test "a word is as the lesson file first has it, or else has the fewest capitals it's seen with" (
  listed: List<Form>,
  seen: List<Form>,
) {
  in_lessons = listed.first_items(2)
  var course = course.parse("lesson:\npatterns: s a m é ' ᾳ\nwords: {spaced(in_lessons)}")
  course.add_vocabulary(spaced(seen))
  expected = [0, 1, 2].filter_map(word => {
    in_lessons.filter(form => form.word == word).first()
      else seen.filter(form => form.word == word).sorted_by(form => form.capitals).first()
  })

  expect usable_words(course, Own {}, 1).map(suggestion => suggestion.written).sorted()
    == expected.map(form => copy form.written).sorted()
}
