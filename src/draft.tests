import ./fixtures { draft_of, small_course }

fn can_use(draft: Draft, word: Str) -> Bool { draft.usable.any(usable => usable.written == word) }

test "a story can't be at a lesson that the course doesn't have" {
  expect Draft.of(small_course(), Story { lesson: 6 }) is none
}

test "the level follows the text, and the usable words follow the lesson" {
  var draft = draft_of("Pat sat", 1)
  draft.set_text("Pat sat in a ship")
  expect draft.survey.level == :lesson(4) and not can_use(draft, "ship")
  draft.set_lesson(4)
  expect draft.survey.level == :lesson(4) and can_use(draft, "ship")
}

test "a division applies to every use of its word, until it's removed" {
  var draft = draft_of("Ship, ship, SHIP", 2)
  word = "ship".char_list()
  draft.set_division(word, Parts.parse(word, "s h i p"))
  expect draft.survey.level == :lesson(2) and can_use(draft, "ship")
  draft.set_division(word, none)
  expect draft.survey.marked_count(2) == 3 and not can_use(draft, "ship")
}
