// Words such as "face", whose split pattern shares its e with a group, and other overlaps.
import ./course
import ./fake_screen { Screen, first_row_words, marked }
import ./fixtures { draft_of, judged, sample_text, sample_without_suffixes }
import ./keys { ctrl_r }
import ./own { Own }
import ./palette
import ./reading
import ./survey { Survey }

test "a word like face waits for whichever of its split pattern and its group comes later" {
  face = "face".char_list()
  (first, second) = each(("ce", "a-e"), ("a-e", "ce"))
  start = "lesson:\npatterns: f a c e\nlesson:\npatterns: {first}\n"
  last = "lesson:\npatterns: {second}\n"
  expect reading.read(course.parse(start + last), Own {}, face).need == :lesson(3)
  expect reading.read(course.parse(start + "sight: face\n" + last), Own {}, face).need == :lesson(2)
}

test "in a word like face, the split pattern and the group share their e" {
  expect judged("faces", sample_without_suffixes()) == ("f a-e ce s", :lesson(32))
  expect judged("raced", sample_without_suffixes()) == ("r a-e ce d", :lesson(32))
  expect judged("faces") == ("face +s", :lesson(32))
  expect judged("raced") == ("race +ed", :lesson(32))
  expect judged("huge") == ("h u-e ge", :lesson(32))
  expect judged("ice") == ("i-e ce", :lesson(32))
}

test "the lesson file can divide a word like face with or without its group" {
  expect judged("face", sample_text() + "divide: face = f a-e c") == ("f a-e c", :lesson(16))
  expect judged("race", sample_text() + "divide: face = f a-e c") == ("r a-e ce", :lesson(32))
  expect judged("face", sample_text() + "divide: face = f a-e ce") == ("f a-e ce", :lesson(32))
}

test "an ending, or any other overlap, needs only the winner" {
  expect judged("cake") == ("c a-e k", :lesson(16))
  expect judged("whale") == ("wh a-e l", :lesson(16))
  expect judged("five") == ("f i-e v", :lesson(17))
  expect judged("nose") == ("n o-e s", :lesson(18))
  expect judged("care") == ("c a-e r", :lesson(16))
  expect judged("more") == ("m o-e r", :lesson(18))
  expect judged("quit") == ("qu i t", :lesson(8))
  expect judged("door") == ("d oo r", :lesson(24))
  expect judged("never") == ("n e v er", :lesson(26))
  expect judged("dance") == ("d a n ce", :lesson(32))
  expect judged("badge") == ("b a dge", :lesson(32))
}

const soft_story = "The mice had a race. Nice face, Grace! The cage is on the stage."

test "words with a soft c or g in a split pattern are marked until the last lesson" {
  survey = Survey.new(course.parse(sample_text()), Own {}, soft_story)
  too_soon = survey.uses.filter(use => use.is_marked(17)).map(use => use.span.of(soft_story))
  expect too_soon == ["mice", "race", "Nice", "face", "Grace", "cage", "stage"]
  expect survey.marked_count(31) == 7 and survey.marked_count(32) == 0
  expect survey.level == :lesson(32)
}

test "a word like mice is marked, and isn't practice, until its group is taught" {
  var screen = Screen.new(draft_of(soft_story, 17, sample_text()), columns: 120)
  frame = screen.press("")
  expect marked(frame) == ["mice", "race", "Nice", "face", "Grace", "cage", "stage"]
  for run in first_row_words(frame).filter(word => word.style.reverse) {
    expect run.style.color == palette.lesson_color(32) and not run.style.underline
  }

  expect frame.text().contains("Story level 32  7 words marked")
  expect frame.text().contains("i-e\u{a0}×0") and frame.text().contains("in 0 of 14 words")
}

test "a word like mice is practice for its group, once that's taught" {
  var screen = Screen.new(draft_of(soft_story, 32, sample_text()), columns: 120)
  text = screen.press("").text()
  expect text.contains("Story level 32  0 words marked")
  expect ["ce\u{a0}×5", "ci\u{a0}×0", " ge\u{a0}×2", "dge\u{a0}×0"].all(
    count => text.contains(count)
  )
  expect text.contains("in 7 of 14 words (50%)")
}

test "the Word panel and the report show both pieces of a word like ice" {
  var screen = Screen.new(draft_of("ice", 17, sample_text()), columns: 120)
  text = screen.press("").text()
  expect text.contains("│ i-e ce ") and text.contains("│ 17  32 ")
  expect text.contains("Needs ce from lesson 32.")
  report = screen.press(ctrl_r).text().words().list().join(" ")
  expect report.contains("32 ice 1 i-e ce Needs ce from lesson 32.")
}
