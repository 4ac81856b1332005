// The list of lessons that Ctrl-T opens.
import extra/term_ui as ui
import ./fake_screen { Screen, marked }
import ./fixtures { draft_of, sample_text }
import ./keys { ctrl_t, down, enter, escape }

test "choosing a lesson changes the marks, and not the level" {
  var screen = Screen.new(draft_of("a ship", 2))
  listed = screen.press(ctrl_t)
  expect ui.highlighted_text(listed).contains("2  More letters")
  expect listed.text().contains("s a t p i  by sight: the a")
  frame = screen.press("{down}{down}{enter}")
  expect frame.text().contains("Lesson 4 of 5") and frame.text().contains("Story level 4")
  expect marked(frame).is_empty() and screen.story() == "a ship"
}

test "Esc in the lesson list leaves the lesson as it was, and typing goes on" {
  var screen = Screen.new(draft_of("", 2))
  _ = screen.press("{ctrl_t}{down}{escape}")
  expect screen.press("at").text().contains("Lesson 2 of 5") and screen.story() == "at"
}

// Returns the sight words that the lesson list shows for each lesson that has any.
fn listed_sight_words(edit screen: Screen) -> List<Text> {
  screen.press(ctrl_t).text().lines().filter_map(line => {
    listed = try line.cut_text("by sight: ").1
    copy listed.cut_text("  ").0
  })
}

test "the lesson list shows a sight word as it's written" {
  var screen = Screen.new(
    draft_of("MR", 1, sample_text().replace("sight: to", "sight: to\nsight: Mr")),
    columns: 120,
  )
  expect listed_sight_words(edit screen)[..2] == ["a the I", "to Mr"]
  expect screen.needs() == [:lesson(2)]
}

// Each row has the ways to write one word.
const ways_to_write: List<List<Text>> = [
  ["I", "i"],
  ["Mr", "mr", "MR"],
  ["o’clock", "O'Clock"],
  ["ﬁne", "fine"],
  ["Élan", "élan"],
  ["½"],
]

test "each lesson shows its sight words as it first writes them, whatever other lines do" (
  lessons: List<List<(u8, u8)>>,
) {
  var lesson_file = "words: {ways_to_write.map(ways => ways[0]).join(" ")}\nlesson:\n"
  var expected = List<Text>()
  for drawn in lessons.first_items(9) {
    lesson_file.add("lesson:\n")
    var first_ways = Map<Int, Text>()
    for (word, way) in drawn {
      ways = ways_to_write[word % ways_to_write.size]
      lesson_file.add("sight: {ways[way % ways.size]}\n")
      _ = first_ways.get_or_insert(word % ways_to_write.size, ways[way % ways.size])
    }

    if not drawn.is_empty() { expected.push(first_ways.values().join(" ")) }
  }

  var screen = Screen.new(draft_of("", 1, lesson_file), columns: 120)
  expect listed_sight_words(edit screen) == expected
}
