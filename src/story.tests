import ./fixtures { allowing, own_divisions }
import ./parts { Parts }

test "the settings come after the text" {
  story = Story { text: "A mishap.\n", lesson: 4, own: own_divisions(["m i s h a p"]) }
  expect story.contents()
    == "A mishap.\n\n--- soundout ---\nlesson: 4\ndivide: mishap = m i s h a p\n"
}

test "a plain text file is a story at lesson 1" {
  expect parse("\u{feff}Sam sat.\r\nlesson: 3\r\n") == Story { text: "Sam sat.\nlesson: 3\n" }
}

test "a story that begins with U+FEFF keeps it" {
  story = Story { text: "\u{feff}Sam" }
  expect parse(story.contents()) == story
}

test "a story reads back as it was saved, whatever is in it" (
  byte_order_marks: u8,
  lines: List<Text?>,
  lesson: LessonNumber,
) {
  // The editor turns each CR into a line break.
  rest = lines.map(line => line else settings_marker).join("\n").replace("\r", "\n")
  text = "\u{feff}".repeat(byte_order_marks % 3) + rest
  story = Story { text, lesson, own: own_divisions(["c at", "s h i p"]) }
  expect parse(story.contents()) == story
}

// A division that could be made but not read back would keep its story from opening.
fn expect_division_reads_back(written: Str) {
  for (letters, suffix) in [("", ""), ("s", " +s")] {
    word = words.parse(written + letters) else continue
    divided = Parts.parse(word, written + suffix) catch _ { continue }
    var story = Story {}
    story.own.divisions[word] = divided
    expect parse(story.contents()) == story
  }
}

test "a division of a word in any letters reads back" (written: Text) {
  expect_division_reads_back(written)
}

test "a division of any one letter reads back, with or without an accent" {
  set_time_limit(120s)
  for code in 0..0x20000 {
    letter = Char.of(u32(code)) else continue
    expect_division_reads_back("{letter}")
    if code < 0x2200 { expect_division_reads_back("{letter}\u{30c}") }
  }
}

test "a line may allow several words, and each is saved on a line of its own" {
  story = parse("Sam\n{settings_marker}\nallow: Phoebe Rover’s, PHOEBE\nallow:\nallow: r2d2\n")
  expect story.own == allowing(["phoebe", "rover's", "r2d2"])
  expect story.contents()
    == "Sam\n{settings_marker}\nlesson: 1\nallow: phoebe\nallow: rover's\nallow: r2d2\n"
}

test "an allowed word whose plain form isn't one word is saved as it was written" {
  contents = "\n{settings_marker}\nlesson: 1\nallow: {each("½", "⑴", "ﷺ", "🄁", "Coŀlegi")}\n"
  expect parse(contents).contents() == contents
}

// An allowed word that couldn't be read back would keep its story from opening.
fn expect_allowed_words_read_back(text: Str) {
  var story = Story {}
  for span in words.find(text) {
    story.own.allowed[words.spell(span.of(text))] = words.form_to_save(span.of(text))
  }

  expect parse(story.contents()) == story
}

test "any word of any text reads back once it's allowed" (text: Text) {
  expect_allowed_words_read_back(text)
}

test "any allowed letter reads back, alone, with an accent or inside a word" {
  set_time_limit(120s)
  for code in 0..0x20000 {
    letter = Char.of(u32(code)) else continue
    expect_allowed_words_read_back("{letter} {letter}\u{30c} a{letter}b")
  }
}

test "a comment in the settings is kept" {
  story = parse("Sam\n--- soundout ---\nlesson: 3  # agreed with Jo\n# Chapter 2\n")
  expect story.contents() == "Sam\n--- soundout ---\nlesson: 3\n# agreed with Jo\n# Chapter 2\n"
}

test "whatever someone notes in the settings survives being saved twice" (notes: List<(u8, Text)>) {
  starts = ["", "  ", "lesson: 2 ", "divide: at = a t"]
  lines = notes.map(((choice, note)) => {
    (starts[choice % 4], "#{note.replace("\r", "").replace("\n", "")}\n")
  })

  settings = lines.map(((start, note)) => start + note).join("")
  saved = parse("Sam\n{settings_marker}\n{settings}").contents()
  for (_, note) in lines { expect saved.contains(note) }
  expect parse(saved).contents() == saved
}

test "a mistake in the settings is reported with its line" {
  setting = each(
    "lesson: 0",
    "lesson: two",
    "divide: cat = c a",
    "The end.",
    "title: Cat",
    "allow: red-hot",
    "allow: Rover 'tis",
  )
  expect parse("Cat\n--- soundout ---\n\n{setting}\n") fails entries.BadLine { line_number: 4, .. }
}
