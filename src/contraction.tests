// How a contraction is judged, shown and divided.
import ./draft { Draft }
import ./fake_screen { Screen, shows_all, unwrapped, word_panel_reason }
import ./fixtures { allowing, draft_of, judged, sample_text, sample_without_suffixes }
import ./keys { backspace, ctrl_d, ctrl_end, ctrl_n, ctrl_o, ctrl_u, enter }
import ./story

test "a contraction waits for its first word, and for the pieces of its short form" {
  for word in ["Doesn't", "mother'll"] { expect (word, judged(word).1) == (word, :untaught) }
  for word in ["We'll", "she'll", "they'll", "you'll", "he'd", "aren't", "I'm", "we’ll"] {
    expect (word, judged(word).1) == (word, :lesson(9))
  }

  for (word, lesson) in [
    ("weren't", 12),
    ("who'd", 14),
    ("couldn't", 21),
    ("We're", 29),
    ("we've", 30),
    ("haven't", 16),
  ] {
    expect (word, judged(word).1) == (word, :lesson(lesson))
  }
}

test "a contraction waits for its first word even in a course with no suffix" {
  expect judged("doesn't", sample_without_suffixes()).1 == :untaught
  expect judged("we'll", sample_without_suffixes()).1 == :lesson(9)
}

test "a word is judged whole unless a sight word or an exception comes before its short form" {
  expect judged("can't") == ("c a n ' t", :lesson(9))
  expect judged("didn't") == ("d i d n ' t", :lesson(9))
  expect judged("don't") == ("d o n ' t", :untaught)
  expect judged("doesn't", sample_text() + "divide: doesn't = d oe s n ' t")
    == ("d oe s n ' t", :lesson(23))
  expect judged("Phoebe'll", own: allowing(["phoebe"])).1 == :lesson(29)
}

test "a contraction that's itself a sight word or allowed passes from the earlier lesson" {
  expect judged("doesn't", sample_text() + "sight: doesn't").1 == :lesson(32)
  expect judged("we'll", sample_text() + "sight: we'll").1 == :lesson(9)
  expect judged("doesn't", own: allowing(["doesn't"])).1 == :lesson(1)
}

test "an exception doesn't carry into a compound or a double contraction" {
  expect judged("Ball").1 == :untaught and judged("football").1 == :lesson(24)
  expect judged("Doesn't've") == ("d oe s n ' t ' -ve", :lesson(30))
}

test "a contraction is marked and practiced by its first word in this story" {
  var screen = Screen.new(
    draft_of("We'll help. They aren't sad. It doesn't fit.", 9, sample_text()),
    columns: 120,
  )
  expect shows_all(screen.press(ctrl_n), [
    "1 word marked",
    `Held back by "does", an exception.`,
    "│ '\u{a0}×2",
    "in 2 of 8 words",
  ])

  // "Does" is typed only to be allowed.
  frame = screen.press("{ctrl_end}does{ctrl_o}{backspace.repeat(4)}")
  expect shows_all(frame, ["Story level 9  0 words marked", "│ '\u{a0}×3", "in 3 of 8 words"])
  screen.app.divide("doesn't".char_list(), "d oe s n ' t")
  expect screen.press("").text().contains("Story level 23")
}

test "the Word panel shows a contraction's first word, and the pieces of its short form" {
  var screen = Screen.new(draft_of("we've", 9, sample_text()), columns: 120)
  expect shows_all(screen.press(""), ["│ we ' -ve ", "│ 4  9 30 ", "Needs -ve from lesson 30."])
  _ = screen.press(ctrl_d)
  expect screen.app.dialog is some(:division(_, "we +'ve"))
}

test "a word whose base is a contraction is held back by that one's first word" {
  var screen = Screen.new(draft_of("Doesn'ts", 1, sample_text()), columns: 120)
  frame = screen.press("")
  expect frame.text().contains("│ doesn't +s ")
  expect word_panel_reason(frame) == unwrapped(`Held back by "does", an exception.`)
}

test "Ctrl-D accepts the form that a contraction starts from, which needs the same when reopened" {
  word = each(
    "Doesn't",
    "mother'll",
    "We'll",
    "she'll",
    "they'll",
    "you'll",
    "he'd",
    "aren't",
    "I'm",
    "weren't",
    "who'd",
    "couldn't",
    "We're",
    "we've",
    "can't",
    "didn't",
    "haven't",
  )
  var screen = Screen.new(draft_of(word, 1, sample_text()))
  before = screen.needs()
  _ = screen.press("{ctrl_d}{enter}")
  expect screen.app.dialog is none and screen.app.draft.story.own.divisions.size == 1
  reopened = Draft.of(screen.app.draft.course.value, story.parse(screen.app.draft.story.contents()))
  expect Screen.new(reopened else panic("the story's lesson is gone")).needs() == before
}

test "Ctrl-D starts from the pieces of a contraction that's an exception, and accepts them" {
  var screen = Screen.new(draft_of("don't", 1, sample_text()))
  _ = screen.press(ctrl_d)
  expect screen.app.dialog is some(:division(_, "d o n ' t"))
  _ = screen.press(enter)
  expect screen.app.dialog is none and screen.needs() == [:lesson(9)]
}

test "an allowed name can be divided as a contraction's first word" {
  var screen = Screen.new(draft_of("Phoebe'll", 1, sample_text(), "allow: Phoebe"))
  _ = screen.press("{ctrl_d}{ctrl_u}Phoebe +'ll{enter}")
  expect screen.needs() == [:lesson(9)]
  expect screen.app.draft.story.contents().lines().has("divide: phoebe'll = phoebe +'ll")
}
