// The report that Ctrl-R opens.
import extra/term_ui as ui
import ./draft { Draft }
import ./fake_screen { Screen, unwrapped }
import ./fixtures { draft_of, sample_text }
import ./keys { ctrl_r, down, enter }
import ./reason { explain }

test "the report starts with the word that sets the level, and Enter goes to it" {
  var screen = Screen.new(draft_of("a ship, a cake", 2))
  row = screen.press(ctrl_r).text().lines().first_where(line => line.contains("Needs")) else ""
  expect row.words().list().join(" ").contains("5 cake 1 c a-e k Needs a-e from lesson 5.")
  _ = screen.press(enter)
  expect screen.app.cursor() == 10 and screen.app.dialog is none
}

test "the report shows the whole reason for the row that's selected" {
  text = "grandchildren having singing Phoebe mothers"
  settings = "divide: phoebe = ph oe b e\nallow: mother Phoebe"
  var screen = Screen.new(draft_of(text, 1, sample_text(), settings))
  _ = screen.press(ctrl_r)
  for reason in [
    "Allowed in this story. Your own division wins. Needs oe from lesson 23.",
    `Needs "have" by sight from lesson 16.`,
    `Needs +ing, and ng for "sing", from lesson 13.`,
    "Needs ch from lesson 11.",
    `Needs +s from lesson 1. "mother" is allowed in this story.`,
  ] {
    expect unwrapped(screen.press("").text()).contains(unwrapped(reason))
    _ = screen.press(down)
  }
}

data DrawnWord { start: u8, repeats: u8, end: u8, is_allowed: Bool, is_divided: Bool }

const word_starts: List<Text> = [
  "sing", "have", "pull", "mother", "café", "the", "we", "éàçñ", "pat",
]

const word_ends: List<Text> = ["", "s", "ing", "ings", "'s", "ed", "'ll", "n't"]

// The repeats make some of the words wider than the screen.
fn drawn_draft(drawn: [DrawnWord]) -> Draft {
  var text = "", settings = Set<Text>()
  for word in drawn.first_items(12) {
    start = word_starts[word.start % word_starts.size].repeat(max(word.repeats % 40 - 19, 1))
    written = start + word_ends[word.end % word_ends.size]
    text.add("{written} ")
    if word.is_allowed { settings.extend(["allow: {written}", "allow: {start}"]) }
    if word.is_divided { settings.add("divide: {written} = {written}") }
  }

  draft_of(text, 1, sample_text(), settings.keys().join("\n"))
}

test "whatever the words, each one's reason can be read in the report" (drawn: List<DrawnWord>) {
  var screen = Screen.new(drawn_draft(drawn))
  draft = copy screen.app.draft
  for index, tally in draft.survey.tallies() {
    frame = screen.press(if index == 0 { ctrl_r } else { down })
    reason = explain(draft.course.value, draft.story.own, tally.first.reading.value)
    expect unwrapped(frame.text()).contains(unwrapped(reason))
    expect ui.highlighted_text(frame).contains(tally.first.reading.parts.text().first_bytes(9))
  }
}

test "a reason never crowds the selected word out of the report" {
  var screen =
    Screen.new(draft_of("{"cake".repeat(300)}s sat", 1, sample_text()), rows: each(11..=24))
  expect ui.highlighted_text(screen.press(ctrl_r)).contains("cakecake")
  expect ui.highlighted_text(screen.press(down)).contains("sat")
}

test "a very short report keeps the word's row, and has no reason below the table" {
  (rows, reason_count) = each((10, 0), (24, 1))
  var screen = Screen.new(draft_of("having", 1, sample_text()), rows: rows)
  frame = screen.press(ctrl_r)
  expect ui.highlighted_text(frame).contains("have +ing")
  expect frame.text().count(`│ Needs "have" by sight from lesson 16.`) == reason_count
}
