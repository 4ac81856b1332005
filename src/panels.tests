// The Word and Practice panels.
import ./fake_screen { Screen, shows_all }
import ./fixtures { draft_of, sample_text }

test "the word at the cursor is shown in pieces, above their lessons" {
  var screen = Screen.new(draft_of("", 2))
  expect screen.press("").text().contains("Put the cursor on a word")
  frame = screen.press("Shake")
  expect frame.text().contains("│ sh a-e k ") and frame.text().contains("│ 4  5   2 ")
  expect ui.highlighted_text(frame).contains("sh")
}

test "the Word panel shows a base, its suffix and any pair, above their lessons" {
  var screen = Screen.new(draft_of("hopping", 13, sample_text()), columns: 120)
  expect shows_all(screen.press(""), [
    "│ hop +ing pp ",
    "│ 5   13   15 ",
    "Needs pp from lesson 15.",
  ])
}

test "the Word panel keeps its height, unless a reason needs more" {
  (text, last_row) = each(("", 7), ("sat", 7), ("singing", 7), ("{"cake".repeat(99)}s", 10))
  var screen = Screen.new(draft_of(text, 1, sample_text()))
  expect screen.press("").text().lines().find_where(line => line.contains("╰")) == last_row
}

test "practice is counted for each of the newest patterns" {
  var screen = Screen.new(draft_of("The ship is in a shish dish", 4))
  text = screen.press("").text()
  expect text.contains("sh\u{a0}×4  th\u{a0}×0") and text.contains("in 3 of 7 words (43%)")
}
