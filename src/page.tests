// How the story's words are marked, colored and underlined.
import extra/term_ui as ui
import ./fake_screen { Screen, first_row_words, marked }
import ./fixtures { draft_of }

test "words are marked as they're typed, and the level follows them" {
  var screen = Screen.new(draft_of("", 2))
  expect screen.press("").text().contains("No words yet")
  expect marked(screen.press("The cat s")).is_empty()
  frame = screen.press("hip was")
  expect marked(frame) == ["ship", "was"]
  expect frame.text().contains("Story level 4  2 words marked")
  expect screen.press(" dog").text().contains("Beyond all lessons  3 words marked")
}

test "a word has the color of its lesson, and is underlined if it's practice" {
  var screen = Screen.new(draft_of("sat cat was ship cake dog", 4))
  styles = first_row_words(screen.press("")).map(run => run.style)
  expect styles.map(style => style.color)
    == List.filled_by(5, at => palette.lesson_color(at + 1)) + [:red]
  expect styles.map(style => style.underline) == [false, false, false, true, false, false]
}

test "no two of a hundred lessons have the same color" {
  colors = List.filled_by(100, at => palette.lesson_color(at + 1))
  expect colors.all(color => colors.count(other => other == color) == 1)
}

test "a word that's wider than the page is marked on each of its rows" {
  var screen = Screen.new(draft_of("sh".repeat(100), 2))
  expect ui.highlighted_text(screen.press("")).count("h") >= 100
}

// How each word looks at lesson 4 of the small course.
table Sample    | written: Str           | is_marked: Bool | is_underlined: Bool {
  plain         | "Cat"                  | false           | false
  by_sight      | "the"                  | false           | false
  practice      | "ship"                 | false           | true
  long_practice | "shipshipshipshipship" | false           | true
  too_soon      | "shake"                | true            | false
  exception     | "said"                 | true            | false
  long_untaught | "dogsdogsdogsdog's"    | true            | false
}

test "however the story wraps, just the right letters are marked and underlined" (
  samples: List<(Sample, u8)>,
  columns: u8,
) {
  gaps: List<Text> = [" ", "\n", ", ", "-", "\t", "— “"]
  chosen = samples.first_items(12)
  story = chosen.map(((sample, gap)) => sample.written + gaps[gap % gaps.size]).join("")
  var screen = Screen.new(draft_of(story, 4), columns: 20 + columns % 60, rows: 80)
  var reversed = "", underlined = ""
  for row in screen.press("").runs() {
    story_runs = row.split_where(run => run.text.contains("│")).get(1) else continue
    if not row[0].text.starts_with("│") { continue }
    for run in story_runs {
      if run.style.reverse { reversed.add(run.text) }
      if run.style.underline { underlined.add(run.text) }
    }
  }

  shown = chosen.map(((sample, _)) => sample)
  expect reversed == shown.filter(word => word.is_marked).map(word => word.written).join("")
  expect underlined == shown.filter(word => word.is_underlined).map(word => word.written).join("")
}
