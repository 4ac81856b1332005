// These tests run the view with no terminal.
import ./fake_screen { Screen, first_row_words, marked, shows_all }
import ./fixtures { draft_of, sample_text }
import ./keys {
  backspace, ctrl_d, ctrl_end, ctrl_home, ctrl_n, ctrl_o, ctrl_r, ctrl_t, ctrl_u, ctrl_y, ctrl_z,
  delete, down, enter, escape, left, page_down, page_up, paste_end, paste_start, right, tab, up,
}
import ./story { Story }

test "words are marked as they're typed, and the level follows them" {
  var screen = Screen.new(draft_of("", 2))
  expect screen.press("").text().contains("No words yet")
  expect marked(screen.press("The cat s")).is_empty()
  frame = screen.press("hip was")
  expect marked(frame) == ["ship", "was"]
  expect frame.text().contains("Story level 4  2 words marked")
  expect screen.press(" dog").text().contains("Beyond all lessons  3 words marked")
}

test "a word has the color of its lesson, and is underlined if it's practice" {
  var screen = Screen.new(draft_of("sat cat was ship cake dog", 4))
  styles = first_row_words(screen.press("")).map(run => run.style)
  expect styles.map(style => style.color)
    == List.filled_by(5, at => palette.lesson_color(at + 1)) + [:red]
  expect styles.map(style => style.underline) == [false, false, false, true, false, false]
}

test "no two of a hundred lessons have the same color" {
  colors = List.filled_by(100, at => palette.lesson_color(at + 1))
  expect colors.all(color => colors.count(other => other == color) == 1)
}

test "the story can be edited, undone and redone" {
  var screen = Screen.new(draft_of("sat", 2))
  _ = screen.press("{ctrl_end}{enter}cat{up}{backspace}{backspace}ip")
  expect screen.story() == "sip\ncat"
  _ = screen.press(ctrl_z.repeat(9))
  expect screen.story() == "sat"
  _ = screen.press(ctrl_y.repeat(9))
  expect screen.story() == "sip\ncat"
}

test "a paste is text, whatever keys it looks like" {
  var screen = Screen.new(draft_of("", 2))
  expect screen.press("{paste_start}a\tship\r\ncat{paste_end}").text().contains("a ship")
  expect screen.story() == "a\tship\ncat"
}

test "Ctrl-N goes to each marked word in turn" {
  var screen = Screen.new(draft_of("a ship\n" + "sat\n".repeat(50) + "a cake", 2))
  expect screen.press(ctrl_n).cursor == (4, 2)
  expect screen.press(ctrl_n).text().contains("a cake")
  expect screen.press(ctrl_n).cursor == (4, 2)
}

test "a word that's wider than the page is marked on each of its rows" {
  var screen = Screen.new(draft_of("sh".repeat(100), 2))
  expect ui.highlighted_text(screen.press("")).count("h") >= 100
}

// How each word looks at lesson 4 of the small course.
table Sample    | written: Str           | is_marked: Bool | is_underlined: Bool {
  plain         | "Cat"                  | false           | false
  by_sight      | "the"                  | false           | false
  practice      | "ship"                 | false           | true
  long_practice | "shipshipshipshipship" | false           | true
  too_soon      | "shake"                | true            | false
  exception     | "said"                 | true            | false
  long_untaught | "dogsdogsdogsdog's"    | true            | false
}

test "however the story wraps, just the right letters are marked and underlined" (
  samples: List<(Sample, u8)>,
  columns: u8,
) {
  gaps: List<Text> = [" ", "\n", ", ", "-", "\t", "— “"]
  chosen = samples.first_items(12)
  story = chosen.map(((sample, gap)) => sample.written + gaps[gap % gaps.size]).join("")
  var screen = Screen.new(draft_of(story, 4), columns: 20 + columns % 60, rows: 80)
  var reversed = "", underlined = ""
  for row in screen.press("").runs() {
    story_runs = row.split_where(run => run.text.contains("│")).get(1) else continue
    if not row[0].text.starts_with("│") { continue }
    for run in story_runs {
      if run.style.reverse { reversed.add(run.text) }
      if run.style.underline { underlined.add(run.text) }
    }
  }

  shown = chosen.map(((sample, _)) => sample)
  expect reversed == shown.filter(word => word.is_marked).map(word => word.written).join("")
  expect underlined == shown.filter(word => word.is_underlined).map(word => word.written).join("")
}

test "the word at the cursor is shown in pieces, above their lessons" {
  var screen = Screen.new(draft_of("", 2))
  expect screen.press("").text().contains("Put the cursor on a word")
  frame = screen.press("Shake")
  expect frame.text().contains("│ sh a-e k ") and frame.text().contains("│ 4  5   2 ")
  expect ui.highlighted_text(frame).contains("sh")
}

test "practice is counted for each of the newest patterns" {
  var screen = Screen.new(draft_of("The ship is in a shish dish", 4))
  text = screen.press("").text()
  expect text.contains("sh\u{a0}×4  th\u{a0}×0") and text.contains("in 3 of 7 words (43%)")
}

test "choosing a lesson changes the marks, and not the level" {
  var screen = Screen.new(draft_of("a ship", 2))
  listed = screen.press(ctrl_t)
  expect ui.highlighted_text(listed).contains("2  More letters")
  expect listed.text().contains("s a t p i  by sight: the a")
  frame = screen.press("{down}{down}{enter}")
  expect frame.text().contains("Lesson 4 of 5") and frame.text().contains("Story level 4")
  expect marked(frame).is_empty() and screen.story() == "a ship"
}

test "Esc in the lesson list leaves the lesson as it was, and typing goes on" {
  var screen = Screen.new(draft_of("", 2))
  _ = screen.press("{ctrl_t}{down}{escape}")
  expect screen.press("at").text().contains("Lesson 2 of 5") and screen.story() == "at"
}

test "Tab and Enter finish the word that's being typed" {
  var screen = Screen.new(draft_of("", 4))
  expect screen.press("a sh").text().contains("ship       sh i p")
  expect ui.highlighted_text(screen.press("{tab}{down}")).contains("shin")
  _ = screen.press("{enter} sat")
  expect screen.story() == "a shin sat"
}

test "an empty story at the last lesson has 50 usable words" {
  suggested = Screen.new(draft_of("", 32, sample_text()), columns: 120).app
    .suggestions()
    .map(usable => usable.written)
  expect suggested.size == 50 and suggested[0] == "dance" and suggested[49] == "coin"
}

test "a suggestion replaces a marked word, keeps its capital, and is one step to undo" {
  var screen = Screen.new(draft_of("Ship, sat", 2))
  expect marked(screen.press("{tab}{enter}")).is_empty() and screen.story() == "Hip, sat"
  _ = screen.press(ctrl_z)
  expect screen.story() == "Ship, sat"
}

test "a suggestion isn't joined to another word by an apostrophe" {
  var screen = Screen.new(draft_of("", 4))
  _ = screen.press("cats'{tab}{enter}")
  expect screen.story() == "cats' ship"
  screen = Screen.new(draft_of("'tis", 4))
  _ = screen.press("{tab}{enter}")
  expect screen.story() == "ship 'tis"
}

test "a stray accent or joiner doesn't move what a suggestion replaces" {
  var screen = Screen.new(draft_of("", 4))
  _ = screen.press("a \u{301}{tab}{enter}")
  expect screen.story() == "a \u{301}ship"
  screen = Screen.new(draft_of("sh\u{200d}", 4))
  _ = screen.press("{tab}{enter}")
  expect screen.story() == "ship\u{200d}"
}

test "Esc or typing leaves the suggestions" {
  var screen = Screen.new(draft_of("", 4))
  _ = screen.press("{tab}at{tab}{down}{escape}")
  _ = screen.press(enter)
  expect screen.story() == "at\n"
}

test "Ctrl-Z undoes typing while the suggestions have the focus" {
  var screen = Screen.new(draft_of("", 4))
  _ = screen.press("at{tab}{ctrl_z}")
  expect screen.story() == ""
}

test "a key that the suggestions have no use for does the same there as in the story" {
  key = each(ctrl_d, ctrl_n, ctrl_o, ctrl_r, ctrl_t, ctrl_u, ctrl_y, ctrl_z, "s", backspace, left)
  var direct = Screen.new(draft_of("ship", 2)), from_list = Screen.new(draft_of("ship", 2))
  start = "{ctrl_end} at{backspace}{ctrl_z}"
  expect from_list.press("{start}{tab}{key}").text() == direct.press("{start}{key}").text()
  expect from_list.press("{enter}a").text() == direct.press("{enter}a").text()
}

test "the Word panel shows a base, its suffix and any pair, above their lessons" {
  var screen = Screen.new(draft_of("hopping", 13, sample_text()), columns: 120)
  expect shows_all(screen.press(""), [
    "│ hop +ing pp ",
    "│ 5   13   15 ",
    "Needs pp from lesson 15.",
  ])
}

test "the line of keys shows Ctrl-O, and fits 80 columns" {
  var screen = Screen.new(draft_of("", 2))
  expect shows_all(screen.press(""), ["^O allow", story_keys])
}

const any_keys: List<Text> = [
  "s",
  "h",
  "a",
  "ke",
  " ",
  "'",
  "\u{301}",
  "日",
  enter,
  tab,
  backspace,
  delete,
  right,
  left,
  page_up,
  page_down,
  "½",
  "{paste_start}Ship\t\x01\u{2028}s\u{ad}hip\r{paste_end}",
  up,
  down,
  escape,
  ctrl_end,
  ctrl_d,
  ctrl_n,
  ctrl_o,
  ctrl_r,
  ctrl_t,
  ctrl_u,
  ctrl_y,
  ctrl_z,
]

test "whatever is pressed on a screen of any size, the story can be saved and reopened" (
  choices: List<u8>,
  columns: u8,
  rows: u8,
) {
  var screen = Screen.new(draft_of("The ship was a mishap.", 2), Int(columns), Int(rows % 40))
  for choice in choices.first_items(40) { _ = screen.press(any_keys[choice % any_keys.size]) }

  draft = screen.app.draft
  reopened = Draft.of(draft.course.value, story.parse(draft.story.contents()))
  expect reopened?.story == draft.story
  expect reopened?.survey.level == draft.survey.level
  expect screen.app.cursor() <= draft.story.text.size
}

test "any suggestion, once it's written, isn't marked" (typed: List<u8>, choice: u8, lesson: u8) {
  var screen = Screen.new(draft_of("", lesson % 5 + 1))
  for key in typed.first_items(6) { _ = screen.press(any_keys[key % 14]) }
  if screen.session.focused_name() != "suggestions" { _ = screen.press(tab) }
  replaced = screen.app.word_at_cursor()
  kept = screen.app.draft.survey.uses.filter(use => use.span != replaced?.span)
  _ = screen.press("{down.repeat(choice % 8)}{enter}")

  // There's one word besides those that were kept, and no new mark.
  (survey, taught) = (screen.app.draft.survey, screen.app.draft.story.lesson)
  expect survey.uses.size == kept.size + 1
  expect survey.marked_count(taught) == kept.count(use => use.is_marked(taught))
}

test "moving about and looking never changes the story" (choices: List<u8>, more: Text) {
  text = "The\tship \x0c\x01\x1b[A 日 s\u{ad}he\u{301}\u{2028}\n\n{more.replace("\r", "\n")}"
  keys: List<Text> = [
    up,
    down,
    right,
    left,
    page_up,
    page_down,
    ctrl_home,
    ctrl_end,
    ctrl_n,
    ctrl_z,
    ctrl_y,
    "{ctrl_r}{down}{enter}",
    "{ctrl_t}{down}{escape}",
    ctrl_d,
    "{tab}{down}{escape}",
  ]

  var screen = Screen.new(draft_of(text, 2))
  for choice in choices.first_items(20) {
    _ = screen.press(keys[choice % keys.size])
    if screen.app.dialog is some(:division(..)) { _ = screen.press("{ctrl_u}at{escape}") }
  }

  expect screen.app.draft.story == Story { text, lesson: 2 }
}

test "the Word panel keeps its height, unless a reason needs more" {
  (text, last_row) = each(("", 7), ("sat", 7), ("singing", 7), ("{"cake".repeat(99)}s", 10))
  var screen = Screen.new(draft_of(text, 1, sample_text()))
  expect screen.press("").text().lines().find_where(line => line.contains("╰")) == last_row
}

// Returns the sight words that the lesson list shows for each lesson that has any.
fn listed_sight_words(edit screen: Screen) -> List<Text> {
  screen.press(ctrl_t).text().lines().filter_map(line => {
    listed = try line.cut_text("by sight: ").1
    copy listed.cut_text("  ").0
  })
}

test "the lesson list shows a sight word as it's written" {
  var screen = Screen.new(
    draft_of("MR", 1, sample_text().replace("sight: to", "sight: to\nsight: Mr")),
    columns: 120,
  )
  expect listed_sight_words(edit screen)[..2] == ["a the I", "to Mr"]
  expect screen.needs() == [:lesson(2)]
}

// Each row has the ways to write one word.
const ways_to_write: List<List<Text>> = [
  ["I", "i"],
  ["Mr", "mr", "MR"],
  ["o’clock", "O'Clock"],
  ["ﬁne", "fine"],
  ["Élan", "élan"],
  ["½"],
]

test "each lesson shows its sight words as it first writes them, whatever other lines do" (
  lessons: List<List<(u8, u8)>>,
) {
  var lesson_file = "words: {ways_to_write.map(ways => ways[0]).join(" ")}\nlesson:\n"
  var expected = List<Text>()
  for drawn in lessons.first_items(9) {
    lesson_file.add("lesson:\n")
    var first_ways = Map<Int, Text>()
    for (word, way) in drawn {
      ways = ways_to_write[word % ways_to_write.size]
      lesson_file.add("sight: {ways[way % ways.size]}\n")
      _ = first_ways.get_or_insert(word % ways_to_write.size, ways[way % ways.size])
    }

    if not drawn.is_empty() { expected.push(first_ways.values().join(" ")) }
  }

  var screen = Screen.new(draft_of("", 1, lesson_file), columns: 120)
  expect listed_sight_words(edit screen) == expected
}
