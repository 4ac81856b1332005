// Editing and moving about, and what holds whichever keys are pressed.
import ./fake_screen { Screen, shows_all }
import ./fixtures { draft_of }
import ./keys {
  backspace, ctrl_d, ctrl_end, ctrl_home, ctrl_n, ctrl_o, ctrl_r, ctrl_t, ctrl_u, ctrl_y, ctrl_z,
  delete, down, enter, escape, left, page_down, page_up, paste_end, paste_start, right, tab, up,
}
import ./story { Story }

test "the story can be edited, undone and redone" {
  var screen = Screen.new(draft_of("sat", 2))
  _ = screen.press("{ctrl_end}{enter}cat{up}{backspace}{backspace}ip")
  expect screen.story() == "sip\ncat"
  _ = screen.press(ctrl_z.repeat(9))
  expect screen.story() == "sat"
  _ = screen.press(ctrl_y.repeat(9))
  expect screen.story() == "sip\ncat"
}

test "a paste is text, whatever keys it looks like" {
  var screen = Screen.new(draft_of("", 2))
  expect screen.press("{paste_start}a\tship\r\ncat{paste_end}").text().contains("a ship")
  expect screen.story() == "a\tship\ncat"
}

test "Ctrl-N goes to each marked word in turn" {
  var screen = Screen.new(draft_of("a ship\n" + "sat\n".repeat(50) + "a cake", 2))
  expect screen.press(ctrl_n).cursor == (4, 2)
  expect screen.press(ctrl_n).text().contains("a cake")
  expect screen.press(ctrl_n).cursor == (4, 2)
}

test "the line of keys shows Ctrl-O, and fits 80 columns" {
  var screen = Screen.new(draft_of("", 2))
  expect shows_all(screen.press(""), ["^O allow", story_keys])
}

const any_keys: List<Text> = [
  "s",
  "h",
  "a",
  "ke",
  " ",
  "'",
  "\u{301}",
  "日",
  enter,
  tab,
  backspace,
  delete,
  right,
  left,
  page_up,
  page_down,
  "½",
  "{paste_start}Ship\t\x01\u{2028}s\u{ad}hip\r{paste_end}",
  up,
  down,
  escape,
  ctrl_end,
  ctrl_d,
  ctrl_n,
  ctrl_o,
  ctrl_r,
  ctrl_t,
  ctrl_u,
  ctrl_y,
  ctrl_z,
]

test "whatever is pressed on a screen of any size, the story can be saved and reopened" (
  choices: List<u8>,
  columns: u8,
  rows: u8,
) {
  var screen = Screen.new(draft_of("The ship was a mishap.", 2), Int(columns), Int(rows % 40))
  for choice in choices.first_items(40) { _ = screen.press(any_keys[choice % any_keys.size]) }

  draft = screen.app.draft
  reopened = Draft.of(draft.course.value, story.parse(draft.story.contents()))
  expect reopened?.story == draft.story
  expect reopened?.survey.level == draft.survey.level
  expect screen.app.cursor() <= draft.story.text.size
}

test "any suggestion, once it's written, isn't marked" (typed: List<u8>, choice: u8, lesson: u8) {
  var screen = Screen.new(draft_of("", lesson % 5 + 1))
  for key in typed.first_items(6) { _ = screen.press(any_keys[key % 14]) }
  if screen.session.focused_name() != "suggestions" { _ = screen.press(tab) }
  replaced = screen.app.word_at_cursor()
  kept = screen.app.draft.survey.uses.filter(use => use.span != replaced?.span)
  _ = screen.press("{down.repeat(choice % 8)}{enter}")

  // There's one word besides those that were kept, and no new mark.
  (survey, taught) = (screen.app.draft.survey, screen.app.draft.story.lesson)
  expect survey.uses.size == kept.size + 1
  expect survey.marked_count(taught) == kept.count(use => use.is_marked(taught))
}

test "moving about and looking never changes the story" (choices: List<u8>, more: Text) {
  text = "The\tship \x0c\x01\x1b[A 日 s\u{ad}he\u{301}\u{2028}\n\n{more.replace("\r", "\n")}"
  keys: List<Text> = [
    up,
    down,
    right,
    left,
    page_up,
    page_down,
    ctrl_home,
    ctrl_end,
    ctrl_n,
    ctrl_z,
    ctrl_y,
    "{ctrl_r}{down}{enter}",
    "{ctrl_t}{down}{escape}",
    ctrl_d,
    "{tab}{down}{escape}",
  ]

  var screen = Screen.new(draft_of(text, 2))
  for choice in choices.first_items(20) {
    _ = screen.press(keys[choice % keys.size])
    if screen.app.dialog is some(:division(..)) { _ = screen.press("{ctrl_u}at{escape}") }
  }

  expect screen.app.draft.story == Story { text, lesson: 2 }
}
