// Choosing one of the usable words on the screen. suggest.tests covers which ones are offered.
import extra/term_ui as ui
import server/scenarios { read_file, write_file }
import ./fake_screen { Screen, marked }
import ./fixtures { draft_of, sample_text }
import ./keys {
  backspace, ctrl_d, ctrl_end, ctrl_n, ctrl_o, ctrl_r, ctrl_t, ctrl_u, ctrl_y, ctrl_z, down, enter,
  escape, left, tab,
}
import ./machine { on_machine, open, press, quit, screen_of }

test "an empty story at the last lesson has 50 usable words" {
  suggested = Screen.new(draft_of("", 32, sample_text()), columns: 120).app
    .suggestions()
    .map(usable => usable.written)
  expect suggested.size == 50 and suggested[0] == "dance" and suggested[49] == "coin"
}

test "Tab and Enter finish the word that's being typed" {
  var screen = Screen.new(draft_of("", 4))
  expect screen.press("a sh").text().contains("ship       sh i p")
  expect ui.highlighted_text(screen.press("{tab}{down}")).contains("shin")
  _ = screen.press("{enter} sat")
  expect screen.story() == "a shin sat"
}

test "a suggestion replaces a marked word, keeps its capital, and is one step to undo" {
  var screen = Screen.new(draft_of("Ship, sat", 2))
  expect marked(screen.press("{tab}{enter}")).is_empty() and screen.story() == "Hip, sat"
  _ = screen.press(ctrl_z)
  expect screen.story() == "Ship, sat"
}

test "a suggestion isn't joined to another word by an apostrophe" {
  var screen = Screen.new(draft_of("", 4))
  _ = screen.press("cats'{tab}{enter}")
  expect screen.story() == "cats' ship"
  screen = Screen.new(draft_of("'tis", 4))
  _ = screen.press("{tab}{enter}")
  expect screen.story() == "ship 'tis"
}

test "a stray accent or joiner doesn't move what a suggestion replaces" {
  var screen = Screen.new(draft_of("", 4))
  _ = screen.press("a \u{301}{tab}{enter}")
  expect screen.story() == "a \u{301}ship"
  screen = Screen.new(draft_of("sh\u{200d}", 4))
  _ = screen.press("{tab}{enter}")
  expect screen.story() == "ship\u{200d}"
}

test "Esc or typing leaves the suggestions" {
  var screen = Screen.new(draft_of("", 4))
  _ = screen.press("{tab}at{tab}{down}{escape}")
  _ = screen.press(enter)
  expect screen.story() == "at\n"
}

test "Ctrl-Z undoes typing while the suggestions have the focus" {
  var screen = Screen.new(draft_of("", 4))
  _ = screen.press("at{tab}{ctrl_z}")
  expect screen.story() == ""
}

test "a key that the suggestions have no use for does the same there as in the story" {
  key = each(ctrl_d, ctrl_n, ctrl_o, ctrl_r, ctrl_t, ctrl_u, ctrl_y, ctrl_z, "s", backspace, left)
  var direct = Screen.new(draft_of("ship", 2)), from_list = Screen.new(draft_of("ship", 2))
  start = "{ctrl_end} at{backspace}{ctrl_z}"
  expect from_list.press("{start}{tab}{key}").text() == direct.press("{start}{key}").text()
  expect from_list.press("{enter}a").text() == direct.press("{enter}a").text()
}

test "a word like mice is suggested only once its group is taught" with scenarios {
  on_machine(sample_text(), () => {
    write_file("words", "mice mile")
    lesson = each(17, 32)
    editor = open("lessons story --words words --lesson {lesson}")
    press(editor, "mi", "mile       m i-e l")
    expect screen_of(editor).contains("mice") == (lesson == 32)
    quit(editor)
  })
}

test "a word that also began a sentence of --words is suggested without its capital"
    with scenarios {
  on_machine(sample_text(), () => {
    write_file("words", "Fog! The fog is bad.")
    (typed, written) = each(("Sam is in the fo", "Sam is in the fog"), ("Fo", "Fog"))
    editor = open("lessons story --words words --lesson 5")
    editor.type_text("{typed}{tab}{enter}")
    quit(editor)
    expect read_file("story") == "{written}\n--- soundout ---\nlesson: 5\n"
  })
}
