// Dividing a word by hand, with Ctrl-D or a `divide:` line.
import server/scenarios { read_file, run_command, write_file }
import ./fake_screen { Screen, marked }
import ./fixtures { draft_of, sample_text, sample_without_suffixes }
import ./keys { ctrl_d, ctrl_end, ctrl_home, ctrl_u, enter, escape }
import ./machine { on_machine, open, press, quit, refusal, saved }

test "the author's division changes every use of the word, until it's cleared" {
  var screen = Screen.new(draft_of("Ship ship", 2))
  expect screen.press(ctrl_d).text().contains(`Divide "ship"`)
  expect screen.app.dialog is some(:division(_, "sh i p"))
  expect screen.press("{ctrl_u}s h i p")
    .text()
    .contains("Needs h from lesson 2. Your own division.")
  frame = screen.press(enter)
  expect marked(frame).is_empty() and frame.text().contains("Story level 2")
  expect marked(screen.press("{ctrl_d}{ctrl_u}{enter}")) == ["Ship", "ship"]
  expect screen.story() == "Ship ship"
}

test "a division that doesn't spell the word isn't kept" {
  var screen = Screen.new(draft_of("ship", 2))
  expect screen.press("{ctrl_d}{ctrl_u}s h i{enter}").text().contains(`the "p" is left out`)
  expect marked(screen.press(escape)) == ["ship"]
    and screen.app.draft.story.own.divisions.is_empty()
}

test "there's nothing to divide away from a word" {
  var screen = Screen.new(draft_of("  ship", 2))
  expect not screen.press(ctrl_d).text().contains("Divide") and screen.story() == "  ship"
}

test "Ctrl-D starts from the base and the suffix" {
  var screen = Screen.new(draft_of("Buses", 1, sample_text()), columns: 120)
  _ = screen.press(ctrl_d)
  expect screen.app.dialog is some(:division(_, "buse +s"))
}

test "the author's division of a base carries over to its words, until it's cleared" {
  var screen = Screen.new(draft_of("pull pulls pulling baking", 13, sample_text()), columns: 120)
  _ = screen.press("{ctrl_d}{ctrl_u}p u ll{enter}")
  expect screen.needs() == [:lesson(6), :lesson(6), :lesson(13), :lesson(16)]
  expect screen.press("{ctrl_end}{ctrl_d}{ctrl_u}b a k i ng{enter}")
    .text()
    .contains("Story level 13")
  _ = screen.press("{ctrl_home}{ctrl_d}{ctrl_u}{enter}")
  expect screen.needs() == [:untaught, :untaught, :untaught, :lesson(13)]
}

test "the author's division of a base counts in the preview of its word's division" {
  var screen = Screen.new(draft_of("pulls", 13, sample_text()), columns: 120)
  screen.app.divide("pull".char_list(), "p u ll")
  screen.app.divide("pulls".char_list(), "pulls")
  frame = screen.press("{ctrl_d}{ctrl_u}{each("", "pull +s")}")
  expect frame.text().contains(`Needs ll from lesson 6, for "pull".`)
}

test "a division that shares a letter can be kept, reopened and changed" with scenarios {
  on_machine(sample_text(), () => {
    first = open("lessons story --lesson 17")
    press(first, "face{ctrl_d}", `Divide "face"`)
    press(first, enter, "Your own division.")
    press(first, "", "Story level 32  1 word marked")
    quit(first)
    expect read_file("story") == "face\n--- soundout ---\nlesson: 17\ndivide: face = f a-e ce\n"

    second = open("lessons story")
    press(second, "", "Story level 32  1 word marked")
    press(second, "{ctrl_d} e{enter}", `"e" doesn't come next in "face"`)
    press(second, "{ctrl_u}f a-e c{enter}", "Story level 16  0 words marked")
    quit(second)
  })
}

test "a base can be corrected, and stays so when the story is reopened" with scenarios {
  on_machine(sample_text(), () => {
    first = open("lessons story")
    press(first, "Buses", "Story level 19")
    press(first, ctrl_d, `Divide "buses"`)
    press(first, "{ctrl_u}bus +ing{enter}", `"bus +ing" doesn't spell "buses"`)
    press(first, "{ctrl_u}bu +ses{enter}", `"+ses" isn't one of`)
    press(first, "{ctrl_u}box +es{enter}", `"box +es" doesn't spell "buses"`)
    press(first, "{ctrl_u}b u s +es{enter}", "expected one base word and one suffix")
    press(first, "{ctrl_u}bus +es{enter}", "Story level 11")
    quit(first)
    expect read_file("story") == saved("Buses") + "divide: buses = bus +es\n"

    second = open("lessons story")
    press(second, "", "Story level 11")
    quit(second)
  })
}

test "the lesson file can correct a base, if that spells the word" with scenarios {
  on_machine(sample_text(), () => {
    write_file("lessons", sample_text() + "divide: buses = box +es\n")
    next_line = sample_text().lines().size + 1
    expect run_command("lessons story")
      == refusal("lessons, line {next_line}: \"box +es\" doesn't spell \"buses\"")

    write_file("lessons", sample_text() + "divide: buses = bus +es\n")
    editor = open("lessons story")
    press(editor, "Buses", "Story level 11")
    quit(editor)
  })
}

test "a lesson file's division has to be for one word, though a story's needn't" with scenarios {
  on_machine(sample_text(), () => {
    write_file("lessons", sample_text() + "divide: 'tis = ' t i s\n")
    next_line = sample_text().lines().size + 1
    expect run_command("lessons story")
      == refusal("lessons, line {next_line}: \"'tis\" isn't one word")

    write_file("lessons", sample_text() + "divide: it's = i t ' s\n")
    write_file("story", saved("'Tis") + "divide: 'tis = ' t i s\n")
    quit(open("lessons story"))
  })
}

test "a story opens with a course that lacks a suffix of its divisions, and the word is marked"
    with scenarios {
  on_machine(sample_text(), () => {
    write_file("lessons", sample_without_suffixes())
    write_file("story", saved("buses") + "divide: buses = bus +es\n")
    editor = open("lessons story --lesson 32")
    press(editor, "", "Beyond all lessons  1 word marked")
    press(editor, "", "No lesson teaches +es.")
    quit(editor)
  })
}
