// These tests run the real main on a simulated machine.
import server/scenarios {
  HostProcess, becomes_true, main_host, read_file, read_file_bytes, run_command, start_command,
  wait, write_file,
}
import ./fixtures { lesson_text, sample_text, sample_without_suffixes }
import ./keys {
  backspace, ctrl_c, ctrl_d, ctrl_l, ctrl_n, ctrl_o, ctrl_q, ctrl_r, ctrl_s, ctrl_t, ctrl_u, ctrl_z,
  down, end, enter, escape, left, paste_end, paste_start, right, tab,
}
import ./machine {
  Leaving, copies, home, leave, leaves_full_screen, on_machine, open, output_of, press, quit,
  refusal, remove_story, rescue_folder, saved, screen_of,
}

test "a story opens at its own lesson, unless another is given" with scenarios {
  on_machine(lesson_text, "A ship\n--- soundout ---\nlesson: 4\n", () => {
    first = open("lessons story")
    press(first, "", "Story level 4  0 words marked")
    quit(first)
    second = open("lessons story --lesson 2")
    press(second, "", "Story level 4  1 word marked")
    second.type_text(ctrl_c)
    expect second.wait_for_exit(5s) == 130
  })
}

test "a lesson that was given with --lesson is saved with the next change" with scenarios {
  on_machine(sample_text(), () => {
    write_file("story", "Sam\n--- soundout ---\nlesson: 10\n")
    editor = open("lessons story --lesson 3")
    editor.type_text("a")
    quit(editor)
    expect read_file("story") == "aSam\n--- soundout ---\nlesson: 3\n"
  })
}

test "settings below a line that isn't exact are part of the story's text" with scenarios {
  on_machine(sample_text(), () => {
    contents = "Sam\n--- soundout --- \nlesson: 10\n"
    write_file("story", contents)
    editor = open("lessons story")
    expect screen_of(editor).contains("Lesson 1 of 32") and screen_of(editor).contains("lesson: 10")
    editor.type_text(ctrl_s)
    quit(editor)
    expect read_file("story") == saved(contents)
  })
}

test "the editor says why it can't start" with scenarios {
  on_machine(lesson_text, "A ship\n--- soundout ---\nlesson: 9\n", () => {
    expect run_command("nothing story") == refusal(`"nothing": no such file or folder`)
    expect run_command("story lessons")
      == refusal(`story, line 1: expected a name and a colon, as in "lesson:"`)
    expect run_command("lessons story")
      == refusal("there's no lesson 9, so choose one from 1 to 5 with --lesson")
    expect run_command("lessons lessons")
      == refusal("the lessons and the story have to be different files")
    main_host().edit_disk(disk => disk.files["latin1"] = [0xe9])
    expect run_command("lessons latin1") == refusal("latin1 isn't UTF-8 text")
    expect run_command("lessons story -l 0").exit_code == 2
    expect run_command("lessons story -l 1").stderr.contains("can't use the terminal")
  })
}

test "a new story is saved as it's written" with scenarios {
  on_machine(lesson_text, "", () => {
    editor = open("lessons ./new")
    press(editor, "Pat sat", " new (saving)")
    press(editor, "", "new (saved)")
    editor.signal(:kill)
    expect read_file("new") == saved("Pat sat")
  })
}

test "a story that's only looked at is left as it was" with scenarios {
  on_machine(lesson_text, "Pat\r\n", () => {
    editor = open("lessons story --lesson 3")
    wait(5s)
    quit(editor)
    expect read_file("story") == "Pat\r\n"
  })
}

test "the last keys are saved, however the program is stopped" with scenarios {
  on_machine(lesson_text, "", () => {
    editor = open("lessons story")
    press(editor, "Pat", "Pat")
    (way, exit_code) = each((0, 0), (1, 130), (2, 143), (3, 129), (4, 130))
    match way {
      0 => editor.type_text(ctrl_q)
      1 => editor.type_text(ctrl_c)
      2 => editor.signal(:term)
      3 => editor.signal(:hup)
      else => editor.close_input()
    }

    expect editor.wait_for_exit(10s) == exit_code
    expect read_file("story") == saved("Pat")
    expect editor.terminal_output().contains(leaves_full_screen)
  })
}

test "SIGQUIT saves the story and ends the editor, or else leaves a rescue copy" with scenarios {
  on_machine(lesson_text, "Sam sat.", () => {
    editor = open("lessons story")
    is_theirs = each(false, true)
    if is_theirs { write_file("story", "Tim sat.") }
    press(editor, "a ", "a Sam sat.")
    editor.signal(:quit)
    expect editor.wait_for_exit(10s) == if is_theirs { 1 } else { 131 }
    expect read_file("story") == if is_theirs { "Tim sat." } else { saved("a Sam sat.") }
    expect copies() == if is_theirs { [saved("a Sam sat.")] } else { [] }
  })
}

test "Ctrl-Q quits while the report is open, as the last row says" with scenarios {
  on_machine(lesson_text, "", () => {
    editor = open("lessons story")
    press(editor, "Pat{ctrl_r}", "Practice at lesson")
    expect screen_of(editor).contains("^Q quit")
    quit(editor)
  })
}

test "wherever the focus is, Ctrl-S saves, Ctrl-Q quits and Ctrl-Z doesn't suspend" with scenarios {
  on_machine(lesson_text, "Pat", () => {
    editor = open("lessons story")
    write_file("story", "theirs")
    (keys, shown) = each(
      ("", "^Q quit"),
      (tab, "Enter use the word"),
      (ctrl_t, "Taught up to"),
      (ctrl_d, "Divide"),
      (ctrl_r, "Practice at lesson"),
      (ctrl_s, "Keep writing"),
    )
    press(editor, keys, shown)
    write_file("story", "Pat")
    editor.type_text("{ctrl_z}{ctrl_s}")
    wait(500ms)
    expect not editor.terminal_output().contains(leaves_full_screen)
    expect read_file("story") == saved("Pat")
    quit(editor)
  })
}

test "of two editors on one story, the second has to choose to replace the file" with scenarios {
  on_machine(lesson_text, "", () => {
    (first, second) = (open("lessons story"), open("lessons story"))
    first.type_text("Pat{ctrl_s}")
    second.type_text("Sam{ctrl_s}")
    wait(3s)
    is_first_saved = read_file("story") == saved("Pat")
    (loser, text) = if is_first_saved { (second, "Sam") } else { (first, "Pat") }
    expect is_first_saved or read_file("story") == saved("Sam")
    press(loser, "", "another program has changed the file")
    press(loser, "{tab}{enter}", "story (saved)")
    expect read_file("story") == saved(text)
  })
}

test "someone else's changes are kept if the author keeps writing" with scenarios {
  on_machine(lesson_text, "", () => {
    editor = open("lessons story")
    write_file("story", "theirs")
    press(editor, "Pat{ctrl_s}", "Keep writing")
    editor.type_text(each(enter, escape))
    wait(3s)
    press(editor, " sat", "Pat sat")
    wait(3s)
    expect screen_of(editor).contains("story (not saved)")
    editor.signal(:term)
    expect editor.wait_for_exit(10s) == 1 and read_file("story") == "theirs"
    expect output_of(editor).contains(saved("Pat sat"))
  })
}

test "a story whose settings have a mistake is left as it was" with scenarios {
  contents = "A ship\n--- soundout ---\ndivide: ship = sh o p\n"
  on_machine(lesson_text, contents, () => {
    expect run_command("lessons story") == refusal(`story, line 3: "o" doesn't come next in "ship"`)
    expect read_file("story") == contents
  })
}

test "a story that allows what isn't one word is refused, and left as it was" with scenarios {
  contents = "A ship\n--- soundout ---\nlesson: 1\nallow: red-hot\n"
  on_machine(lesson_text, contents, () => {
    expect run_command("lessons story") == refusal(`story, line 4: "red-hot" isn't one word`)
    expect read_file("story") == contents
  })
}

test "words that the settings allow stay allowed, though the text has neither" with scenarios {
  on_machine(lesson_text, "sat\n--- soundout ---\nallow: Phoebe Rover\n", () => {
    first = open("lessons story")
    first.type_text(ctrl_s)
    quit(first)
    expect read_file("story") == saved("sat") + "allow: phoebe\nallow: rover\n"
    second = open("lessons story")
    press(second, "Phoebe Rover ", "Phoebe Rover sat")
    press(second, "", "Story level 1  0 words marked")
    quit(second)
  })
}

test "a story that can't be saved is printed on leaving" with scenarios {
  on_machine(lesson_text, "", () => {
    editor = open("lessons story")
    write_file("story", "theirs")
    press(editor, "Pat{ctrl_q}", "Quit, and print my story")
    editor.type_text("{tab}{tab}{enter}")
    expect editor.wait_for_exit(5s) == 1 and read_file("story") == "theirs"
    expect editor.terminal_output().contains("--- soundout ---")
  })
}

test "a printed story doesn't clear itself off the screen" with scenarios {
  on_machine(lesson_text, "sat\n\x1b[2J", () => {
    editor = open("lessons story")
    write_file("story", "theirs")
    editor.type_text("Pat {ctrl_c}")
    expect editor.wait_for_exit(5s) == 1 and screen_of(editor).contains("Pat sat")
  })
}

test "no control character is printed, and all the rest of the story is" with scenarios {
  codes = List.filled_by(0xa0, code => code).filter(code => code is not 9 | 10 | 13 | 32..=126)
  controls = codes.map(code => "{Char(u8(code))}").join("")
  rest = "a\tb\n~\u{a0}é\u{200f}\u{2028}日"
  on_machine(lesson_text, controls + rest, () => {
    editor = open("lessons story")
    write_file("story", "theirs")
    editor.type_text("Pat{ctrl_c}")
    expect editor.wait_for_exit(5s) == 1
    printed = "Pat{"\u{fffd}".repeat(codes.size)}{rest}"
    expect output_of(editor).contains(saved(printed))
  })
}

test "a saved story whose file is then removed is saved again" with scenarios {
  on_machine(lesson_text, "", () => {
    editor = open("lessons story")
    press(editor, "Pat", "story (saving)")
    press(editor, "", "story (saved)")
    remove_story()
    editor.type_text(each(ctrl_s, ctrl_q, ctrl_c))
    wait(3s)
    expect read_file("story") == saved("Pat")
  })
}

test "Ctrl-S saves a lesson that was given with --lesson" with scenarios {
  on_machine(lesson_text, "Pat\n--- soundout ---\nlesson: 9\n", () => {
    editor = open("lessons story --lesson 1")
    editor.type_text(ctrl_s)
    quit(editor)
    expect read_file("story") == saved("Pat")
  })
}

test "a story that's still in its file isn't written again, so a full disk is no problem"
    with scenarios {
  on_machine(lesson_text, "", () => {
    editor = open("lessons story")
    editor.type_text("Pat{ctrl_s}")
    wait(3s)
    main_host().edit_disk(disk => disk.free_bytes = 0)
    quit(editor)
  })
}

test "someone else may change a story that's only being looked at" with scenarios {
  on_machine(lesson_text, "Pat", () => {
    editor = open("lessons story")
    write_file("story", "theirs")
    quit(editor)
    expect read_file("story") == "theirs"
  })
}

type Happening = writes | erases | pauses | file_is_removed | file_is_replaced

test "whatever becomes of the file, a story that was written ends up in it or is rescued" (
  happenings: List<Happening>,
  way: Leaving,
) with scenarios {
  on_machine(lesson_text, "", () => {
    editor = open("lessons story")
    press(editor, "Pat", "Pat")
    var text = "Pat", is_theirs = false
    for happening in happenings.first_items(8) {
      match happening {
        :writes => {
          editor.type_text("s")
          text.add("s")
        }
        :erases => if text != "Pat" {
          editor.type_text(backspace)
          _ = text.pop()
        }
        :pauses => wait(3s)
        :file_is_removed => {
          remove_story()
          is_theirs = false
        }
        :file_is_replaced => {
          write_file("story", "theirs")
          is_theirs = true
        }
      }
    }

    wait(10ms)  // A signal would overtake the last keys.
    leave(editor, way)
    expect editor.wait_for_exit(10s) == if is_theirs { 1 } else { way.exit_code }
    expect copies() == if is_theirs { [saved(text)] } else { [] }
    expect read_file("story") == if is_theirs { "theirs" } else { saved(text) }
    expect output_of(editor).contains(saved(text)) == is_theirs
  })
}

test "saving is tried again after the disk was full" with scenarios {
  on_machine(lesson_text, "", () => {
    editor = open("lessons story")
    main_host().edit_disk(disk => disk.free_bytes = 0)
    press(editor, "Pat", "Not saved")
    main_host().edit_disk(disk => disk.free_bytes = 1000)
    press(editor, "", "story (saved)")
    expect read_file("story") == saved("Pat")
  })
}

test "whatever fails, the file has the old story or the new one" with scenarios {
  on_machine(lesson_text, saved("sat"), () => {
    code = simulate(() => {
      editor = start_command("lessons story", has_terminal: true)
      editor.type_text("Pat {ctrl_q}")
      editor.wait_for_exit(1m)
    })

    file = read_file("story") else panic("the story is gone")
    expect ["", "P", "Pa", "Pat", "Pat "].any(typed => file == saved("{typed}sat"))
    if code == 0 { expect file == saved("Pat sat") }
  })
}

test "the lesson and the author's divisions are there the next time" with scenarios {
  on_machine(lesson_text, "ship", () => {
    first = open("lessons story")
    press(first, "{ctrl_t}{down}{enter}{ctrl_d}{ctrl_u}s h i p{enter}", "Story level 2")
    quit(first)
    second = open("lessons story")
    press(second, "", "Lesson 2 of 5")
    press(second, "", "Story level 2  0 words marked")
    quit(second)
  })
}

test "a division that shares a letter can be kept, reopened and changed" with scenarios {
  on_machine(sample_text(), () => {
    first = open("lessons story --lesson 17")
    press(first, "face{ctrl_d}", `Divide "face"`)
    press(first, enter, "Your own division.")
    press(first, "", "Story level 32  1 word marked")
    quit(first)
    expect read_file("story") == "face\n--- soundout ---\nlesson: 17\ndivide: face = f a-e ce\n"

    second = open("lessons story")
    press(second, "", "Story level 32  1 word marked")
    press(second, "{ctrl_d} e{enter}", `"e" doesn't come next in "face"`)
    press(second, "{ctrl_u}f a-e c{enter}", "Story level 16  0 words marked")
    quit(second)
  })
}

test "a word like mice is suggested only once its group is taught" with scenarios {
  on_machine(sample_text(), () => {
    write_file("words", "mice mile")
    lesson = each(17, 32)
    editor = open("lessons story --words words --lesson {lesson}")
    press(editor, "mi", "mile       m i-e l")
    expect screen_of(editor).contains("mice") == (lesson == 32)
    quit(editor)
  })
}

test "a word that also began a sentence of --words is suggested without its capital"
    with scenarios {
  on_machine(sample_text(), () => {
    write_file("words", "Fog! The fog is bad.")
    (typed, written) = each(("Sam is in the fo", "Sam is in the fog"), ("Fo", "Fog"))
    editor = open("lessons story --words words --lesson 5")
    editor.type_text("{typed}{tab}{enter}")
    quit(editor)
    expect read_file("story") == "{written}\n--- soundout ---\nlesson: 5\n"
  })
}

test "a lesson file's division has to be for one word, though a story's needn't" with scenarios {
  on_machine(sample_text(), () => {
    write_file("lessons", sample_text() + "divide: 'tis = ' t i s\n")
    next_line = sample_text().lines().size + 1
    expect run_command("lessons story")
      == refusal("lessons, line {next_line}: \"'tis\" isn't one word")

    write_file("lessons", sample_text() + "divide: it's = i t ' s\n")
    write_file("story", saved("'Tis") + "divide: 'tis = ' t i s\n")
    quit(open("lessons story"))
  })
}

test "a base can be corrected, and stays so when the story is reopened" with scenarios {
  on_machine(sample_text(), () => {
    first = open("lessons story")
    press(first, "Buses", "Story level 19")
    press(first, ctrl_d, `Divide "buses"`)
    press(first, "{ctrl_u}bus +ing{enter}", `"bus +ing" doesn't spell "buses"`)
    press(first, "{ctrl_u}bu +ses{enter}", `"+ses" isn't one of`)
    press(first, "{ctrl_u}box +es{enter}", `"box +es" doesn't spell "buses"`)
    press(first, "{ctrl_u}b u s +es{enter}", "expected one base word and one suffix")
    press(first, "{ctrl_u}bus +es{enter}", "Story level 11")
    quit(first)
    expect read_file("story") == saved("Buses") + "divide: buses = bus +es\n"

    second = open("lessons story")
    press(second, "", "Story level 11")
    quit(second)
  })
}

test "the lesson file can correct a base, if that spells the word" with scenarios {
  on_machine(sample_text(), () => {
    write_file("lessons", sample_text() + "divide: buses = box +es\n")
    next_line = sample_text().lines().size + 1
    expect run_command("lessons story")
      == refusal("lessons, line {next_line}: \"box +es\" doesn't spell \"buses\"")

    write_file("lessons", sample_text() + "divide: buses = bus +es\n")
    editor = open("lessons story")
    press(editor, "Buses", "Story level 11")
    quit(editor)
  })
}

test "a story opens with a course that lacks a suffix of its divisions, and the word is marked"
    with scenarios {
  on_machine(sample_text(), () => {
    write_file("lessons", sample_without_suffixes())
    write_file("story", saved("buses") + "divide: buses = bus +es\n")
    editor = open("lessons story --lesson 32")
    press(editor, "", "Beyond all lessons  1 word marked")
    press(editor, "", "No lesson teaches +es.")
    quit(editor)
  })
}

// Adds to a story that another program has changed, and then closes the terminal.
fn lose_the_terminal() {
  write_file("s.txt", "Sam sat.")
  editor = open("lessons s.txt")
  write_file("s.txt", "Pat sat.")
  press(editor, "{end} Tim naps.", "Sam sat. Tim naps.")
  editor.signal(:hup)
  editor.close_input()
  expect editor.wait_for_exit(10s) == 1 and read_file("s.txt") == "Pat sat."
}

test "closing the terminal on a story that can't be saved leaves a rescue copy" with scenarios {
  on_machine(sample_text(), () => {
    lose_the_terminal()
    expect copies() == ["Sam sat. Tim naps.\n--- soundout ---\nlesson: 1\n"]
  })
}

test "a second story with the same name gets its own rescue copy, with its settings"
    with scenarios {
  on_machine(sample_text(), () => {
    lose_the_terminal()
    write_file("other/s.txt", "Sam sat.")
    editor = open("lessons other/s.txt")
    write_file("other/s.txt", "Pat sat.")
    press(editor, "{ctrl_t}{down.repeat(4)}{enter}{end} Tim naps.{left}{ctrl_d}", `Divide "naps"`)
    press(editor, "{ctrl_u}n a p s{enter}{ctrl_q}", "Quit, and print my story")
    editor.type_text("{tab}{tab}{enter}")
    expect editor.wait_for_exit(5s) == 1 and read_file("other/s.txt") == "Pat sat."

    second = "Sam sat. Tim naps.\n--- soundout ---\nlesson: 5\ndivide: naps = n a p s\n"
    expect copies() == [saved("Sam sat. Tim naps."), second]
    output = output_of(editor)
    expect output.contains(second)
    expect output.ends_with("There's a rescue copy in {rescue_folder}/2-s.txt\n")
  })
}

// Returns the output of an editor that's stopped after its story's folder has been removed.
fn lose_the_folder() -> Text {
  write_file("stories/s.txt", "")
  editor = open("lessons stories/s.txt")
  press(editor, "Sam", "s.txt (saving)")
  press(editor, "", "s.txt (saved)")
  main_host().run_function(() => io.remove_tree("stories") catch e { panic("{e}") })
  press(editor, " sat", "Sam sat")
  editor.signal(:term)
  expect editor.wait_for_exit(10s) == 1
  output_of(editor)
}

test "a story whose folder is removed is rescued, under XDG_STATE_HOME if it's set" with scenarios {
  (setting, folder) =
    each(("XDG_STATE_HOME=/state", "/state/soundout"), ("XDG_STATE_HOME=", rescue_folder))
  on_machine(sample_text(), env: [home, setting], () => {
    expect lose_the_folder().contains(saved("Sam sat"))
    expect copies(folder) == [saved("Sam sat")] and copies("/state").size + copies().size == 1
  })
}

test "if no rescue copy can be made, the story is printed and the message says why" with scenarios {
  on_machine(sample_text(), env: [home, "XDG_STATE_HOME=/state"], () => {
    write_file("/state", "a plain file")
    output = lose_the_folder()
    expect output.contains(saved("Sam sat")) and copies().is_empty()
    expect output.ends_with(
      "No rescue copy could be made: \"/state/soundout\": it isn't a folder\n"
    )
  })
}

// Returns the output of an editor that gets Ctrl-C after another program has changed its file.
fn interrupt_unsaved() -> Text {
  editor = open("lessons s.txt")
  write_file("s.txt", "Tim sat.")
  editor.type_text("a {ctrl_c}")
  expect editor.wait_for_exit(5s) == 1
  output_of(editor)
}

test "with neither HOME nor XDG_STATE_HOME, the story is only printed" with scenarios {
  on_machine(sample_text(), env: [], () => {
    output = interrupt_unsaved()
    expect output.contains(saved("a "))
    expect output.ends_with("No rescue copy could be made: HOME: it isn't set\n")
  })
}

test "a relative XDG_STATE_HOME starts at the working folder" with scenarios {
  on_machine(sample_text(), env: [home, "XDG_STATE_HOME=rel"], () => {
    _ = interrupt_unsaved()
    expect read_file("rel/soundout/1-s.txt") == saved("a ")
  })
}

test "no rescue folder is made for a story that's saved, or only looked at" with scenarios {
  on_machine(lesson_text, "", () => {
    editor = open("lessons story")
    if each(true, false) { editor.type_text("Pat") } else { write_file("story", "theirs") }
    quit(editor)
    expect not main_host().edit_disk(disk => disk.is_folder("/home/jo/.local"))
  })
}

test "editors that end together each leave their own copy" with scenarios {
  on_machine(lesson_text, "", () => {
    texts = ["Pat", "Sam", "Tim"]
    editors = texts.map(_ => open("lessons story"))
    write_file("story", "theirs")
    for index, editor in editors { press(editor, texts[index], texts[index]) }
    scenarios.set_disk_fault(:slow(10ms))
    for editor in editors { editor.signal(:hup) }
    for editor in editors { expect editor.wait_for_exit(1m) == 1 }
    expect copies().sorted() == texts.map(text => saved(text))
  })
}

test "a second Ctrl-C doesn't cut the rescue short" with scenarios {
  on_machine(lesson_text, "", () => {
    editor = open("lessons story")
    write_file("story", "theirs")
    press(editor, "Pat", "Pat")
    scenarios.set_disk_fault(:slow(500ms))
    editor.type_text(ctrl_c)
    wait(300ms)
    editor.signal(:int)
    expect editor.wait_for_exit(1m) == 1 and copies() == [saved("Pat")]
  })
}

test "however the editing ends, no later signal loses the story" with scenarios {
  on_machine(lesson_text, "", () => {
    editor = open("lessons story")
    is_theirs = each(true, false)
    if is_theirs { write_file("story", "theirs") }
    press(editor, "Pat", "Pat")
    scenarios.set_disk_fault(:slow(500ms))
    way = each(Leaving.all)
    leave(editor, way)
    wait(300ms)
    editor.signal(each(:int, :term, :hup, :quit))
    expect editor.wait_for_exit(1m) == if is_theirs { 1 } else { way.exit_code }
    expect copies() == if is_theirs { [saved("Pat")] } else { [] }
    expect read_file("story") == if is_theirs { "theirs" } else { saved("Pat") }
  })
}

test "the editor says where the rescue copies are, until they're removed" with scenarios {
  on_machine(sample_text(), () => {
    lose_the_terminal()
    editor = open("lessons s.txt")
    expect screen_of(editor).lines()[..2].map(line => line.trim())
      == ["You have 1 rescue copy of unsaved work, in", rescue_folder]
    wait(1m)
    expect screen_of(editor).contains("rescue copy")
    press(editor, "a", "aPat sat.")
    expect not screen_of(editor).contains("rescue copy")
    quit(editor)

    rescued = open("lessons {rescue_folder}/1-s.txt")
    expect screen_of(rescued).contains("Story level 2  3 words marked")
    quit(rescued)

    scenarios.remove_file("{rescue_folder}/1-s.txt")
    last = open("lessons s.txt")
    expect not screen_of(last).contains("rescue")
    quit(last)
  })
}

test "any first key takes the notice away, and does what it would have done" with scenarios {
  on_machine(lesson_text, "Pat\nship", () => {
    key = each(
      "a",
      tab,
      enter,
      escape,
      down,
      ctrl_l,
      ctrl_s,
      "{ctrl_s}at",
      ctrl_t,
      ctrl_z,
      "{paste_start}at{paste_end}",
    )
    write_file("other/story", "Pat\nship")
    usual = open("lessons other/story")
    write_file("{rescue_folder}/1-story", saved("Sam"))
    noticed = open("lessons story")
    expect screen_of(noticed).contains("1 rescue copy")
    for editor in [usual, noticed] { editor.type_text(key) }
    wait(3s)
    expect screen_of(noticed) == screen_of(usual) and read_file("story") == read_file("other/story")
    for editor in [usual, noticed] { quit(editor) }
  })
}

test "Ctrl-Q and Ctrl-C work while the notice is showing" with scenarios {
  on_machine(lesson_text, "Pat", () => {
    write_file("{rescue_folder}/1-story", saved("Sam"))
    editor = open("lessons story")
    (key, exit_code) = each((ctrl_q, 0), (ctrl_c, 130))
    editor.type_text(key)
    expect editor.wait_for_exit(5s) == exit_code
  })
}

test "the notice shows all of a long folder's name" with scenarios {
  state = "/{"a-long-name/".repeat(20)}state"
  on_machine(sample_text(), env: [home, "XDG_STATE_HOME={state}"], () => {
    for _ in 0..2 { lose_the_terminal() }
    editor = open("lessons s.txt")
    expect screen_of(editor)
      .words()
      .list()
      .join("")
      .contains("2rescuecopiesofunsavedwork,in{state}/soundout")
    quit(editor)
  })
}

test "an allowed word is offered if --words has it" with scenarios {
  on_machine(sample_text(), () => {
    write_file("words", "Phoebe")
    editor = open("lessons story --words words")
    press(editor, "Phoebe{ctrl_o} Pho{tab}{enter}", "Phoebe Phoebe")
    press(editor, "", "Story level 1  0 words marked")
    quit(editor)
  })
}

test "allowed names are saved with their story, and change nothing else" with scenarios {
  on_machine(sample_text(), () => {
    contents = "Phoebe and Rover shop. Phoebe's dog is with Max.\n--- soundout ---\nlesson: 10\n"
    write_file("story", contents)
    write_file("other", "Phoebe")
    first = open("lessons story")
    press(first, "{ctrl_o}{ctrl_n}{ctrl_o}", "Story level 12  1 word marked")
    quit(first)
    expect read_file("story") == contents + "allow: phoebe\nallow: rover\n"

    second = open("lessons story")
    press(second, "", "Story level 12  1 word marked")
    press(second, "", "Allowed in this story.")
    press(second, right.repeat(7), "Needs n, d from lesson 2.")
    press(second, right.repeat(4), "Allowed in this story.")
    press(second, ctrl_r, "Practice at lesson")
    for name in [" phoebe ", " rover "] {
      expect screen_of(second)
        .lines()
        .any(row => row.contains(name) and row.contains("Allowed in this story."))
    }

    press(second, "{enter}{end} PHOEBE", "PHOEBE")
    press(second, "", "Story level 12  1 word marked")

    other = open("lessons other")
    press(other, "", "Story level 29  1 word marked")
    quit(other)
    quit(second)
    expect read_file("other") == "Phoebe" and read_file("lessons") == sample_text()
  })
}

const not_utf8: List<u8> = [0x63, 0x61, 0x66, 0xe9, 0x0d, 0x0a]

// Returns an editor that's asking what to do, about a file that has changed again since it asked.
fn ask_to_replace() -> HostProcess {
  write_file("s.txt", "Sam sat.")
  editor = open("lessons s.txt")
  write_file("s.txt", "Tim sat.")
  press(editor, "a {ctrl_s}", "Replace the file with my story")
  write_file("s.txt", not_utf8)
  editor
}

test "replacing the file first keeps what it holds, and says where" with scenarios {
  on_machine(sample_text(), () => {
    editor = ask_to_replace()
    press(editor, "{tab}{enter}", "s.txt (saved)")
    expect read_file("s.txt") == saved("a Sam sat.")
    expect read_file_bytes("{rescue_folder}/1-s.txt") == not_utf8
    press(editor, "pat ", "a pat Sam sat.")
    expect screen_of(editor).contains("{rescue_folder}/1-s.txt")
    editor.type_text(ctrl_s)
    expect becomes_true(5s, () => not screen_of(editor).contains("rescue copy"))
    quit(editor)

    // An ordinary save makes no copy.
    for _ in 0..2 {
      reopened = open("lessons s.txt")
      expect screen_of(reopened).contains("You have 1 rescue copy")
      reopened.type_text("a {ctrl_s}")
      quit(reopened)
    }
  })
}

test "each replacing makes its own copy, even of an empty file" with scenarios {
  on_machine(sample_text(), () => {
    write_file("s.txt", "Sam sat.")
    editor = open("lessons s.txt")
    for (theirs, typed) in [("", "a "), ("Tim sat.", "pat ")] {
      write_file("s.txt", theirs)
      press(editor, "{typed}{ctrl_s}", "Replace the file with my story")
      press(editor, "{tab}{enter}", "s.txt (saved)")
    }

    expect read_file("s.txt") == saved("a pat Sam sat.")
    expect read_file("{rescue_folder}/1-s.txt") == ""
    expect read_file("{rescue_folder}/2-s.txt") == "Tim sat."
    expect screen_of(editor).contains("{rescue_folder}/2-s.txt")
    quit(editor)

    reopened = open("lessons s.txt")
    expect screen_of(reopened).contains("You have 2 rescue copies")
    quit(reopened)
  })
}

test "if the file's other version can't be copied, nothing is replaced, and the screen says why"
    with scenarios {
  on_machine(sample_text(), env: [home, "XDG_STATE_HOME=/state"], () => {
    write_file("/state", "a plain file")
    editor = ask_to_replace()
    editor.type_text("{tab}{enter}")
    wait(3s)
    expect read_file_bytes("s.txt") == not_utf8
    expect screen_of(editor).contains("s.txt (not saved)")
    expect screen_of(editor).contains(`"/state/soundout": it isn't a folder`)

    editor.type_text(escape)
    wait(1s)
    press(editor, "pat {ctrl_q}", "Quit, and print my story")
    editor.type_text("{tab}{tab}{enter}")
    expect editor.wait_for_exit(5s) == 1 and read_file_bytes("s.txt") == not_utf8
    expect output_of(editor).contains(saved("a pat Sam sat."))
  })
}

test "if the other version is copied and the save then fails, the screen says where the copy is"
    with scenarios {
  on_machine(sample_text(), () => {
    editor = ask_to_replace()
    main_host().edit_disk(disk => disk.free_bytes = 20)
    press(editor, "{tab}{enter}", "{rescue_folder}/1-s.txt")
    expect read_file_bytes("s.txt") == not_utf8 and screen_of(editor).contains("(not saved)")
    main_host().edit_disk(disk => disk.free_bytes = 1000)
    press(editor, "", "s.txt (saved)")
    expect screen_of(editor).contains("{rescue_folder}/1-s.txt")
    quit(editor)
  })
}

type Meddling =
  | writes
  | other_writes(List<u8>)
  | file_is_removed
  | replaces
  | pauses
  | disk_has_room(u8)

test "whatever happens, what another program wrote is in the file or in a rescue copy" (
  steps: List<Meddling>,
) with scenarios {
  on_machine(lesson_text, "", () => {
    editor = open("lessons story")
    var theirs: List<u8>? = copy "theirs".bytes
    write_file("story", "theirs")
    for step in steps.first_items(8) {
      match step {
        :writes => editor.type_text("s")
        :other_writes(bytes) => {
          // The editor's own text never starts with this byte.
          write_file("story", concat([[0xff], bytes]))
          theirs = read_file_bytes("story")
        }
        :file_is_removed => {
          remove_story()
          theirs = none
        }
        :replaces => {
          editor.type_text(ctrl_s)
          wait(100ms)
          if screen_of(editor).contains("Replace the file") { editor.type_text("{tab}{enter}") }
          wait(100ms)
          editor.type_text(escape)
        }
        :pauses => wait(3s)
        :disk_has_room(bytes) => main_host().edit_disk(disk => disk.free_bytes = bytes)
      }

      wait(200ms)
      if theirs is some(bytes) and read_file_bytes("story") != bytes {
        files = main_host().edit_disk(disk => disk.files)
        expect files.any((path, kept) => path.starts_with("{rescue_folder}/") and kept == bytes)
      }
    }

    editor.signal(:kill)
  })
}
