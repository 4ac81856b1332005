// What becomes of the story when the editing ends, and the notice of its rescue copies.
import io
import server/scenarios { HostProcess, main_host, read_file, wait, write_file }
import ./fixtures { lesson_text, sample_text }
import ./keys {
  backspace, ctrl_c, ctrl_d, ctrl_l, ctrl_q, ctrl_s, ctrl_t, ctrl_u, ctrl_z, down, end, enter,
  escape, left, paste_end, paste_start, tab,
}
import ./machine {
  copies, home, leaves_full_screen, on_machine, open, output_of, press, quit, remove_story,
  rescue_folder, saved, screen_of,
}

test "the last keys are saved, however the program is stopped" with scenarios {
  on_machine(lesson_text, "", () => {
    editor = open("lessons story")
    press(editor, "Pat", "Pat")
    (way, exit_code) = each((0, 0), (1, 130), (2, 143), (3, 129), (4, 130))
    match way {
      0 => editor.type_text(ctrl_q)
      1 => editor.type_text(ctrl_c)
      2 => editor.signal(:term)
      3 => editor.signal(:hup)
      else => editor.close_input()
    }

    expect editor.wait_for_exit(10s) == exit_code
    expect read_file("story") == saved("Pat")
    expect editor.terminal_output().contains(leaves_full_screen)
  })
}

test "SIGQUIT saves the story and ends the editor, or else leaves a rescue copy" with scenarios {
  on_machine(lesson_text, "Sam sat.", () => {
    editor = open("lessons story")
    is_theirs = each(false, true)
    if is_theirs { write_file("story", "Tim sat.") }
    press(editor, "a ", "a Sam sat.")
    editor.signal(:quit)
    expect editor.wait_for_exit(10s) == if is_theirs { 1 } else { 131 }
    expect read_file("story") == if is_theirs { "Tim sat." } else { saved("a Sam sat.") }
    expect copies() == if is_theirs { [saved("a Sam sat.")] } else { [] }
  })
}

table Leaving  | exit_code: Int {
  ctrl_c       | 130
  term         | 143
  hangup       | 129
  end_of_input | 130
}

fn leave(editor: HostProcess, way: Leaving) {
  match way {
    :ctrl_c => editor.type_text(ctrl_c)
    :term => editor.signal(:term)
    :hangup => editor.signal(:hup)
    :end_of_input => editor.close_input()
  }
}

type Happening = writes | erases | pauses | file_is_removed | file_is_replaced

test "whatever becomes of the file, a story that was written ends up in it or is rescued" (
  happenings: List<Happening>,
  way: Leaving,
) with scenarios {
  on_machine(lesson_text, "", () => {
    editor = open("lessons story")
    press(editor, "Pat", "Pat")
    var text = "Pat", is_theirs = false
    for happening in happenings.first_items(8) {
      match happening {
        :writes => {
          editor.type_text("s")
          text.add("s")
        }
        :erases => if text != "Pat" {
          editor.type_text(backspace)
          _ = text.pop()
        }
        :pauses => wait(3s)
        :file_is_removed => {
          remove_story()
          is_theirs = false
        }
        :file_is_replaced => {
          write_file("story", "theirs")
          is_theirs = true
        }
      }
    }

    wait(10ms)  // A signal would overtake the last keys.
    leave(editor, way)
    expect editor.wait_for_exit(10s) == if is_theirs { 1 } else { way.exit_code }
    expect copies() == if is_theirs { [saved(text)] } else { [] }
    expect read_file("story") == if is_theirs { "theirs" } else { saved(text) }
    expect output_of(editor).contains(saved(text)) == is_theirs
  })
}

test "however the editing ends, no later signal loses the story" with scenarios {
  on_machine(lesson_text, "", () => {
    editor = open("lessons story")
    is_theirs = each(true, false)
    if is_theirs { write_file("story", "theirs") }
    press(editor, "Pat", "Pat")
    scenarios.set_disk_fault(:slow(500ms))
    way = each(Leaving.all)
    leave(editor, way)
    wait(300ms)
    editor.signal(each(:int, :term, :hup, :quit))
    expect editor.wait_for_exit(1m) == if is_theirs { 1 } else { way.exit_code }
    expect copies() == if is_theirs { [saved("Pat")] } else { [] }
    expect read_file("story") == if is_theirs { "theirs" } else { saved("Pat") }
  })
}

test "a second Ctrl-C doesn't cut the rescue short" with scenarios {
  on_machine(lesson_text, "", () => {
    editor = open("lessons story")
    write_file("story", "theirs")
    press(editor, "Pat", "Pat")
    scenarios.set_disk_fault(:slow(500ms))
    editor.type_text(ctrl_c)
    wait(300ms)
    editor.signal(:int)
    expect editor.wait_for_exit(1m) == 1 and copies() == [saved("Pat")]
  })
}

test "a story that can't be saved is printed on leaving" with scenarios {
  on_machine(lesson_text, "", () => {
    editor = open("lessons story")
    write_file("story", "theirs")
    press(editor, "Pat{ctrl_q}", "Quit, and print my story")
    editor.type_text("{tab}{tab}{enter}")
    expect editor.wait_for_exit(5s) == 1 and read_file("story") == "theirs"
    expect editor.terminal_output().contains("--- soundout ---")
  })
}

test "a printed story doesn't clear itself off the screen" with scenarios {
  on_machine(lesson_text, "sat\n\x1b[2J", () => {
    editor = open("lessons story")
    write_file("story", "theirs")
    editor.type_text("Pat {ctrl_c}")
    expect editor.wait_for_exit(5s) == 1 and screen_of(editor).contains("Pat sat")
  })
}

test "no control character is printed, and all the rest of the story is" with scenarios {
  codes = List.filled_by(0xa0, code => code).filter(code => code is not 9 | 10 | 13 | 32..=126)
  controls = codes.map(code => "{Char(u8(code))}").join("")
  rest = "a\tb\n~\u{a0}é\u{200f}\u{2028}日"
  on_machine(lesson_text, controls + rest, () => {
    editor = open("lessons story")
    write_file("story", "theirs")
    editor.type_text("Pat{ctrl_c}")
    expect editor.wait_for_exit(5s) == 1
    printed = "Pat{"\u{fffd}".repeat(codes.size)}{rest}"
    expect output_of(editor).contains(saved(printed))
  })
}

// Adds to a story that another program has changed, and then closes the terminal.
fn lose_the_terminal() {
  write_file("s.txt", "Sam sat.")
  editor = open("lessons s.txt")
  write_file("s.txt", "Pat sat.")
  press(editor, "{end} Tim naps.", "Sam sat. Tim naps.")
  editor.signal(:hup)
  editor.close_input()
  expect editor.wait_for_exit(10s) == 1 and read_file("s.txt") == "Pat sat."
}

test "closing the terminal on a story that can't be saved leaves a rescue copy" with scenarios {
  on_machine(sample_text(), () => {
    lose_the_terminal()
    expect copies() == ["Sam sat. Tim naps.\n--- soundout ---\nlesson: 1\n"]
  })
}

test "a second story with the same name gets its own rescue copy, with its settings"
    with scenarios {
  on_machine(sample_text(), () => {
    lose_the_terminal()
    write_file("other/s.txt", "Sam sat.")
    editor = open("lessons other/s.txt")
    write_file("other/s.txt", "Pat sat.")
    press(editor, "{ctrl_t}{down.repeat(4)}{enter}{end} Tim naps.{left}{ctrl_d}", `Divide "naps"`)
    press(editor, "{ctrl_u}n a p s{enter}{ctrl_q}", "Quit, and print my story")
    editor.type_text("{tab}{tab}{enter}")
    expect editor.wait_for_exit(5s) == 1 and read_file("other/s.txt") == "Pat sat."

    second = "Sam sat. Tim naps.\n--- soundout ---\nlesson: 5\ndivide: naps = n a p s\n"
    expect copies() == [saved("Sam sat. Tim naps."), second]
    output = output_of(editor)
    expect output.contains(second)
    expect output.ends_with("There's a rescue copy in {rescue_folder}/2-s.txt\n")
  })
}

test "editors that end together each leave their own copy" with scenarios {
  on_machine(lesson_text, "", () => {
    texts = ["Pat", "Sam", "Tim"]
    editors = texts.map(_ => open("lessons story"))
    write_file("story", "theirs")
    for index, editor in editors { press(editor, texts[index], texts[index]) }
    scenarios.set_disk_fault(:slow(10ms))
    for editor in editors { editor.signal(:hup) }
    for editor in editors { expect editor.wait_for_exit(1m) == 1 }
    expect copies().sorted() == texts.map(text => saved(text))
  })
}

test "no rescue folder is made for a story that's saved, or only looked at" with scenarios {
  on_machine(lesson_text, "", () => {
    editor = open("lessons story")
    if each(true, false) { editor.type_text("Pat") } else { write_file("story", "theirs") }
    quit(editor)
    expect not main_host().edit_disk(disk => disk.is_folder("/home/jo/.local"))
  })
}

// Returns the output of an editor that's stopped after its story's folder has been removed.
fn lose_the_folder() -> Text {
  write_file("stories/s.txt", "")
  editor = open("lessons stories/s.txt")
  press(editor, "Sam", "s.txt (saving)")
  press(editor, "", "s.txt (saved)")
  main_host().run_function(() => io.remove_tree("stories") catch e { panic("{e}") })
  press(editor, " sat", "Sam sat")
  editor.signal(:term)
  expect editor.wait_for_exit(10s) == 1
  output_of(editor)
}

test "a story whose folder is removed is rescued, under XDG_STATE_HOME if it's set" with scenarios {
  (setting, folder) =
    each(("XDG_STATE_HOME=/state", "/state/soundout"), ("XDG_STATE_HOME=", rescue_folder))
  on_machine(sample_text(), env: [home, setting], () => {
    expect lose_the_folder().contains(saved("Sam sat"))
    expect copies(folder) == [saved("Sam sat")] and copies("/state").size + copies().size == 1
  })
}

test "if no rescue copy can be made, the story is printed and the message says why" with scenarios {
  on_machine(sample_text(), env: [home, "XDG_STATE_HOME=/state"], () => {
    write_file("/state", "a plain file")
    output = lose_the_folder()
    expect output.contains(saved("Sam sat")) and copies().is_empty()
    expect output.ends_with(
      "No rescue copy could be made: \"/state/soundout\": it isn't a folder\n"
    )
  })
}

// Returns the output of an editor that gets Ctrl-C after another program has changed its file.
fn interrupt_unsaved() -> Text {
  editor = open("lessons s.txt")
  write_file("s.txt", "Tim sat.")
  editor.type_text("a {ctrl_c}")
  expect editor.wait_for_exit(5s) == 1
  output_of(editor)
}

test "with neither HOME nor XDG_STATE_HOME, the story is only printed" with scenarios {
  on_machine(sample_text(), env: [], () => {
    output = interrupt_unsaved()
    expect output.contains(saved("a "))
    expect output.ends_with("No rescue copy could be made: HOME: it isn't set\n")
  })
}

test "a relative XDG_STATE_HOME starts at the working folder" with scenarios {
  on_machine(sample_text(), env: [home, "XDG_STATE_HOME=rel"], () => {
    _ = interrupt_unsaved()
    expect read_file("rel/soundout/1-s.txt") == saved("a ")
  })
}

test "the editor says where the rescue copies are, until they're removed" with scenarios {
  on_machine(sample_text(), () => {
    lose_the_terminal()
    editor = open("lessons s.txt")
    expect screen_of(editor).lines()[..2].map(line => line.trim())
      == ["You have 1 rescue copy of unsaved work, in", rescue_folder]
    wait(1m)
    expect screen_of(editor).contains("rescue copy")
    press(editor, "a", "aPat sat.")
    expect not screen_of(editor).contains("rescue copy")
    quit(editor)

    rescued = open("lessons {rescue_folder}/1-s.txt")
    expect screen_of(rescued).contains("Story level 2  3 words marked")
    quit(rescued)

    scenarios.remove_file("{rescue_folder}/1-s.txt")
    last = open("lessons s.txt")
    expect not screen_of(last).contains("rescue")
    quit(last)
  })
}

test "any first key takes the notice away, and does what it would have done" with scenarios {
  on_machine(lesson_text, "Pat\nship", () => {
    key = each(
      "a",
      tab,
      enter,
      escape,
      down,
      ctrl_l,
      ctrl_s,
      "{ctrl_s}at",
      ctrl_t,
      ctrl_z,
      "{paste_start}at{paste_end}",
    )
    write_file("other/story", "Pat\nship")
    usual = open("lessons other/story")
    write_file("{rescue_folder}/1-story", saved("Sam"))
    noticed = open("lessons story")
    expect screen_of(noticed).contains("1 rescue copy")
    for editor in [usual, noticed] { editor.type_text(key) }
    wait(3s)
    expect screen_of(noticed) == screen_of(usual) and read_file("story") == read_file("other/story")
    for editor in [usual, noticed] { quit(editor) }
  })
}

test "Ctrl-Q and Ctrl-C work while the notice is showing" with scenarios {
  on_machine(lesson_text, "Pat", () => {
    write_file("{rescue_folder}/1-story", saved("Sam"))
    editor = open("lessons story")
    (key, exit_code) = each((ctrl_q, 0), (ctrl_c, 130))
    editor.type_text(key)
    expect editor.wait_for_exit(5s) == exit_code
  })
}

test "the notice shows all of a long folder's name" with scenarios {
  state = "/{"a-long-name/".repeat(20)}state"
  on_machine(sample_text(), env: [home, "XDG_STATE_HOME={state}"], () => {
    for _ in 0..2 { lose_the_terminal() }
    editor = open("lessons s.txt")
    expect screen_of(editor)
      .words()
      .list()
      .join("")
      .contains("2rescuecopiesofunsavedwork,in{state}/soundout")
    quit(editor)
  })
}
