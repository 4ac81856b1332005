// Saving while the story is being written, and replacing another program's version of its file.
import server/scenarios {
  HostProcess, becomes_true, main_host, read_file, read_file_bytes, start_command, wait, write_file,
}
import ./fixtures { lesson_text, sample_text }
import ./keys { ctrl_c, ctrl_d, ctrl_q, ctrl_r, ctrl_s, ctrl_t, ctrl_z, enter, escape, tab }
import ./machine {
  home, leaves_full_screen, on_machine, open, output_of, press, quit, remove_story, rescue_folder,
  saved, screen_of,
}

test "a new story is saved as it's written" with scenarios {
  on_machine(lesson_text, "", () => {
    editor = open("lessons ./new")
    press(editor, "Pat sat", " new (saving)")
    press(editor, "", "new (saved)")
    editor.signal(:kill)
    expect read_file("new") == saved("Pat sat")
  })
}

test "a story that's only looked at is left as it was" with scenarios {
  on_machine(lesson_text, "Pat\r\n", () => {
    editor = open("lessons story --lesson 3")
    wait(5s)
    quit(editor)
    expect read_file("story") == "Pat\r\n"
  })
}

test "someone else may change a story that's only being looked at" with scenarios {
  on_machine(lesson_text, "Pat", () => {
    editor = open("lessons story")
    write_file("story", "theirs")
    quit(editor)
    expect read_file("story") == "theirs"
  })
}

test "Ctrl-Q quits while the report is open, as the last row says" with scenarios {
  on_machine(lesson_text, "", () => {
    editor = open("lessons story")
    press(editor, "Pat{ctrl_r}", "Practice at lesson")
    expect screen_of(editor).contains("^Q quit")
    quit(editor)
  })
}

test "wherever the focus is, Ctrl-S saves, Ctrl-Q quits and Ctrl-Z doesn't suspend" with scenarios {
  on_machine(lesson_text, "Pat", () => {
    editor = open("lessons story")
    write_file("story", "theirs")
    (keys, shown) = each(
      ("", "^Q quit"),
      (tab, "Enter use the word"),
      (ctrl_t, "Taught up to"),
      (ctrl_d, "Divide"),
      (ctrl_r, "Practice at lesson"),
      (ctrl_s, "Keep writing"),
    )
    press(editor, keys, shown)
    write_file("story", "Pat")
    editor.type_text("{ctrl_z}{ctrl_s}")
    wait(500ms)
    expect not editor.terminal_output().contains(leaves_full_screen)
    expect read_file("story") == saved("Pat")
    quit(editor)
  })
}

test "a saved story whose file is then removed is saved again" with scenarios {
  on_machine(lesson_text, "", () => {
    editor = open("lessons story")
    press(editor, "Pat", "story (saving)")
    press(editor, "", "story (saved)")
    remove_story()
    editor.type_text(each(ctrl_s, ctrl_q, ctrl_c))
    wait(3s)
    expect read_file("story") == saved("Pat")
  })
}

test "a story that's still in its file isn't written again, so a full disk is no problem"
    with scenarios {
  on_machine(lesson_text, "", () => {
    editor = open("lessons story")
    editor.type_text("Pat{ctrl_s}")
    wait(3s)
    main_host().edit_disk(disk => disk.free_bytes = 0)
    quit(editor)
  })
}

test "saving is tried again after the disk was full" with scenarios {
  on_machine(lesson_text, "", () => {
    editor = open("lessons story")
    main_host().edit_disk(disk => disk.free_bytes = 0)
    press(editor, "Pat", "Not saved")
    main_host().edit_disk(disk => disk.free_bytes = 1000)
    press(editor, "", "story (saved)")
    expect read_file("story") == saved("Pat")
  })
}

test "whatever fails, the file has the old story or the new one" with scenarios {
  on_machine(lesson_text, saved("sat"), () => {
    code = simulate(() => {
      editor = start_command("lessons story", has_terminal: true)
      editor.type_text("Pat {ctrl_q}")
      editor.wait_for_exit(1m)
    })

    file = read_file("story") else panic("the story is gone")
    expect ["", "P", "Pa", "Pat", "Pat "].any(typed => file == saved("{typed}sat"))
    if code == 0 { expect file == saved("Pat sat") }
  })
}

test "someone else's changes are kept if the author keeps writing" with scenarios {
  on_machine(lesson_text, "", () => {
    editor = open("lessons story")
    write_file("story", "theirs")
    press(editor, "Pat{ctrl_s}", "Keep writing")
    editor.type_text(each(enter, escape))
    wait(3s)
    press(editor, " sat", "Pat sat")
    wait(3s)
    expect screen_of(editor).contains("story (not saved)")
    editor.signal(:term)
    expect editor.wait_for_exit(10s) == 1 and read_file("story") == "theirs"
    expect output_of(editor).contains(saved("Pat sat"))
  })
}

test "of two editors on one story, the second has to choose to replace the file" with scenarios {
  on_machine(lesson_text, "", () => {
    (first, second) = (open("lessons story"), open("lessons story"))
    first.type_text("Pat{ctrl_s}")
    second.type_text("Sam{ctrl_s}")
    wait(3s)
    is_first_saved = read_file("story") == saved("Pat")
    (loser, text) = if is_first_saved { (second, "Sam") } else { (first, "Pat") }
    expect is_first_saved or read_file("story") == saved("Sam")
    press(loser, "", "another program has changed the file")
    press(loser, "{tab}{enter}", "story (saved)")
    expect read_file("story") == saved(text)
  })
}

const not_utf8: List<u8> = [0x63, 0x61, 0x66, 0xe9, 0x0d, 0x0a]

// Returns an editor that's asking what to do, about a file that has changed again since it asked.
fn ask_to_replace() -> HostProcess {
  write_file("s.txt", "Sam sat.")
  editor = open("lessons s.txt")
  write_file("s.txt", "Tim sat.")
  press(editor, "a {ctrl_s}", "Replace the file with my story")
  write_file("s.txt", not_utf8)
  editor
}

test "replacing the file first keeps what it holds, and says where" with scenarios {
  on_machine(sample_text(), () => {
    editor = ask_to_replace()
    press(editor, "{tab}{enter}", "s.txt (saved)")
    expect read_file("s.txt") == saved("a Sam sat.")
    expect read_file_bytes("{rescue_folder}/1-s.txt") == not_utf8
    press(editor, "pat ", "a pat Sam sat.")
    expect screen_of(editor).contains("{rescue_folder}/1-s.txt")
    editor.type_text(ctrl_s)
    expect becomes_true(5s, () => not screen_of(editor).contains("rescue copy"))
    quit(editor)

    // An ordinary save makes no copy.
    for _ in 0..2 {
      reopened = open("lessons s.txt")
      expect screen_of(reopened).contains("You have 1 rescue copy")
      reopened.type_text("a {ctrl_s}")
      quit(reopened)
    }
  })
}

test "each replacing makes its own copy, even of an empty file" with scenarios {
  on_machine(sample_text(), () => {
    write_file("s.txt", "Sam sat.")
    editor = open("lessons s.txt")
    for (theirs, typed) in [("", "a "), ("Tim sat.", "pat ")] {
      write_file("s.txt", theirs)
      press(editor, "{typed}{ctrl_s}", "Replace the file with my story")
      press(editor, "{tab}{enter}", "s.txt (saved)")
    }

    expect read_file("s.txt") == saved("a pat Sam sat.")
    expect read_file("{rescue_folder}/1-s.txt") == ""
    expect read_file("{rescue_folder}/2-s.txt") == "Tim sat."
    expect screen_of(editor).contains("{rescue_folder}/2-s.txt")
    quit(editor)

    reopened = open("lessons s.txt")
    expect screen_of(reopened).contains("You have 2 rescue copies")
    quit(reopened)
  })
}

test "if the file's other version can't be copied, nothing is replaced, and the screen says why"
    with scenarios {
  on_machine(sample_text(), env: [home, "XDG_STATE_HOME=/state"], () => {
    write_file("/state", "a plain file")
    editor = ask_to_replace()
    editor.type_text("{tab}{enter}")
    wait(3s)
    expect read_file_bytes("s.txt") == not_utf8
    expect screen_of(editor).contains("s.txt (not saved)")
    expect screen_of(editor).contains(`"/state/soundout": it isn't a folder`)

    editor.type_text(escape)
    wait(1s)
    press(editor, "pat {ctrl_q}", "Quit, and print my story")
    editor.type_text("{tab}{tab}{enter}")
    expect editor.wait_for_exit(5s) == 1 and read_file_bytes("s.txt") == not_utf8
    expect output_of(editor).contains(saved("a pat Sam sat."))
  })
}

test "if the other version is copied and the save then fails, the screen says where the copy is"
    with scenarios {
  on_machine(sample_text(), () => {
    editor = ask_to_replace()
    main_host().edit_disk(disk => disk.free_bytes = 20)
    press(editor, "{tab}{enter}", "{rescue_folder}/1-s.txt")
    expect read_file_bytes("s.txt") == not_utf8 and screen_of(editor).contains("(not saved)")
    main_host().edit_disk(disk => disk.free_bytes = 1000)
    press(editor, "", "s.txt (saved)")
    expect screen_of(editor).contains("{rescue_folder}/1-s.txt")
    quit(editor)
  })
}

type Meddling =
  | writes
  | other_writes(List<u8>)
  | file_is_removed
  | replaces
  | pauses
  | disk_has_room(u8)

test "whatever happens, what another program wrote is in the file or in a rescue copy" (
  steps: List<Meddling>,
) with scenarios {
  on_machine(lesson_text, "", () => {
    editor = open("lessons story")
    var theirs: List<u8>? = copy "theirs".bytes
    write_file("story", "theirs")
    for step in steps.first_items(8) {
      match step {
        :writes => editor.type_text("s")
        :other_writes(bytes) => {
          // The editor's own text never starts with this byte.
          write_file("story", concat([[0xff], bytes]))
          theirs = read_file_bytes("story")
        }
        :file_is_removed => {
          remove_story()
          theirs = none
        }
        :replaces => {
          editor.type_text(ctrl_s)
          wait(100ms)
          if screen_of(editor).contains("Replace the file") { editor.type_text("{tab}{enter}") }
          wait(100ms)
          editor.type_text(escape)
        }
        :pauses => wait(3s)
        :disk_has_room(bytes) => main_host().edit_disk(disk => disk.free_bytes = bytes)
      }

      wait(200ms)
      if theirs is some(bytes) and read_file_bytes("story") != bytes {
        files = main_host().edit_disk(disk => disk.files)
        expect files.any((path, kept) => path.starts_with("{rescue_folder}/") and kept == bytes)
      }
    }

    editor.signal(:kill)
  })
}
