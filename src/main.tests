// Starting the editor: its options, the files that it opens, and why it refuses them.
import server/scenarios { main_host, read_file, run_command, write_file }
import ./fixtures { lesson_text, sample_text }
import ./keys { ctrl_c, ctrl_d, ctrl_s, ctrl_t, ctrl_u, down, enter }
import ./machine { on_machine, open, press, quit, refusal, saved, screen_of }

test "a story opens at its own lesson, unless another is given" with scenarios {
  on_machine(lesson_text, "A ship\n--- soundout ---\nlesson: 4\n", () => {
    first = open("lessons story")
    press(first, "", "Story level 4  0 words marked")
    quit(first)
    second = open("lessons story --lesson 2")
    press(second, "", "Story level 4  1 word marked")
    second.type_text(ctrl_c)
    expect second.wait_for_exit(5s) == 130
  })
}

test "a lesson that was given with --lesson is saved with the next change" with scenarios {
  on_machine(sample_text(), () => {
    write_file("story", "Sam\n--- soundout ---\nlesson: 10\n")
    editor = open("lessons story --lesson 3")
    editor.type_text("a")
    quit(editor)
    expect read_file("story") == "aSam\n--- soundout ---\nlesson: 3\n"
  })
}

test "settings below a line that isn't exact are part of the story's text" with scenarios {
  on_machine(sample_text(), () => {
    contents = "Sam\n--- soundout --- \nlesson: 10\n"
    write_file("story", contents)
    editor = open("lessons story")
    expect screen_of(editor).contains("Lesson 1 of 32") and screen_of(editor).contains("lesson: 10")
    editor.type_text(ctrl_s)
    quit(editor)
    expect read_file("story") == saved(contents)
  })
}

test "the editor says why it can't start" with scenarios {
  on_machine(lesson_text, "A ship\n--- soundout ---\nlesson: 9\n", () => {
    expect run_command("nothing story") == refusal(`"nothing": no such file or folder`)
    expect run_command("story lessons")
      == refusal(`story, line 1: expected a name and a colon, as in "lesson:"`)
    expect run_command("lessons story")
      == refusal("there's no lesson 9, so choose one from 1 to 5 with --lesson")
    expect run_command("lessons lessons")
      == refusal("the lessons and the story have to be different files")
    main_host().edit_disk(disk => disk.files["latin1"] = [0xe9])
    expect run_command("lessons latin1") == refusal("latin1 isn't UTF-8 text")
    expect run_command("lessons story -l 0").exit_code == 2
    expect run_command("lessons story -l 1").stderr.contains("can't use the terminal")
  })
}

test "a story whose settings have a mistake is left as it was" with scenarios {
  contents = "A ship\n--- soundout ---\ndivide: ship = sh o p\n"
  on_machine(lesson_text, contents, () => {
    expect run_command("lessons story") == refusal(`story, line 3: "o" doesn't come next in "ship"`)
    expect read_file("story") == contents
  })
}

test "Ctrl-S saves a lesson that was given with --lesson" with scenarios {
  on_machine(lesson_text, "Pat\n--- soundout ---\nlesson: 9\n", () => {
    editor = open("lessons story --lesson 1")
    editor.type_text(ctrl_s)
    quit(editor)
    expect read_file("story") == saved("Pat")
  })
}

test "the lesson and the author's divisions are there the next time" with scenarios {
  on_machine(lesson_text, "ship", () => {
    first = open("lessons story")
    press(first, "{ctrl_t}{down}{enter}{ctrl_d}{ctrl_u}s h i p{enter}", "Story level 2")
    quit(first)
    second = open("lessons story")
    press(second, "", "Lesson 2 of 5")
    press(second, "", "Story level 2  0 words marked")
    quit(second)
  })
}
