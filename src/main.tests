// These tests run the real main on a simulated machine.
import extra/tui
import server/scenarios { CommandResult, HostProcess, becomes_true, run_command, start_command }
import ./fixtures { lesson_text }

fn with_story(contents: Str, scene: fn()) {
  scenarios.run(
    main,
    autostart: false,
    files: [("lessons", lesson_text), ("story", contents)],
    scene,
  )
}

fn screen(editor: HostProcess) -> Text {
  var pane = tui.Pane.new(80, 24, 0)
  _ = pane.push(editor.terminal_output().bytes)
  pane.frame(0).text()
}

// Types the keys, and waits for the screen to show the text.
fn press(editor: HostProcess, keys: Str, expected: Str) {
  editor.type_text(keys)
  expect becomes_true(5s, () => screen(editor).contains(expected))
}

fn open(arguments: Str) -> HostProcess {
  editor = start_command(arguments, has_terminal: true)
  press(editor, "", "^Q quit")
  editor
}

fn quit(editor: HostProcess) {
  editor.type_text("\x11")
  expect editor.wait_for_exit(5s) == 0
}

fn refusal(message: Str) -> CommandResult {
  CommandResult { exit_code: 1, stderr: "soundout: {message}\n" }
}

test "a story opens at its own lesson, unless another is given" with scenarios {
  with_story("A ship\n--- soundout ---\nlesson: 4\n", () => {
    first = open("lessons story")
    press(first, "", "Story level 4  0 words marked")
    quit(first)
    second = open("lessons story --lesson 2")
    press(second, "", "Story level 4  1 word marked")
    second.type_text("\x03")
    expect second.wait_for_exit(5s) == 130
  })
}

test "it says why it can't start" with scenarios {
  with_story("A ship\n--- soundout ---\nlesson: 9\n", () => {
    expect run_command("nothing story") == refusal(`"nothing": no such file or folder`)
    expect run_command("story lessons")
      == refusal(`story, line 1: expected a name and a colon, as in "lesson:"`)
    expect run_command("lessons story")
      == refusal("there's no lesson 9, so choose one from 1 to 5 with --lesson")
    expect run_command("lessons story -l 0").exit_code == 2
    expect run_command("lessons story -l 1").stderr.contains("can't use the terminal")
  })
}
