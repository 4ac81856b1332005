// Helpers that run the real main on a simulated machine, with a terminal of 80 columns and 24 rows.
import extra/tui
import server/scenarios {
  CommandResult, HostProcess, becomes_true, main_host, read_file, start_command,
}
import ./keys { ctrl_q }
import ./main

pub const home = "HOME=/home/jo"

// The machine starts with a file named "lessons", and one named "story" if that's given.
pub fn on_machine(lessons: Str, story: Str? = none, env: [Str] = [home], scene: fn()) {
  var files: List<(Str, [u8])> = [("lessons", lessons)]
  if story is some(contents) { files.push(("story", contents)) }
  scenarios.run(main.main, autostart: false, settings: env, files: files, scene)
}

// What a program writes to put the terminal back.
pub const leaves_full_screen = "\x1b[?1049l"

// Returns all that the editor has written, without the CR that the terminal adds to each line.
pub fn output_of(editor: HostProcess) -> Text { editor.terminal_output().replace("\r", "") }

pub const rescue_folder = "/home/jo/.local/state/soundout"

// Returns what each file in the folder holds, in the order of their names.
pub fn copies(folder: Str = rescue_folder) -> List<Text> {
  paths = main_host().edit_disk(disk => disk.files.keys())
  paths.filter(path => path.starts_with("{folder}/")).sorted().filter_map(path => read_file(path))
}

pub fn screen_of(editor: HostProcess) -> Text {
  var pane = tui.Pane.new(80, 24, 0)
  _ = pane.push(editor.terminal_output().bytes)
  pane.frame(0).text()
}

// Types the keys, and waits for the screen to show the text.
pub fn press(editor: HostProcess, keys: Str, expected: Str) {
  editor.type_text(keys)
  expect becomes_true(5s, () => screen_of(editor).contains(expected))
}

pub fn open(arguments: Str) -> HostProcess {
  editor = start_command(arguments, has_terminal: true)
  press(editor, "", "^Q quit")
  editor
}

pub fn quit(editor: HostProcess) {
  editor.type_text(ctrl_q)
  expect editor.wait_for_exit(5s) == 0
}

// Returns what a save writes for this text, at lesson 1.
pub fn saved(text: Str) -> Text { "{text}\n--- soundout ---\nlesson: 1\n" }

pub fn remove_story() {
  main_host().edit_disk(disk => _ = disk.files.swap_remove("story"))
}

pub fn refusal(message: Str) -> CommandResult {
  CommandResult { exit_code: 1, stderr: "soundout: {message}\n" }
}
