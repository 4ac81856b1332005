// Saves the story as it's written, and asks what to do if it can't be saved.
import file_changes
import io
import extra/term_ui as ui
import ./dialogs
import ./palette
import ./story { Story }
import ./story_file { StoryFile }

const save_interval = 1s

type Problem = conflict | other(Text)

pub type Saving {
  pub readonly path: Path,
  // The file's name, without its folder.
  pub readonly name: Text,
  pub readonly file: StoryFile,
  has_tried: Bool = false,
  problem: Problem? = none,
  is_asking: Bool = false,
  // Where the file's other version was kept, or why it couldn't be.
  kept: Path? = none,
  why_not_kept: Text? = none,
}

pub fn Saving.new(take path: Path, take name: Text, take file: StoryFile) -> Saving {
  Saving { path, name, file }
}

pub fn Saving.title(self, story: Story) -> Text {
  status = if @problem is not none {
    "not saved"
  } else if @file.holds(story) {
    "saved"
  } else {
    "saving"
  }

  "{@name} ({status})"
}

// A story that has only been looked at needs no save on leaving, whatever has become of its file.
pub fn Saving.is_untouched(self, story: Story) -> Bool { not @has_tried and @file.holds(story) }

// Returns whether the story is now in its file.
fn Saving.save(edit self, story: Story) -> Bool {
  // Only the file can say so, since anything may have happened to it.
  claim if result { StoryFile.save returned _ }

  @has_tried = true
  @file.save(@path, story) catch e {
    @problem = if e.reason is :changed { :conflict } else { :other("{e}") }
    return false
  }

  @problem = none
  @stop_asking()
  true
}

fn Saving.stop_asking(edit self) { (@is_asking, @why_not_kept) = (false, none) }

fn Saving.replace_theirs(edit self, story: Story) {
  @kept = @file.keep_theirs(@path, @name) catch e {
    @why_not_kept = "{e}"
    return
  }

  @why_not_kept = none
  _ = @save(story)
}

// This is the part of the view that has the timer, the keys to save and quit, and any warning.
pub fn Saving.show(edit self, story: Story) {
  claim before StoryFile.save(_, _, saved) { saved == story }

  // Someone else's changes are replaced only if the author has pressed the button for that.
  claim before StoryFile.keep_theirs(_, _, _) { last ui.button("overwrite", _) returned true }

  // And whatever is replaced, unless it's this editor's own, is in a rescue copy first.
  claim before file_changes.Snapshot.replace_if_unchanged(seen, _, _, _) {
    if seen.bytes is some(replaced) {
      (old @file).may_replace(replaced)
        or replaced == story.contents().bytes
        or any io.save_new_private(_, kept, _) returned _ { kept == replaced }
    }
  }

  // Once there has been a save, there's another on leaving.
  claim if StoryFile.save called {
    every later: Story { not @is_untouched(later) }
  }

  is_due = @problem is not none or not @file.holds(story)
  if is_due and ui.every("save", save_interval) { _ = @save(story) }
  if is_pressed_with_ctrl('s') {
    if @save(story) { @kept = none } else { @is_asking = true }
  }

  if is_pressed_with_ctrl('q') {
    if @is_untouched(story) or @save(story) { ui.quit() } else { @is_asking = true }
  }

  // This outlasts the next key, since the author may have pressed the button without looking.
  if @kept is some(copy_path) {
    ui.text(
      "The file's other version has a rescue copy in\n{copy_path.display()}",
      style: palette.warning,
    )
  }

  problem = @problem else return
  ui.label("Not saved (^S for choices): {describe(problem)}", style: palette.warning)
  if @is_asking { @ask(story, problem) }
}

// Unlike `ui.is_pressed`, this works while a dialog is open.
fn is_pressed_with_ctrl(letter: Char) -> Bool {
  var is_pressed = false
  ui.intercept_keys(event => {
    is_pressed = event is :key(:char(pressed), :ctrl) and pressed == letter
    is_pressed
  })

  is_pressed
}

fn describe(problem: Problem) -> Text {
  match problem {
    :conflict => "another program has changed the file"
    :other(message) => message
  }
}

fn Saving.ask(edit self, story: Story, problem: Problem) {
  dialogs.ignore_undo()
  ui.dialog("unsaved", "The story isn't saved", gap: 1, () => {
    ui.text("It can't be saved: {describe(problem)}.")
    if @why_not_kept is some(why) {
      ui.text("Nothing was replaced. No rescue copy could be made:\n{why}", style: palette.warning)
    }

    ui.column(() => {
      if ui.button("back", "Keep writing") or ui.is_pressed(:escape) { @stop_asking() }
      if problem is :conflict and ui.button("overwrite", "Replace the file with my story") {
        @replace_theirs(story)
      }

      if ui.button("quit", "Quit, and print my story") { ui.quit() }
    })
  })
}
