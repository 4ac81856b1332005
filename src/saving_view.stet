// The part of the view that saves: the timer, Ctrl-S and Ctrl-Q, and what's shown if a save fails.
import file_changes
import io
import extra/term_ui as ui
import ./dialogs
import ./palette
import ./saving { Problem, Prompt, Saving }
import ./story { Story }
import ./story_file { StoryFile }

const save_interval = 1s

pub fn show(edit saving: Saving, story: Story) {
  claim before StoryFile.save(_, _, saved) { saved == story }

  // Someone else's changes are replaced only if the author has pressed the button for that.
  claim before StoryFile.keep_theirs(_, _, _) { last ui.button("replace", _) returned true }

  // And whatever is replaced, unless it's this editor's own, is in a rescue copy first.
  claim before file_changes.Snapshot.replace_if_unchanged(seen, _, _, _) {
    if seen.bytes is some(replaced) {
      (old saving.file).may_replace(replaced)
        or replaced == story.contents().bytes
        or any io.save_new_private(_, kept, _) returned _ { kept == replaced }
    }
  }

  // Once there has been a save, there's another on leaving.
  claim if StoryFile.save called {
    every later: Story { not saving.is_untouched(later) }
  }

  run_timer(edit saving, story)
  take_keys(edit saving, story)
  show_warnings(saving)
  if saving.outcome is :not_saved(problem, prompt) and prompt is not :closed {
    show_prompt(edit saving, story, problem, prompt)
  }
}

fn run_timer(edit saving: Saving, story: Story) {
  if saving.is_due(story) and ui.every("save", save_interval) { _ = saving.save(story) }
}

fn take_keys(edit saving: Saving, story: Story) {
  if is_pressed_with_ctrl('s') and saving.save_or_ask(story) { saving.forget_their_copy() }
  if is_pressed_with_ctrl('q') and (saving.is_untouched(story) or saving.save_or_ask(story)) {
    ui.quit()
  }
}

// Unlike `ui.is_pressed`, this works while a dialog is open.
fn is_pressed_with_ctrl(letter: Char) -> Bool {
  var is_pressed = false
  ui.intercept_keys(event => {
    is_pressed = event is :key(:char(pressed), :ctrl) and pressed == letter
    is_pressed
  })

  is_pressed
}

fn show_warnings(saving: Saving) {
  if saving.their_copy is some(path) {
    ui.text(
      "The file's other version has a rescue copy in\n{path.display()}",
      style: palette.warning,
    )
  }

  if saving.outcome is :not_saved(problem, _) {
    ui.label("Not saved (^S for choices): {problem.text()}", style: palette.warning)
  }
}

fn show_prompt(edit saving: Saving, story: Story, problem: Problem, prompt: Prompt) {
  dialogs.ignore_undo()
  ui.dialog("unsaved", "The story isn't saved", gap: 1, () => {
    ui.text("It can't be saved: {problem.text()}.")
    if prompt is :copy_failed(why) {
      ui.text("Nothing was replaced. No rescue copy could be made:\n{why}", style: palette.warning)
    }

    ui.column(() => {
      if ui.button("back", "Keep writing") or ui.is_pressed(:escape) { saving.set_prompt(:closed) }
      if problem is :conflict and ui.button("replace", "Replace the file with my story") {
        saving.replace_theirs(story)
      }

      if ui.button("quit", "Quit, and print my story") { ui.quit() }
    })
  })
}
