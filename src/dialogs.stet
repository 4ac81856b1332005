// The dialogs that open over the story.
import extra/term_ui as ui
import extra/tui { Run, Style }
import ./app { App }
import ./course { Lesson }
import ./palette
import ./words

pub fn show(edit app: App) {
  match app.dialog {
    none => {}
    some(:lessons(selected)) => choose_lesson(edit app, selected)
  }
}

// This is also the key to the colors.
fn choose_lesson(edit app: App, selected: Size) {
  course = app.draft.course
  lessons = course.lessons
  ui.dialog(
    "lessons",
    "Taught up to which lesson?",
    width: :percent(90),
    height: :percent(90),
    () => {
      moved_to =
        ui.list("lessons", lessons.size, selected, index => lesson_row(index + 1, lessons[index]))
      app.dialog = :lessons(moved_to)
      ui.label("↑↓ move  Enter choose  Esc cancel", style: palette.muted)
      if ui.is_pressed(:enter) { app.choose_lesson(moved_to + 1) }
      if ui.is_pressed(:escape) { app.dialog = none }
    },
  )
}

fn lesson_row(number: Int, lesson: Lesson) {
  style = Style { color: palette.lesson_color(number) }
  patterns = lesson.patterns.map(form => form.name()).join(" ")
  sight_words = lesson.sight_words.map(word => words.text(word)).join(" ")
  ui.styled_text(
    [
      Run { text: "{"{number}".pad_start(3)}  {lesson.title.pad_end(22)} ", style },
      Run { text: patterns, style: Style { ..style, bold: true } },
      Run { text: if sight_words.is_empty() { "" } else { "  by sight: {sight_words}" } },
    ],
    wraps: false,
  )
}
