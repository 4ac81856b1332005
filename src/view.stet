// What the screen shows, and what each key does.
import extra/term_ui as ui
import extra/tui { Run, Style }
import ./app { App }
import ./dialogs
import ./draft { Draft }
import ./page
import ./palette
import ./panels

const key_help = "^T lesson  ^D divide  ^N next mark  ^Z undo  ^Q quit"
const max_side_columns = 44

// This runs again after every key or timer, so the state is changed only inside a handler.
pub fn show(edit app: App, title: Str) {
  header(app.draft)
  ui.with_size((columns, _) => ui.row(height: :fill, () => {
    story_panel(edit app, title)
    ui.column(width: :fixed(min(columns * 2 / 5, max_side_columns)), () => {
      panels.word(app.draft, app.word_at_cursor())
      panels.practice(app.draft)
    })
  }))

  ui.label(key_help, style: palette.muted)
  dialogs.show(edit app)
}

// The lesson's title gives way if there isn't room for both.
fn header(draft: Draft) {
  lesson = draft.story.lesson
  lessons = draft.course.lessons
  ui.row(gap: 2, padding: (1, 0), () => {
    ui.styled_text(
      [
        Run {
          text: "Lesson {lesson} of {lessons.size}",
          style: Style { color: palette.lesson_color(lesson), bold: true },
        },
        Run { text: "  {lessons[lesson - 1].title}" },
      ],
      wraps: false,
      width: :fill,
    )
    ui.label(level_text(draft), style: palette.strong)
    marked = draft.survey.marked_count(lesson)
    ui.label(
      "{marked.with_noun("word", "words")} marked",
      style: if marked > 0 { palette.warning } else { palette.muted },
    )
  })
}

fn level_text(draft: Draft) -> Text {
  match draft.survey.level {
    :lesson(0) => "No words yet"
    :lesson(number) => "Story level {number}"
    :untaught => "Beyond all lessons"
  }
}

fn story_panel(edit app: App, title: Str) {
  ui.panel(title, width: :fill, height: :fill, padding: (1, 0), () => {
    ui.control("story", width: :fill, height: :fill, has_focus => ui.with_size((columns, rows) => {
      ui.on_event(event => handle_story_key(edit app, event, columns, rows))
      ui.canvas((edit frame) => page.draw(edit frame, app.draft, app.cursor(), has_focus))
    }))
  })
}

// The commands come first, since the editor has its own uses for some of their keys.
fn handle_story_key(edit app: App, event: tui.Event, columns: Size, rows: Size) -> Bool {
  match event {
    :key(:char('n'), :ctrl) => app.go_to_next_marked()
    :key(:char('t'), :ctrl) => app.open_lessons()
    :key(:char('d'), :ctrl) => app.open_division()
    else => return app.handle_event(event, page.text_columns(columns), rows)
  }

  true
}
