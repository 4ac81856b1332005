// What the screen shows, and what each key does.
import extra/term_ui as ui
import extra/tui { Run, Style }
import ./app { App }
import ./dialogs
import ./draft { Draft }
import ./page
import ./palette
import ./panels
import ./widgets

const suggestion_keys = "↑↓ move  Enter use the word  Esc back to the story"
const story_keys = "^T lesson  ^D divide  ^O allow  Tab words  ^N next  ^R report  ^Z undo  ^Q quit"
const max_side_columns = 44

// An underline means practice, so it can't also mean a list's selection.
pub const theme = ui.Theme { inactive_selection: palette.plain }

// This runs again after every key or timer, so the state is changed only inside a handler.
pub fn show(edit app: App, title: Str) {
  header(app.draft)
  ui.with_size((columns, _) => ui.row(height: :fill, () => {
    story_panel(edit app, title)
    ui.column(width: :fixed(min(columns * 2 / 5, max_side_columns)), () => {
      panels.word(app.draft, app.word_at_cursor())
      panels.practice(app.draft)
      suggestion_panel(edit app)
    })
  }))

  ui.label(
    if ui.has_focus("suggestions") { suggestion_keys } else { story_keys },
    style: palette.muted,
  )
  dialogs.show(edit app)
}

// Shows the notice until a key is pressed. Call it before anything else that takes keys.
pub fn show_notice(edit notice: Text?) {
  text = notice else return
  ui.text(text, style: palette.warning)

  // Handlers are told apart by their order. Outside a component, this one's going would hand its
  // last key to the wrong one.
  ui.component("notice", () => ui.intercept_keys(_ => {
    notice = none
    false
  }))
}

// The lesson's title gives way if there isn't room for both.
fn header(draft: Draft) {
  lesson = draft.story.lesson
  lessons = draft.course.lessons
  ui.row(gap: 2, padding: (1, 0), () => {
    ui.styled_text(
      [
        Run {
          text: "Lesson {lesson} of {lessons.size}",
          style: Style { color: palette.lesson_color(lesson), bold: true },
        },
        Run { text: "  {lessons[lesson - 1].title}" },
      ],
      wraps: false,
      width: :fill,
    )
    ui.label(widgets.level_text(draft), style: palette.strong)
    marked = draft.survey.marked_count(lesson)
    ui.label(
      "{marked.with_noun("word", "words")} marked",
      style: if marked > 0 { palette.warning } else { palette.muted },
    )
  })
}

fn story_panel(edit app: App, title: Str) {
  ui.panel(title, width: :fill, height: :fill, padding: (1, 0), () => {
    ui.control("story", width: :fill, height: :fill, has_focus => ui.with_size((columns, rows) => {
      ui.on_event(event => {
        handle_command(edit app, event) or app.handle_event(event, page.text_columns(columns), rows)
      })

      ui.canvas((edit frame) => page.draw(edit frame, app.draft, app.cursor(), has_focus))
    }))
  })
}

// The commands come first, since the editor has its own uses for some of their keys.
fn handle_command(edit app: App, event: tui.Event) -> Bool {
  match event {
    :key(:char('n'), :ctrl) => app.go_to_next_marked()
    :key(:char('t'), :ctrl) => app.open_lessons()
    :key(:char('d'), :ctrl) => app.open_division()
    :key(:char('o'), :ctrl) => app.toggle_allowed()
    :key(:char('r'), :ctrl) => app.dialog = :report(0)
    else => return false
  }

  true
}

fn suggestion_panel(edit app: App) {
  suggestions = app.suggestions()
  ui.panel("Usable words", height: :fill, padding: (1, 0), () => {
    if suggestions.is_empty() {
      ui.text("None yet. List some after \"words:\" in the lesson file.", style: palette.muted)
    }

    selected = if ui.has_focus("suggestions") { app.selected_suggestion } else { 0 }
    app.selected_suggestion = ui.list("suggestions", suggestions.size, selected, index => {
      panels.suggestion(app.draft, suggestions[index])
    })

    if ui.is_pressed(:enter) {
      if suggestions.get(app.selected_suggestion) is some(chosen) {
        app.use_suggestion(chosen.written)
      }

      ui.focus("story")
    }

    if ui.is_pressed(:escape) { ui.focus("story") }

    // Someone who pressed Tab to indent keeps typing, and mustn't lose what they type.
    ui.on_event(event => {
      is_for_story = handle_command(edit app, event) or app.edit_text(event)
      if is_for_story { ui.focus("story") }
      is_for_story
    })
  })
}
