// The dialogs that open over the story.
import extra/term_ui as ui
import extra/tui { Run, Style }
import ./app { App }
import ./course { Lesson }
import ./division
import ./draft { Draft }
import ./palette
import ./parts { Parts }
import ./reading
import ./reason
import ./survey { Tally }
import ./widgets
import ./words { Spelling }

pub fn show(edit app: App) {
  if app.dialog is not none { ignore_undo() }
  match app.dialog {
    none => {}
    some(:lessons(selected)) => choose_lesson(edit app, selected)
    some(:division(word, typed)) => divide(edit app, word, typed)
    some(:report(selected)) => report(edit app, selected)
  }
}

// Ctrl-Z would suspend the program if nothing took it.
pub fn ignore_undo() { ui.intercept_keys(event => event is :key(:char('z'), :ctrl)) }

// This is also the key to the colors.
fn choose_lesson(edit app: App, selected: Size) {
  course = copy app.draft.course
  lessons = course.lessons
  ui.dialog(
    "lessons",
    "Taught up to which lesson?",
    width: :percent(90),
    height: :percent(90),
    () => {
      moved_to =
        ui.list("lessons", lessons.size, selected, index => lesson_row(index + 1, lessons[index]))
      app.dialog = :lessons(moved_to)
      ui.label("↑↓ move  Enter choose  Esc cancel", style: palette.muted)
      if ui.is_pressed(:enter) { app.choose_lesson(moved_to + 1) }
      if ui.is_pressed(:escape) { app.dialog = none }
    },
  )
}

fn lesson_row(number: Int, lesson: Lesson) {
  style = Style { color: palette.lesson_color(number) }
  patterns = lesson.patterns.map(form => form.name()).join(" ")
  sight_words = lesson.sight_words.values().join(" ")
  ui.styled_text(
    [
      Run { text: "{"{number}".pad_start(3)}  {lesson.title.pad_end(22)} ", style },
      Run { text: patterns, style: Style { ..style, bold: true } },
      Run { text: if sight_words.is_empty() { "" } else { "  by sight: {sight_words}" } },
    ],
    wraps: false,
  )
}

fn divide(edit app: App, word: Spelling, take typed: Text) {
  ui.dialog("divide", "Divide \"{words.text(word)}\"", width: :fixed(60), gap: 1, () => {
    ui.text(
      "Put spaces between the pieces, as in c a-e k, or give a base and a suffix, as in bus +es. Clear the line to remove your own division.",
      style: palette.muted,
    )
    is_entered = ui.text_input("pieces", edit typed)
    app.dialog = :division(word, typed)
    ui.column(height: :fixed(4), () => preview(app.draft, word, typed))
    ui.label("Enter keep  ^U clear  Esc cancel", style: palette.muted)

    // The preview already says what's wrong with a division that's refused.
    if is_entered {
      app.divide(word, typed) catch division.Misfit(_) {}
    }

    if ui.is_pressed(:escape) { app.dialog = none }
  })
}

// Shows how the word would be judged if `typed` were entered.
fn preview(draft: Draft, word: Spelling, typed: Str) {
  // The author's other divisions count, since one of them may be of the word's base.
  var own = copy draft.story.own
  _ = own.divisions.swap_remove(word)
  if not typed.is_blank() {
    own.divisions[word] = Parts.parse(word, typed) catch misfit {
      return ui.text("That doesn't fit: {misfit.message}.", style: palette.warning)
    }
  }

  widgets.judgment(draft, reading.read(draft.course.value, own, word))
}

const report_columns = [
  ui.TableColumn { title: "Lesson", width: :fixed(6), align: :right },
  ui.TableColumn { title: "Word", width: :at_most(16) },
  ui.TableColumn { title: "Uses", width: :fit, align: :right },
  ui.TableColumn { title: "Pieces", width: :at_most(20) },
  ui.TableColumn { title: "Why" },
]

// Lists each of the story's words once, the hardest first.
fn report(edit app: App, selected: Size) {
  tallies = app.draft.survey.tallies()
  ui.dialog(
    "report",
    widgets.level_text(app.draft),
    width: :percent(96),
    height: :percent(90),
    () => {
      ui.label("Practice at lesson {app.draft.story.lesson}", style: palette.strong)
      widgets.practice_counts(app.draft)
      ui.separator()
      moved_to = word_table(app.draft, tallies, selected)
      app.dialog = :report(moved_to)
      ui.label("↑↓ move  Enter go to the word  Esc close", style: palette.muted)
      if tallies.get(moved_to) is some(tally) and ui.is_pressed(:enter) { app.go_to(tally.first) }
      if ui.is_pressed(:escape) { app.dialog = none }
    },
  )
}

// The table's heading and two of its words.
const min_table_rows = 3

// The table may cut a reason short, so the selected word's is also shown whole, below it.
fn word_table(draft: Draft, tallies: [Tally], selected: Size) -> Size {
  var moved_to = selected
  ui.with_size((_, rows) => {
    moved_to = ui.table_list("words", report_columns, tallies.size, selected, (row, column) => {
      report_cell(draft, tallies[row], column)
    })

    spare_rows = rows - min_table_rows
    if tallies.get(moved_to) is some(tally) and spare_rows > 1 {
      ui.column(height: :at_most(spare_rows), () => {
        ui.separator()
        ui.text(reason.explain(draft.course.value, draft.story.own, tally.first.reading.value))
      })
    }
  })

  moved_to
}

fn report_cell(draft: Draft, tally: Tally, column: Size) {
  found = tally.first.reading.value
  style = palette.need_style(found.need, draft.story.lesson)
  match column {
    0 => ui.label(found.need.label(), style: Style { color: style.color }, align: :right)
    1 => ui.styled_text([Run { text: words.text(found.word), style }], wraps: false)
    2 => ui.label("{tally.count}", align: :right)
    3 => ui.label(found.parts.text())
    else => ui.label(reason.explain(draft.course.value, draft.story.own, found))
  }
}
