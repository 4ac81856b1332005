// The panels beside the story.
import extra/term_ui as ui
import extra/tui { Run, Style }
import ./draft { Draft }
import ./needs
import ./palette
import ./reading { Reading }
import ./reason
import ./suggest { Suggestion }
import ./survey { Use }

// It grows only for a long reason, so that the panels below it seldom jump as the cursor moves.
pub fn word(draft: Draft, use: Use?) {
  ui.panel("Word", height: :at_most(10), padding: (1, 0), () => ui.row(() => {
    // This sets the least height.
    ui.column(width: :fixed(0), height: :fixed(5), () => {})
    ui.column(width: :fill, () => {
      found = use
        else return ui.text("Put the cursor on a word to see its patterns.", style: palette.muted)
      judgment(draft, found.reading.value)
    })
  }))
}

pub fn judgment(draft: Draft, found: Reading) {
  parts_with_lessons(draft, found)
  ui.text(reason.explain(draft.course.value, draft.story.own, found))
}

// Shows each part above the number of its lesson.
fn parts_with_lessons(draft: Draft, found: Reading) {
  var names = List<Run>(), numbers = List<Run>()
  for (name, need) in reason.part_needs(draft.course.value, found) {
    style = palette.need_style(need, draft.story.lesson)
    number = need.label()
    width = max(tui.display_width(name), number.size) + 1
    names.extend([
      Run { text: name, style },
      Run { text: " ".repeat(width - tui.display_width(name)) },
    ])
    numbers.push(Run { text: number.pad_end(width), style: Style { color: style.color } })
  }

  ui.styled_text(names, wraps: false)
  ui.styled_text(numbers, wraps: false)
}

pub fn practice(draft: Draft) {
  ui.panel("Practice", padding: (1, 0), () => practice_counts(draft))
}

// Shows how many times each of the newest patterns is sounded out, and in how many words.
pub fn practice_counts(draft: Draft) {
  (lesson, survey) = (draft.story.lesson, draft.survey)
  newest = draft.course.newest_patterns(lesson)
  if newest.is_empty() {
    return ui.text("No pattern is taught yet.", style: palette.muted)
  }

  var runs = List<Run>()
  for form in newest {
    style = palette.need_style(needs.pattern_need(draft.course.value, form), lesson)
    runs.push(Run { text: form.name(), style })
    runs.push(Run { text: "\u{a0}×{survey.times_practiced(form, lesson)}  " })
  }

  ui.styled_text(runs)
  (count, total) = (survey.practicing_count(newest, lesson), survey.uses.size)
  share = if total == 0 { "" } else { " ({(count * 100 + total / 2) / total}%)" }
  ui.text("in {count} of {total.with_noun("word", "words")}{share}")
}

pub fn suggestion(draft: Draft, usable: Suggestion) {
  style = palette.need_style(usable.reading.need, draft.story.lesson)
  how = if usable.reading.sounding_out.is_met_by(draft.story.lesson) {
    usable.reading.parts.text()
  } else {
    "by sight"
  }

  ui.styled_text(
    [
      Run { text: usable.written, style: Style { ..style, underline: usable.is_practice } },
      Run {
        text: " ".repeat(max(10 - tui.display_width(usable.written), 0)) + " {how}",
        style: palette.muted,
      },
    ],
    wraps: false,
  )
}

pub fn level_text(draft: Draft) -> Text {
  match draft.survey.level {
    :lesson(0) => "No words yet"
    :lesson(number) => "Story level {number}"
    :untaught => "Beyond all lessons"
  }
}
