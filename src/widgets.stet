// What's shown both on the main screen and in a dialog.
import extra/term_ui as ui
import extra/tui { Run, Style }
import ./draft { Draft }
import ./needs
import ./palette
import ./reading { Reading }
import ./reason

// Shows a word's parts, their lessons and its reason.
pub fn judgment(draft: Draft, found: Reading) {
  parts_with_lessons(draft, found)
  ui.text(reason.explain(draft.course.value, draft.story.own, found))
}

// Shows each part above the number of its lesson.
fn parts_with_lessons(draft: Draft, found: Reading) {
  var names = List<Run>(), numbers = List<Run>()
  for (name, need) in reason.part_needs(draft.course.value, found) {
    style = palette.need_style(need, draft.story.lesson)
    number = need.label()
    width = max(tui.display_width(name), number.size) + 1
    names.extend([
      Run { text: name, style },
      Run { text: " ".repeat(width - tui.display_width(name)) },
    ])
    numbers.push(Run { text: number.pad_end(width), style: Style { color: style.color } })
  }

  ui.styled_text(names, wraps: false)
  ui.styled_text(numbers, wraps: false)
}

// Shows how many times each of the newest patterns is sounded out, and in how many words.
pub fn practice_counts(draft: Draft) {
  (lesson, survey) = (draft.story.lesson, draft.survey)
  newest = draft.course.newest_patterns(lesson)
  if newest.is_empty() {
    return ui.text("No pattern is taught yet.", style: palette.muted)
  }

  var runs = List<Run>()
  for form in newest {
    style = palette.need_style(needs.pattern_need(draft.course.value, form), lesson)
    runs.push(Run { text: form.name(), style })
    runs.push(Run { text: "\u{a0}×{survey.times_practiced(form, lesson)}  " })
  }

  ui.styled_text(runs)
  (count, total) = (survey.practicing_count(newest, lesson), survey.uses.size)
  share = if total == 0 { "" } else { " ({(count * 100 + total / 2) / total}%)" }
  ui.text("in {count} of {total.with_noun("word", "words")}{share}")
}

pub fn level_text(draft: Draft) -> Text {
  match draft.survey.level {
    :lesson(0) => "No words yet"
    :lesson(number) => "Story level {number}"
    :untaught => "Beyond all lessons"
  }
}
