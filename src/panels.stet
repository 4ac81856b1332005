// The panels beside the story.
import extra/term_ui as ui
import extra/tui { Run, Style }
import ./breakdown
import ./course { Course }
import ./draft { Draft }
import ./needs { Need }
import ./palette
import ./pattern { Pattern }
import ./reading { Holdup, Reading }
import ./suggest { Suggestion }
import ./survey { Use }
import ./words

// It grows only for a long reason, so that the panels below it seldom jump as the cursor moves.
pub fn word(draft: Draft, use: Use?) {
  ui.panel("Word", height: :at_most(10), padding: (1, 0), () => ui.row(() => {
    // This sets the least height.
    ui.column(width: :fixed(0), height: :fixed(5), () => {})
    ui.column(width: :fill, () => {
      found = use
        else return ui.text("Put the cursor on a word to see its patterns.", style: palette.muted)
      judgment(draft, found.reading.value)
    })
  }))
}

pub fn judgment(draft: Draft, found: Reading) {
  parts_with_lessons(draft, found)
  ui.text(explain(draft, found))
}

// Returns the name of each part, and what it needs. A group at the join comes after the suffix, and
// a contraction's short form is in pieces.
fn part_needs(draft: Draft, found: Reading) -> List<(Text, Need)> {
  course = draft.course.value
  match found.parts {
    :pieces(pieces) => pieces.map(piece => named_need(course, piece.pattern))
    :joined(joined) => {
      base_need = reading.read(course, draft.story.own, joined.base).need
      added = breakdown.added_patterns(course, joined, found.source)
      [(words.text(joined.base), base_need)] + added.map(form => named_need(course, form))
    }
  }
}

fn named_need(course: Course, form: Pattern) -> (Text, Need) {
  (form.name(), needs.pattern_need(course, form))
}

// Shows each part above the number of its lesson.
fn parts_with_lessons(draft: Draft, found: Reading) {
  var names = List<Run>(), numbers = List<Run>()
  for (name, need) in part_needs(draft, found) {
    style = palette.need_style(need, draft.story.lesson)
    number = palette.need_label(need)
    width = max(tui.display_width(name), number.size) + 1
    names.extend([
      Run { text: name, style },
      Run { text: " ".repeat(width - tui.display_width(name)) },
    ])
    numbers.push(Run { text: number.pad_end(width), style: Style { color: style.color } })
  }

  ui.styled_text(names, wraps: false)
  ui.styled_text(numbers, wraps: false)
}

const allowed_note = "Allowed in this story."

// Says which lesson a word needs, and why.
pub fn explain(draft: Draft, found: Reading) -> Text {
  own = draft.story.own
  if found.passes_as_allowed(own) { return allowed_note }

  why = match found.need {
    _ if found.held_back_by is some(holdup) => blame(draft, holdup)
    :lesson(number) if found.need != found.sounding_out => "By sight from lesson {number}."
    :lesson(number) => "Needs {deciding_parts(draft, found)} from lesson {number}."
    :untaught if found.source is :exception => "No lesson teaches it by sight."
    :untaught => "No lesson teaches {deciding_parts(draft, found)}."
  }

  match found.source {
    :author if own.allowed.has(found.word) => "{allowed_note} Your own division wins. {why}"
    :author => "{why} Your own division."
    :course => "{why} The lesson file divides it."
    :exception => "{why} It's an exception."
    :rule => why
  }
}

// Says what a base is waiting for, and what else is due with that.
fn blame(draft: Draft, holdup: Holdup) -> Text {
  base = holdup.base.value
  name = "\"{words.text(base.word)}\""
  added = holdup.along_with.map(form => form.name()).join(", ")
  is_alone = holdup.along_with.is_empty()
  match base.need {
    :lesson(number) if base.passes_as_allowed(draft.story.own) =>
      "Needs {added} from lesson {number}. {name} is allowed in this story."
    :lesson(number) if base.need != base.sounding_out => if is_alone {
      "Needs {name} by sight from lesson {number}."
    } else {
      "Needs {added}, and {name} by sight, from lesson {number}."
    }
    :lesson(number) => if is_alone {
      "Needs {deciding_parts(draft, base)} from lesson {number}, for {name}."
    } else {
      "Needs {added}, and {deciding_parts(draft, base)} for {name}, from lesson {number}."
    }
    :untaught if base.source is :exception => if is_alone {
      "Held back by {name}, an exception."
    } else {
      "No lesson teaches {added}. Held back by {name}, an exception."
    }
    :untaught => if is_alone {
      "No lesson teaches {deciding_parts(draft, base)}, in {name}."
    } else {
      "No lesson teaches {added}, or {deciding_parts(draft, base)} in {name}."
    }
  }
}

fn deciding_parts(draft: Draft, found: Reading) -> Text {
  var deciding = Set<Text>()
  for (name, need) in part_needs(draft, found) {
    if need == found.need { deciding.add(name) }
  }

  deciding.keys().join(", ")
}

pub fn practice(draft: Draft) {
  ui.panel("Practice", padding: (1, 0), () => practice_counts(draft))
}

// Shows how many times each of the newest patterns is sounded out, and in how many words.
pub fn practice_counts(draft: Draft) {
  (lesson, survey) = (draft.story.lesson, draft.survey)
  newest = draft.course.newest_patterns(lesson)
  if newest.is_empty() {
    return ui.text("No pattern is taught yet.", style: palette.muted)
  }

  var runs = List<Run>()
  for form in newest {
    style = palette.need_style(needs.pattern_need(draft.course.value, form), lesson)
    runs.push(Run { text: form.name(), style })
    runs.push(Run { text: "\u{a0}×{survey.times_practiced(form, lesson)}  " })
  }

  ui.styled_text(runs)
  (count, total) = (survey.practicing_count(newest, lesson), survey.uses.size)
  share = if total == 0 { "" } else { " ({(count * 100 + total / 2) / total}%)" }
  ui.text("in {count} of {total.with_noun("word", "words")}{share}")
}

pub fn suggestion(draft: Draft, usable: Suggestion) {
  style = palette.need_style(usable.reading.need, draft.story.lesson)
  how = if usable.reading.sounding_out.is_met_by(draft.story.lesson) {
    usable.reading.parts.text()
  } else {
    "by sight"
  }

  ui.styled_text(
    [
      Run { text: usable.written, style: Style { ..style, underline: usable.is_practice } },
      Run {
        text: " ".repeat(max(10 - tui.display_width(usable.written), 0)) + " {how}",
        style: palette.muted,
      },
    ],
    wraps: false,
  )
}

pub fn level_text(draft: Draft) -> Text {
  match draft.survey.level {
    :lesson(0) => "No words yet"
    :lesson(number) => "Story level {number}"
    :untaught => "Beyond all lessons"
  }
}
