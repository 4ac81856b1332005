// The panels beside the story.
import extra/term_ui as ui
import extra/tui { Run, Style }
import ./draft { Draft }
import ./palette
import ./suggest { Suggestion }
import ./survey { Use }
import ./widgets

// It grows only for a long reason, so that the panels below it seldom jump as the cursor moves.
pub fn word(draft: Draft, use: Use?) {
  ui.panel("Word", height: :at_most(10), padding: (1, 0), () => ui.row(() => {
    // This sets the least height.
    ui.column(width: :fixed(0), height: :fixed(5), () => {})
    ui.column(width: :fill, () => {
      found = use
        else return ui.text("Put the cursor on a word to see its patterns.", style: palette.muted)
      widgets.judgment(draft, found.reading.value)
    })
  }))
}

pub fn practice(draft: Draft) {
  ui.panel("Practice", padding: (1, 0), () => widgets.practice_counts(draft))
}

pub fn suggestion(draft: Draft, usable: Suggestion) {
  style = palette.need_style(usable.reading.need, draft.story.lesson)
  how = if usable.reading.sounding_out.is_met_by(draft.story.lesson) {
    usable.reading.parts.text()
  } else {
    "by sight"
  }

  ui.styled_text(
    [
      Run { text: usable.written, style: Style { ..style, underline: usable.is_practice } },
      Run {
        text: " ".repeat(max(10 - tui.display_width(usable.written), 0)) + " {how}",
        style: palette.muted,
      },
    ],
    wraps: false,
  )
}
