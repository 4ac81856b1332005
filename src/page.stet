// Draws the story, with each word in the color of its lesson.
import extra/tui { Frame, Run, Style }
import ./draft { Draft }
import ./layout
import ./palette
import ./reading_rules { sounds_out_any }
import ./survey { Use }
import ./words { Span }

// The last column is kept for the cursor.
pub fn text_columns(columns: Size) -> Size { max(columns - 1, 1) }

pub fn draw(edit frame: Frame, draft: Draft, cursor: Size, shows_cursor: Bool) {
  if frame.rows == 0 or frame.columns == 0 { return }
  text = draft.story.text
  page = layout.page(text, cursor, text_columns(frame.columns), frame.rows)
  for index, row in page.rows { frame.put_row(0, index, styled_row(draft, row)) }

  if shows_cursor {
    // Spaces at the end of a row may pass the edge.
    column = layout.width(text[page.rows[page.cursor_row].start..cursor])
    frame.cursor = (min(column, frame.columns - 1), page.cursor_row)
  }
}

// A word that's wider than the page is spread over several rows.
fn styled_row(draft: Draft, row: Span) -> List<Run> {
  text = draft.story.text
  uses = draft.survey.uses
  var runs = List<Run>(), at = row.start
  for use in uses[uses.partition_point(use => use.span.end <= row.start)..] {
    if use.span.start >= row.end { break }
    (start, end) = (max(use.span.start, row.start), min(use.span.end, row.end))
    runs.push(Run { text: layout.shown(text[at..start]) })
    runs.push(Run { text: text[start..end], style: word_style(draft, use) })
    at = end
  }

  runs.push(Run { text: layout.shown(text[at..row.end]) })
  runs
}

fn word_style(draft: Draft, use: Use) -> Style {
  // The words that are drawn as marked are the ones that the survey counts as marked.
  claim result.reverse == use.is_marked(draft.story.lesson)

  // Those that are underlined are the ones that it counts as practice.
  claim result.underline == sounds_out_any(
    use.reading.value,
    draft.course.newest_patterns(draft.story.lesson),
    draft.story.lesson,
  )

  lesson = draft.story.lesson
  is_practice = use.reading.practices_any(draft.course.newest_patterns(lesson), lesson)
  Style { ..palette.need_style(use.reading.need, lesson), underline: is_practice }
}
