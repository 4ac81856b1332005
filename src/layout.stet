// Wraps a story into the rows of a page, and moves between them.
import unicode
import extra/tui
import ./words { Span }

// Rows of a story, without their line breaks. The cursor is in the row at `cursor_row`.
pub data Page { rows: List<Span>, cursor_row: Size } where cursor_row < rows.size

// Returns at most `height` rows. The cursor's is in the middle, unless that would leave some blank.
pub fn page(text: Str, cursor: Size, columns: Size, height: Size) -> Page {
  require cursor <= text.size and height > 0

  near = rows_near(text, cursor, columns, height)
  first = max(min(near.cursor_row - height / 2, near.rows.size - height), 0)
  Page { rows: copy near.rows[first..].first_items(height), cursor_row: near.cursor_row - first }
}

// Returns where the cursor goes when it moves down by `count` rows, or up if that's negative.
pub fn move_by_rows(text: Str, cursor: Size, columns: Size, count: Int) -> Size {
  require cursor <= text.size

  near = rows_near(text, cursor, columns, count.abs())
  target = near.cursor_row + count
  if target < 0 { return 0 }
  row = near.rows.get(target) else return text.size

  // The end of a row that wraps is the start of the next one.
  wraps = near.rows.get(target + 1)?.start == row.end
  var offset = row.start
  var room: Int = width(text[near.rows[near.cursor_row].start..cursor])
  for grapheme in unicode.graphemes(row.of(text)) {
    room -= width(grapheme)
    if room < 0 or wraps and offset + grapheme.size == row.end { break }
    offset += grapheme.size
  }

  offset
}

// A tab is shown as a space, so that a character's width doesn't depend on where it is.
pub fn shown(text: Str) -> Text { text.replace("\t", " ") }

pub fn width(text: Str) -> Size { tui.display_width(shown(text)) }

// Wraps the cursor's line and `reach` lines on each side, so that a long story is no slower to
// draw.
fn rows_near(text: Str, cursor: Size, columns: Size, reach: Int) -> Page {
  var start = line_start(text, cursor), end = line_end(text, cursor)
  for _ in 0..reach {
    if start > 0 { start = line_start(text, start - 1) }
    if end < text.size { end = line_end(text, end + 1) }
  }

  var rows = List<Span>()
  for line in text[start..end].split('\n') {
    rows.append(wrap_line(line, start, columns))
    start += line.size + 1
  }

  Page { cursor_row: rows.partition_point(row => row.start <= cursor) - 1, rows }
}

fn wrap_line(line: Str, start: Size, columns: Size) -> List<Span> {
  if line.is_empty() { return [Span { start, end: start }] }
  var rows = List<Span>(), at = start
  for runs in tui.wrap([tui.Run { text: shown(line) }], columns) {
    end = at + runs.sum(run => run.text.size)
    rows.push(Span { start: at, end })
    at = end
  }

  rows
}

fn line_start(text: Str, offset: Size) -> Size {
  if text[..offset].find_last('\n') is some(at) { at + 1 } else { 0 }
}

fn line_end(text: Str, offset: Size) -> Size { offset + text[offset..].find_or_end('\n') }
