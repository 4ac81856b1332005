fn rows_of(text: Str, cursor: Size, columns: Size, height: Size) -> List<Str> {
  page(text, cursor, columns, height).rows.map(row => text[row.start..row.end])
}

test "lines wrap between words, and an empty line is a row" {
  expect rows_of("the cat sat\n\non it\n", 0, 8, 9) == ["the cat ", "sat", "", "on it", ""]
  expect rows_of("", 0, 8, 9) == [""]
}

test "a long story scrolls to keep the cursor in the middle" {
  text = "a\nb\nc\nd\ne\nf"
  expect rows_of(text, 0, 8, 3) == ["a", "b", "c"]
  expect rows_of(text, 6, 8, 3) == ["c", "d", "e"]
  expect rows_of(text, 11, 8, 3) == ["d", "e", "f"]
}

test "moving by rows keeps the column where it can" {
  text = "the cat sat\n日本 it"
  expect move_by_rows(text, 1, 8, 1) == 9 and move_by_rows(text, 9, 8, -1) == 1
  expect move_by_rows(text, 6, 8, 1) == 11
  expect move_by_rows(text, 2, 8, 2) == 15 and move_by_rows(text, 1, 8, 2) == 12
  expect move_by_rows("ab cdefg", 8, 5, -1) == 2
}

test "moving past the first or last row goes to that end of the story" {
  expect move_by_rows("ab\ncd", 1, 8, -1) == 0 and move_by_rows("ab\ncd", 4, 8, 9) == 5
}

test "the cursor is always on the page" (before: Text, after: Text, columns: u8, extra_rows: u8) {
  text = before + after
  shown_page = page(text, before.size, columns, Int(extra_rows) + 1)
  row = shown_page.rows[shown_page.cursor_row]
  expect row.start <= before.size <= row.end
  expect move_by_rows(text, before.size, columns, -1) <= before.size
  expect move_by_rows(text, before.size, columns, 1) >= before.size
}
