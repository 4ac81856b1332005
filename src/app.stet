// The state of the editor, and what the author can do to it. It knows nothing about the screen.
import unicode
import extra/tui
import ./course { LessonNumber }
import ./draft { Draft }
import ./layout
import ./parts { Parts }
import ./reading
import ./suggest { Suggestion }
import ./survey { Use }
import ./words { Spelling }

pub type Dialog =
  | lessons(selected: Size)
  | division(word: Spelling, typed: Text)
  | report(selected: Size)

const max_suggestions = 50

// `editor` has the draft's text too, with the cursor and the steps to undo.
pub type App {
  pub readonly draft: Draft,
  editor: tui.Editor,
  pub dialog: Dialog? = none,
  pub selected_suggestion: Size = 0,
}
  claim @editor.before_cursor.bytes + @editor.after_cursor.bytes == @draft.story.text.bytes

pub fn App.new(take draft: Draft) -> App {
  var editor = tui.Editor.with_text(draft.story.text, [])
  editor.set_cursor(0)
  App { draft, editor }
}

pub fn App.cursor(self) -> Size { @editor.before_cursor.size }

pub fn App.word_at_cursor(self) -> Use? { @draft.survey.use_at(@cursor()) }

// Applies an editing key or a paste, and returns false for any other event. `columns` and `rows`
// are the size of the page.
pub fn App.handle_event(edit self, event: tui.Event, columns: Size, rows: Size) -> Bool {
  match event {
    :key(:up, _) => @move_by_rows(-1, columns)
    :key(:down, _) => @move_by_rows(1, columns)
    :key(:page_up, _) => @move_by_rows(-rows, columns)
    :key(:page_down, _) => @move_by_rows(rows, columns)
    :key(:home, :ctrl) => @editor.set_cursor(0)
    :key(:end, :ctrl) => @editor.set_cursor(@draft.story.text.size)
    else => return @edit_text(event)
  }

  true
}

// Handles the keys that don't depend on how the story is wrapped.
pub fn App.edit_text(edit self, event: tui.Event) -> Bool {
  match event {
    :key(:enter, _) => _ = @editor.handle_event(:paste("\n"))
    :key(:char('z'), :ctrl) => _ = @editor.undo()
    :key(:char('y'), :ctrl) => _ = @editor.redo()
    else => if not @editor.handle_event(event) { return false }
  }

  @draft.set_text(@editor.text())
  true
}

fn App.move_by_rows(edit self, count: Int, columns: Size) {
  offset = layout.move_by_rows(@draft.story.text, @cursor(), columns, count)
  if count > 0 { @move_to_or_past(offset) } else { @editor.set_cursor(offset) }
}

pub fn App.go_to_next_marked(edit self) {
  if @draft.survey.next_marked(@cursor(), @draft.story.lesson) is some(span) {
    @move_to_or_past(span.start)
  }
}

pub fn App.go_to(edit self, use: Use) {
  @move_to_or_past(use.span.start)
  @dialog = none
}

// A word or a row may start inside a grapheme, where the cursor can't go.
fn App.move_to_or_past(edit self, offset: Size) {
  @editor.set_cursor(offset)
  if @cursor() < offset {
    @editor.set_cursor(@cursor() + unicode.first_graphemes(@editor.after_cursor, 1).size)
  }
}

pub fn App.open_lessons(edit self) { @dialog = :lessons(@draft.story.lesson - 1) }

pub fn App.choose_lesson(edit self, lesson: LessonNumber) {
  @draft.set_lesson(lesson)
  @dialog = none
}

pub fn App.open_division(edit self) {
  use = @word_at_cursor() else return
  @dialog = :division(use.reading.word, use.reading.parts.text())
}

// A blank division removes the author's own. One that doesn't spell the word fails with a Misfit.
pub fn App.divide(edit self, word: Spelling, typed: Str) {
  claim if typed.is_blank() { not @draft.story.own.divisions.has(word) }
  claim if not typed.is_blank() and Parts.parse(word, typed) returns parsed {
    @draft.story.own.divisions.get(word) == parsed
  }

  @draft.set_division(word, if typed.is_blank() { none } else { Parts.parse(word, typed) })
  @dialog = none
}

pub fn App.toggle_allowed(edit self) {
  spec at_cursor = (old @word_at_cursor())
  claim @draft.story.text == old @draft.story.text
  claim every word: Spelling {
    (@draft.story.own.allowed.has(word) != (old @draft.story.own.allowed).has(word))
      == (at_cursor is some(use) and words.spell(use.span.of(old @draft.story.text)) == word)
  }

  use = @word_at_cursor() else return
  @draft.toggle_allowed(copy use.span.of(@draft.story.text))
}

pub fn App.suggestions(self) -> List<Suggestion> {
  claim every suggestion in result {
    reading.read_written(@draft.course.value, @draft.story.own, suggestion.written).need
      .is_met_by(@draft.story.lesson)
  }

  claim every usable in @draft.usable.value {
    result.has(usable)
      or result.size == max_suggestions
      or usable.reading.word.is_empty()
      or @word_at_cursor() is some(use) and use.reading.word == usable.reading.word
  }

  typed: Spelling = if @word_at_cursor() is some(use) { use.reading.word } else { [] }
  suggest.best(@draft.usable.value, typed, max_suggestions)
}

// Writes the word in place of the one at the cursor, if there is one, and keeps that one's capital.
pub fn App.use_suggestion(edit self, word: Str) {
  text = @draft.story.text
  span = @word_at_cursor()?.span else words.Span { start: @cursor(), end: @cursor() }
  is_capital = span.of(text).chars.first() is some(first) and unicode.is_upper(first)
  written = if is_capital { capitalized(word) } else { copy word }
  (before, after) = (text[..span.start], text[span.end..])

  // `Editor.replace` would move an end that's inside a grapheme, as before an invisible joiner.
  @editor.set_text(before + kept_apart(before, written, after), after)
  @draft.set_text(@editor.text())
}

// Leaves the word as it is if its capital is another letter's, as I is for ı.
fn capitalized(word: Str) -> Text {
  claim words.spell(result) == words.spell(word)

  first = word.chars.first() else return word
  with_capital = "{unicode.title_char(first)}{word[first.utf8_size()..]}"
  if words.spell(with_capital) == words.spell(word) { with_capital } else { word }
}

// Adds a space wherever an apostrophe would join the word to its neighbor, making another word.
fn kept_apart(before: Str, word: Str, after: Str) -> Text {
  joins_before = words.find(before + word).last()?.start != before.size
  joins_after = words.find(word + after).first()?.end != word.size
  "{if joins_before { " " } else { "" }}{word}{if joins_after { " " } else { "" }}"
}
