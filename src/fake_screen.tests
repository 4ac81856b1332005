// Helpers that run the view with no terminal, and read back what it shows.
import extra/term_ui as ui
import extra/tui { Run }
import ./app { App }
import ./draft { Draft }
import ./needs { Need }
import ./view
import ./words

pub data Screen { app: App, session: ui.Session }

pub fn Screen.new(take draft: Draft, columns: Int = 80, rows: Int = 24) -> Screen {
  Screen { app: App.new(draft), session: ui.Session.new((columns, rows), view.theme) }
}

pub fn Screen.press(edit self, keys: Str) -> tui.Frame {
  @session.send_keys(keys)
  @session.render((edit provider) => with ui.View = edit provider {
    view.show(edit @app, "story.txt")
  })
}

pub fn Screen.story(self) -> Text { @app.draft.story.text }

pub fn Screen.needs(self) -> List<Need> { @app.draft.survey.uses.map(use => use.reading.need) }

// Returns the runs of the story's first row that are words.
pub fn first_row_words(frame: tui.Frame) -> List<Run> {
  row = frame.runs()[2]
  story_runs = row.split_where(run => run.text.contains("│"))[1]
  story_runs.filter(run => run.text.bytes.all(byte => byte.is_letter()))
}

pub fn marked(frame: tui.Frame) -> List<Text> {
  first_row_words(frame).filter(run => run.style.reverse).map(run => run.text)
}

pub fn shows_all(frame: tui.Frame, texts: [Str]) -> Bool {
  texts.all(text => frame.text().contains(text))
}

// Leaves out borders and spaces, so that it doesn't matter where the text wraps.
pub fn unwrapped(text: Str) -> Text {
  words.text(text.char_list().filter(char => char is not ' ' | '\n' | '\u{2500}'..='\u{257f}'))
}

// Returns what the Word panel says below the parts and their lessons.
pub fn word_panel_reason(frame: tui.Frame) -> Text {
  rows = frame.text().lines()[4..].split_where(line => line.contains("╰"))[0]
  unwrapped(rows.map(row => copy (row.cut_text("││").1 else "")).join(""))
}
