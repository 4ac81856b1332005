import ./fixtures { draft_of }

test "a suggestion is left in lower case if a capital would make it another word" {
  turkish = "lesson:\npatterns: ı l k\nwords: ılık"
  var app = App.new(draft_of("Kl", 1, turkish))
  app.use_suggestion(app.suggestions()[0].written)
  expect app.draft.story.text == "ılık" and app.draft.survey.marked_count(1) == 0
}

test "whatever letter a word begins with, it's the same word with its capital" {
  for code in 0..0x20000 {
    letter = Char.of(u32(code)) else continue
    if unicode.title_char(letter) == letter { continue }
    for written in ["{letter}a", "{letter}\u{307}a"] {
      expect (written, words.parse(capitalized(written))) == (written, words.parse(written))
    }
  }

  expect capitalized("élan") == "Élan"
}

test "Ctrl-N gets past a number that has an Arabic number sign" {
  text = "at \u{600}12 ship"
  var app = App.new(draft_of(text, 1))
  for _ in 0..2 { app.go_to_next_marked() }
  expect text[app.cursor()..] == "ship"
}

// Some of these make one grapheme with their neighbor, and the cursor can't go inside that.
const joining: List<Text> = [
  "x",
  " ",
  "\n",
  "'",
  "\u{301}",
  "\u{200d}",
  "\u{600}",
  "\u{e33}",
  "\u{ff9e}",
]

fn joining_text(choices: [u8]) -> Text {
  choices.first_items(30).map(choice => joining[choice % joining.size]).join("")
}

test "going to a word never stops short of it, and Ctrl-N reaches the last" (choices: List<u8>) {
  text = joining_text(choices) + " x"
  var app = App.new(draft_of(text, 1))
  uses = app.draft.survey.uses
  var furthest = 0
  for _ in uses {
    app.go_to_next_marked()
    furthest = max(furthest, app.cursor())
  }

  expect furthest == text.size - 1
  for use in uses {
    app.go_to(use)
    expect app.cursor() >= use.span.start
    expect unicode.grapheme_count(text[use.span.start..app.cursor()]) <= 1
  }
}

// Presses a key once for each byte of the story, and returns where the cursor ends up.
fn held_down(edit app: App, key: tui.Key, columns: Size) -> Size {
  for _ in 0..app.draft.story.text.size { _ = app.handle_event(:key(key, :plain), columns, 5) }
  app.cursor()
}

test "Down gets past a row that ends inside a grapheme" {
  var app = App.new(draft_of("\u{ff9e}\u{e33}x x", 1))
  expect held_down(edit app, :down, 2) == 9
}

test "Down and Up always reach the ends of the story" (choices: List<u8>, columns: u8) {
  text = joining_text(choices)
  var app = App.new(draft_of(text, 1))
  expect held_down(edit app, :down, columns % 8 + 1) == text.size
  expect held_down(edit app, :up, columns % 8 + 1) == 0
}
