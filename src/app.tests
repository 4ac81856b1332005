import ./course
import ./fixtures { draft_of }
import ./story { Story }

test "a suggestion is left in lower case if a capital would make it another word" {
  turkish = course.parse("lesson:\npatterns: ı l k\nwords: ılık")
  var app = App.new(Draft.of(turkish, Story { text: "Kl" }) else panic("there's no lesson 1"))
  app.use_suggestion(app.suggestions()[0].written)
  expect app.draft.story.text == "ılık" and app.draft.survey.marked_count(1) == 0
}

test "whatever letter a word begins with, it's the same word with its capital" {
  for code in 0..0x20000 {
    letter = Char.of(u32(code)) else continue
    if unicode.title_char(letter) == letter { continue }
    for written in ["{letter}a", "{letter}\u{307}a"] {
      expect (written, words.parse(capitalized(written))) == (written, words.parse(written))
    }
  }

  expect capitalized("élan") == "Élan"
}

test "Ctrl-N gets past a number that has an Arabic number sign" {
  text = "at \u{600}12 ship"
  var app = App.new(draft_of(text, 1))
  for _ in 0..2 { app.go_to_next_marked() }
  expect text[app.cursor()..] == "ship"
}

// Some of these make one grapheme with their neighbor, and the cursor can't go inside that.
const joining: List<Text> = [
  "x",
  " ",
  "\n",
  "'",
  "\u{301}",
  "\u{200d}",
  "\u{600}",
  "\u{e33}",
  "\u{ff9e}",
]

test "going to a word never stops short of it, and Ctrl-N reaches the last" (choices: List<u8>) {
  text = choices.first_items(30).map(choice => joining[choice % joining.size]).join("") + " x"
  var app = App.new(draft_of(text, 1))
  uses = app.draft.survey.uses
  var furthest = 0
  for _ in uses {
    app.go_to_next_marked()
    furthest = max(furthest, app.cursor())
  }

  expect furthest == text.size - 1
  for use in uses {
    app.go_to(use)
    expect app.cursor() >= use.span.start
    expect unicode.grapheme_count(text[use.span.start..app.cursor()]) <= 1
  }
}
