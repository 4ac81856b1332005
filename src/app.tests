import ./course
import ./fixtures { draft_of }
import ./story { Story }

test "a suggestion is left in lower case if a capital would make it another word" {
  turkish = course.parse("lesson:\npatterns: ı l k\nwords: ılık")
  var app = App.new(Draft.of(turkish, Story { text: "Kl" }) else panic("there's no lesson 1"))
  app.use_suggestion(app.suggestions()[0].written)
  expect app.draft.story.text == "ılık" and app.draft.survey.marked_count(1) == 0
}

test "whatever letter a word begins with, it's the same word with its capital" {
  for code in 0..0x20000 {
    letter = Char.of(u32(code)) else continue
    if unicode.title_char(letter) == letter { continue }
    for written in ["{letter}a", "{letter}\u{307}a"] {
      expect (written, words.parse(capitalized(written))) == (written, words.parse(written))
    }
  }

  expect capitalized("élan") == "Élan"
}

test "Ctrl-N gets past a number that has an Arabic number sign" {
  text = "at \u{600}12 ship"
  var app = App.new(draft_of(text, 1))
  for _ in 0..2 { app.go_to_next_marked() }
  expect text[app.cursor()..] == "ship"
}
