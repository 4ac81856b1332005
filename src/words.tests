fn words_in(story: Str) -> List<Text> {
  find(story).map(span => text(spell(story[span.start..span.end])))
}

test "punctuation, hyphens and line breaks end a word" {
  expect words_in("Sam sat,\n\"Tick-tock!\"—yes") == ["sam", "sat", "tick", "tock", "yes"]
  expect words_in("").is_empty() and words_in(" ... ' 🐈 ❤️ \u{301}").is_empty()
}

test "an apostrophe is part of a word only inside it" {
  expect words_in("'Don’t,' the cats' pal''s") == ["don't", "the", "cats", "pal", "s"]
}

test "whatever is typed for an apostrophe counts as one" {
  mark = each('\'', '’', '\u{2018}', '\u{201b}', 'ʼ', '`', '\u{b4}', '\u{2032}', '\u{ff07}')
  expect words_in("{mark}Don{mark}t{mark} cats{mark}") == ["don't", "cats"]
  expect text(spell("{mark}s")) == "'s"
}

test "numbers and letters of any script are words" {
  expect words_in("3 2nd Ёж") == ["3", "2nd", "ёж"]
}

test "what looks the same is spelled the same" {
  expect words_in("CAFÉ cafe\u{301} ﬁsh s\u{ad}hip") == ["café", "café", "fish", "ship"]
  expect words_in("a\u{200b}cat") == ["a", "cat"]
}

test "parse takes exactly one word" {
  expect parse("Cat") == "cat".char_list()
  expect parse(each("", "a cat", "cat.", "a-e")) is none
}

test "the words are in order, and no letter is left out of them" (story: Text) {
  spans = find(story)
  for index in 1..spans.size { expect spans[index - 1].end < spans[index].start }
  for span in spans { expect parse(story[span.start..span.end]) is not none }
  for at, byte in story.bytes {
    if byte.is_letter() { expect spans.any(span => span.start <= at < span.end) }
  }
}

// Blanks out whatever parts two words, and then trims the quotation marks.
fn model_words(story: Str) -> List<Text> {
  plain = story.replace("\u{ad}", "").replace("’", "'").replace("-", " ").replace("''", " ")
  plain.lower_ascii().words().map(word => copy word.trim_chars("'")).filter(word => word != "")
}

test "the words of every short text match a plain model" {
  var stories: List<Text> = [""]
  for _ in 0..5 {
    stories = stories.flat_map(start => "A3'’- \u{ad}".chars.map(char => "{start}{char}"))
    for story in stories {
      expect (story, words_in(story)) == (story, model_words(story))
    }
  }
}
