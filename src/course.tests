import ./fixtures { lesson_text, pattern_named, small_course }
import ./own { Own }
import ./survey { Survey }

fn problem_in(text: Str) -> Text {
  _ = parse(text) catch bad { return "{bad.line_number}: {bad.message}" }
  "none"
}

test "lessons are numbered by their order" {
  course = small_course()
  expect course.lessons.size == 5 and course.lessons[4].title == "Silent e"
  expect course.pattern_lessons.get(pattern_named("sh")) == 4
  expect course.sight_lessons.get("was".char_list()) == 3
  expect course.exceptions.has("said".char_list())
  expect course.divisions.has("mishap".char_list())
}

test "what's taught twice counts from the first time" {
  course = parse("lesson:\r\npatterns: s S\r\nsight: I\r\nlesson:\r\npatterns: s\r\nsight: i\r\n")
  expect course.patterns == [pattern_named("s")]
    and course.lessons[0].patterns == [pattern_named("s")]
  expect course.pattern_lessons.get(pattern_named("s")) == 1
    and course.sight_lessons.get(['i']) == 1
}

test "a course is the same whichever line break it's written with" {
  line_break = each("\r\n", "\r", "\x0b", "\x0c", "\u{85}", "\u{2028}", "\u{2029}")
  expect parse(lesson_text.replace("\n", line_break)) == small_course()
  expect problem_in("lesson:{line_break}{line_break}sight: yo-yo") == `3: "yo-yo" isn't one word`
}

test "the newest patterns are those of the last lesson that has any" {
  expect small_course().newest_patterns(4) == [pattern_named("sh"), pattern_named("th")]
  expect small_course().newest_patterns(3) == small_course().newest_patterns(2)
  expect parse("lesson:\nsight: I\nlesson:\npatterns: s").newest_patterns(1).is_empty()
}

test "a mistake is reported with its line" {
  expect problem_in("# nothing\n") == `1: there's no "lesson:" line`
  expect problem_in("\npatterns: s") == `2: this needs a "lesson:" line above it`
  expect problem_in("sight: I") == `1: this needs a "lesson:" line above it`
  expect problem_in("lesson 1") == `1: expected a name and a colon, as in "lesson:"`
  expect problem_in("lesson:\npatern: s").starts_with("2: expected lesson, patterns,")
  expect problem_in("lesson:\npatterns: a-") == `2: "a-" isn't a pattern such as sh, a-e or -le`
  expect problem_in("lesson:\nsight: yo-yo") == `2: "yo-yo" isn't one word`
  expect problem_in("divide: a cat = a c a t") == `1: "a cat" isn't one word`
  expect problem_in("divide: cat = c a") == `1: the "t" is left out`
  expect problem_in(each("divide: cat", "divide: cat c a t", "divide: ="))
    .starts_with("1: expected a word and its pieces")
}

test "a lesson can list suffixes, which aren't the patterns with the same letters" {
  course = parse("lesson:\npatterns: s +s +ES, -ed +ed +ing +’s +'s")
  expect course.newest_patterns(1).map(form => form.name()).join(" ") == "s +s +es -ed +ed +ing +'s"
}

test "a pattern with a + that isn't a suffix is refused, with its line" {
  name = each("+ly", "+", "++s", "+s+", "+-ed", "+d", "+n't", "+'ll")
  expect problem_in("lesson:\npatterns: {name}")
    == "2: \"{name}\" isn't one of +s, +es, +ed, +ing, +'s"
  expect problem_in("lesson:\npatterns: e{name}").starts_with("2: \"e{name}\" isn't a pattern")
}

test "a word can't be given two readings" {
  expect problem_in("divide: at = a t\ndivide: at = at") == `2: "at" is already divided another way`
  expect problem_in(each("divide: at = a t\nexceptions: at", "exceptions: at\ndivide: at = a t"))
    == `2: "at" can't be both an exception and divided`
}

table Sign   | written: Str {
  letter     | "a"
  capital    | "T"
  digit      | "2"
  apostrophe | "'"
  curly      | "’"
  accent     | "\u{301}"
  hyphen     | "-"
  symbol     | "™"
}

test "a line about a word is refused, unless it applies to that word in a story" (
  signs: List<Sign>,
) {
  written = signs.first_items(4).map(sign => sign.written).join("")
  if written.is_empty() { return }
  letters = words.spell(written).map(letter => "{letter}").join(" ")
  line = each("sight: {written}", "exceptions: {written}", "divide: {written} = {letters}")
  file = "lesson:\n{line}"
  if words.find(written).map(span => span.of(written)) != [written] {
    expect problem_in(file) == "2: \"{written}\" isn't one word"
    return
  }

  // The course has no patterns, so only the line can keep the word from being untaught by the rule.
  found = Survey.new(parse(file), Own {}, written).uses[0].reading.value
  expect found.source != :rule or found.need == :lesson(1)
}

test "no file makes the parser panic" (key: u8, value: Text) {
  keys = ["", "lesson:", "patterns:", "sight:", "exceptions:", "divide:", "divide: ab =", "words:"]
  _ = problem_in("lesson:\n{keys[key % 8]}{value}")
}
