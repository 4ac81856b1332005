// A sequence of lessons, and the file that it's read from.
import unicode
import ./entries { BadLine, Entry }
import ./parts { Parts }
import ./pattern { Pattern }
import ./suffix { Suffix }
import ./words { Spelling }

// Lessons are numbered by their order in the file.
pub type LessonNumber = Int where it >= 1

pub data Lesson {
  title: Text,
  patterns: List<Pattern> = [],
  // Each has the way that this lesson first writes it.
  sight_words: Map<Spelling, Text> = Map(),
}

pub type Course {
  pub readonly lessons: List<Lesson> = [],
  // Every lesson's patterns.
  pub readonly patterns: List<Pattern> = [],
  // These give the first lesson that teaches each, since a later one may go over it again.
  pub readonly pattern_lessons: Map<Pattern, LessonNumber> = Map(),
  pub readonly sight_lessons: Map<Spelling, LessonNumber> = Map(),
  // The words that don't sound as they're spelled.
  pub readonly exceptions: Set<Spelling> = Set(),
  // The words that the usual rule would divide wrongly.
  pub readonly divisions: Map<Spelling, Parts> = Map(),
  // The words on the `words:`, `sight:` and `divide:` lines.
  pub readonly listed_words: Set<Spelling> = Set(),
  // The words that may be suggested, each with the way to write it, so that a name keeps its
  // capital.
  pub readonly vocabulary: Map<Spelling, Text> = Map(),
}
  claim every form, _ in @pattern_lessons { @patterns.has(form) }
  claim every form in @patterns { @pattern_lessons.has(form) }
  claim parts.each_spells_its_word(@divisions)

  // A pattern or a sight word counts from the first lesson that lists it.
  claim every form, number in @pattern_lessons {
    number <= @lessons.size and @lessons[number - 1].patterns.has(form)
  }

  claim every index, lesson in @lessons {
    every form in lesson.patterns {
      @pattern_lessons.get(form) is some(first) and first <= index + 1
    }
  }

  claim every word, number in @sight_lessons {
    number <= @lessons.size and @lessons[number - 1].sight_words.has(word)
  }

  claim every index, lesson in @lessons {
    every word, _ in lesson.sight_words {
      @sight_lessons.get(word) is some(first) and first <= index + 1
    }
  }

// Fails with a BadLine. A course that's returned has at least one lesson.
pub fn parse(text: Str) -> Course {
  var course = Course {}
  for entry in entries.parse(with_plain_line_breaks(text)) {
    match entry.key {
      "lesson" => course.lessons.push(Lesson { title: entry.value })
      "patterns" => course.add_patterns(entry)
      "sight" => course.add_sight_words(entry)
      "exceptions" => course.add_exceptions(entry)
      "divide" => course.add_division(entry)
      "words" => course.add_listed_words(entry.value)
      else => fail entry.problem(
        "expected lesson, patterns, sight, exceptions, divide or words before the colon"
      )
    }
  }

  if course.lessons.is_empty() {
    fail BadLine { line_number: 1, message: "there's no \"lesson:\" line" }
  }

  course
}

// Any other break would hide the line after it, in a title or a comment.
fn with_plain_line_breaks(text: Str) -> Text {
  var plain = text.replace("\r\n", "\n")
  for line_break in ["\r", "\x0b", "\x0c", "\u{85}", "\u{2028}", "\u{2029}"] {
    plain = plain.replace(line_break, "\n")
  }

  plain
}

fn Course.lesson_being_read(self, entry: Entry) -> LessonNumber {
  LessonNumber.of(@lessons.size) else fail entry.problem("this needs a \"lesson:\" line above it")
}

fn Course.add_patterns(edit self, entry: Entry) {
  number = @lesson_being_read(entry)
  for name in entry.items() {
    form = parse_pattern(entry, name)
    @lessons[number - 1].patterns.push_unique(form)
    if not @pattern_lessons.has(form) {
      @patterns.push(form)
      @pattern_lessons[form] = number
    }
  }
}

fn parse_pattern(entry: Entry, name: Str) -> Pattern {
  if Suffix.parse(name) is some(found) { return found.pattern() }
  if name.starts_with("+") { fail entry.problem(suffix.not_a_suffix(name)) }
  Pattern.parse(name) else fail entry.problem("\"{name}\" isn't a pattern such as sh, a-e or -le")
}

fn Course.add_sight_words(edit self, entry: Entry) {
  number = @lesson_being_read(entry)
  for written in entry.items() {
    word = entry.one_word(written)
    _ = @lessons[number - 1].sight_words.get_or_insert(word, written)
    if not @sight_lessons.has(word) { @sight_lessons[word] = number }
  }

  @add_listed_words(entry.value)
}

fn Course.add_exceptions(edit self, entry: Entry) {
  for word in entry.spellings() {
    if @divisions.has(word) { fail contradiction(entry, word) }
    @exceptions.add(word)
  }
}

fn Course.add_division(edit self, entry: Entry) {
  // Only a lesson file is held to this, since a story mustn't be kept from opening by such a line.
  (written, pieces) = entry.value.cut('=')
  if pieces is not none and not written.is_blank() { _ = entry.one_word(written.trim()) }

  word = entry.add_division(edit @divisions)
  if @exceptions.has(word) { fail contradiction(entry, word) }
  @add_listed_words(written)
}

fn contradiction(entry: Entry, word: Spelling) -> BadLine {
  entry.problem("\"{words.text(word)}\" can't be both an exception and divided")
}

// A word of the lesson file is suggested as it's first written there.
fn Course.add_listed_words(edit self, text: Str) {
  for span in words.find(text) {
    written = span.of(text)
    word = words.spell(written)
    @listed_words.add(word)
    if not @vocabulary.has(word) { @vocabulary[word] = written }
  }
}

// Adds each new word of any text. A capital may only be there to begin a sentence or to shout, so
// a word is written in the first of its ways that has the fewest.
pub fn Course.add_vocabulary(edit self, text: Str) {
  claim identical(self, Course { ..old self, vocabulary: @vocabulary })

  var found = Map<Spelling, Str>()
  for span in words.find(text) {
    written = span.of(text)
    edit kept = found.get_or_insert(words.spell(written), written)
    if written != kept and capital_count(written) < capital_count(kept) { kept = written }
  }

  for word, written in found {
    if not @vocabulary.has(word) { @vocabulary[word] = written }
  }
}

// A title-case letter, such as ǅ, isn't upper case, but is a capital.
fn capital_count(written: Str) -> Size {
  written.char_list().count(char => unicode.is_upper(char) or unicode.category(char).label == "Lt")
}

// Returns whether the lesson file has the word. Those that were only added to the vocabulary don't
// count, so that --words never changes a mark.
pub fn Course.has_word(self, word: Spelling) -> Bool {
  @listed_words.has(word) or @exceptions.has(word)
}

// Returns the patterns of the last lesson up to `lesson` that teaches any.
pub fn Course.newest_patterns(self, lesson: LessonNumber) -> List<Pattern> {
  spec so_far = @lessons.first_items(lesson)
  claim if so_far.all(taught => taught.patterns.is_empty()) { result.is_empty() }
  claim every index, taught in so_far {
    if not taught.patterns.is_empty()
        and so_far[index + 1..].all(later => later.patterns.is_empty()) {
      result == taught.patterns
    }
  }

  newest = @lessons.first_items(lesson).last_where(taught => not taught.patterns.is_empty())
  if newest is some(taught) { taught.patterns } else { [] }
}
