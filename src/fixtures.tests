// The courses, helpers and fakes that many tests share.
import system { FakeEnv }
import ./course { Course, LessonNumber }
import ./draft { Draft }
import ./needs { Need }
import ./own { Own }
import ./parts { Parts }
import ./pattern { Pattern }
import ./reading
import ./story { Story }

pub const lesson_text = """
  # A comment
  lesson: First letters
    patterns: s a t p i
    sight: the, a
  lesson: More letters
    patterns: h m c k e n w d  # Another comment
  lesson: Sight words
    sight: was this
  lesson: Two letters, one sound
    patterns: sh th
  lesson: Silent e
    patterns: a-e

  exceptions: was said the
  divide: mishap = m i s h a p
  words: sat sit tap cat hip ship shin this cake shake dog
  """

pub fn small_course() -> Course { course.parse(lesson_text) }

const sample_bytes: [u8] = embed "../examples/lessons.txt"

pub fn sample_text() -> Text { sample_bytes.utf8_lossy() }

// The sample course as it was before it taught suffixes.
pub fn sample_without_suffixes() -> Text {
  var text = sample_text().replace("+ed", "-ed")
  for name in [" +s", " +'s", " +es", " +ing"] { text = text.replace(name, "") }
  text
}

pub fn pattern_named(name: Str) -> Pattern {
  Pattern.parse(name) else panic("{name} isn't a pattern")
}

// Returns the word's parts, as an author writes them, and what it needs.
pub fn judged(word: Str, lessons: Str = sample_text(), own: Own = Own {}) -> (Text, Need) {
  found = reading.read_written(course.parse(lessons), own, word)
  (found.parts.text(), found.need)
}

// Each division is its word with spaces between the pieces.
pub fn own_divisions(divisions: [Str]) -> Own {
  var own = Own {}
  for written in divisions {
    word = written.replace(" ", "").char_list()
    own.divisions[word] = Parts.parse(word, written)
  }

  own
}

// Each word is in its plain form.
pub fn allowing(allowed: [Str]) -> Own {
  Own { allowed: Map.of(allowed, word => (word.char_list(), copy word)) }
}

// `settings` has lines such as those at the end of a story's file.
pub fn draft_of(
  text: Str,
  lesson: LessonNumber,
  lessons: Str = lesson_text,
  settings: Str = "",
) -> Draft {
  own = story.parse("--- soundout ---\n{settings}").own
  Draft.of(course.parse(lessons), Story { text, lesson, own })
    else panic("there's no lesson {lesson}")
}

pub fn env_with_home() -> FakeEnv {
  var env = FakeEnv.new()
  env.vars["HOME"] = "/home/jo"
  env
}
