// Suggests words that an author can use.
import ./course { Course, LessonNumber }
import ./own { Own }
import ./parts
import ./reading { Reading }
import ./reading_rules { sounds_out_any }
import ./words { Spelling }

// `is_practice` says that the word practices one of the newest patterns.
pub data Suggestion { written: Text, reading: Frozen<Reading>, is_practice: Bool }

// Returns the words of the course's vocabulary that a child can read at this lesson.
pub fn usable_words(course: Course, own: Own, lesson: LessonNumber) -> List<Suggestion> {
  proved require parts.each_spells_its_word(own.divisions)
  claim every suggestion in result {
    reading.read_written(course, own, suggestion.written).need.is_met_by(lesson)
  }

  // None is left out.
  claim every _, written in course.vocabulary {
    if reading.read_written(course, own, written).need.is_met_by(lesson) {
      any suggestion in result { suggestion.written == written }
    }
  }

  // Each is shown and ranked as it would be judged in the story.
  claim every suggestion in result {
    suggestion.reading.value == reading.read_written(course, own, suggestion.written)
      and suggestion.is_practice
        == sounds_out_any(suggestion.reading.value, course.newest_patterns(lesson), lesson)
  }

  newest = course.newest_patterns(lesson)
  var usable = List<Suggestion>()
  for _, written in course.vocabulary {
    found = reading.read_written(course, own, written)
    if not found.need.is_met_by(lesson) { continue }
    is_practice = found.practices_any(newest, lesson)
    usable.push(Suggestion { written, reading: Frozen.of(found), is_practice })
  }

  usable
}

// Returns at most `count` words to write in place of `typed`, which may be empty.
pub fn best(usable: [Suggestion], typed: Spelling, count: Size) -> List<Suggestion> {
  claim every suggestion in result { usable.has(suggestion) and suggestion.reading.word != typed }

  // Any other word is left out only for lack of room.
  claim result.size == min(count, usable.count(suggestion => suggestion.reading.word != typed))
  claim every suggestion in usable {
    suggestion.reading.word == typed or result.has(suggestion) or result.size == count
  }

  var order = List<(Rank, Size)>()
  for index, suggestion in usable {
    invariant every done in 0..index {
      usable[done].reading.word == typed or any entry in order { entry.1 == done }
    }

    if suggestion.reading.word != typed { order.push((rank(suggestion, typed), index)) }
  }

  order.sort()
  order.first_items(count).map(((_, index)) => usable[index])
}

type Rank = (Bool, Int, Bool, Int)

// Words that finish what's typed come first, and then those that start or end most like it. Among
// equals, it's those that practice a newest pattern, and then the ones unlocked most recently.
fn rank(suggestion: Suggestion, typed: Spelling) -> Rank {
  word = suggestion.reading.word
  (start, end) = shared_ends(word, typed)
  finishes_it = start == typed.size
  unlocked = match suggestion.reading.need {
    :lesson(number) => number
    :untaught => panic("a word that no lesson teaches was thought usable")
  }

  (not finishes_it, -(start + end), not suggestion.is_practice, -unlocked)
}

// Returns how many letters the words share at their starts, and how many more at their ends.
fn shared_ends(a: [Char], b: [Char]) -> (Int, Int) {
  shorter = min(a.size, b.size)
  var start = 0, end = 0
  while start < shorter and a[start] == b[start] { start += 1 }
  while start + end < shorter and a[a.size - 1 - end] == b[b.size - 1 - end] { end += 1 }
  (start, end)
}
