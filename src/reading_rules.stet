// The rules for which words pass and what they practice, stated plainly. `reading.read` and the
// code below it are proved to follow them. They're never run, and are kept apart from that code so
// that one slip can't change both.
import ./breakdown { Source, find_base, find_parts }
import ./course { Course }
import ./division
import ./join { Joined }
import ./own { Own }
import ./pattern { Pattern }
import ./practice { Practice }
import ./reading { Reading }
import ./words { Spelling }

pub spec fn is_taught(course: Course, form: Pattern, lesson: Int) -> Bool {
  course.pattern_lessons.get(form) is some(number) and number <= lesson
}

// An allowed word counts, from the first lesson.
pub spec fn is_known_by_sight(course: Course, own: Own, word: Spelling, lesson: Int) -> Bool {
  own.allowed.has(word) and lesson >= 1
    or course.sight_lessons.get(word) is some(number) and number <= lesson
}

// Says that nobody has divided the word, and that it's judged whole.
pub spec fn is_divided_by_rule(course: Course, own: Own, word: Spelling) -> Bool {
  not own.divisions.has(word)
    and not course.divisions.has(word)
    and (course.exceptions.has(word) or find_base(course, word) is none)
}

spec fn passes(course: Course, own: Own, word: Spelling, lesson: Int) -> Bool {
  decreases (word.size, 1)

  not own.divisions.has(word) and is_known_by_sight(course, own, word, lesson)
    or can_sound_out(course, own, word, lesson)
}

pub spec fn can_sound_out(course: Course, own: Own, word: Spelling, lesson: Int) -> Bool {
  decreases (word.size, 0)

  (divided, source) = find_parts(course, own, word)
  match divided {
    :pieces(pieces) => (own.divisions.has(word) or not course.exceptions.has(word))
      and pieces.all(piece => is_taught(course, piece.pattern, lesson))
    // A base is always shorter than its word. Testing that shows that the recursion ends.
    :joined(joined) => joined.base.size < word.size
      and passes(course, own, joined.base, lesson)
      and is_join_taught(course, joined, source, lesson)
  }
}

pub spec fn is_contraction_of(course: Course, word: Spelling, first: Spelling) -> Bool {
  first.size > 0
    and (course.sight_lessons.has(first) or course.exceptions.has(first))
    and (word == first + ['n', '\'', 't']
      or word == first + ['\'', 'l', 'l']
      or word == first + ['\'', 'r', 'e']
      or word == first + ['\'', 'v', 'e']
      or word == first + ['\'', 'd']
      or word == first + ['\'', 'm'])
}

spec fn is_group_at_end(course: Course, group: Pattern, letters: [Char]) -> Bool {
  course.pattern_lessons.has(group)
    and group.tail.size == 0
    and not group.is_ending
    and not group.is_suffix
    and 2 <= group.head.size <= letters.size
    and group.head == letters[letters.size - group.head.size..]
}

// Says that no longer group that a lesson lists is at the end of these letters.
pub spec fn is_longest_group_at_end(course: Course, group: Pattern, letters: [Char]) -> Bool {
  is_group_at_end(course, group, letters) and every other in course.patterns {
    if is_group_at_end(course, other, letters) { other.head.size <= group.head.size }
  }
}

// A written division doesn't need this group.
pub spec fn is_group_at_i(course: Course, joined: Joined, source: Source, group: Pattern) -> Bool {
  source is :rule
    and joined.join is :suffix(_, :y_to_i)
    and joined.base.size > 0
    and is_longest_group_at_end(course, group, joined.base[..joined.base.size - 1] + ['i'])
}

// Says that the suffix is taught, and so is any listed group at an i that was a y, or a doubled
// consonant's listed pair. A contraction's short form is divided alone, and each piece has to be
// taught.
pub spec fn is_join_taught(course: Course, joined: Joined, source: Source, lesson: Int) -> Bool {
  match joined.join {
    :short_form(short) => division.divide(short.letters, course.patterns)
      .all(piece => is_taught(course, piece.pattern, lesson))
    :suffix(added, _) => is_taught(course, added.pattern(), lesson)
      and (every group in course.patterns {
        if is_group_at_i(course, joined, source, group) { is_taught(course, group, lesson) }
      })
      and if joined.pair() is some(pair) and course.pattern_lessons.has(pair) {
        is_taught(course, pair, lesson)
      }
  }
}

pub spec fn times_practiced(
  course: Course,
  own: Own,
  word: Spelling,
  form: Pattern,
  lesson: Int,
) -> Int {
  decreases word.size
  claim if result > 0 { is_taught(course, form, lesson) }

  if not can_sound_out(course, own, word, lesson) { return 0 }
  (divided, source) = find_parts(course, own, word)
  match divided {
    :pieces(pieces) => pieces.count(piece => piece.pattern == form)
    :joined(joined) => times_in_join(course, joined, source, form)
      + times_practiced(course, own, joined.base, form, lesson)
  }
}

pub spec fn times_in_join(course: Course, joined: Joined, source: Source, form: Pattern) -> Int {
  match joined.join {
    :short_form(short) =>
      division.divide(short.letters, course.patterns).count(piece => piece.pattern == form)
    :suffix(added, _) => {
      is_pair = joined.pair() == form and course.pattern_lessons.has(form)
      is_at_i = is_group_at_i(course, joined, source, form)
      if is_pair or is_at_i or added.pattern() == form { 1 } else { 0 }
    }
  }
}

// Says how many times a child sounds out this pattern in the word.
pub spec fn times_sounded_out(found: Reading, form: Pattern, lesson: Int) -> Int {
  if found.sounding_out.is_met_by(lesson) { times_in(found.practice, form, lesson) } else { 0 }
}

pub spec fn times_in(practice: [Practice], form: Pattern, lesson: Int) -> Int {
  practice.count(item => item.form == form and item.need.is_met_by(lesson))
}

pub spec fn sounds_out_any(found: Reading, patterns: [Pattern], lesson: Int) -> Bool {
  found.sounding_out.is_met_by(lesson)
    and any item in found.practice { patterns.has(item.form) and item.need.is_met_by(lesson) }
}

pub spec fn follows_rules(found: Reading, course: Course, own: Own) -> Bool {
  find_parts(course, own, found.word) returns _
    and find_parts(course, own, found.word) == (found.parts, found.source)
    and (every lesson: Size {
      found.need.is_met_by(lesson) == passes(course, own, found.word, lesson)
        and found.sounding_out.is_met_by(lesson) == can_sound_out(course, own, found.word, lesson)
    })
    and every form: Pattern {
      every lesson: Size {
        times_in(found.practice, form, lesson)
          == times_practiced(course, own, found.word, form, lesson)
      }
    }
}

// Says that both or neither are marked at this lesson, and that they practice the pattern as often.
pub spec fn are_judged_alike(one: Reading, other: Reading, form: Pattern, lesson: Int) -> Bool {
  one.need.is_met_by(lesson) == other.need.is_met_by(lesson)
    and times_sounded_out(one, form, lesson) == times_sounded_out(other, form, lesson)
}
