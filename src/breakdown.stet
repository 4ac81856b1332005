// Finds the parts that a word is read as, and the patterns that a join adds to its base. None of
// this depends on which lesson the child has reached.
import ./contraction
import ./course { Course }
import ./division
import ./join { Joined }
import ./own { Own }
import ./parts { Parts }
import ./pattern { Pattern }
import ./reading_rules {
  is_contraction_of, is_divided_by_rule, is_group_at_i, is_join_taught, is_taught, times_in_join,
}
import ./suffix { Suffixed }
import ./words { Spelling }

// Who divided a word. An exception is divided by the rule, but only to show it.
pub type Source = author | course | rule | exception

pub fn find_parts(course: Course, own: Own, word: Spelling) -> (Parts, Source) {
  claim if parts.each_spells_its_word(own.divisions) { result.0.spells(word) }
  claim if is_divided_by_rule(course, own, word) {
    result.0 == :pieces(division.divide(word, course.patterns))
  }

  if own.divisions.get(word) is some(divided) { return (divided, :author) }
  if course.exceptions.has(word) {
    return (:pieces(division.divide(word, course.patterns)), :exception)
  }

  if course.divisions.get(word) is some(divided) { return (divided, :course) }
  if find_base(course, word) is some(joined) { return (:joined(joined), :rule) }
  (:pieces(division.divide(word, course.patterns)), :rule)
}

// Returns the base that a word has by its spelling, and what's joined to that.
pub fn find_base(course: Course, word: Spelling) -> Joined? {
  claim if result is some(found) {
    found.spells(word) and match found.join {
      :short_form(_) => is_contraction_of(course, word, found.base)
      :suffix(added, _) => course.pattern_lessons.has(added.pattern())
    }
  }

  claim every first: Spelling {
    if is_contraction_of(course, word, first) {
      result is some(found) and found.base == first and found.join is :short_form(_)
    }
  }

  find_contraction(course, word) else Joined.of(try find_suffix(course, word))
}

fn find_contraction(course: Course, word: Spelling) -> Joined? {
  (first, short) = try contraction.split(word)
  if not course.sight_lessons.has(first) and not course.exceptions.has(first) { return none }
  Joined { base: first, join: :short_form(short) }
}

fn find_suffix(course: Course, word: Spelling) -> Suffixed? {
  guesses = suffix.guesses(word)
  chosen = guesses.first_where(guess => course.has_word(guess.base)) else try guesses.first()
  if course.pattern_lessons.has(chosen.suffix.pattern()) { chosen } else { none }
}

// Returns what a word needs besides its base: its suffix and any group at the join, or the pieces
// of a contraction's short form.
pub fn added_patterns(course: Course, joined: Joined, source: Source) -> List<Pattern> {
  claim every form: Pattern {
    result.count(other => other == form) == times_in_join(course, joined, source, form)
  }

  claim every lesson: Size {
    result.all(form => is_taught(course, form, lesson))
      == is_join_taught(course, joined, source, lesson)
  }

  match joined.join {
    :short_form(short) =>
      division.divide(short.letters, course.patterns).map(piece => piece.pattern)
    :suffix(added, _) => {
      form = added.pattern()
      if joined.pair() is some(pair) and course.pattern_lessons.has(pair) { return [form, pair] }
      if group_at_i(course, joined, source) is some(group) { [form, group] } else { [form] }
    }
  }
}

// Returns the group that a word needs where its base's y has become i, as ci in "fancies".
fn group_at_i(course: Course, joined: Joined, source: Source) -> Pattern? {
  claim every group: Pattern {
    (result == group) == is_group_at_i(course, joined, source, group)
  }

  if source is not :rule or joined.join is not :suffix(_, :y_to_i) { return none }
  stem = joined.base[..joined.base.size - 1] + ['i']
  course.patterns
    .filter(form => form.is_group() and stem.last_items(form.head.size) == form.head)
    .max_by(form => form.head.size)
}
