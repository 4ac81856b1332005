// What follows from the claims on `read`: the harms that can't happen, and how two readings
// compare.
part of reading

// The harm: a child who has been taught only single letters is given a word with a group in it.
pub proof fn single_letters_are_not_enough(
  course: Course,
  own: Own,
  word: Spelling,
  group: Pattern,
  at: Size,
  lesson: Size,
) {
  require parts.each_spells_its_word(own.divisions)
  require course.pattern_lessons.has(group) and group.letter_count() > 1
  require at < word.size and group.place(word, at) is not none
  require every form, number in course.pattern_lessons {
    form.letter_count() == 1 or form.is_suffix or number > lesson
  }

  require is_divided_by_rule(course, own, word)
  require not is_known_by_sight(course, own, word, lesson)
  claim if read(course, own, word) returns reading { not reading.need.is_met_by(lesson) }

  if read(course, own, word) returns reading
      and reading.parts is :pieces(pieces)
      and group.place(word, at) is some(found) {
    prove division.is_accounted_for(found, pieces, word)
  }
}

// The harm: a child is given a word like "face" before being taught both a-e and ce.
pub proof fn split_and_group_are_both_needed(
  course: Course,
  own: Own,
  word: Spelling,
  split: Piece,
  group: Pattern,
  lesson: Size,
) {
  require parts.each_spells_its_word(own.divisions)
  require course.pattern_lessons.has(group)
  require not own.divisions.has(word) and not course.divisions.has(word)
  require not is_known_by_sight(course, own, word, lesson)
  claim if read(course, own, word) returns reading
      and reading.parts is :pieces(pieces)
      and division.must_share(split, group, pieces, word)
      and reading.need.is_met_by(lesson) {
    is_taught(course, split.pattern, lesson) and is_taught(course, group, lesson)
  }
}

// The harm: an author is kept from a regular word, though the child has been taught each of its
// letters and every listed pattern that it has.
pub proof fn a_word_of_taught_patterns_passes(
  course: Course,
  own: Own,
  word: Spelling,
  lesson: Size,
) {
  require parts.each_spells_its_word(own.divisions)
  require is_divided_by_rule(course, own, word) and not course.exceptions.has(word)
  require every letter in word { is_taught(course, Pattern { head: [letter] }, lesson) }
  require every piece: Piece {
    if piece.is_found_in(word) and course.pattern_lessons.has(piece.pattern) {
      is_taught(course, piece.pattern, lesson)
    }
  }

  claim if read(course, own, word) returns reading { reading.need.is_met_by(lesson) }

  if read(course, own, word) returns reading and reading.parts is :pieces(pieces) {
    prove every piece in pieces { is_taught(course, piece.pattern, lesson) } by {
      if piece.pattern.is_single_letter() {
        prove piece.at < word.size and piece.pattern.head[0] == word[piece.at]
      }
    }
  }
}

// The harm: a word is counted as practice though it's marked, or for a pattern that the child
// hasn't been taught, or that isn't in it.
pub proof fn practice_is_readable(
  course: Course,
  own: Own,
  word: Spelling,
  form: Pattern,
  lesson: Size,
) {
  require parts.each_spells_its_word(own.divisions)
  claim if read(course, own, word) returns reading and reading.times_practicing(form, lesson) > 0 {
    reading.need.is_met_by(lesson)
      and is_taught(course, form, lesson)
      and if reading.parts is :pieces(pieces) {
        any piece in pieces { piece.pattern == form and piece.is_in(word) }
      }
  }
}

// The harm: a child is given "pulls" before "pull", or before +s.
pub proof fn a_word_waits_for_its_base_and_suffix(
  course: Course,
  own: Own,
  word: Spelling,
  lesson: Size,
) {
  require parts.each_spells_its_word(own.divisions)
  require not is_known_by_sight(course, own, word, lesson)
  claim if read(course, own, word) returns reading
      and reading.parts is :joined(joined)
      and reading.need.is_met_by(lesson)
      and read(course, own, joined.base) returns base {
    base.need.is_met_by(lesson)
      and if joined.join is :suffix(added, _) { is_taught(course, added.pattern(), lesson) }
  }
}

// The harm: a child is given "fancies" before ci.
pub proof fn the_group_at_the_i_is_needed(
  course: Course,
  own: Own,
  word: Spelling,
  group: Pattern,
  lesson: Size,
) {
  require parts.each_spells_its_word(own.divisions)
  require not own.divisions.has(word) and not course.divisions.has(word)
  require not is_known_by_sight(course, own, word, lesson)
  claim if read(course, own, word) returns reading
      and reading.parts is :joined(joined)
      and joined.base.last() == 'y'
      and word[joined.base.size - 1] == 'i'
      and is_longest_group_at_end(course, group, word[..joined.base.size])
      and reading.need.is_met_by(lesson) {
    is_taught(course, group, lesson)
  }
}

// The harm: a child is given "doesn't" before "does".
pub proof fn a_contraction_waits_for_its_first_word(
  course: Course,
  own: Own,
  word: Spelling,
  first: Spelling,
  lesson: Size,
) {
  require parts.each_spells_its_word(own.divisions)
  require is_contraction_of(course, word, first)
  require not own.divisions.has(word) and not course.divisions.has(word)
  require not is_known_by_sight(course, own, word, lesson)
  claim if read(course, own, word) returns reading
      and read(course, own, first) returns alone
      and reading.need.is_met_by(lesson) {
    alone.need.is_met_by(lesson)
  }
}

// The harm: suffixes change how a word is judged, in a course that teaches none.
pub proof fn no_suffix_is_found_unless_listed(course: Course, own: Own, word: Spelling) {
  require parts.each_spells_its_word(own.divisions)
  require every form in course.patterns { not form.is_suffix }
  require not own.divisions.has(word) and not course.divisions.has(word)
  require every first: Spelling { not is_contraction_of(course, word, first) }
  claim if read(course, own, word) returns reading {
    reading.parts == :pieces(division.divide(word, course.patterns))
  }
}

// The harm: an author allows a word, and it's still marked.
pub proof fn an_allowed_word_passes(course: Course, own: Own, word: Spelling, lesson: Size) {
  require parts.each_spells_its_word(own.divisions)
  require own.allowed.has(word) and not own.divisions.has(word) and lesson >= 1
  claim if read(course, own, word) returns reading { reading.need.is_met_by(lesson) }
}

// The harm: allowing a word gives some word another base or other pieces, or lets a different word
// through that isn't built on it.
pub proof fn allowing_leaves_the_rest_alone(
  course: Course,
  own: Own,
  allowed: Map<Spelling, Text>,
  word: Spelling,
  lesson: Size,
) {
  require parts.each_spells_its_word(own.divisions)
  claim if read(course, own, word) returns before
      and read(course, Own { ..own, allowed }, word) returns after {
    after.parts == before.parts
      and if after.parts is :pieces(_) and allowed.has(word) == own.allowed.has(word) {
        after.need.is_met_by(lesson) == before.need.is_met_by(lesson)
      }
  }
}

// A word with a base needs and practices just what its base would alone, and what's added to it.
pub proof fn the_base_carries_over(
  course: Course,
  own: Own,
  word: Spelling,
  form: Pattern,
  lesson: Size,
) {
  require parts.each_spells_its_word(own.divisions)
  claim if read(course, own, word) returns reading
      and reading.parts is :joined(joined)
      and read(course, own, joined.base) returns base {
    all_pass =
      base.need.is_met_by(lesson) and is_join_taught(course, joined, reading.source, lesson)
    times =
      times_in_join(course, joined, reading.source, form) + times_sounded_out(base, form, lesson)
    reading.sounding_out.is_met_by(lesson) == all_pass
      and times_sounded_out(reading, form, lesson) == if all_pass { times } else { 0 }
  }
}

pub proof fn the_same_choices_judge_alike(
  course: Course,
  own: Own,
  other: Own,
  word: Spelling,
  form: Pattern,
  lesson: Size,
) {
  require parts.each_spells_its_word(own.divisions) and own.agrees_with(other)
  claim if read(course, own, word) returns one and read(course, other, word) returns another {
    are_judged_alike(one, another, form, lesson)
  }

  the_rules_agree(course, own, other, word, form, lesson)
}

proof fn the_rules_agree(
  course: Course,
  own: Own,
  other: Own,
  word: Spelling,
  form: Pattern,
  lesson: Size,
) {
  decreases word.size
  require own.agrees_with(other)
  claim can_sound_out(course, own, word, lesson) == can_sound_out(course, other, word, lesson)
  claim times_practiced(course, own, word, form, lesson)
    == times_practiced(course, other, word, form, lesson)

  if find_parts(course, own, word).0 is :joined(joined) and joined.base.size < word.size {
    the_rules_agree(course, own, other, joined.base, form, lesson)
  }
}
