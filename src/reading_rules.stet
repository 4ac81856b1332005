// The rules for which words pass and what they practice, stated plainly. `read` is proved to follow
// them.
part of reading

spec fn passes(course: Course, own: Own, word: Spelling, lesson: Int) -> Bool {
  decreases (word.size, 1)

  not own.divisions.has(word) and is_known_by_sight(course, own, word, lesson)
    or can_sound_out(course, own, word, lesson)
}

spec fn can_sound_out(course: Course, own: Own, word: Spelling, lesson: Int) -> Bool {
  decreases (word.size, 0)

  (divided, source) = find_parts(course, own, word)
  match divided {
    :pieces(pieces) => (own.divisions.has(word) or not course.exceptions.has(word))
      and pieces.all(piece => is_taught(course, piece.pattern, lesson))
    // A base is always shorter than its word. Testing that shows that the recursion ends.
    :joined(joined) => joined.base.size < word.size
      and passes(course, own, joined.base, lesson)
      and is_join_taught(course, joined, source, lesson)
  }
}

spec fn is_contraction_of(course: Course, word: Spelling, first: Spelling) -> Bool {
  first.size > 0
    and (course.sight_lessons.has(first) or course.exceptions.has(first))
    and (word == first + ['n', '\'', 't']
      or word == first + ['\'', 'l', 'l']
      or word == first + ['\'', 'r', 'e']
      or word == first + ['\'', 'v', 'e']
      or word == first + ['\'', 'd']
      or word == first + ['\'', 'm'])
}

spec fn is_group_ending(course: Course, group: Pattern, letters: [Char]) -> Bool {
  course.pattern_lessons.has(group)
    and group.tail.size == 0
    and not group.is_ending
    and not group.is_suffix
    and 2 <= group.head.size <= letters.size
    and group.head == letters[letters.size - group.head.size..]
}

// Says that no longer group that a lesson lists is at the end of these letters.
spec fn is_longest_group_ending(course: Course, group: Pattern, letters: [Char]) -> Bool {
  is_group_ending(course, group, letters) and every other in course.patterns {
    if is_group_ending(course, other, letters) { other.head.size <= group.head.size }
  }
}

// A written division doesn't need this group.
spec fn is_group_at_i(course: Course, joined: Joined, source: Source, group: Pattern) -> Bool {
  source is :rule
    and joined.join is :suffix(_, :y_to_i)
    and joined.base.size > 0
    and is_longest_group_ending(course, group, joined.base[..joined.base.size - 1] + ['i'])
}

// Says that the suffix is taught, and so is any listed group at an i that was a y, or a doubled
// consonant's listed pair. A contraction's short form is divided alone, and each piece has to be
// taught.
spec fn is_join_taught(course: Course, joined: Joined, source: Source, lesson: Int) -> Bool {
  match joined.join {
    :short_form(short) => division.divide(short.letters, course.patterns)
      .all(piece => is_taught(course, piece.pattern, lesson))
    :suffix(added, _) => is_taught(course, added.pattern(), lesson)
      and (every group in course.patterns {
        if is_group_at_i(course, joined, source, group) { is_taught(course, group, lesson) }
      })
      and if joined.pair() is some(pair) and course.pattern_lessons.has(pair) {
        is_taught(course, pair, lesson)
      }
  }
}

spec fn times_practiced(
  course: Course,
  own: Own,
  word: Spelling,
  form: Pattern,
  lesson: Int,
) -> Int {
  decreases word.size
  claim if result > 0 { is_taught(course, form, lesson) }

  if not can_sound_out(course, own, word, lesson) { return 0 }
  (divided, source) = find_parts(course, own, word)
  match divided {
    :pieces(pieces) => pieces.count(piece => piece.pattern == form)
    :joined(joined) => times_in_join(course, joined, source, form)
      + times_practiced(course, own, joined.base, form, lesson)
  }
}

spec fn times_in_join(course: Course, joined: Joined, source: Source, form: Pattern) -> Int {
  match joined.join {
    :short_form(short) =>
      division.divide(short.letters, course.patterns).count(piece => piece.pattern == form)
    :suffix(added, _) => {
      is_pair = joined.pair() == form and course.pattern_lessons.has(form)
      is_at_i = is_group_at_i(course, joined, source, form)
      if is_pair or is_at_i or added.pattern() == form { 1 } else { 0 }
    }
  }
}

spec fn Reading.follows_rules(self, course: Course, own: Own) -> Bool {
  find_parts(course, own, @word) returns _
    and find_parts(course, own, @word) == (@parts, @source)
    and (every lesson: Size {
      @need.is_met_by(lesson) == passes(course, own, @word, lesson)
        and @sounding_out.is_met_by(lesson) == can_sound_out(course, own, @word, lesson)
    })
    and every form: Pattern {
      every lesson: Size {
        times_in(@practice, form, lesson) == times_practiced(course, own, @word, form, lesson)
      }
    }
}

// A word with a base needs and practices just what its base would alone, and what's added to it.
pub proof fn the_base_carries_over(
  course: Course,
  own: Own,
  word: Spelling,
  form: Pattern,
  lesson: Size,
) {
  require parts.each_spells_its_word(own.divisions)
  claim if read(course, own, word) returns reading
      and reading.parts is :joined(joined)
      and read(course, own, joined.base) returns base {
    all_pass =
      base.need.is_met_by(lesson) and is_join_taught(course, joined, reading.source, lesson)
    times =
      times_in_join(course, joined, reading.source, form) + base.times_sounded_out(form, lesson)
    reading.sounding_out.is_met_by(lesson) == all_pass
      and reading.times_sounded_out(form, lesson) == if all_pass { times } else { 0 }
  }
}

// Says that they have the same divisions and allow the same words, however they came to.
pub spec fn Own.agrees_with(self, other: Own) -> Bool {
  identical(@divisions, other.divisions)
    and every word: Spelling { @allowed.has(word) == other.allowed.has(word) }
}

// Says that both or neither are marked at this lesson, and that they practice the pattern as often.
pub spec fn Reading.is_judged_like(self, other: Reading, form: Pattern, lesson: Int) -> Bool {
  @need.is_met_by(lesson) == other.need.is_met_by(lesson)
    and @times_sounded_out(form, lesson) == other.times_sounded_out(form, lesson)
}

pub proof fn the_same_choices_judge_alike(
  course: Course,
  own: Own,
  other: Own,
  word: Spelling,
  form: Pattern,
  lesson: Size,
) {
  require parts.each_spells_its_word(own.divisions) and own.agrees_with(other)
  claim if read(course, own, word) returns one and read(course, other, word) returns another {
    one.is_judged_like(another, form, lesson)
  }

  the_rules_agree(course, own, other, word, form, lesson)
}

proof fn the_rules_agree(
  course: Course,
  own: Own,
  other: Own,
  word: Spelling,
  form: Pattern,
  lesson: Size,
) {
  decreases word.size
  require own.agrees_with(other)
  claim can_sound_out(course, own, word, lesson) == can_sound_out(course, other, word, lesson)
  claim times_practiced(course, own, word, form, lesson)
    == times_practiced(course, other, word, form, lesson)

  if find_parts(course, own, word).0 is :joined(joined) and joined.base.size < word.size {
    the_rules_agree(course, own, other, joined.base, form, lesson)
  }
}
