// Decides from which lesson a child can read a word.
part reading_proofs

import ./breakdown { Source, added_patterns, find_base, find_parts }
import ./course { Course }
import ./division { Division }
import ./join { Join, Joined }
import ./needs { Need, later, patterns_need }
import ./own { Own }
import ./parts { Parts }
import ./pattern { Pattern, Piece }
import ./practice { Practice, extend_practice }
import ./reading_rules {
  are_judged_alike, can_sound_out, follows_rules, is_contraction_of, is_divided_by_rule,
  is_join_taught, is_known_by_sight, is_longest_group_at_end, is_taught, sounds_out_any,
  times_in_join, times_practiced, times_sounded_out,
}
import ./words { Spelling }

// What a word's lesson goes by. It's `sight` only if that's earlier than the word's parts.
pub type Basis = allowed | sight | parts

pub data Reading {
  word: Spelling,
  parts: Parts,
  source: Source,
  // What it takes to read the word from its parts. A base may be known by sight.
  sounding_out: Need,
  // The same, unless the word is allowed, or is learned by sight before then.
  need: Need,
  basis: Basis,
  // This has the pieces of the innermost base, and then the patterns that each join adds.
  practice: List<Practice>,
  // The innermost comes first. There are none if the word is judged whole.
  bases: List<Base> = [],
}

// How a base of a word was judged. It has no copy of its letters or its patterns, since a word may
// have thousands of bases.
pub data Base {
  size: Size,
  // This is the only letter that a join can change.
  last_letter: Char,
  source: Source,
  need: Need,
  basis: Basis,
  // Its patterns are the first this many of the word's `practice`.
  pattern_count: Size,
}

// Returns the base's letters, given those of its word.
pub fn Base.of(self, word: [Char]) -> Spelling { word[..@size - 1] + [@last_letter] }

fn Reading.as_base(self) -> Base {
  Base {
    size: @word.size,
    last_letter: @word[@word.size - 1],
    source: @source,
    need: @need,
    basis: @basis,
    pattern_count: @practice.size,
  }
}

// A word that's read by sight, or can't be read yet, gives no practice.
pub fn Reading.times_practicing(self, form: Pattern, lesson: Int) -> Size {
  claim result == times_sounded_out(self, form, lesson)

  if not @sounding_out.is_met_by(lesson) { return 0 }
  @practice.count(item => item.form == form and item.need.is_met_by(lesson))
}

pub fn Reading.practices_any(self, patterns: [Pattern], lesson: Int) -> Bool {
  claim result == sounds_out_any(self, patterns, lesson)

  patterns.any(form => @times_practicing(form, lesson) > 0)
}

pub fn read(course: Course, own: Own, word: Spelling) -> Reading {
  proved require parts.each_spells_its_word(own.divisions)
  claim result.word == word and follows_rules(result, course, own)

  // Whoever divided it, the parts that the word is judged by are its own.
  claim result.parts.spells(word)

  // The author's division wins over everything that the course says about the word, and over
  // allowing it.
  claim if own.divisions.get(word) is some(divided) {
    result.parts == divided and every lesson: Size {
      result.need.is_met_by(lesson) == result.sounding_out.is_met_by(lesson)
    }
  }

  // Any other word passes once it's known by sight, or can be sounded out.
  claim if not own.divisions.has(word) {
    every lesson: Size {
      result.need.is_met_by(lesson)
        == (is_known_by_sight(course, own, word, lesson) or result.sounding_out.is_met_by(lesson))
    }
  }

  // Pieces can be sounded out once they're all taught. An exception is never sounded out, unless
  // the author divides it.
  claim if result.parts is :pieces(pieces) {
    every lesson: Size {
      result.sounding_out.is_met_by(lesson)
        == ((own.divisions.has(word) or not course.exceptions.has(word))
          and pieces.all(piece => is_taught(course, piece.pattern, lesson)))
    }
  }

  // From then on, the word practices each of them.
  claim if result.parts is :pieces(pieces) {
    every form: Pattern {
      every lesson: Size {
        times_sounded_out(result, form, lesson)
          == pieces.count(piece => piece.pattern == form and result.sounding_out.is_met_by(lesson))
      }
    }
  }

  // Next comes a division in the lesson file.
  claim if not own.divisions.has(word)
      and not course.exceptions.has(word)
      and course.divisions.get(word) is some(divided) {
    result.parts == divided
  }

  // Then comes a suffix, or a contraction's short form, that's found by the word's spelling.
  claim if not own.divisions.has(word)
      and not course.exceptions.has(word)
      and not course.divisions.has(word)
      and find_base(course, word) is some(joined) {
    result.parts == :joined(joined)
  }

  // Any other word is divided by the patterns of all the lessons.
  claim if is_divided_by_rule(course, own, word) {
    result.parts == :pieces(division.divide(word, course.patterns))
  }

  // So no letter and no lesson's pattern in it is overlooked.
  claim if is_divided_by_rule(course, own, word) and result.parts is :pieces(pieces) {
    every position in 0..word.size {
      any piece in pieces { piece.covers(position) }
    }
  }

  claim if is_divided_by_rule(course, own, word) and result.parts is :pieces(pieces) {
    every form, _ in course.pattern_lessons {
      every at in 0..word.size {
        if form.place(word, at) is some(found) { division.is_accounted_for(found, pieces, word) }
      }
    }
  }

  // Nor is anything added: each piece is in the word, and is a lesson's pattern or a single letter.
  claim if is_divided_by_rule(course, own, word) and result.parts is :pieces(pieces) {
    division.spells(pieces, word) and every piece in pieces {
      piece.is_found_in(word)
        and (course.pattern_lessons.has(piece.pattern) or piece.pattern.is_single_letter())
    }
  }

  // A base may have a base of its own, to any depth. So this takes off every join and then puts
  // them back, where a recursion could run out of stack.
  (root, layers) = take_apart(course, own, word)
  var found = root
  for index, layer in reverse layers {
    invariant found.word == left_after(word, layers, index) and follows_rules(found, course, own)

    found = with_join(course, own, found, layer)
  }

  found
}

// A join that has been taken off a word, and who divided that word.
data Layer { join: Join, source: Source, joined: ProofOnly<Joined> }

spec fn Layer.is_of(self, course: Course, own: Own, word: Spelling) -> Bool {
  find_parts(course, own, word) returns _
    and find_parts(course, own, word) == (:joined(@joined), @source)
    and @joined.join == @join
    and @joined.spells(word)
}

// Says what's left of the word once the first `count` layers are off.
spec fn left_after(word: Spelling, layers: [Layer], count: Int) -> Spelling {
  if layers.get(count - 1) is some(layer) { layer.joined.base } else { word }
}

// Returns the reading of the innermost base, and the joins from the last to the first.
fn take_apart(course: Course, own: Own, word: Spelling) -> (Reading, List<Layer>) {
  proved require parts.each_spells_its_word(own.divisions)
  claim result.0.word == left_after(word, result.1, result.1.size)
    and follows_rules(result.0, course, own)
  claim every index, layer in result.1 {
    layer.is_of(course, own, left_after(word, result.1, index))
  }

  var left = word, layers = List<Layer>()
  loop {
    decreases left.size

    (divided, source) = find_parts(course, own, left)
    match take divided {
      :pieces(pieces) => return (read_whole(course, own, left, pieces, source), layers)
      :joined(joined) => {
        layers.push(Layer { join: joined.join, source, joined: proof_only(joined) })
        left = joined.base
      }
    }
  }
}

fn read_whole(
  course: Course,
  own: Own,
  take word: Spelling,
  take pieces: Division,
  source: Source,
) -> Reading {
  claim result.word == word
  claim if find_parts(course, own, word) returns found and found == (:pieces(pieces), source) {
    follows_rules(result, course, own)
  }

  patterns = pieces.map(piece => piece.pattern)
  sounding_out = if source is :exception { Need.untaught } else { patterns_need(course, patterns) }
  (need, basis) = or_by_sight(course, own, word, source, sounding_out)
  var practice = List<Practice>()
  for form in take patterns { practice.push(Practice { form, need: sounding_out }) }
  Reading { word, parts: :pieces(pieces), source, sounding_out, need, basis, practice }
}

fn with_join(course: Course, own: Own, take base: Reading, layer: Layer) -> Reading {
  claim every whole: Spelling {
    if layer.is_of(course, own, whole)
        and base.word == layer.joined.base
        and follows_rules(base, course, own) {
      result.word == whole and follows_rules(result, course, own)
    }
  }

  word = layer.join.spell(base.word) else panic("a join doesn't fit the base that it came off")
  joined = Joined { base: base.word, join: layer.join }
  added = added_patterns(course, joined, layer.source)
  added_need = patterns_need(course, added)
  sounding_out = later(base.need, added_need)
  (need, basis) = or_by_sight(course, own, word, layer.source, sounding_out)

  prove every lesson: Size {
    sounding_out.is_met_by(lesson)
      == (base.need.is_met_by(lesson) and is_join_taught(course, joined, layer.source, lesson))
  }

  prove every whole: Spelling {
    if layer.is_of(course, own, whole) and base.word == layer.joined.base {
      identical(word, whole) and identical(joined, layer.joined)
    }
  }

  outermost = base.as_base()
  var bases = take base.bases
  bases.push(outermost)
  Reading {
    word,
    parts: :joined(joined),
    source: layer.source,
    sounding_out,
    need,
    basis,
    practice: extend_practice(take base.practice, added, sounding_out),
    bases,
  }
}

// Returns the word's sight lesson if that's earlier, unless the author has divided the word. For an
// allowed word, it's the first lesson.
fn or_by_sight(
  course: Course,
  own: Own,
  word: Spelling,
  source: Source,
  sounding_out: Need,
) -> (Need, Basis) {
  claim every lesson: Size {
    result.0.is_met_by(lesson)
      == (sounding_out.is_met_by(lesson)
        or source is not :author and is_known_by_sight(course, own, word, lesson))
  }

  if source is :author { return (sounding_out, :parts) }
  if own.allowed.has(word) {
    return (if sounding_out.is_met_by(1) { sounding_out } else { :lesson(1) }, :allowed)
  }

  if course.sight_lessons.get(word) is some(number) and not sounding_out.is_met_by(number) {
    return (:lesson(number), :sight)
  }

  (sounding_out, :parts)
}

pub fn read_written(course: Course, own: Own, written: Str) -> Reading {
  proved require parts.each_spells_its_word(own.divisions)

  read(course, own, words.spell(written))
}
