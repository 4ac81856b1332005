// Judges each word of a story, and the story as a whole.
import ./course { Course }
import ./needs { Need }
import ./own { Own }
import ./parts
import ./pattern { Pattern }
import ./reading { Reading }
import ./reading_rules { are_judged_alike, sounds_out_any, times_sounded_out }
import ./words { Span, Spelling }

// One word, at one place in the story.
pub data Use { span: Span, reading: Frozen<Reading> }

pub fn Use.is_marked(self, lesson: Int) -> Bool { not @reading.need.is_met_by(lesson) }

pub type Survey { pub readonly uses: List<Use>, pub readonly level: Need }
  // No word is marked at the story's level or after it, and some word is at each lesson before it.
  claim every lesson: Size {
    @level.is_met_by(lesson) == not @uses.any(use => use.is_marked(lesson))
  }

pub fn Survey.new(course: Course, own: Own, text: Str) -> Survey {
  proved require parts.each_spells_its_word(own.divisions)

  // Each word that's found is judged, by itself and in the same way wherever it is.
  claim result.uses.size == words.find(text).size
  claim every index, use in result.uses {
    use.span == words.find(text)[index]
      and use.reading.value == reading.read_written(course, own, use.span.of(text))
  }

  uses = judge(course, own, text, words.find(text))
  Survey { level: needs.latest(uses.map(use => use.reading.need)), uses }
}

// A story repeats its words, so each is read only once.
fn judge(course: Course, own: Own, text: Str, spans: [Span]) -> List<Use> {
  proved require parts.each_spells_its_word(own.divisions)
  claim result.size == spans.size
  claim every index, span in spans {
    result[index].span == span
      and result[index].reading.value == reading.read_written(course, own, span.of(text))
  }

  var uses = List<Use>(), known = Map<Text, Frozen<Reading>>()
  for span in spans {
    written = span.of(text)
    if not known.has(written) {
      known[written] = Frozen.of(reading.read_written(course, own, written))
    }

    uses.push(Use { span, reading: known[written] })
  }

  uses
}

// Returns the word that `offset` is in, or at either end of.
pub fn Survey.use_at(self, offset: Size) -> Use? {
  use = try @uses.get(@uses.partition_point(use => use.span.end < offset))
  if use.span.start <= offset { use } else { none }
}

pub fn Survey.marked_count(self, lesson: Int) -> Size {
  // The author is told "0 words marked" exactly from the story's level on.
  claim if 0 <= lesson <= Size.largest() { (result == 0) == @level.is_met_by(lesson) }

  @uses.count(use => use.is_marked(lesson))
}

// Returns the first marked word that starts after `offset`, or else the first of all.
pub fn Survey.next_marked(self, offset: Size, lesson: Int) -> Span? {
  later = @uses.first_where(use => use.span.start > offset and use.is_marked(lesson))
  later?.span else @uses.first_where(use => use.is_marked(lesson))?.span
}

// Returns how often the story has the child sound out a pattern. "Shush" is two times for sh.
pub fn Survey.times_practiced(self, form: Pattern, lesson: Int) -> Int {
  claim result == @uses.sum(use => times_sounded_out(use.reading.value, form, lesson))

  @uses.sum(use => use.reading.times_practicing(form, lesson))
}

// Returns how many of the story's words practice any of the patterns.
pub fn Survey.practicing_count(self, patterns: [Pattern], lesson: Int) -> Size {
  claim result == @uses.count(use => sounds_out_any(use.reading.value, patterns, lesson))

  @uses.count(use => use.reading.practices_any(patterns, lesson))
}

// One of a story's words, where it's first used, and how often it's used.
pub data Tally { first: Use, count: Int }

// The words that need the most come first, so the first one sets the story's level.
pub fn Survey.tallies(self) -> List<Tally> {
  var by_word = Map<Spelling, Tally>()
  for use in @uses {
    by_word.get_or_insert_by(use.reading.word, () => Tally { first: use, count: 0 }).count += 1
  }

  by_word.values().sorted_by(tally => match tally.first.reading.need {
    :untaught => (0, 0)
    :lesson(number) => (1, -number)
  })
}

// The harm: a mark, the level or a word's practice depends on what was once allowed.
pub proof fn the_same_choices_survey_alike(
  course: Course,
  own: Own,
  other: Own,
  text: Str,
  form: Pattern,
  lesson: Size,
) {
  require parts.each_spells_its_word(own.divisions) and own.agrees_with(other)

  // As with the other claims, this is about words whose reading ends without a panic.
  require every span in words.find(text) {
    reading.read_written(course, own, span.of(text)) returns _
      and reading.read_written(course, other, span.of(text)) returns _
  }

  claim if Survey.new(course, own, text) returns one
      and Survey.new(course, other, text) returns another {
    one.level.is_met_by(lesson) == another.level.is_met_by(lesson)
      and one.uses.size == another.uses.size
      and every index, use in one.uses {
        are_judged_alike(use.reading.value, another.uses[index].reading.value, form, lesson)
      }
  }

  if Survey.new(course, own, text) returns one and Survey.new(course, other, text) returns another {
    prove every index, use in one.uses {
      are_judged_alike(use.reading.value, another.uses[index].reading.value, form, lesson)
    } by {
      reading.the_same_choices_judge_alike(
        course,
        own,
        other,
        words.spell(use.span.of(text)),
        form,
        lesson,
      )
    }
  }
}
