// A story that's being written, with all that's worked out from it.
import ./course { Course, LessonNumber }
import ./parts { Parts }
import ./story { Story }
import ./suggest { Suggestion }
import ./survey { Survey }
import ./words { Spelling }

// The interface copies its state at each key, so the large parts are Frozen.
pub type Draft {
  pub readonly course: Frozen<Course>,
  pub readonly story: Story,
  pub readonly survey: Frozen<Survey>,
  pub readonly usable: Frozen<List<Suggestion>>,
}
  claim @story.lesson <= @course.lessons.size
  claim parts.each_spells_its_word(@story.own.divisions)

  // The marks, the level and the usable words are never out of date.
  claim @survey.value == Survey.new(@course.value, @story.own, @story.text)
  claim @usable.value == suggest.usable_words(@course.value, @story.own, @story.lesson)

// Returns none if the course doesn't have the story's lesson.
pub fn Draft.of(take course: Course, take story: Story) -> Draft? {
  proved require parts.each_spells_its_word(story.own.divisions)
  claim (result is none) == (story.lesson > course.lessons.size)
  claim if result is some(draft) { identical(draft.story, story) }

  if story.lesson > course.lessons.size { return none }
  Draft.judged(Frozen.of(course), story)
}

fn Draft.judged(take course: Frozen<Course>, take story: Story) -> Draft {
  proved require story.lesson <= course.lessons.size
  proved require parts.each_spells_its_word(story.own.divisions)

  Draft {
    survey: Frozen.of(Survey.new(course.value, story.own, story.text)),
    usable: Frozen.of(suggest.usable_words(course.value, story.own, story.lesson)),
    course,
    story,
  }
}

pub fn Draft.set_text(edit self, take text: Text) {
  claim identical(@story, Story { ..old @story, text })

  if text == @story.text { return }
  @survey = Frozen.of(Survey.new(@course.value, @story.own, text))
  @story.text = text
}

pub fn Draft.set_lesson(edit self, lesson: LessonNumber) {
  require lesson <= @course.lessons.size
  claim identical(@story, Story { ..old @story, lesson })

  @usable = Frozen.of(suggest.usable_words(@course.value, @story.own, lesson))
  @story.lesson = lesson
}

// With none, the word goes back to being divided as the course has it.
pub fn Draft.set_division(edit self, word: Spelling, divided: Parts?) {
  proved require if divided is some(own) { own.spells(word) }
  claim @story.own.divisions.get(word) == divided and @story.text == old @story.text
  claim @story.lesson == old @story.lesson and identical(@story.own.allowed, old @story.own.allowed)
  claim every other: Spelling {
    other == word or @story.own.divisions.get(other) == (old @story.own.divisions).get(other)
  }

  var story = @story
  if divided is some(own) {
    story.own.divisions[word] = own
  } else {
    story.own.divisions.retain((other, _) => other != word)
  }

  self = Draft.judged(@course, story)
}

// Allows the word, or takes that back if it's already allowed.
pub fn Draft.toggle_allowed(edit self, written: Str) {
  claim every other: Spelling {
    (@story.own.allowed.has(other) != (old @story.own.allowed).has(other))
      == (other == words.spell(written))
  }

  // Nothing else changes, in the story or in the course.
  claim identical(@story, Story { ..old @story, own: @story.own })
    and identical(@story.own.divisions, old @story.own.divisions)
    and identical(@course.value, old @course.value)

  word = words.spell(written)
  var story = @story
  if story.own.allowed.has(word) {
    story.own.allowed.retain((other, _) => other != word)
  } else {
    story.own.allowed[word] = words.form_to_save(written)
  }

  self = Draft.judged(@course, story)
}

// Allowing a word and taking that back leaves nothing that a survey goes by. So by
// `survey.the_same_choices_survey_alike`, the marks, the level and the practice are as they were.
pub fn taking_back_leaves_no_trace(before: Draft, written: Str) -> ProofOnly<Bool> {
  claim result

  var after = copy before
  after.toggle_allowed(written)
  after.toggle_allowed(written)
  proof_only(
    after.story.own.agrees_with(before.story.own)
      and identical(after.story, Story { ..before.story, own: after.story.own })
      and identical(after.course.value, before.course.value)
  )
}
