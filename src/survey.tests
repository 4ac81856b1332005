import ./fixtures { own_divisions, pattern_named, small_course }

fn survey_of(text: Str, own: Own = Own {}) -> Survey { Survey.new(small_course(), own, text) }

fn marked(text: Str, lesson: Int) -> List<Text> {
  survey_of(text).uses
    .filter(use => use.is_marked(lesson))
    .map(use => copy text[use.span.start..use.span.end])
}

// Returns the number of times and of words.
fn practiced(text: Str, name: Str, lesson: Int) -> (Int, Int) {
  (survey, form) = (survey_of(text), pattern_named(name))
  (survey.times_practiced(form, lesson), survey.practicing_count([form], lesson))
}

test "each use of a word is marked until its lesson" {
  story = "The cat sat in a SHIP. The ship was wet!"
  expect marked(story, 1) == ["cat", "in", "SHIP", "ship", "was", "wet"]
  expect marked(story, 2) == ["SHIP", "ship", "was"]
  expect marked(story, 4).is_empty()
}

test "the level is the latest lesson that any word needs" {
  expect survey_of("Pat sat.").level == :lesson(1)
  expect survey_of(each("cake ship sat", "sat cake ship", "ship sat cake")).level == :lesson(5)
  expect survey_of("a ship", own_divisions(["s h i p"])).level == :lesson(2)
}

test "a story with no words needs no lesson, and one with an untaught word has no level" {
  expect survey_of(each("", " ?! ")).level == :lesson(0)
  expect survey_of("a dog sat").level == :untaught
}

test "practice counts each time that the pattern is sounded out" {
  expect practiced("Ship, ship, shish, sip", "sh", 4) == (4, 3)
  expect practiced("cake make cat", "a-e", 5) == (2, 2)
}

test "letters that are in another pattern, or can't be sounded out, aren't practice" {
  expect practiced("mishap shake shop", "sh", 4) == (0, 0)
  expect practiced("ship cake", "h", 5) == (0, 0)
  expect practiced("the this", "th", 4) == (1, 1)
  expect practiced("this", "i", 3) == (0, 0)
}

test "the word at an offset includes both of its ends" {
  survey = survey_of(" at  it")
  starts = List.filled_by(8, offset => survey.use_at(offset)?.span.start else -1)
  expect starts == [-1, 1, 1, 1, -1, 5, 5, 5]
}

test "the next marked word wraps around" {
  survey = survey_of("ship at dog at")
  expect survey.next_marked(0, 1)?.start == 8 and survey.next_marked(8, 1)?.start == 0
  expect survey_of("at").next_marked(0, 1) is none
}

test "a word that practices two patterns is one word" {
  newest = small_course().newest_patterns(4)
  expect survey_of("shith thin the sat").practicing_count(newest, 4) == 2
}

test "the tallies put the hardest words first" {
  tallies = survey_of("sat Ship dog ship at").tallies()
  expect tallies.map(tally => (tally.first.span.start, tally.count))
    == [(9, 1), (4, 2), (0, 1), (18, 1)]
}
