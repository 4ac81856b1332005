// Checks a whole writing session against a plain model, which calls nothing of the program's to
// judge a word. After each step it compares the marks, the level, the practice and the suggestions.
import ./app { App }
import ./course
import ./draft { Draft }
import ./split_model { model_pieces }
import ./story
import ./suffix_model { model_suffixed }

// There are few words, so that one is often divided, an exception and a sight word at once.
table Word | text: Str {
  at       | "at"
  cat      | "cat"
  ash      | "ash"
  shush    | "shush"
  the      | "the"
  ace      | "ace"
  case     | "case"
  cease    | "cease"
  bathe    | "bathe"
  cats     | "cats"
  ashes    | "ashes"
  catting  | "catting"
  casing   | "casing"
  casings  | "casings"
  ceasing  | "ceasing"
  catnt    | "catn't"
  the_d    | "the'd"
  cats_ve  | "cats've"
  icies    | "icies"
}

table Group | written: Str {
  b         | "b"
  sh        | "sh"
  th        | "th"
  at        | "at"
  ce        | "ce"
  ea        | "ea"
  last_se   | "-se"
  split_a   | "a-e"
  split_ea  | "ea-e"
  tt        | "tt"
  ng        | "ng"
  tn        | "tn"
  e_d       | "e'd"
  nt        | "n't"
  last_ve   | "-ve"
  ci        | "ci"
  ici       | "ici"
  last_ci   | "-ci"
  plus_s    | "+s"
  plus_es   | "+es"
  plus_ing  | "+ing"
}

// Some of these have a piece that no lesson can list.
table ByHand      | word: Word | pieces: Str {
  cat_in_letters  | :cat       | "c a t"
  cat_whole       | :cat       | "cat"
  ash_in_letters  | :ash       | "a s h"
  shush_mixed     | :shush     | "s h u sh"
  shush_grouped   | :shush     | "sh u sh"
  the_in_letters  | :the       | "t h e"
  the_grouped     | :the       | "th e"
  ace_shared      | :ace       | "a-e ce"
  ace_apart       | :ace       | "a-e c"
  case_ending     | :case      | "c a -se"
  bathe_grouped   | :bathe     | "b a-e th"
  cats_suffixed   | :cats      | "cat +s"
  ashes_with_e    | :ashes     | "ashe +s"
  catting_doubled | :catting   | "cat +ing"
  casing_as_it_is | :casing    | "cas +ing"
  casing_grouped  | :casing    | "c a s i ng"
  icies_suffixed  | :icies     | "icy +es"
  catnt_joined    | :catnt     | "cat +n't"
  the_d_grouped   | :the_d     | "th e ' d"
}

data Taught { groups: List<Group>, sight_words: List<Word> }
type Special = exception(Word) | divided(ByHand)
type Step = write(Word, Bool) | choose(u8) | divide(ByHand) | clear(Word) | toggle(Word) | reopen
type Steps = List<Step> where it.size <= 24

data ModelLesson { patterns: List<Text>, sight_words: List<Word> }

data Model {
  lessons: List<ModelLesson>,
  exceptions: Set<Word> = Set(),
  divided: Map<Word, ByHand> = Map(),
  own: Map<Word, ByHand> = Map(),
  allowed: Set<Word> = Set(),
  story: List<Word> = [],
  lesson: Int = 1,
}

fn Model.new(later: [Taught], specials: [Special]) -> Model {
  // Without its single letters, a generated course would hardly ever let a word pass.
  first = ModelLesson {
    patterns: "a c d e h i n s t u v y '".words().map(name => copy name),
    sight_words: [],
  }

  var model = Model { lessons: [first] }
  for taught in later {
    patterns = Set.of(taught.groups).map(group => copy group.written)
    model.lessons.push(ModelLesson { patterns, sight_words: taught.sight_words })
  }

  // A lesson file that gives a word two readings is refused, as course.tests checks.
  for special in specials {
    match special {
      :exception(word) => if not model.divided.has(word) { model.exceptions.add(word) }
      :divided(hand) => if not model.exceptions.has(hand.word) { model.divided[hand.word] = hand }
    }
  }

  model
}

fn spaced(words: [Word]) -> Text { words.map(word => word.text).join(" ") }

fn Model.lesson_file(self) -> Text {
  var file = "words: {spaced(Word.all)}\nexceptions: {spaced(@exceptions.keys())}\n"
  for word, hand in @divided { file.add("divide: {word.text} = {hand.pieces}\n") }
  for taught in @lessons {
    file.add(
      "lesson:\npatterns: {taught.patterns.join(" ")}\nsight: {spaced(taught.sight_words)}\n"
    )
  }

  file
}

fn Model.patterns_up_to(self, lesson: Int) -> List<Text> {
  @lessons[..lesson].flat_map(taught => taught.patterns)
}

// These take a word's text, since a base needn't be one of the Words.
fn Model.is_own(self, word: Str) -> Bool { @own.any((divided, _) => divided.text == word) }

fn Model.is_divided(self, word: Str) -> Bool {
  @is_own(word) or @divided.any((divided, _) => divided.text == word)
}

fn Model.is_exception(self, word: Str) -> Bool {
  @exceptions.any(exception => exception.text == word) and not @is_own(word)
}

const short_forms: List<Text> = ["n't", "'ll", "'re", "'ve", "'d", "'m"]

// Returns the word's pieces, or its base and its suffix or short form.
fn Model.parts(self, word: Str) -> List<Text> {
  if Word.all.first_where(other => other.text == word) is some(known)
      and (@own.get(known) else @divided.get(known)) is some(hand) {
    return hand.pieces.words().map(name => copy name)
  }

  listed = @patterns_up_to(@lessons.size)
  if @is_exception(word) { return model_pieces(word, listed) }
  for short_form in short_forms {
    first = word.strip_suffix(short_form) else continue
    is_sight_word = @lessons.any(taught => taught.sight_words.any(seen => seen.text == first))
    if is_sight_word or @exceptions.any(exception => exception.text == first) {
      return [first, "+{short_form}"]
    }
  }

  model_suffixed(word, Word.all.map(known => copy known.text), listed)
    else model_pieces(word, listed)
}

// Returns the word's base if it has one, and the patterns that it needs besides.
fn Model.base_and_patterns(self, word: Str) -> (Text?, List<Text>) {
  parts = @parts(word)
  if parts is [base, added] and added.starts_with("+") {
    if short_forms.has(added[1..]) {
      return (base, model_pieces(added[1..], @patterns_up_to(@lessons.size)))
    }

    pair = base.last_bytes(1).repeat(2)
    is_doubled = word == base + base.last_bytes(1) + added[1..]
    if is_doubled and @patterns_up_to(@lessons.size).has(pair) { return (base, [added, pair]) }
    if base.ends_with("y") and word[base.size - 1] == 'i' and not @is_divided(word) {
      for at in 0..base.size - 1 {
        group = copy word[at..base.size]
        if @patterns_up_to(@lessons.size).has(group) { return (base, [added, group]) }
      }
    }

    return (base, [added])
  }

  (none, parts)
}

fn Model.can_sound_out(self, word: Str, lesson: Int) -> Bool {
  if @is_exception(word) { return false }
  (base, patterns) = @base_and_patterns(word)
  if base is some(inner) and not @can_read(inner, lesson) { return false }
  taught = @patterns_up_to(lesson)
  patterns.all(name => taught.has(name))
}

fn Model.can_read(self, word: Str, lesson: Int) -> Bool {
  is_sight_word =
    @lessons[..lesson].any(taught => taught.sight_words.any(seen => seen.text == word))
  is_allowed = lesson >= 1 and @allowed.any(allowed => allowed.text == word)
  @can_sound_out(word, lesson) or (is_sight_word or is_allowed) and not @is_own(word)
}

fn Model.newest(self) -> List<Text> {
  var newest = List<Text>()
  for taught in @lessons[..@lesson] {
    if not taught.patterns.is_empty() { newest = taught.patterns }
  }

  newest
}

// Returns each of the newest patterns, as often as the child sounds it out in the word.
fn Model.practiced_in(self, word: Str) -> List<Text> {
  if not @can_sound_out(word, @lesson) { return [] }
  (base, patterns) = @base_and_patterns(word)
  practiced = patterns.filter(name => @newest().has(name))
  if base is some(inner) { practiced + @practiced_in(inner) } else { practiced }
}

fn expect_same_marks(draft: Draft, model: Model) {
  survey = draft.survey
  expect survey.uses.map(use => use.reading.parts.text())
    == model.story.map(word => model.parts(word.text).join(" "))

  marks = model.story.map(word => not model.can_read(word.text, model.lesson))
  expect survey.uses.map(use => use.is_marked(draft.story.lesson)) == marks
  expect survey.marked_count(draft.story.lesson) == marks.count(is_marked => is_marked)

  var level: Int? = none
  for lesson in reverse 0..=model.lessons.size {
    if model.story.all(word => model.can_read(word.text, lesson)) { level = lesson }
  }

  expect survey.level == if level is some(number) { :lesson(number) } else { :untaught }
}

fn expect_same_practice(draft: Draft, model: Model) {
  (survey, lesson) = (draft.survey, draft.story.lesson)
  newest = draft.course.newest_patterns(lesson)
  practiced = model.story.flat_map(word => model.practiced_in(word.text))
  expect newest.map(form => (form.name(), Int(survey.times_practiced(form, lesson))))
    == model.newest().map(name => (copy name, Int(practiced.count(other => other == name))))

  underlines = model.story.map(word => not model.practiced_in(word.text).is_empty())
  expect survey.uses.map(use => use.reading.practices_any(newest, lesson)) == underlines
  expect survey.practicing_count(newest, lesson) == underlines.count(is_practice => is_practice)
}

// The cursor is never on a word, so practice comes first, and then what was unlocked last.
fn expect_same_suggestions(app: App, model: Model) {
  usable = Word.all.filter(word => model.can_read(word.text, model.lesson)).sorted_by(word => {
    lessons_readable =
      List.filled_by(model.lesson, at => at + 1).count(lesson => model.can_read(word.text, lesson))
    (model.practiced_in(word.text).is_empty(), lessons_readable)
  })

  expect app.suggestions().map(suggestion => (suggestion.written, suggestion.is_practice))
    == usable.map(word => (copy word.text, not model.practiced_in(word.text).is_empty()))
}

fn open(model: Model, contents: Str) -> App {
  draft = Draft.of(course.parse(model.lesson_file()), story.parse(contents))
  var app = App.new(draft else panic("the story's lesson is gone"))
  _ = app.handle_event(:key(:end, :ctrl), 80, 24)
  app
}

test "a session matches a plain model" (
  later: List<Taught>,
  specials: List<Special>,
  starts_full: Bool,
  steps: Steps,
) {
  set_time_limit(120s)

  // Half of the stories start with every word, so that each division changes one of them.
  var model = Model.new(later, specials)
  if starts_full { model.story = Word.all }
  var app = open(model, "{spaced(model.story)} ")
  for step in steps {
    match step {
      :write(word, is_shouted) => {
        _ = app.edit_text(:paste("{if is_shouted { word.text.upper_ascii() } else { word.text }} "))
        model.story.push(word)
      }
      :choose(drawn) => {
        model.lesson = drawn % model.lessons.size + 1
        app.choose_lesson(model.lesson)
      }
      :divide(hand) => {
        app.divide(hand.word.text.char_list(), hand.pieces)
        model.own[hand.word] = hand
      }
      :clear(word) => {
        app.divide(word.text.char_list(), "")
        _ = model.own.swap_remove(word)
      }
      :toggle(word) => {
        // The word is typed only to be under the cursor, so the story needn't have it.
        _ = app.edit_text(:paste(word.text.upper_ascii()))
        app.toggle_allowed()
        for _ in 0..word.text.size { _ = app.edit_text(:key(:backspace, :plain)) }
        if not model.allowed.swap_remove(word) { model.allowed.add(word) }
      }
      :reopen => app = open(model, app.draft.story.contents())
    }

    expect_same_marks(app.draft, model)
    expect_same_practice(app.draft, model)
    expect_same_suggestions(app, model)
  }
}
