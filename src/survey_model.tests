// Checks whole stories against a plain model, which calls nothing of the program's to judge a
// word. The courses are generated, and have no split patterns, which split_model.tests covers.
import ./course
import ./own { Own }
import ./survey { Survey }

// There are few letters, so that groups often overlap and words often repeat.
type Letter = a | b | c
type Letters = List<Letter> where 1 <= it.size <= 5
type Group = List<Letter> where 1 <= it.size <= 3

data Taught { groups: List<Group>, sight_words: List<Letters> }

fn written(letters: [Letter]) -> Text { letters.map(letter => letter.name).join("") }

fn lesson_file(lessons: [Taught], exceptions: [Letters]) -> Text {
  var file = "exceptions: {exceptions.map(word => written(word)).join(" ")}\n"
  for taught in lessons {
    file.add("lesson:\npatterns: {taught.groups.map(group => written(group)).join(" ")}\n")
    file.add("sight: {taught.sight_words.map(word => written(word)).join(" ")}\n")
  }

  file
}

// Cuts out the longest listed group, the leftmost if several are as long, and then does the same on
// each side of it.
fn model_pieces(word: [Letter], listed: [Group]) -> List<List<Letter>> {
  for size in [3, 2] {
    for at in 0..word.size - size + 1 {
      piece = copy word[at..at + size]
      if listed.any(group => group == piece) {
        return model_pieces(word[..at], listed) + [piece] + model_pieces(word[at + size..], listed)
      }
    }
  }

  word.map(letter => List.filled(1, letter))
}

fn can_read(word: Letters, lessons: [Taught], exceptions: [Letters], lesson: Size) -> Bool {
  so_far = lessons[..lesson]
  if so_far.any(taught => taught.sight_words.has(word)) { return true }
  pieces = model_pieces(word, lessons.flat_map(taught => taught.groups))
  not exceptions.has(word)
    and pieces.all(piece => so_far.any(taught => taught.groups.any(group => group == piece)))
}

test "the marks and the level match a plain model" (
  later: List<Taught>,
  exceptions: List<Letters>,
  story: List<Letters>,
) {
  // Without its single letters, a generated course would hardly ever let a word pass.
  var lessons = copy later
  lessons.insert(0, Taught { groups: [[:a], [:b]], sight_words: [] })
  text = story.map(word => written(word)).join(", ")
  survey = Survey.new(course.parse(lesson_file(lessons, exceptions)), Own {}, text)

  var level: Int? = none
  for lesson in reverse 0..=lessons.size {
    expected = story.map(word => not can_read(word, lessons, exceptions, lesson))
    expect survey.uses.map(use => use.is_marked(lesson)) == expected
    if not expected.has(true) { level = lesson }
  }

  expect survey.level == if level is some(number) { :lesson(number) } else { :untaught }
}
