// The sample course, whose `words:` lines say by hand which lesson should unlock each word.
import ./course
import ./entries
import ./fixtures { judged, sample_text }
import ./own { Own }
import ./reading
import ./story
import ./survey { Survey }
import ./words

const story_bytes: [u8] = embed "../examples/story.txt"

test "each word is unlocked by the lesson that lists it" {
  text = sample_text()
  sample = course.parse(text)
  var lesson = 0
  for entry in entries.parse(text) {
    if entry.key == "lesson" { lesson += 1 }
    if entry.key != "words" and entry.key != "sight" { continue }
    for word in entry.items() {
      expect (word, reading.read_written(sample, Own {}, word).need) == (word, :lesson(lesson))
    }
  }
}

test "the usual rule would divide each of the divided words wrongly, except the four like bed" {
  for word, _ in course.parse(sample_text()).divisions {
    written = words.text(word)
    without_line = sample_text().replace("divide: {written} ", "# ")
    is_the_same = judged(written, without_line) == judged(written)
    expect (written, is_the_same) == (written, written is "bed" | "red" | "fed" | "shed")
  }
}

test "the sample story has three words to mend" {
  sample = story.parse(story_bytes.utf8_lossy())
  survey = Survey.new(course.parse(sample_text()), sample.own, sample.text)
  expect survey.marked_count(sample.lesson) == 3 and survey.level == :lesson(16)
}
