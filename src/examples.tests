// The sample course, whose `words:` lines say by hand which lesson should unlock each word.
import ./course
import ./entries
import ./fixtures { allowing, judged, sample_text, sample_without_suffixes }
import ./own { Own }
import ./reading
import ./story
import ./survey { Survey }

const story_bytes: [u8] = embed "../examples/story.txt"

test "each word is unlocked by the lesson that lists it" {
  text = sample_text()
  sample = course.parse(text)
  var lesson = 0
  for entry in entries.parse(text) {
    if entry.key == "lesson" { lesson += 1 }
    if entry.key != "words" and entry.key != "sight" { continue }
    for word in entry.items() {
      expect (word, reading.read_written(sample, Own {}, word).need) == (word, :lesson(lesson))
    }
  }
}

test "the sample story has three words to mend" {
  sample = story.parse(story_bytes.utf8_lossy())
  survey = Survey.new(course.parse(sample_text()), sample.own, sample.text)
  expect survey.marked_count(sample.lesson) == 3 and survey.level == :lesson(16)
}

test "words with a soft c or g in a split pattern are marked until the last lesson" {
  text = "The mice had a race. Nice face, Grace! The cage is on the stage."
  survey = Survey.new(course.parse(sample_text()), Own {}, text)
  marked = survey.uses.filter(use => use.is_marked(17)).map(use => use.span.of(text))
  expect marked == ["mice", "race", "Nice", "face", "Grace", "cage", "stage"]
  expect survey.marked_count(31) == 7 and survey.marked_count(32) == 0
  expect survey.level == :lesson(32)
}

test "don't is marked when it's typed with an opening quote" {
  survey = Survey.new(course.parse(sample_text()), Own {}, "I don‘t sit")
  expect survey.marked_count(3) == 1 and survey.level == :untaught
}

test "in a word like face, the split pattern and the group share their e" {
  expect judged("faces", sample_without_suffixes()) == ("f a-e ce s", :lesson(32))
  expect judged("raced", sample_without_suffixes()) == ("r a-e ce d", :lesson(32))
  expect judged("faces") == ("face +s", :lesson(32))
  expect judged("raced") == ("race +ed", :lesson(32))
  expect judged("huge") == ("h u-e ge", :lesson(32))
  expect judged("ice") == ("i-e ce", :lesson(32))
}

test "the lesson file can divide a word like face with or without its group" {
  expect judged("face", sample_text() + "divide: face = f a-e c") == ("f a-e c", :lesson(16))
  expect judged("race", sample_text() + "divide: face = f a-e c") == ("r a-e ce", :lesson(32))
  expect judged("face", sample_text() + "divide: face = f a-e ce") == ("f a-e ce", :lesson(32))
}

test "an ending, or any other overlap, needs only the winner" {
  expect judged("cake") == ("c a-e k", :lesson(16))
  expect judged("whale") == ("wh a-e l", :lesson(16))
  expect judged("five") == ("f i-e v", :lesson(17))
  expect judged("nose") == ("n o-e s", :lesson(18))
  expect judged("care") == ("c a-e r", :lesson(16))
  expect judged("more") == ("m o-e r", :lesson(18))
  expect judged("quit") == ("qu i t", :lesson(8))
  expect judged("door") == ("d oo r", :lesson(24))
  expect judged("never") == ("n e v er", :lesson(26))
  expect judged("dance") == ("d a n ce", :lesson(32))
  expect judged("badge") == ("b a dge", :lesson(32))
}

test "a word with a suffix needs whatever its base does" {
  expect judged("pulls") == ("pull +s", :untaught)
  expect judged("wanted") == ("want +ed", :untaught)
  expect judged("calling") == ("call +ing", :untaught)
  expect judged("mother's") == ("mother +'s", :untaught)
  expect judged("gets") == ("get +s", :lesson(4))
  expect judged("he's") == ("he +'s", :lesson(9))
  expect judged("going") == ("go +ing", :lesson(13))
  expect judged("comes") == ("come +s", :lesson(13))
  expect judged("having") == ("have +ing", :lesson(16))
  expect judged("gives") == ("give +s", :lesson(30))
  expect judged("Does") == ("d oe s", :untaught)
}

test "a base is found though its spelling has changed" {
  expect judged("boxes") == ("box +es", :lesson(11))
  expect judged("hopping") == ("hop +ing", :lesson(15))
  expect judged("getting") == ("get +ing", :lesson(15))
  expect judged("baking") == ("bake +ing", :lesson(16))
  expect judged("taping") == ("tape +ing", :lesson(16))
  expect judged("hoping") == ("hope +ing", :lesson(18))
  expect judged("poking") == ("poke +ing", :lesson(18))
  expect judged("savings") == ("saving +s", :lesson(16))
  expect judged("uses") == ("use +s", :lesson(19))
  expect judged("pies") == ("pie +s", :lesson(22))
  expect judged("puppies") == ("puppy +es", :lesson(29))
  expect judged("added") == ("add +ed", :lesson(30))
  expect judged("liked") == ("like +ed", :lesson(30))
  expect judged("dancing") == ("dance +ing", :lesson(32))
}

test "some words only look as if they had a suffix" {
  expect judged("is") == ("i s", :lesson(2))
  expect judged("Ted") == ("t e d", :lesson(4))
  expect judged("his") == ("h i s", :lesson(5))
  expect judged("sled") == ("s l e d", :lesson(5))
  expect judged("dress") == ("d r e ss", :lesson(6))
  expect judged("yes") == ("y e s", :lesson(8))
  expect judged("thing") == ("th i ng", :lesson(13))
  expect judged("seed") == ("s ee d", :lesson(21))
}

test "the lesson file can settle a base, and --words can't" {
  expect judged("Inviting") == ("invit +ing", :lesson(13))
  expect judged("Inviting", sample_text() + "words: invite") == ("invite +ing", :lesson(17))
  var sample = course.parse(sample_text())
  sample.add_vocabulary("invite")
  expect reading.read_written(sample, Own {}, "Inviting").need == :lesson(13)
}

test "no e comes back after g, unless the lesson file has the base" {
  expect judged("nudged") == ("nudg +ed", :lesson(30))
  expect judged("nudged", sample_text() + "words: nudge") == ("nudge +ed", :lesson(32))
}

test "a course that lists no suffix judges each word whole" {
  for (word, lesson) in [("pulls", 6), ("baking", 13), ("sled", 30), ("gets", 32)] {
    expect judged(word, sample_without_suffixes()).1 == :lesson(lesson)
  }
}

test "where a y becomes i, the word needs the group that ends at that i" {
  for word in ["Fancies", "fancied", "policies"] {
    expect (word, judged(word).1) == (word, :lesson(32))
  }

  for word in ["Fancy", "puppies", "parties"] {
    expect (word, judged(word).1) == (word, :lesson(29))
  }

  expect judged("parties", sample_text() + "patterns: ti") == ("party +es", :lesson(32))
  expect judged("fancies", own: allowing(["fancy"])).1 == :lesson(32)
  expect judged("fancies", own: allowing(["fancies"])).1 == :lesson(1)
}

test "a word like fancies needs only the longest group that ends at its i, and no other pattern" {
  expect judged("fancies", sample_text() + "lesson:\npatterns: -ci a-i cie +es").1 == :lesson(32)
  expect judged("fancies", sample_text() + "lesson:\npatterns: nci").1 == :lesson(33)
  expect judged("fancies", sample_text().replace("patterns: sh", "patterns: sh nci")).1
    == :lesson(29)
}

test "a word like fancies practices the group at its i" {
  sample = course.parse(sample_text())
  survey = Survey.new(sample, Own {}, "fancies")
  expect sample.newest_patterns(32).map(form => survey.times_practiced(form, 32)) == [0, 1, 0, 0]
}

test "an abbreviation passes on its letters" { expect judged("Mr") == ("m r", :lesson(4)) }

test "a false suffix counts as practice" {
  lessons = course.parse("lesson:\npatterns: a t l s +s")
  survey = Survey.new(lessons, Own {}, "atlas")
  expect survey.marked_count(1) == 0
  expect lessons.patterns.map(form => survey.times_practiced(form, 1)) == [2, 1, 1, 0, 1]
}
