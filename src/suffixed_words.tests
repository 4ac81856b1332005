// How a word with a suffix is judged, and what it practices. suffix.tests covers guessing its base.
import ./course
import ./fake_screen { Screen, marked, shows_all }
import ./fixtures { allowing, draft_of, judged, sample_text, sample_without_suffixes }
import ./keys { ctrl_d, ctrl_u, enter }
import ./needs { Need }
import ./own { Own }
import ./parts { Parts }
import ./reading { Reading }
import ./survey { Survey }

test "a word with a suffix needs whatever its base does" {
  expect judged("pulls") == ("pull +s", :untaught)
  expect judged("wanted") == ("want +ed", :untaught)
  expect judged("calling") == ("call +ing", :untaught)
  expect judged("mother's") == ("mother +'s", :untaught)
  expect judged("gets") == ("get +s", :lesson(4))
  expect judged("he's") == ("he +'s", :lesson(9))
  expect judged("going") == ("go +ing", :lesson(13))
  expect judged("comes") == ("come +s", :lesson(13))
  expect judged("having") == ("have +ing", :lesson(16))
  expect judged("gives") == ("give +s", :lesson(30))
  expect judged("Does") == ("d oe s", :untaught)
}

test "a base is found though its spelling has changed" {
  expect judged("boxes") == ("box +es", :lesson(11))
  expect judged("hopping") == ("hop +ing", :lesson(15))
  expect judged("getting") == ("get +ing", :lesson(15))
  expect judged("baking") == ("bake +ing", :lesson(16))
  expect judged("taping") == ("tape +ing", :lesson(16))
  expect judged("hoping") == ("hope +ing", :lesson(18))
  expect judged("poking") == ("poke +ing", :lesson(18))
  expect judged("savings") == ("saving +s", :lesson(16))
  expect judged("uses") == ("use +s", :lesson(19))
  expect judged("pies") == ("pie +s", :lesson(22))
  expect judged("puppies") == ("puppy +es", :lesson(29))
  expect judged("added") == ("add +ed", :lesson(30))
  expect judged("liked") == ("like +ed", :lesson(30))
  expect judged("dancing") == ("dance +ing", :lesson(32))
}

test "some words only look as if they had a suffix" {
  expect judged("is") == ("i s", :lesson(2))
  expect judged("Ted") == ("t e d", :lesson(4))
  expect judged("his") == ("h i s", :lesson(5))
  expect judged("sled") == ("s l e d", :lesson(5))
  expect judged("dress") == ("d r e ss", :lesson(6))
  expect judged("yes") == ("y e s", :lesson(8))
  expect judged("thing") == ("th i ng", :lesson(13))
  expect judged("seed") == ("s ee d", :lesson(21))
}

test "the lesson file can settle a base, and --words can't" {
  expect judged("Inviting") == ("invit +ing", :lesson(13))
  expect judged("Inviting", sample_text() + "words: invite") == ("invite +ing", :lesson(17))
  var sample = course.parse(sample_text())
  sample.add_vocabulary("invite")
  expect reading.read_written(sample, Own {}, "Inviting").need == :lesson(13)
}

test "no e comes back after g, unless the lesson file has the base" {
  expect judged("nudged") == ("nudg +ed", :lesson(30))
  expect judged("nudged", sample_text() + "words: nudge") == ("nudge +ed", :lesson(32))
}

test "a course that lists no suffix judges each word whole" {
  for (word, lesson) in [("pulls", 6), ("baking", 13), ("sled", 30), ("gets", 32)] {
    expect judged(word, sample_without_suffixes()).1 == :lesson(lesson)
  }
}

test "a suffix's letters aren't a group" {
  lessons = course.parse("lesson:\npatterns: i n g o t\nlesson:\npatterns: +ing")
  expect reading.read(lessons, Own {}, "ingot".char_list()).need == :lesson(1)
}

const suffix_lessons = """
  lesson:
    patterns: a b e g h i l n o p s u
  lesson:
    patterns: +s
    sight: go
  lesson:
    patterns: +ing
  lesson:
    patterns: pp
  lesson:
    patterns: o-e oi
  exceptions: go pull

  """

// `divisions` are the author's, and `more` is added to the lesson file.
fn read_with_suffixes(word: Str, divisions: [(Str, Str)], more: Str = "") -> Reading {
  var own = Own {}
  for (divided, written) in divisions {
    own.divisions[divided.char_list()] = Parts.parse(divided.char_list(), written)
  }

  reading.read_written(course.parse(suffix_lessons + more), own, word)
}

fn parts_of(word: Str, more: Str = "") -> Text { read_with_suffixes(word, [], more).parts.text() }

test "the base is the first that the lesson file has, and else the first" {
  line = each("words: Glue", "sight: glue", "exceptions: glue", "divide: glue = g l ue")
  expect parts_of("gluing") == "glu +ing" and parts_of("gluing", line) == "glue +ing"
  expect parts_of("gluing", "{line}\nwords: glu") == "glu +ing"
  expect read_with_suffixes("gluing", [("glue", "g l ue")]).parts.text() == "glu +ing"
}

test "a word is whole if its suffix isn't listed, or it's an exception or is divided into pieces" {
  expect parts_of("hoped") == "h o-e p d"
  expect parts_of("pies") == "p i e s" and parts_of("pies", "words: pie") == "pie +s"
  expect parts_of("hops", each("exceptions: hops", "divide: hops = h o p s")) == "h o p s"
  expect parts_of("hops", each("sight: hops", "words: hops")) == "hop +s"
}

test "a word that's divided with a suffix needs that, its base and any listed pair" {
  (word, written, expected) = each(
    ("hops", "hop +s", Need.lesson(2)),
    ("going", "go +ing", Need.lesson(3)),
    ("hugging", "hug +ing", Need.lesson(3)),
    ("hopping", "hop +ing", Need.lesson(4)),
    ("hoping", "hope +ing", Need.lesson(5)),
    ("pulls", "pull +s", Need.untaught),
    ("buses", "bus +es", Need.untaught),
  )
  expect read_with_suffixes(word, [(word, written)]).need == expected
  expect read_with_suffixes(word, [], "divide: {word} = {written}").need == expected
}

test "a base's own division carries over to its word" {
  expect read_with_suffixes("pulls", [("pulls", "pull +s"), ("pull", "p u l l")]).need == :lesson(2)
  expect read_with_suffixes("goings", [("goings", "going +s"), ("going", "go +ing")]).need
    == :lesson(3)
}

test "a divided word's sight lesson counts, unless it's the author who divided it" {
  expect read_with_suffixes("pulls", [], "sight: pulls\ndivide: pulls = pull +s").need == :lesson(5)
  expect read_with_suffixes("pulls", [("pulls", "pull +s")], "sight: pulls").need == :untaught
}

test "a word with a suffix passes from its own sight lesson, until the author divides it" {
  lesson_file = sample_text().replace("sight: of was", "sight: of was baking pulls")
  var screen = Screen.new(draft_of("baking pulls", 5, lesson_file), columns: 120)
  expect screen.needs() == [:lesson(5), :lesson(5)]
  expect screen.press("").text().contains("By sight from lesson 5.")
  _ = screen.press("{ctrl_d}{ctrl_u}bake +ing{enter}")
  expect screen.needs() == [:lesson(16), :lesson(5)]
}

test "where a y becomes i, the word needs the group that ends at that i" {
  for word in ["Fancies", "fancied", "policies"] {
    expect (word, judged(word).1) == (word, :lesson(32))
  }

  for word in ["Fancy", "puppies", "parties"] {
    expect (word, judged(word).1) == (word, :lesson(29))
  }

  expect judged("parties", sample_text() + "patterns: ti") == ("party +es", :lesson(32))
  expect judged("fancies", own: allowing(["fancy"])).1 == :lesson(32)
  expect judged("fancies", own: allowing(["fancies"])).1 == :lesson(1)
}

test "a word like fancies needs only the longest group that ends at its i, and no other pattern" {
  expect judged("fancies", sample_text() + "lesson:\npatterns: -ci a-i cie +es").1 == :lesson(32)
  expect judged("fancies", sample_text() + "lesson:\npatterns: nci").1 == :lesson(33)
  expect judged("fancies", sample_text().replace("patterns: sh", "patterns: sh nci")).1
    == :lesson(29)
}

test "a written division of a word like parties doesn't need the group at its i" {
  lesson_file = sample_text() + "patterns: ti\ndivide: fancies = fancy +es"
  var screen = Screen.new(draft_of("parties fancies", 29, lesson_file), columns: 120)
  expect screen.needs() == [:lesson(32), :lesson(29)]
  expect shows_all(screen.press(""), [
    "│ party +es ti ",
    "│ 29    11  32 ",
    "Needs ti from lesson 32.",
  ])
  expect not screen.press("{ctrl_d}{enter}").text().contains("+es ti")
  expect screen.needs() == [:lesson(29), :lesson(29)]
}

fn practiced(found: Reading, lesson: Int) -> Text {
  patterns = course.parse(suffix_lessons).patterns
  patterns
    .filter(form => found.times_practicing(form, lesson) > 0)
    .map(form => form.name())
    .join(" ")
}

test "once all its parts pass, a word practices its suffix, its pair and whatever its base would" {
  hopping = read_with_suffixes("hopping", [("hopping", "hop +ing")])
  expect practiced(hopping, 3) == "" and practiced(hopping, 4) == "h o p +ing pp"
  expect practiced(read_with_suffixes("going", [("going", "go +ing")]), 5) == "+ing"
}

test "a word practices its suffix and its pair, and not the patterns of a base that's known by sight" {
  story = "Sam is going. He comes hopping and singing."
  var screen = Screen.new(draft_of(story, 13, sample_text()), columns: 120)
  frame = screen.press("")
  expect marked(frame) == ["hopping"] and frame.text().contains("Story level 15")
  expect shows_all(frame, [" ng\u{a0}×1", "nk\u{a0}×0", "+ing\u{a0}×2", "in 2 of 8 words"])
  screen.app.choose_lesson(15)
  expect shows_all(screen.press(""), ["pp\u{a0}×1", "in 1 of 8 words"])
  screen.app.choose_lesson(18)
  expect shows_all(screen.press(""), ["o-e\u{a0}×0", "in 0 of 8 words"])
}

test "a word like fancies practices the group at its i" {
  sample = course.parse(sample_text())
  survey = Survey.new(sample, Own {}, "fancies")
  expect sample.newest_patterns(32).map(form => survey.times_practiced(form, 32)) == [0, 1, 0, 0]
}

test "a false suffix counts as practice" {
  lessons = course.parse("lesson:\npatterns: a t l s +s")
  survey = Survey.new(lessons, Own {}, "atlas")
  expect survey.marked_count(1) == 0
  expect lessons.patterns.map(form => survey.times_practiced(form, 1)) == [2, 1, 1, 0, 1]
}
