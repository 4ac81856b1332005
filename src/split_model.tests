// Checks words with split patterns against a plain model, which calls nothing of the program's to
// judge a word. Each generated course is tried on every short word, so that overlaps aren't rare.
import ./course
import ./own { Own }
import ./reading

// `positions` are those of the pattern's letters in the word.
data Found { name: Text, positions: List<Int> }

fn is_split(name: Str) -> Bool { name[1..].contains("-") }

// What may follow a split pattern that closes its word.
const closings: List<Text> = ["", "s", "d", "'s"]

// These are the gaps that the words below can have. They have w, x and y too, which aren't gaps.
const gaps: List<Text> = ["c", "d", "h", "s", "t", "th"]

fn model_place(name: Str, word: Str, at: Size) -> Found? {
  if is_split(name) { return model_place_split(name, word, at) }
  shape = name.trim_prefix("-")
  rest = try word[at..].strip_prefix(shape)
  is_at_end = rest == "" or rest.starts_with("'") or rest == "s" and shape.size > 1
  if name.starts_with("-") and not is_at_end { return none }
  Found { name, positions: List.filled_by(shape.size, offset => at + offset) }
}

// Tries the pattern with each gap written in.
fn model_place_split(name: Str, word: Str, at: Size) -> Found? {
  (head, some(tail)) = name.cut('-') else return none
  if not word[at..].starts_with(head) { return none }
  for gap in gaps {
    rest = word[at..].strip_prefix(head + gap + tail) else continue
    if gap == "th" and not closings.has(rest) { continue }
    positions = List.filled_by(head.size, offset => at + offset)
      + List.filled_by(tail.size, offset => at + head.size + gap.size + offset)
    return Found { name, positions }
  }

  none
}

// Keeps taking the best pattern whose letters are all free, by the order in NOTES.md.
fn model_winners(word: Str, listed: [Text]) -> List<Found> {
  var left = List<Found>(), winners = List<Found>()
  for at in 0..word.size {
    left.append(listed.filter_map(name => model_place(name, word, at)))
    left.push(Found { name: word[at..at + 1], positions: [at] })
  }

  left.sort_by(found => {
    rest = word[found.positions[found.positions.size - 1] + 1..]
    is_guess = is_split(found.name) and not closings.has(rest)
    kind = if is_split(found.name) { 0 } else if found.name.starts_with("-") { 1 } else { 2 }
    (-found.positions.size, is_guess, found.positions[0], kind)
  })

  while not left.is_empty() {
    best = left.remove(0)
    left.retain(found => not found.positions.any(position => best.positions.has(position)))
    winners.push(best)
  }

  winners.sorted_by(found => found.positions[0])
}

// A consonant that stands alone in a split pattern's gap becomes the listed group that it spells
// with the pattern's closing letters.
pub fn model_pieces(word: Str, listed: [Text]) -> List<Text> {
  winners = model_winners(word, listed)
  winners.map(alone => {
    for split in winners {
      (head, some(tail)) = split.name.cut('-') else continue
      gap = split.positions[0] + head.size
      is_in_gap = head != "" and alone.positions == [gap] and split.positions.has(gap + 1)
      if is_in_gap and listed.has(alone.name + tail) { return alone.name + tail }
    }

    alone.name
  })
}

pub fn words_of_size(letters: Str, size: Int) -> List<Text> {
  if size == 0 { return [""] }
  words_of_size(letters, size - 1).flat_map(start => letters.chars.map(letter => "{start}{letter}"))
}

// `lesson_of` has a draw for each name, which is none if the course doesn't list it.
fn expect_model_agrees(names: [Text], lesson_of: [u8?], tried: [Text]) {
  var file = "", listed = List<Text>(), taught_in = Map<Text, Int>()
  for lesson in 1..=4 {
    file.add("lesson:\n")
    for index, name in names {
      if lesson_of[index] is some(drawn) and drawn % 4 + 1 == lesson {
        file.add("patterns: {name}\n")
        listed.push(name)
        taught_in[name] = lesson
      }
    }
  }

  drawn_course = course.parse(file)
  for word in tried {
    pieces = model_pieces(word, listed)
    found = reading.read_written(drawn_course, Own {}, word)
    expect (word, found.parts.text()) == (word, pieces.join(" "))
    for lesson in 0..=4 {
      can_read = pieces.all(name => taught_in.get(name) is some(number) and number <= lesson)
      expect (word, lesson, found.need.is_met_by(lesson)) == (word, lesson, can_read)
    }
  }
}

// The groups, endings and split patterns that a course is drawn from. The gap in c-c and e-c can
// hold what another split pattern wants.
const overlapping: List<Text> = [
  "a", "e", "c", "d", "ce", "de", "ac", "ed", "ec", "cea", "ced", "-ce", "-de", "-e", "a-e", "e-e",
  "ea-e", "a-ea", "c-c", "e-c",
]

test "each word's pieces and lesson match a plain model" (lesson_of: [u8?; 20]) {
  tried = [3, 4, 5].flat_map(size => words_of_size("aecd", size))
  expect_model_agrees(overlapping, lesson_of, tried)
}

// Each of the groups competes with a split pattern or an ending, or could share its tail.
const around_gaps: List<Text> = [
  "a", "e", "t", "h", "s", "'", "th", "te", "he", "the", "we", "xe", "ye", "ay", "es", "ed", "'s",
  "-e", "-te", "-the", "-y", "-'s", "a-e", "ea-e", "e-e", "a-es",
]

test "a word's pieces and lesson match a plain model with any gap, and whatever follows" (
  lesson_of: [u8?; 26],
) {
  var tried = List<Text>()
  for start in ["a", "tea", "e"] {
    for gap in ["", "t", "h", "th", "ht", "tt", "sh", "w", "x", "y", "'"] {
      for end in ["", "s", "d", "t", "'s", "'d", "ss", "ds", "'st", "y", "ys", "y's", "te"] {
        tried.push("{start}{gap}e{end}")
      }
    }
  }

  expect_model_agrees(around_gaps, lesson_of, tried)
}
