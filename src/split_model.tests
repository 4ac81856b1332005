// Checks words with split patterns against a plain model, which calls nothing of the program's to
// judge a word. Each generated course is tried on every short word, so that overlaps aren't rare.
import ./course
import ./division
import ./reading

const letters = "aecd"

// The groups, endings and split patterns that a course is drawn from. The gap in c-c and e-c can
// hold what another split pattern wants.
const names: List<Text> = [
  "a", "e", "c", "d", "ce", "de", "ac", "ed", "ec", "cea", "ced", "-ce", "-de", "-e", "a-e", "e-e",
  "ea-e", "a-ea", "c-c", "e-c",
]

// `positions` are those of the pattern's letters in the word.
data Found { name: Text, positions: List<Int> }

fn is_split(name: Str) -> Bool { name[1..].contains("-") }

fn model_place(name: Str, word: Str, at: Size) -> Found? {
  is_ending = name.starts_with("-")
  shape = name.trim_prefix("-")
  end = at + shape.size
  if end > word.size or is_ending and end < word.size { return none }

  var positions = List<Int>()
  for offset, wanted in shape.bytes {
    if wanted == '-' {
      if word[at + offset] is 'a' | 'e' { return none }
    } else {
      if word[at + offset] != wanted { return none }
      positions.push(at + offset)
    }
  }

  Found { name, positions }
}

// Keeps taking the best pattern whose letters are all free, by the order in NOTES.md.
fn model_winners(word: Str, listed: [Text]) -> List<Found> {
  var left = List<Found>(), winners = List<Found>()
  for at in 0..word.size {
    left.append(listed.filter_map(name => model_place(name, word, at)))
    left.push(Found { name: word[at..at + 1], positions: [at] })
  }

  left.sort_by(found => {
    rest = word[found.positions[found.positions.size - 1] + 1..]
    is_guess = is_split(found.name) and rest != "" and rest != "d"
    kind = if is_split(found.name) { 0 } else if found.name.starts_with("-") { 1 } else { 2 }
    (-found.positions.size, is_guess, found.positions[0], kind)
  })

  while not left.is_empty() {
    best = left.remove(0)
    left.retain(found => not found.positions.any(position => best.positions.has(position)))
    winners.push(best)
  }

  winners.sorted_by(found => found.positions[0])
}

// A consonant that stands alone in a split pattern's gap becomes the listed group that it spells
// with the pattern's closing letters.
fn model_pieces(word: Str, listed: [Text]) -> List<Text> {
  winners = model_winners(word, listed)
  winners.map(alone => {
    for split in winners {
      (head, some(tail)) = split.name.cut('-') else continue
      is_in_gap = head != "" and alone.positions == [split.positions[0] + head.size]
      if is_in_gap and listed.has(alone.name + tail) { return alone.name + tail }
    }

    alone.name
  })
}

fn words_of_size(size: Int) -> List<Text> {
  if size == 0 { return [""] }
  words_of_size(size - 1).flat_map(start => letters.chars.map(letter => "{start}{letter}"))
}

test "each word's pieces and lesson match a plain model" (lesson_of: [u8?; 20]) {
  var file = "", listed = List<Text>(), taught_in = Map<Text, Int>()
  for lesson in 1..=4 {
    file.add("lesson:\n")
    for index, name in names {
      if lesson_of[index] is some(drawn) and drawn % 4 + 1 == lesson {
        file.add("patterns: {name}\n")
        listed.push(name)
        taught_in[name] = lesson
      }
    }
  }

  drawn_course = course.parse(file)
  for word in words_of_size(3) + words_of_size(4) + words_of_size(5) {
    pieces = model_pieces(word, listed)
    found = reading.read_written(drawn_course, Map(), word)
    expect (word, division.text(found.pieces)) == (word, pieces.join(" "))
    for lesson in 0..=4 {
      can_read = pieces.all(name => taught_in.get(name) is some(number) and number <= lesson)
      expect (word, lesson, found.need.is_met_by(lesson)) == (word, lesson, can_read)
    }
  }
}
