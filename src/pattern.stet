// Letter patterns, and where a word contains one.
import unicode
import ./words { Spelling }

// A split pattern such as a-e has a `tail`, which comes after a gap. An ending such as -le counts
// only at the end of a word. A suffix such as +ing follows a base, and is never a piece of a word.
pub data Pattern {
  head: Spelling,
  tail: Spelling = [],
  is_ending: Bool = false,
  is_suffix: Bool = false,
} where head.size > 0

// A pattern at a place in a word. `at` and `tail_at` are where its head and its tail start.
pub data Piece { pattern: Pattern, at: Size, tail_at: Size = 0 }

// Reads a name such as "sh", "a-e" (or "a_e") or "-le".
pub fn Pattern.parse(name: Str) -> Pattern? {
  written = name.replace("_", "-")
  match written.split('-').list() {
    [letters] => Pattern { head: try parse_letters(letters) }
    ["", letters] => Pattern { head: try parse_letters(letters), is_ending: true }
    [head, tail] => Pattern { head: try parse_letters(head), tail: try parse_letters(tail) }
    else => none
  }
}

// A word can't begin or end with an apostrophe, but a pattern such as 's can.
fn parse_letters(written: Str) -> Spelling? {
  letters = words.spell(written)
  if letters.is_empty() or not letters.all(words.is_spelling_char) { return none }
  letters
}

pub fn Pattern.name(self) -> Text {
  head = words.text(@head)
  if @is_suffix { return "+{head}" }
  if @is_ending { "-{head}" } else if @is_split() { "{head}-{words.text(@tail)}" } else { head }
}

pub fn Pattern.is_split(self) -> Bool { @tail.size > 0 }

// Returns whether it's several letters together, that count anywhere in a word.
pub fn Pattern.is_group(self) -> Bool {
  @head.size > 1 and not @is_split() and not @is_ending and not @is_suffix
}

pub fn Pattern.letter_count(self) -> Int { @head.size + @tail.size }

pub spec fn Pattern.is_single_letter(self) -> Bool {
  @head.size == 1 and @tail.size == 0 and not @is_ending and not @is_suffix
}

spec fn spells_at(word: [Char], letters: [Char], at: Int) -> Bool {
  0 <= at <= word.size - letters.size
    and every offset in 0..letters.size { word[at + offset] == letters[offset] }
}

// Says that the piece's letters are in the word, where it has them, with a gap before any tail.
pub spec fn Piece.is_in(self, word: [Char]) -> Bool {
  if not spells_at(word, @pattern.head, @at) { return false }
  @pattern.tail.size == 0
    or @tail_at > @at + @pattern.head.size and spells_at(word, @pattern.tail, @tail_at)
}

// Says that it also has a place there by the rules for endings and gaps, in NOTES.md.
pub spec fn Piece.is_found_in(self, word: [Char]) -> Bool {
  if @pattern.is_suffix or not @is_in(word) { return false }
  head_end = @at + @pattern.head.size
  if @pattern.is_ending and not may_end_at(word, head_end, @pattern.head.size) { return false }
  @pattern.tail.size == 0
    or @tail_at == head_end + 1 and is_gap_letter(word[head_end])
    or @tail_at == head_end + 2
      and word[head_end] == 't'
      and word[head_end + 1] == 'h'
      and is_closed_at(word, @tail_at + @pattern.tail.size)
}

spec fn may_end_at(word: [Char], end: Int, ending_size: Int) -> Bool {
  end == word.size
    or word.get(end) == '\''
    or end + 1 == word.size and word.get(end) == 's' and ending_size > 1
}

pub spec fn is_closed_at(word: [Char], end: Int) -> Bool {
  end == word.size
    or end + 1 == word.size and (word.get(end) == 's' or word.get(end) == 'd')
    or end + 2 == word.size and word.get(end) == '\'' and word.get(end + 1) == 's'
}

// Returns the piece whose head starts at `at`, if the word has this pattern there.
pub fn Pattern.place(self, word: [Char], at: Size) -> Piece? {
  claim if result is some(piece) { piece.pattern == self and piece.at == at }

  // A pattern is found wherever the rules give it a place, and nowhere else.
  claim if result is some(piece) { piece.is_found_in(word) }
  claim every piece: Piece {
    if piece.pattern == self and piece.at == at and piece.is_found_in(word) { result is not none }
  }

  // A group is found wherever its letters are, and a split pattern wherever one consonant parts
  // them.
  claim if not @is_ending and not @is_suffix and @tail.size == 0 {
    (result is not none) == spells_at(word, @head, at)
  }

  claim if not @is_ending
      and not @is_suffix
      and @tail.size > 0
      and spells_at(word, @head, at)
      and spells_at(word, @tail, at + @head.size + 1) {
    if is_gap_letter(word[at + @head.size]) { result is not none }
  }

  if not has_at(word, @head, at) or @is_suffix { return none }
  head_end = at + @head.size
  if @is_ending and not may_follow_ending(word[head_end..], @head) { return none }
  if not @is_split() { return Piece { pattern: self, at } }

  if has_at(word, @tail, head_end + 1) and is_gap_letter(word[head_end]) {
    return Piece { pattern: self, at, tail_at: head_end + 1 }
  }

  // The gap is th in "bathe" and "clothes", but not in "mother".
  if has_at(word, ['t', 'h'], head_end)
      and has_at(word, @tail, head_end + 2)
      and closes_word(word, head_end + 2 + @tail.size) {
    return Piece { pattern: self, at, tail_at: head_end + 2 }
  }

  none
}

pub fn has_at(word: [Char], letters: [Char], at: Size) -> Bool {
  claim result == spells_at(word, letters, at)

  letters.size <= word.size - at and word[at..at + letters.size] == letters
}

// An ending is still one in "puppy's" and "apples". But a single letter and an s are more often a
// word of their own, as in "yes".
fn may_follow_ending(rest: [Char], ending: [Char]) -> Bool {
  rest is [] | ['\'', ..] or rest is ['s'] and ending.size > 1
}

pub fn is_consonant(letter: Char) -> Bool {
  if Int(letter) < 128 { return letter is 'a'..='z' and not is_vowel(letter) }
  unicode.is_letter(letter) and not is_vowel(letter)
}

pub fn is_vowel(letter: Char) -> Bool {
  plain = if Int(letter) < 128 { letter } else { without_accent(letter) }
  plain is 'a' | 'e' | 'i' | 'o' | 'u' | 'æ' | 'ø' | 'œ' | 'ı'
}

fn without_accent(letter: Char) -> Char {
  unicode.nfd("{letter}").chars.first() else panic("a letter decomposed to nothing")
}

// W and y belong to the vowel before them, as in "rowed", and x is two sounds, as in "boxes".
fn is_gap_letter(letter: Char) -> Bool {
  claim if Int(letter) < 128 {
    result == (letter is 'b'..='d' | 'f'..='h' | 'j'..='n' | 'p'..='t' | 'v' | 'z')
  }

  is_consonant(letter) and letter is not 'w' | 'x' | 'y'
}

// Returns whether all that follows `end` is nothing, or the s, d or 's of "cakes", "baked" or
// "Jake's".
pub fn closes_word(word: [Char], end: Size) -> Bool {
  claim result == is_closed_at(word, end)

  word[end..] is [] | ['s'] | ['d'] | ['\'', 's']
}

pub spec fn Piece.covers(self, position: Int) -> Bool {
  @at <= position < @at + @pattern.head.size or @tail_at <= position < @tail_at + @pattern.tail.size
}

pub spec fn Piece.is_apart_from(self, other: Piece) -> Bool {
  every position: Int { not (@covers(position) and other.covers(position)) }
}

// Says that this is a split pattern, and that `group` is just the one letter in its gap and its
// tail.
pub spec fn Piece.shares_tail_with(self, group: Piece) -> Bool {
  @pattern.tail.size > 0
    and @tail_at == @at + @pattern.head.size + 1
    and group.at == @tail_at - 1
    and group.pattern.head.size == 1 + @pattern.tail.size
    and group.pattern.tail.size == 0
    and not group.pattern.is_ending
}

// Says that this is a split pattern with one consonant in its gap, and that `group` is that
// consonant and the pattern's closing letters, as ce is for the a-e of "face".
pub spec fn Piece.closes_with(self, group: Pattern, word: [Char]) -> Bool {
  gap = @at + @pattern.head.size
  @pattern.tail.size > 0
    and @tail_at == gap + 1
    and gap < word.size
    and is_gap_letter(word[gap])
    and not group.is_ending
    and not group.is_suffix
    and group.tail.size == 0
    and group.head == [word[gap]] + @pattern.tail
}

// Returns the one group that may share this piece's letters. If it's a split pattern with one
// consonant in its gap, that's the consonant and the tail.
pub fn Piece.gap_group(self, word: [Char]) -> Piece? {
  claim if result is some(group) { @shares_tail_with(group) }
  claim if result is some(group) and @is_in(word) { group.is_in(word) }

  gap = @at + @pattern.head.size
  if not @pattern.is_split() or @tail_at != gap + 1 or not is_consonant(word[gap]) { return none }
  Piece { pattern: Pattern { head: [word[gap]] + @pattern.tail }, at: gap }
}

// Returns where in the word the piece's letters are.
pub fn Piece.positions(self) -> List<Int> {
  claim every position: Int { result.has(position) == @covers(position) }

  List.filled_by(@pattern.head.size, offset => @at + offset)
    + List.filled_by(@pattern.tail.size, offset => @tail_at + offset)
}
