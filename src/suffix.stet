// Suffixes, and how a word is spelled from a base and one of them.
import ./pattern { Pattern }
import ./words { Spelling }

pub table Suffix | letters: [Char] {
  s              | ['s']
  es             | ['e', 's']
  ed             | ['e', 'd']
  ing            | ['i', 'n', 'g']
  apostrophe_s   | ['\'', 's']
}

// Reads a name such as "+ing".
pub fn Suffix.parse(name: Str) -> Suffix? {
  letters = words.spell(try name.strip_prefix("+"))
  Suffix.all.first_where(suffix => suffix.letters == letters)
}

// A lesson teaches a suffix as one of its patterns.
pub fn Suffix.pattern(self) -> Pattern { Pattern { head: @letters, is_suffix: true } }

pub fn not_a_suffix(name: Str) -> Text {
  "\"{name}\" isn't one of {Suffix.all.map(suffix => suffix.pattern().name()).join(", ")}"
}

// What happens to the last letter of a base.
pub type Change = kept | e_dropped | doubled | y_to_i

// How a suffix is put on a base.
pub data Join { suffix: Suffix, change: Change = :kept }

// Returns the word that the base makes, or none if it can't change in this way.
pub fn Join.spell(self, base: [Char]) -> Spelling? {
  claim if result is some(word) { word.size > base.size }

  last = try base.last()
  if @change != :kept and @suffix is not :es | :ed | :ing { return none }
  start = base[..base.size - 1]
  stem: Spelling = match @change {
    :kept => base
    :e_dropped if last == 'e' => start
    :doubled if is_consonant_at(base, start.size) => base + [last]
    :y_to_i if last == 'y' => start + ['i']
    else => return none
  }

  stem + @suffix.letters
}

// Y is a vowel unless it begins the word.
fn is_consonant_at(word: [Char], at: Size) -> Bool {
  if word[at] == 'y' { at == 0 } else { pattern.is_consonant(word[at]) }
}

// A word as its base and its suffix.
pub data Suffixed { base: Spelling, join: Join }

// Returns none unless the base and the suffix spell the word.
pub fn Suffixed.of(word: [Char], base: Spelling, suffix: Suffix) -> Suffixed? {
  claim if result is some(found) {
    found.base == base and found.join.suffix == suffix and found.spells(word)
  }

  for change in Change.all {
    join = Join { suffix, change }
    if join.spell(base) is some(spelled) and spelled == word { return Suffixed { base, join } }
  }

  none
}

// Says that the word is the base and then the suffix, with at most one of the changes in NOTES.md.
pub spec fn Suffixed.spells(self, word: [Char]) -> Bool {
  last = @base.last() else return false
  (start, end) = (@base[..@base.size - 1], @join.suffix.letters)
  may_change = @join.suffix is :es | :ed | :ing
  match @join.change {
    :kept => word == @base + end
    :e_dropped => may_change and last == 'e' and word == start + end
    :doubled =>
      may_change and is_consonant_at(@base, @base.size - 1) and word == @base + [last] + end
    :y_to_i => may_change and last == 'y' and word == start + ['i'] + end
  }
}

// Returns the group that a doubled consonant makes, as pp in "hopping".
pub fn Suffixed.pair(self) -> Pattern? {
  last = try @base.last()
  if @join.change is :doubled { Pattern { head: [last, last] } } else { none }
}

// Writes it as an author does, as in "bus +es".
pub fn Suffixed.text(self) -> Text { "{words.text(@base)} {@join.suffix.pattern().name()}" }
