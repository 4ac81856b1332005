// Suffixes, and how a word is spelled from a base and one of them.
import ./pattern { Pattern }
import ./words { Spelling }

pub table Suffix | letters: [Char] {
  s              | ['s']
  es             | ['e', 's']
  ed             | ['e', 'd']
  ing            | ['i', 'n', 'g']
  apostrophe_s   | ['\'', 's']
}

// Reads a name such as "+ing".
pub fn Suffix.parse(name: Str) -> Suffix? {
  letters = words.spell(try name.strip_prefix("+"))
  Suffix.all.first_where(suffix => suffix.letters == letters)
}

// A lesson teaches a suffix as one of its patterns.
pub fn Suffix.pattern(self) -> Pattern { Pattern { head: @letters, is_suffix: true } }

pub fn not_a_suffix(name: Str) -> Text {
  "\"{name}\" isn't one of {Suffix.all.map(suffix => suffix.pattern().name()).join(", ")}"
}

// What happens to the last letter of a base.
pub type Change = kept | e_dropped | doubled | y_to_i

// Returns the word that the base makes, or none if it can't change in this way.
pub fn Suffix.spell(self, base: [Char], change: Change) -> Spelling? {
  claim if result is some(word) { word.size > base.size }

  last = try base.last()
  if change != :kept and self is not :es | :ed | :ing { return none }
  start = drop_last(base, 1)
  stem: Spelling = match change {
    :kept => base
    :e_dropped if last == 'e' => start
    :doubled if is_consonant_at(base, start.size) => base + [last]
    :y_to_i if last == 'y' => start + ['i']
    else => return none
  }

  stem + @letters
}

// Y is a vowel unless it begins the word.
fn is_vowel_at(word: [Char], at: Size) -> Bool {
  pattern.is_vowel(word[at]) or word[at] == 'y' and at > 0
}

fn is_consonant_at(word: [Char], at: Size) -> Bool {
  pattern.is_consonant(word[at]) and not is_vowel_at(word, at)
}

// A word as its base and its suffix.
pub data Suffixed { base: Spelling, suffix: Suffix, change: Change }

// Returns none unless the base and the suffix spell the word.
pub fn Suffixed.of(word: [Char], base: Spelling, suffix: Suffix) -> Suffixed? {
  claim if result is some(found) {
    found.base == base and found.suffix == suffix and found.spells(word)
  }

  for change in Change.all {
    if suffix.spell(base, change) is some(spelled) and spelled == word {
      return Suffixed { base, suffix, change }
    }
  }

  none
}

// Says that the word is the base and then the suffix, with at most one of the changes in README.md.
pub spec fn Suffixed.spells(self, word: [Char]) -> Bool {
  last = @base.last() else return false
  (start, end) = (@base[..@base.size - 1], @suffix.letters)
  may_change = @suffix is :es | :ed | :ing
  match @change {
    :kept => word == @base + end
    :e_dropped => may_change and last == 'e' and word == start + end
    :doubled =>
      may_change and is_consonant_at(@base, @base.size - 1) and word == @base + [last] + end
    :y_to_i => may_change and last == 'y' and word == start + ['i'] + end
  }
}

// Returns the bases that a word's spelling suggests, each with its suffix, in the order to try
// them.
pub fn guesses(word: [Char]) -> List<Suffixed> {
  claim every guess in result { guess.spells(word) }

  bases_to_try(word).filter_map(((base, suffix)) => {
    if find_vowel(drop_last(word, suffix.letters.size)) is none { return none }
    Suffixed.of(word, base, suffix) else panic("a base was guessed that doesn't spell its word")
  })
}

// These are the numbered lines in NOTES.md.
fn bases_to_try(word: [Char]) -> List<(Spelling, Suffix)> {
  match word {
    [.., '\'', 's'] => [(drop_last(word, 2), :apostrophe_s)]
    [.., 's', 's'] | [.., 'e', 'e', 'd'] => []
    [.., 's'] if ends_in_only_vowel(drop_last(word, 1)) => []
    [.., 'i', 'e', 's'] => [(drop_last(word, 3) + ['y'], :es), (drop_last(word, 1), :s)]
    [.., 'i', 'e', 'd'] => [(drop_last(word, 3) + ['y'], :ed), (drop_last(word, 1), :ed)]
    [.., 'e', 's'] if takes_es(drop_last(word, 2)) => [(drop_last(word, 2), :es)]
    [.., 's'] => [(drop_last(word, 1), :s)]
    [.., 'e', 'd'] => verb_bases(drop_last(word, 2)).map(base => (base, Suffix.ed))
    [.., 'i', 'n', 'g'] => verb_bases(drop_last(word, 3)).map(base => (base, Suffix.ing))
    else => []
  }
}

fn drop_last(word: [Char], count: Size) -> [Char] { word[..word.size - count] }

fn takes_es(stem: [Char]) -> Bool {
  stem is [.., 's', 's'] | [.., 'x'] | [.., 'z', 'z'] | [.., 'c' | 's', 'h']
}

// `stem` is what's left of a word without its ed or ing.
fn verb_bases(stem: [Char]) -> List<Spelling> {
  last = stem.last() else return []
  start = drop_last(stem, 1)
  is_consonant = is_consonant_at(stem, start.size)
  if is_consonant and start.last() == last and last is not 'f' | 'l' | 's' | 'z' {
    return [start, stem]
  }

  if last is 'c' | 'v' or is_consonant and last is not 'w' | 'x' and ends_in_only_vowel(start) {
    return [stem + ['e']]
  }

  [stem, stem + ['e']]
}

// These two take the start of a word, since a y is judged by its place.
fn ends_in_only_vowel(start: [Char]) -> Bool {
  find_vowel(start) is some(at) and at == start.size - 1
}

fn find_vowel(start: [Char]) -> Size? {
  for at in 0..start.size {
    if is_vowel_at(start, at) { return at }
  }

  none
}
