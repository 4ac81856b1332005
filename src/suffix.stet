// Suffixes, and how a word is spelled from a base and one of them.
import ./pattern { Pattern }
import ./words

pub table Suffix | letters: [Char] {
  s              | ['s']
  es             | ['e', 's']
  ed             | ['e', 'd']
  ing            | ['i', 'n', 'g']
  apostrophe_s   | ['\'', 's']
}

// Reads a name such as "+ing".
pub fn Suffix.parse(name: Str) -> Suffix? {
  letters = words.spell(try name.strip_prefix("+"))
  Suffix.all.first_where(suffix => suffix.letters == letters)
}

// A lesson teaches a suffix as one of its patterns.
pub fn Suffix.pattern(self) -> Pattern { Pattern { head: @letters, is_suffix: true } }

pub fn not_a_suffix(name: Str) -> Text {
  "\"{name}\" isn't one of {Suffix.all.map(suffix => suffix.pattern().name()).join(", ")}"
}
