// Contractions, which are a first word and the short form of a second, as "we'll" is of "we will".
import ./words { Spelling }

// No lesson lists a short form. A child sounds it out in pieces.
pub table ShortForm | letters: [Char] {
  nt                | ['n', '\'', 't']
  ll                | ['\'', 'l', 'l']
  re                | ['\'', 'r', 'e']
  ve                | ['\'', 'v', 'e']
  d                 | ['\'', 'd']
  m                 | ['\'', 'm']
}

// Reads a name such as "+'ll", as a written division has it.
pub fn ShortForm.parse(name: Str) -> ShortForm? {
  letters = words.spell(try name.strip_prefix("+"))
  ShortForm.all.first_where(short => short.letters == letters)
}

// Returns the word's first word and its short form, if it's spelled like a contraction.
pub fn split(word: [Char]) -> (Spelling, ShortForm)? {
  claim if result is some((first, short)) { first.size > 0 and word == first + short.letters }

  for short in ShortForm.all {
    first_size = word.size - short.letters.size
    if first_size > 0 and word[first_size..] == short.letters { return (word[..first_size], short) }
  }

  none
}
