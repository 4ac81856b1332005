// A word that's built on a shorter one, its base, by adding a suffix or a contraction's short form.
import ./contraction { ShortForm }
import ./pattern { Pattern }
import ./suffix { Change, Suffix, Suffixed }
import ./words { Spelling }

// What's added to a base. Only a suffix can change the base's spelling.
pub type Join = suffix(Suffix, Change) | short_form(ShortForm)

pub fn Join.letters(self) -> [Char] {
  match self {
    :suffix(added, _) => added.letters
    :short_form(added) => added.letters
  }
}

// Returns the word that the base makes, or none if the join doesn't fit it.
pub fn Join.spell(self, base: [Char]) -> Spelling? {
  claim if result is some(word) { word.size > base.size }

  match self {
    :suffix(added, change) => added.spell(base, change)
    :short_form(added) => if base.is_empty() { none } else { base + added.letters }
  }
}

// A contraction's base is its first word.
pub data Joined { base: Spelling, join: Join }

pub fn Joined.of(take word: Suffixed) -> Joined {
  Joined { base: word.base, join: :suffix(word.suffix, word.change) }
}

pub spec fn Joined.spells(self, word: [Char]) -> Bool {
  match @join {
    :suffix(added, change) => Suffixed { base: @base, suffix: added, change }.spells(word)
    :short_form(added) => @base.size > 0 and word == @base + added.letters
  }
}

// Returns the group that a doubled consonant makes, as pp in "hopping".
pub fn Joined.pair(self) -> Pattern? {
  claim every word: Spelling {
    if @spells(word) {
      (result is not none) == (word.size > @base.size + @join.letters().size)
        and if result is some(pair) { pair.head == word[@base.size - 1..@base.size + 1] }
    }
  }

  last = try @base.last()
  if @join is :suffix(_, :doubled) { Pattern { head: [last, last] } } else { none }
}

// Writes it as an author does, as in "bus +es" or "we +'ll".
pub fn Joined.text(self) -> Text { "{words.text(@base)} +{words.text(@join.letters())}" }
