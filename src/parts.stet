// What a word is read as: its pieces, or a base and a suffix.
import ./division { Division, Misfit }
import ./suffix { Suffix, Suffixed }
import ./words { Spelling }

pub type Parts = pieces(Division) | suffixed(Suffixed)

pub spec fn Parts.spells(self, word: [Char]) -> Bool {
  match self {
    :pieces(pieces) => division.spells(pieces, word)
    :suffixed(suffixed) => suffixed.spells(word)
  }
}

pub spec fn each_spells_its_word(divisions: Map<Spelling, Parts>) -> Bool {
  every word, parts in divisions { parts.spells(word) }
}

// Writes them as an author does, as in "c a-e k" or "bus +es".
pub fn Parts.text(self) -> Text {
  match self {
    :pieces(pieces) => division.text(pieces)
    :suffixed(suffixed) => suffixed.text()
  }
}

// Reads a division of either kind that someone wrote, or fails with a Misfit. As with a piece, no
// lesson has to list the suffix.
pub fn Parts.parse(word: [Char], written: Str) -> Parts {
  claim if succeeds { result.spells(word) }

  // The parts are the ones that were written.
  claim if succeeds {
    match result {
      :pieces(pieces) => division.parse(word, written) returns parsed and parsed == pieces
      :suffixed(suffixed) => written.words().list() is [base, name]
        and suffixed.base == words.spell(base)
        and Suffix.parse(name) == suffixed.join.suffix
    }
  }

  if not written.contains("+") { return :pieces(division.parse(word, written)) }
  :suffixed(parse_suffixed(word, written))
}

fn parse_suffixed(word: [Char], written: Str) -> Suffixed {
  [written_base, name] = written.words().list()
    else fail Misfit { message: "expected one base word and one suffix, as in \"bus +es\"" }
  ending = Suffix.parse(name) else fail Misfit { message: suffix.not_a_suffix(name) }

  // It's the spelling that's saved and has to read back, and that of ½ isn't one word.
  base = words.spell(written_base)
  if words.parse(words.text(base)) is none {
    fail Misfit { message: "\"{written_base}\" isn't one word" }
  }

  Suffixed.of(word, base, ending)
    else fail Misfit { message: "\"{written_base} {name}\" doesn't spell \"{words.text(word)}\"" }
}
