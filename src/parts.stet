// What a word is read as: its pieces, or a base and what's joined to it.
import ./contraction { ShortForm }
import ./division { Division, Misfit }
import ./join { Joined }
import ./suffix { Suffix, Suffixed }
import ./words { Spelling }

pub type Parts = pieces(Division) | joined(Joined)

pub spec fn Parts.spells(self, word: [Char]) -> Bool {
  match self {
    :pieces(pieces) => division.spells(pieces, word)
    :joined(joined) => joined.spells(word)
  }
}

pub spec fn each_spells_its_word(divisions: Map<Spelling, Parts>) -> Bool {
  every word, parts in divisions { parts.spells(word) }
}

// Writes them as an author does, as in "c a-e k", "bus +es" or "we +'ll".
pub fn Parts.text(self) -> Text {
  match self {
    :pieces(pieces) => division.text(pieces)
    :joined(joined) => joined.text()
  }
}

// Reads a division that someone wrote, or fails with a Misfit. No lesson has to list its pieces or
// its suffix, and a contraction may have any first word.
pub fn Parts.parse(word: [Char], written: Str) -> Parts {
  claim if succeeds { result.spells(word) }

  // The parts are the ones that were written.
  claim if succeeds {
    match result {
      :pieces(pieces) => division.parse(word, written) returns parsed and parsed == pieces
      :joined(joined) => written.words().list() is [base, name]
        and joined.base == words.spell(base)
        and match joined.join {
          :suffix(added, _) => Suffix.parse(name) == added
          :short_form(added) => ShortForm.parse(name) == added
        }
    }
  }

  if not written.contains("+") { return :pieces(division.parse(word, written)) }
  :joined(parse_joined(word, written))
}

fn parse_joined(word: [Char], written: Str) -> Joined {
  [written_base, name] = written.words().list()
    else fail Misfit { message: "expected one base word and one suffix, as in \"bus +es\"" }
  base = words.spell(written_base)
  joined: Joined? = if ShortForm.parse(name) is some(short) {
    fits = contraction.split(word) == (base, short)
    if fits { Joined { base, join: :short_form(short) } } else { none }
  } else {
    added = Suffix.parse(name) else fail Misfit { message: suffix.not_a_suffix(name) }
    Suffixed.of(word, base, added).map(found => Joined.of(found))
  }

  // It's the spelling that's saved and has to read back, and that of ½ isn't one word.
  if words.parse(words.text(base)) is none {
    fail Misfit { message: "\"{written_base}\" isn't one word" }
  }

  joined
    else fail Misfit { message: "\"{written_base} {name}\" doesn't spell \"{words.text(word)}\"" }
}
