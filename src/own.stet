// A story's own settings, as far as they change how its words are read.
import ./parts { Parts }
import ./words { Spelling }

// What a story's author has decided about its words.
pub data Own {
  divisions: Map<Spelling, Parts> = Map(),
  // The words that a child is shown before reading the story, each with the way to save it.
  allowed: Map<Spelling, Text> = Map(),
}

// Says that they have the same divisions and allow the same words, however they came to.
pub spec fn Own.agrees_with(self, other: Own) -> Bool {
  identical(@divisions, other.divisions)
    and every word: Spelling { @allowed.has(word) == other.allowed.has(word) }
}
