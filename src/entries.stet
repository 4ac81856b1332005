// The `key: value` lines of a lesson file, and of the settings at the end of a story.
import ./parts { Parts }
import ./words { Spelling }

pub data Entry { line_number: Int, key: Str, value: Str }

pub data BadLine { line_number: Int, message: Text }

// Blank lines are left out, and so is anything after a #.
pub fn parse(text: Str, first_line_number: Size = 1) -> List<Entry> {
  var found = List<Entry>()
  for index, line in text.lines() {
    line_number = first_line_number + index
    (content, _) = line.cut('#')
    if content.is_blank() { continue }
    (key, some(value)) = content.cut(':')
      else fail BadLine { line_number, message: "expected a name and a colon, as in \"lesson:\"" }

    found.push(Entry { line_number, key: key.trim(), value: value.trim() })
  }

  found
}

pub fn Entry.problem(self, message: Str) -> BadLine {
  BadLine { line_number: @line_number, message }
}

// The items are separated by spaces or commas.
pub fn Entry.items(self) -> List<Str> {
  @value.split(',').list().flat_map(part => part.words().list())
}

pub fn Entry.spellings(self) -> List<Spelling> { @items().map(item => @one_word(item)) }

pub fn Entry.one_word(self, written: Str) -> Spelling {
  words.parse(written) else fail @problem("\"{written}\" isn't one word")
}

// Reads a value such as "mishap = m i s h a p" into `divisions`, and returns its word.
pub fn Entry.add_division(self, edit divisions: Map<Spelling, Parts>) -> Spelling {
  proved require parts.each_spells_its_word(divisions)
  claim parts.each_spells_its_word(divisions)

  // What's written is kept, and no other division is lost or changed.
  claim if succeeds {
    result == words.spell(@value.cut('=').0.trim())
      and @value.cut('=').1 is some(names)
      and Parts.parse(result, names) returns parsed
      and divisions.get(result) == parsed
  }

  claim every other, kept in old divisions { divisions.get(other) == kept }

  (written, after) = @value.cut('=')
  word = words.spell(written.trim())
  if word.is_empty() { fail @problem(division_hint) }
  divided = Parts.parse(word, after else fail @problem(division_hint)) catch misfit {
    fail @problem(misfit.message)
  }

  if divisions.get(word) is some(earlier) and earlier != divided {
    fail @problem("\"{words.text(word)}\" is already divided another way")
  }

  divisions[word] = divided
  word
}

const division_hint = "expected a word and its pieces, as in \"divide: cake = c a-e k\""
