// Finds the words in a text, and spells them in the one way that the rest of the program compares.
import unicode

// A word in lower case, with a plain apostrophe and nothing invisible.
pub type Spelling = List<Char>

// The bytes of a text that hold one word.
pub data Span { start: Size, end: Size }

pub fn Span.of(self, text: Str) -> Str { text[@start..@end] }

// Digits count, so that "3" and "2nd" are marked and don't slip through as punctuation.
fn is_word_char(char: Char) -> Bool {
  if unicode.is_default_ignorable(char) { return false }
  unicode.category(char).label[0] is 'L' | 'M' | 'N'
}

// An accent belongs to the character before it, so it can't begin a word.
fn is_accent(char: Char) -> Bool { unicode.category(char).label[0] == 'M' }

// Keyboards and autocorrect also give an opening quote, an accent, a prime or a wide form for one.
fn is_apostrophe(char: Char) -> Bool {
  char is '\'' | '’' | 'ʼ' | '\u{2018}' | '\u{201b}' | '`' | '\u{b4}' | '\u{2032}' | '\u{ff07}'
}

// A pasted soft hyphen mustn't turn "ship" into "s" and "hip". A zero-width space does end a word.
fn is_invisible(char: Char) -> Bool { unicode.is_default_ignorable(char) and char != '\u{200b}' }

// An apostrophe belongs to a word only between its letters, since at either end it may be a
// quotation mark.
pub fn find(text: Str) -> List<Span> {
  var spans = List<Span>(), is_in_word = false, is_after_apostrophe = false
  for (at, char) in unicode.char_indices(text) {
    if is_apostrophe(char) {
      if is_after_apostrophe { is_in_word = false }
      is_after_apostrophe = true
    } else if is_word_char(char) and (is_in_word or not is_accent(char)) {
      end = at + char.utf8_size()
      if is_in_word { spans[spans.size - 1].end = end } else { spans.push(Span { start: at, end }) }
      (is_in_word, is_after_apostrophe) = (true, false)
    } else if not is_invisible(char) {
      is_in_word = false
    }
  }

  spans
}

// Spelling the result again changes nothing, which a saved division relies on. Lower case has
// accented letters that upper case lacks, so accents are joined again at the end.
pub fn spell(written: Str) -> Spelling {
  if written.is_ascii() { return written.lower_ascii().replace("`", "'").char_list() }

  // NFKC would turn an acute into a space with an accent.
  var visible = ""
  for char in unicode.nfkc(written.replace("\u{b4}", "'")).chars {
    if not is_invisible(char) {
      visible.push_char(if is_apostrophe(char) { '\'' } else { char })
    }
  }

  unicode.nfc(unicode.lower_simple(visible)).char_list()
}

// Returns none unless all of `written` is one word.
pub fn parse(written: Str) -> Spelling? {
  if find(written) == [Span { start: 0, end: written.size }] { spell(written) } else { none }
}

pub fn text(letters: [Char]) -> Text {
  var written = ""
  for letter in letters { written.push_char(letter) }
  written
}

// Returns a way to write the word that `parse` reads back. That's its plain form if possible, but
// the plain form of ½ isn't one word.
pub fn form_to_save(written: Str) -> Text {
  word = spell(written)
  plain = text(word)
  if parse(plain) == word { plain } else { written }
}

pub fn is_spelling_char(char: Char) -> Bool { char == '\'' or is_word_char(char) }
