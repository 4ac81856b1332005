// Checks each word's base and suffix against a plain model, which calls nothing of the program's.
import ./course
import ./own { Own }
import ./parts { Parts }
import ./reading
import ./split_model { words_of_size }

// Has a V for each vowel and a C for each consonant.
fn shape(word: Str) -> Text {
  var kinds = ""
  for at, letter in word.bytes {
    is_vowel = "aeiou".has(letter) or letter == 'y' and at > 0
    kinds.add(if is_vowel { "V" } else if letter.is_letter() { "C" } else { "." })
  }

  kinds
}

fn ends_in(word: Str, choices: Str) -> Bool {
  choices.words().any(letters => word.ends_with(letters))
}

// Each is written as in "hop +ing".
fn model_tries(word: Str) -> List<Text> {
  if word.strip_suffix("'s") is some(left) { return ["{left} +'s"] }
  if ends_in(word, "ss eed") { return [] }
  if word.ends_with("s") and shape(word).ends_with("VC") and shape(word).count("V") == 1 {
    return []
  }

  if word.strip_suffix("ies") is some(left) { return ["{left}y +es", "{left}ie +s"] }
  if word.strip_suffix("ied") is some(left) { return ["{left}y +ed", "{left}ie +ed"] }
  if ends_in(word, "sses xes zzes ches shes") { return ["{word.trim_suffix("es")} +es"] }
  if word.strip_suffix("s") is some(left) { return ["{left} +s"] }
  for suffix in ["ed", "ing"] {
    left = word.strip_suffix(suffix) else continue
    (as_it_is, with_e) = ("{left} +{suffix}", "{left}e +{suffix}")
    if ends_in(left, "bb cc dd gg hh jj kk mm nn pp qq rr tt vv ww xx") {
      return ["{left[..left.size - 1]} +{suffix}", as_it_is]
    }

    is_short = shape(left).ends_with("VC") and shape(left).count("V") == 1
    if ends_in(left, "c v") or is_short and not ends_in(left, "w x") { return [with_e] }
    return [as_it_is, with_e]
  }

  []
}

// Returns the base and the suffix, or none if the word is whole. `known` has the lesson file's
// words, and `listed` its patterns.
pub fn model_suffixed(word: Str, known: [Text], listed: [Text]) -> List<Text>? {
  tries = model_tries(word).map(written => written.split(' ').map(part => copy part))
  chosen = tries.first_where(pair => known.has(pair[0])) else try tries.first()
  has_vowel = shape(word.trim_suffix(chosen[1][1..])).contains("V")
  if has_vowel and listed.has(chosen[1]) { chosen } else { none }
}

const suffixes: List<Text> = ["+s", "+es", "+ed", "+ing", "+'s"]

fn short_words() -> List<Text> {
  starts = [0, 1, 2, 3].flat_map(size => words_of_size("eiychlpsx'", size))
  starts.flat_map(start => suffixes.map(suffix => start + suffix[1..]))
}

test "each short word's base and suffix match a plain model" {
  // The lesson file has none of a word's bases, its last, or all of them.
  (known_count, unlisted) = each((0, ""), (1, ""), (2, ""), (0, "+s"), (1, "+es"), (2, "+ed"))
  listed = suffixes.filter(suffix => suffix != unlisted)
  for word in short_words() {
    bases = model_tries(word).last_items(known_count).map(written => copy written.cut(' ').0)
    known = bases.filter(base => not base.contains("'"))
    lessons = course.parse("lesson:\npatterns: {listed.join(" ")}\nwords: {known.join(" ")}")
    found = reading.read_written(lessons, Own {}, word).parts.text()
    expected = model_suffixed(word, known, listed) else word.chars.map(letter => "{letter}")
    expect (word, found) == (word, expected.join(" "))
  }
}

// The claims on `Parts.parse` would all hold if it refused everything.
test "a written base and suffix are accepted exactly when they spell the word" {
  stems = [0, 1, 2, 3].flat_map(size => words_of_size("eiyp", size))
  suffix = each(suffixes)
  for base in stems[1..] {
    (start, last) = (base[..base.size - 1], base[base.size - 1..])
    for stem in stems {
      is_changed = last == "e" and stem == start
        or shape(base).ends_with("C") and stem == base + last
        or last == "y" and stem == start + "i"
      fits = stem == base or is_changed and ends_in(suffix, "es ed ing")
      (word, written) = (stem + suffix[1..], "{base} {suffix}")
      kept = (Parts.parse(word.char_list(), written).text()) catch _ { "" }
      expect (word, kept) == (word, if fits { written } else { "" })
    }
  }
}
