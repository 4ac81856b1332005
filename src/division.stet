// Divides a word into the patterns that a child would sound out.
import ./pattern { Pattern, Piece }
import ./words { Spelling }

// A word's pieces, in the order of their first letters. Two of them share letters only as a-e and
// ce do in "face", which is "f a-e ce".
pub type Division = List<Piece>

// Says that a division is of this word, as the comment above has it: no piece is made up, and no
// letter is left out or counted twice.
pub spec fn spells(pieces: [Piece], word: [Char]) -> Bool {
  pieces.all(piece => piece.is_in(word))
    and (every position in 0..word.size {
      any piece in pieces { piece.covers(position) }
    })
    and are_in_order(pieces)
}

spec fn are_in_order(pieces: [Piece]) -> Bool {
  every later in 0..pieces.size {
    every earlier in 0..later { may_follow(pieces[earlier], pieces[later]) }
  }
}

spec fn may_follow(earlier: Piece, later: Piece) -> Bool {
  earlier.at < later.at and (earlier.is_apart_from(later) or earlier.shares_tail_with(later))
}

// Says that the word has the piece, and that it's a listed pattern or a single letter.
pub spec fn is_candidate(piece: Piece, word: [Char], listed: [Pattern]) -> Bool {
  piece.is_found_in(word) and (listed.has(piece.pattern) or piece.pattern.is_single_letter())
}

// Says that `piece` doesn't lose to `rival`, by the order in NOTES.md.
spec fn holds_against(piece: Piece, rival: Piece, word: [Char]) -> Bool {
  (ours, theirs) = (piece.pattern, rival.pattern)
  if ours.letter_count() != theirs.letter_count() {
    return ours.letter_count() > theirs.letter_count()
  }

  if is_open_split(piece, word) != is_open_split(rival, word) { return is_open_split(rival, word) }
  if piece.at != rival.at { return piece.at < rival.at }
  if ours.is_split() != theirs.is_split() { return ours.is_split() }
  ours.is_ending or not theirs.is_ending
}

spec fn is_open_split(piece: Piece, word: [Char]) -> Bool {
  piece.pattern.tail.size > 0
    and not pattern.is_closed_at(word, piece.tail_at + piece.pattern.tail.size)
}

// Says that `rival` is in the division, or lost a letter to a piece that ranks at least as high.
pub spec fn is_accounted_for(rival: Piece, pieces: [Piece], word: [Char]) -> Bool {
  any piece in pieces {
    holds_against(piece, rival, word)
      and any position in 0..word.size { piece.covers(position) and rival.covers(position) }
  }
}

// Says that `split` is in the division and closes with `group`, and that the consonant in its gap
// stands alone. Only another split pattern could have taken that.
pub spec fn must_share(split: Piece, group: Pattern, pieces: [Piece], word: [Char]) -> Bool {
  pieces.has(split) and split.closes_with(group, word) and every piece in pieces {
    not (piece.pattern.is_split() and piece.covers(split.tail_at - 1))
  }
}

// `listed` has the patterns of every lesson, taught or not, so a word is divided in the same way
// whichever lesson is chosen.
pub fn divide(word: [Char], listed: [Pattern]) -> Division {
  // Every letter is in a piece, so none escapes being judged.
  claim every position in 0..word.size {
    any piece in result { piece.covers(position) }
  }

  // There's no extra piece, which would make the word wait for a lesson that it doesn't need.
  claim spells(result, word)
  claim every piece in result { is_candidate(piece, word, listed) }

  // A listed pattern gives way only to a piece that takes one of its letters and ranks at least as
  // high, and so is at least as long. So a group is never read as single letters.
  claim every pattern in listed {
    every at in 0..word.size {
      if pattern.place(word, at) is some(found) { is_accounted_for(found, result, word) }
    }
  }

  // A split pattern doesn't hide a listed group that begins in its gap.
  claim every split in result {
    every group in listed {
      if must_share(split, group, result, word) {
        any piece in result { piece.pattern == group }
      }
    }
  }

  // But it isn't kept beside a group that beats it, as ce beats i-e in "nicely".
  claim every split in result {
    every group in result {
      if split.shares_tail_with(group) { holds_against(split, group, word) }
    }
  }

  var ranked = candidates(word, listed)
  spec all_found = ranked
  ranked.sort_by(piece => rank(piece, word))
  chosen = choose(ranked, word)
  var pieces = with_gap_groups(chosen, word, listed)
  prove every split in pieces {
    every group in pieces {
      if split.shares_tail_with(group) { holds_against(split, group, word) }
    }
  } by {
    if split.shares_tail_with(group) {
      if group.pattern.place(word, group.at) is some(found) {
        // The group was a candidate too, so something that was chosen has beaten it.
        prove all_found.has(found)
        proof only_the_split_beats_its_group(chosen, split, found, word)
      }
    }
  }

  pieces.sort_by(piece => piece.at)
  prove every piece in all_found { is_accounted_for(piece, pieces, word) }
  pieces
}

// Each letter is a candidate by itself, even if no lesson lists it.
fn candidates(word: [Char], listed: [Pattern]) -> List<Piece> {
  claim every at in 0..word.size {
    any piece in result {
      piece.at == at and piece.pattern.head.size == 1 and piece.pattern.tail.size == 0
    }
  }

  claim every pattern in listed {
    every at in 0..word.size {
      if pattern.place(word, at) is some(piece) { result.has(piece) }
    }
  }

  claim every piece in result { is_candidate(piece, word, listed) }

  var found = List<Piece>()
  for at, letter in word {
    for pattern in listed {
      if pattern.place(word, at) is some(piece) { found.push(piece) }
    }

    found.push(Piece { pattern: Pattern { head: [letter] }, at })
  }

  found
}

// Where candidates overlap, the one that sorts first wins. That's the longest, as tch is over at in
// "patch", and then the leftmost, as qu is over ui in "quit". But a split pattern in the middle of
// a word is only a guess, so it loses to er in "never".
fn rank(piece: Piece, word: [Char]) -> (Int, Bool, Int, Bool, Bool) {
  form = piece.pattern
  is_guess = form.is_split() and not pattern.closes_word(word, piece.tail_at + form.tail.size)
  (-form.letter_count(), is_guess, piece.at, not form.is_split(), not form.is_ending)
}

// Says that no letter is in two of the pieces.
spec fn are_apart(pieces: [Piece]) -> Bool {
  every one in pieces {
    every other in pieces {
      every position: Int {
        if one.covers(position) and other.covers(position) { one == other }
      }
    }
  }
}

// Takes each piece in turn, unless an earlier one has taken any of its letters.
fn choose(ranked: [Piece], word: [Char]) -> List<Piece> {
  proved require every later in 0..ranked.size {
    every earlier in 0..later { holds_against(ranked[earlier], ranked[later], word) }
  }

  claim every piece in ranked { is_accounted_for(piece, result, word) }
  claim are_apart(result)
  claim every piece in result { ranked.has(piece) }
  claim every later in 0..result.size {
    every earlier in 0..later { result[earlier].at != result[later].at }
  }

  var chosen = List<Piece>(), taken = List.filled(word.size, false)
  for piece in ranked {
    invariant every position in 0..word.size {
      if taken[position] {
        any owner in chosen { owner.covers(position) }
      }
    }

    invariant every owner in chosen {
      every position: Int {
        if owner.covers(position) { 0 <= position < word.size and taken[position] }
      }
    }

    positions = piece.positions()
    if positions.any(position => taken[position]) { continue }
    prove positions.has(piece.at)
    mark_taken(edit taken, positions)
    chosen.push(piece)
  }

  chosen
}

fn mark_taken(edit taken: [Bool], positions: [Int]) {
  claim every position in positions { 0 <= position < taken.size }
  claim every position in 0..taken.size {
    taken[position] == ((old taken)[position] or positions.has(position))
  }

  for position in positions { taken[position] = true }
}

// Where a consonant stands alone in a split pattern's gap, puts the listed group that it begins in
// its place.
fn with_gap_groups(chosen: [Piece], word: [Char], listed: [Pattern]) -> List<Piece> {
  proved require are_apart(chosen)
  proved require every position in 0..word.size {
    any piece in chosen { piece.covers(position) }
  }

  proved require every piece in chosen { is_candidate(piece, word, listed) }
  proved require every later in 0..chosen.size {
    every earlier in 0..later { chosen[earlier].at != chosen[later].at }
  }

  claim every piece in result { is_candidate(piece, word, listed) }
  claim every one in 0..result.size {
    every other in 0..result.size {
      one == other
        or may_follow(result[one], result[other])
        or may_follow(result[other], result[one])
    }
  }

  claim every split in result {
    every group in result {
      if split.shares_tail_with(group) {
        chosen.has(split)
          and any letter in chosen { letter.at == group.at and letter.pattern.letter_count() == 1 }
      }
    }
  } by {
    if split.shares_tail_with(group) {
      // The two overlap, so they weren't both chosen, and the group has replaced a letter.
      prove split.covers(split.tail_at) and group.covers(split.tail_at)
    }
  }

  claim every rival: Piece {
    if is_accounted_for(rival, chosen, word) { is_accounted_for(rival, result, word) }
  }

  claim every split in result {
    every group in listed {
      if must_share(split, group, result, word) {
        any piece in result { piece.pattern == group }
      }
    }
  } by {
    if must_share(split, group, result, word) {
      proof only_a_letter_fits_the_gap(chosen, split)
      prove any piece in chosen { piece.covers(split.tail_at - 1) }
    }
  }

  var groups = Map<Size, Piece>()
  for index, piece in chosen {
    invariant every at, group in groups { group.at == at and group.pattern.tail.size == 0 }
    invariant every _, group in groups { is_candidate(group, word, listed) }
    invariant every _, group in groups {
      any split in chosen { split.shares_tail_with(group) }
    }

    invariant every split in chosen[..index] {
      every group in listed {
        if split.closes_with(group, word) {
          groups.get(split.tail_at - 1) is some(found) and found.pattern == group
        }
      }
    }

    if piece.gap_group(word) is some(group) and listed.has(group.pattern) {
      // No other split pattern has this gap, since the two would share the letter after it.
      prove piece.covers(group.at + 1)
      groups[group.at] = group
    }
  }

  chosen.map(piece => {
    if piece.pattern.letter_count() == 1 and groups.get(piece.at) is some(group) {
      group
    } else {
      piece
    }
  })
}

// A longer group would have one of the letters on either side of the gap.
proof fn only_a_letter_fits_the_gap(pieces: [Piece], split: Piece) {
  require are_apart(pieces) and pieces.has(split)
  require split.pattern.is_split() and split.tail_at == split.at + split.pattern.head.size + 1
  claim every piece in pieces {
    if piece.covers(split.tail_at - 1) and not piece.pattern.is_split() {
      piece.pattern.letter_count() == 1 and piece.at == split.tail_at - 1
    }
  }

  prove split.covers(split.tail_at - 2) and split.covers(split.tail_at)
}

// Any other piece that could have beaten the group has its consonant, and that stands alone.
proof fn only_the_split_beats_its_group(pieces: [Piece], split: Piece, group: Piece, word: [Char]) {
  require are_apart(pieces) and pieces.has(split) and split.shares_tail_with(group)
  require any letter in pieces { letter.at == group.at and letter.pattern.letter_count() == 1 }
  require is_accounted_for(group, pieces, word)
  claim holds_against(split, group, word)
}

// Writes a division as an author does, as in "c a-e k".
pub fn text(pieces: [Piece]) -> Text { pieces.map(piece => piece.pattern.name()).join(" ") }

// Why a division that someone wrote doesn't fit its word.
pub data Misfit { message: Text }

// Reads a division that someone wrote. Its pieces can be anything that spells the word, whether or
// not a lesson lists them, a split pattern can have any gap, and an ending can be anywhere. So a
// story opens whatever becomes of its course.
pub fn parse(word: [Char], written: Str) -> Division {
  claim if succeeds { spells(result, word) }

  // The pieces are the ones that were written, in that order.
  claim if succeeds {
    result.size == written.words().list().size and every index, name in written.words().list() {
      Pattern.parse(name) == result[index].pattern
    }
  }

  var pieces = List<Piece>(), taken = List.filled(word.size, false), next = 0
  for name in written.words() {
    invariant next == word.size or not taken[next]
    invariant every position in 0..next { taken[position] }
    invariant every piece in pieces { piece.is_in(word) and piece.at < next }
    invariant every position in 0..word.size {
      if taken[position] {
        any piece in pieces { piece.covers(position) }
      }
    }

    invariant every piece in pieces {
      every position in 0..word.size {
        if piece.covers(position) { taken[position] }
      }
    }

    invariant are_in_order(pieces)

    form = Pattern.parse(name) else fail Misfit { message: "\"{name}\" isn't a pattern" }
    piece = fit(form, word, taken, next)
      else fit_in_gap(form, word, pieces, next)
      else fail Misfit { message: "\"{name}\" doesn't come next in \"{words.text(word)}\"" }

    mark_taken(edit taken, piece.positions())
    while next < word.size and taken[next] { next += 1 }
    pieces.push(piece)
  }

  if next < word.size { fail Misfit { message: "the \"{word[next]}\" is left out" } }
  pieces
}

// Puts the pattern's head at `at`, and any tail at the first place after a gap where it fits.
fn fit(form: Pattern, word: [Char], taken: [Bool], at: Size) -> Piece? {
  claim if result is some(piece) {
    piece.pattern == form and piece.at == at and piece.is_in(word)
  }

  claim if result is some(piece) {
    every position in 0..taken.size { not (piece.covers(position) and taken[position]) }
  }

  if not is_free(word, taken, form.head, at) { return none }
  head_end = at + form.head.size
  if not form.is_split() { return Piece { pattern: form, at } }
  for tail_at in head_end + 1..word.size {
    if is_free(word, taken, form.tail, tail_at) { return Piece { pattern: form, at, tail_at } }
  }

  none
}

// A group that comes right after a split pattern may share its tail.
fn fit_in_gap(form: Pattern, word: [Char], before: [Piece], at: Size) -> Piece? {
  group = try (try before.last()).gap_group(word)
  if group.pattern == form and group.at == at { group } else { none }
}

fn is_free(word: [Char], taken: [Bool], letters: [Char], at: Size) -> Bool {
  pattern.has_at(word, letters, at) and not taken[at..at + letters.size].has(true)
}
