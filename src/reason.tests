// Checks what each reason names against a plain model.
import ./breakdown
import ./draft { Draft }
import ./fixtures { draft_of, sample_text, sample_without_suffixes }
import ./pattern { Pattern }

// Returns all that a word is waiting for at this need: patterns, and words in quotes.
fn awaited(draft: Draft, word: words.Spelling, need: Need) -> List<Text> {
  (lessons, own) = (draft.course.value, draft.story.own)
  found = reading.read(lessons, own, word)
  if found.need != need { return [] }
  is_allowed = own.allowed.has(word) and not own.divisions.has(word)
  if is_allowed or found.source is :exception or found.sounding_out != need {
    return ["\"{words.text(word)}\""]
  }

  (patterns, of_base): (List<Pattern>, List<Text>) = match found.parts {
    :pieces(pieces) => (pieces.map(piece => piece.pattern), [])
    :joined(joined) =>
      (breakdown.added_patterns(lessons, joined, found.source), awaited(draft, joined.base, need))
  }

  due = patterns.filter(form => needs.pattern_need(lessons, form) == need)
  due.map(form => form.name()) + of_base
}

const prose = "Needs from lesson and for by sight No teaches or in Held back an exception is allowed this story By it It's Allowed Your own division wins The file divides"

const starts: List<Text> = ["pat", "sing", "come", "have", "pull", "they", "café", "fanci", "top"]
const ends: List<Text> = ["", "s", "ing", "ping", "es", "ed", "'s", "'ll", "n't"]

test "a reason names all that its word is waiting for, and nothing else outside quotes" {
  lessons = each(sample_text(), sample_without_suffixes())
  start = each(starts)
  settings = each("", "allow: {start}", "allow: {start}ing", "divide: {start}s = {start} +s")
  text = ends.flat_map(first => ends.map(second => start + first + second)).join(" ")
  draft = draft_of(text, 1, lessons, settings)
  for use in draft.survey.uses {
    found = use.reading.value
    expected =
      awaited(draft, found.word, found.need).filter(name => name != "\"{words.text(found.word)}\"")
    reason = explain(draft.course.value, draft.story.own, found)
    named = reason.words().map(name => copy name.trim_chars(ascii_set(",."))).filter(name => {
      if name.starts_with("\"") { return expected.has(name) }
      not prose.words().has(name) and name != found.need.label()
    })

    expect (reason, Set.of(named)) == (reason, Set.of(expected))

    // A base is shown as it would be judged alone.
    if found.parts is :joined(joined) {
      alone = reading.read(draft.course.value, draft.story.own, joined.base)
      expect part_needs(draft.course.value, found)[0] == (words.text(joined.base), alone.need)
    }
  }
}
