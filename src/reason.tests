// What the editor says about why a word needs its lesson.
import ./breakdown
import ./draft { Draft }
import ./fake_screen { Screen, unwrapped, word_panel_reason }
import ./fixtures { draft_of, sample_text, sample_without_suffixes }
import ./keys { ctrl_r }
import ./pattern { Pattern }

fn explained(word: Str) -> Text {
  draft = draft_of(word, 2)
  explain(draft.course.value, draft.story.own, draft.survey.uses[0].reading.value)
}

test "the editor says why a word needs its lesson" {
  expect explained("shake") == "Needs a-e from lesson 5."
  expect explained("this") == "By sight from lesson 3."
  expect explained("was") == "By sight from lesson 3. It's an exception."
  expect explained("said") == "No lesson teaches it by sight. It's an exception."
  expect explained("good") == "No lesson teaches g, o."
  expect explained("mishap") == "Needs m, h from lesson 2. The lesson file divides it."
}

test "the report names the base and the suffix, and says what holds the word back" {
  (word, row) = each(
    ("pulls", `? pulls 1 pull +s Held back by "pull", an exception.`),
    ("callings", `? callings 1 calling +s Held back by "call", an exception.`),
    ("cafés", `? cafés 1 café +s No lesson teaches é, in "café".`),
    ("comes", `13 comes 1 come +s Needs "come" by sight from lesson 13.`),
    ("baking", `16 baking 1 bake +ing Needs a-e from lesson 16, for "bake".`),
    ("going", `13 going 1 go +ing Needs +ing from lesson 13.`),
    ("coming", `13 coming 1 come +ing Needs +ing, and "come" by sight, from lesson 13.`),
    ("toppings", `15 toppings 1 topping +s Needs pp from lesson 15, for "topping".`),
  )
  var screen = Screen.new(draft_of(word, 1, sample_text()), columns: 120)
  expect screen.press(ctrl_r).text().words().list().join(" ").contains(row)
}

test "if a base is due with its suffix, the Word panel says what the base is waiting for" {
  (word, settings, reason) = each(
    ("singing", "", `Needs +ing, and ng for "sing", from lesson 13.`),
    ("singings", "", `Needs +ing, and ng for "sing", from lesson 13.`),
    ("coming", "", `Needs +ing, and "come" by sight, from lesson 13.`),
    ("mothers", "allow: mother", `Needs +s from lesson 1. "mother" is allowed in this story.`),
    ("pats", "allow: pat\ndivide: pat = p a t", `Needs +s, and p, a, t for "pat", from lesson 1.`),
    (
      "singing",
      "allow: singing\ndivide: singing = sing +ing",
      `Allowed in this story. Your own division wins. Needs +ing, and ng for "sing", from lesson 13.`,
    ),
  )
  var screen = Screen.new(draft_of(word, 1, sample_text(), settings))
  expect word_panel_reason(screen.press("")) == unwrapped(reason)
}

test "if no lesson is enough for a base or its suffix, the Word panel names both" {
  (base, reason) = each(
    ("pull", `No lesson teaches +s. Held back by "pull", an exception.`),
    ("café", `No lesson teaches +s, or é in "café".`),
  )
  var screen = Screen.new(draft_of("{base}s", 1, sample_without_suffixes()), columns: 120)
  screen.app.divide("{base}s".char_list(), "{base} +s")
  expect word_panel_reason(screen.press("")) == unwrapped("{reason} Your own division.")
}

// A plain model of all that a word is waiting for at this need: patterns, and words in quotes.
fn awaited(draft: Draft, word: words.Spelling, need: Need) -> List<Text> {
  (lessons, own) = (draft.course.value, draft.story.own)
  found = reading.read(lessons, own, word)
  if found.need != need { return [] }
  is_allowed = own.allowed.has(word) and not own.divisions.has(word)
  if is_allowed or found.source is :exception or found.sounding_out != need {
    return ["\"{words.text(word)}\""]
  }

  (patterns, of_base): (List<Pattern>, List<Text>) = match found.parts {
    :pieces(pieces) => (pieces.map(piece => piece.pattern), [])
    :joined(joined) =>
      (breakdown.added_patterns(lessons, joined, found.source), awaited(draft, joined.base, need))
  }

  due = patterns.filter(form => needs.pattern_need(lessons, form) == need)
  due.map(form => form.name()) + of_base
}

const prose = "Needs from lesson and for by sight No teaches or in Held back an exception is allowed this story By it It's Allowed Your own division wins The file divides"

const starts: List<Text> = ["pat", "sing", "come", "have", "pull", "they", "café", "fanci", "top"]
const ends: List<Text> = ["", "s", "ing", "ping", "es", "ed", "'s", "'ll", "n't"]

test "a reason names all that its word is waiting for, and nothing else outside quotes" {
  lessons = each(sample_text(), sample_without_suffixes())
  start = each(starts)
  settings = each("", "allow: {start}", "allow: {start}ing", "divide: {start}s = {start} +s")
  text = ends.flat_map(first => ends.map(second => start + first + second)).join(" ")
  draft = draft_of(text, 1, lessons, settings)
  for use in draft.survey.uses {
    found = use.reading.value
    expected =
      awaited(draft, found.word, found.need).filter(name => name != "\"{words.text(found.word)}\"")
    reason = explain(draft.course.value, draft.story.own, found)
    named = reason.words().map(name => copy name.trim_chars(ascii_set(",."))).filter(name => {
      if name.starts_with("\"") { return expected.has(name) }
      not prose.words().has(name) and name != found.need.label()
    })

    expect (reason, Set.of(named)) == (reason, Set.of(expected))

    // A base is shown as it would be judged alone.
    if found.parts is :joined(joined) {
      alone = reading.read(draft.course.value, draft.story.own, joined.base)
      expect part_needs(draft.course.value, found)[0] == (words.text(joined.base), alone.need)
    }
  }
}
