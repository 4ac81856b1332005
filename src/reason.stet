// Says why a word needs its lesson, from what was noted in its Reading. It reads no word again.
import ./course { Course }
import ./needs { Need, pattern_need }
import ./own { Own }
import ./practice { Practice }
import ./reading { Reading }
import ./words

// Returns the name of each part, and what it needs. A group at the join comes after the suffix, and
// a contraction's short form is in pieces.
pub fn part_needs(course: Course, found: Reading) -> List<(Text, Need)> {
  var named = List<(Text, Need)>()
  base = found.bases.last()
  if base is some(outermost) {
    named.push((words.text(outermost.of(found.word)), outermost.need))
  }

  for item in found.practice[(base?.pattern_count else 0)..] {
    named.push((item.form.name(), pattern_need(course, item.form)))
  }

  named
}

// What decides the lesson of a word or a base. `patterns` has the names of those that are due then.
type Cause = allowed | sight | exception | patterns(Text)

data Reason {
  cause: Cause,
  // The base that the cause is in, in quotes. It's none if the cause is in the word itself.
  base: Text?,
  // The patterns that have been added to that base, and are due at the same lesson.
  along_with: Text?,
}

fn find_reason(course: Course, found: Reading) -> Reason {
  // Go inward for as long as a word goes by its parts, and its base needs as much as it does.
  var depth = found.bases.size, basis = found.basis, source = found.source
  while basis is :parts and found.bases.get(depth - 1) is some(inner) and inner.need == found.need {
    (depth, basis, source) = (depth - 1, inner.basis, inner.source)
  }

  base = found.bases.get(depth)
  start = found.bases.get(depth - 1)?.pattern_count else 0
  end = base?.pattern_count else found.practice.size
  cause: Cause = match basis {
    :allowed => :allowed
    :sight => :sight
    :parts if source is :exception => :exception
    :parts => :patterns(names_due(course, found.practice[start..end], found.need))
  }

  added = names_due(course, found.practice[end..], found.need)
  Reason {
    cause,
    base: base.map(holder => "\"{words.text(holder.of(found.word))}\""),
    along_with: if added.is_empty() { none } else { added },
  }
}

// Names each of the patterns that needs just this much, once.
fn names_due(course: Course, patterns: [Practice], need: Need) -> Text {
  var names = Set<Text>()
  for item in patterns {
    if pattern_need(course, item.form) == need { names.add(item.form.name()) }
  }

  names.keys().join(", ")
}

const allowed_note = "Allowed in this story."

// Says which lesson a word needs, and why.
pub fn explain(course: Course, own: Own, found: Reading) -> Text {
  why = find_reason(course, found).text(found.need)
  match found.source {
    _ if found.basis is :allowed => why
    :author if own.allowed.has(found.word) => "{allowed_note} Your own division wins. {why}"
    :author => "{why} Your own division."
    :course => "{why} The lesson file divides it."
    :exception => "{why} It's an exception."
    :rule => why
  }
}

fn Reason.text(self, need: Need) -> Text {
  added_first = if @along_with is some(added) { "{awaiting(need, added)}. " } else { "" }
  preposition = if need is :untaught { "in" } else { "for" }
  match (@cause, @base) {
    (:allowed, none) => allowed_note
    (:allowed, some(base)) => "{added_first}{base} is allowed in this story."
    (:sight, none) => "By sight from lesson {need.label()}."
    (:sight, some(base)) => "{awaiting(need, "{base} by sight", @along_with)}."
    (:exception, none) => "No lesson teaches it by sight."
    (:exception, some(base)) => "{added_first}Held back by {base}, an exception."
    (:patterns(names), none) => "{awaiting(need, names)}."
    (:patterns(names), some(base)) => if @along_with is none {
      "{awaiting(need, names)}, {preposition} {base}."
    } else {
      "{awaiting(need, "{names} {preposition} {base}", @along_with)}."
    }
  }
}

// Says that a word is waiting for one thing or two, and until when.
fn awaiting(need: Need, what: Str, along_with: Text? = none) -> Text {
  match (need, along_with) {
    (:lesson(number), none) => "Needs {what} from lesson {number}"
    (:lesson(number), some(added)) => "Needs {added}, and {what}, from lesson {number}"
    (:untaught, none) => "No lesson teaches {what}"
    (:untaught, some(added)) => "No lesson teaches {added}, or {what}"
  }
}
