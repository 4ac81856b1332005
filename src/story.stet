// What a story's file holds: plain text, and below it the author's settings.
import ./course { LessonNumber }
import ./entries
import ./own { Own }
import ./parts
import ./words

pub data Story {
  text: Text = "",
  lesson: LessonNumber = 1,
  own: Own = Own {},
  // What follows each # in the settings. It's only kept to be saved again.
  comments: List<Text> = [],
}

// The settings follow the last such line, so the text can have one of its own.
const settings_marker = "--- soundout ---"

const byte_order_mark = "\u{feff}"

// Any text is a story, even with no settings. A mistake in them fails with a BadLine.
pub fn parse(contents: Str) -> Story {
  claim if succeeds { parts.each_spells_its_word(result.own.divisions) }

  text = contents.trim_prefix(byte_order_mark).replace("\r\n", "\n").replace("\r", "\n")
  lines = text.split('\n').list()
  marker_at = lines.find_last_where(line => line == settings_marker) else return Story { text }

  var story = Story { text: lines[..marker_at].join("\n") }
  settings = lines[marker_at + 1..].join("\n")
  for entry in entries.parse(settings, first_line_number: marker_at + 2) {
    match entry.key {
      "lesson" => story.lesson =
        parse_lesson(entry.value) else fail entry.problem("expected a lesson's number")
      "divide" => _ = entry.add_division(edit story.own.divisions)
      "allow" => for item in entry.items() {
        story.own.allowed[entry.one_word(item)] = words.form_to_save(item)
      }
      else => fail entry.problem("expected lesson, divide or allow before the colon")
    }
  }

  for line in lines[marker_at + 1..] {
    if line.cut('#').1 is some(comment) { story.comments.push(comment) }
  }

  story
}

fn parse_lesson(written: Str) -> LessonNumber? { LessonNumber.of(try written.to_int()) }

pub fn Story.contents(self) -> Text {
  // `parse` drops one mark, which mustn't be the text's own.
  start = if @text.starts_with(byte_order_mark) { byte_order_mark } else { "" }
  var contents = "{start}{@text}\n{settings_marker}\nlesson: {@lesson}\n"
  for word, divided in @own.divisions {
    contents.add("divide: {words.text(word)} = {divided.text()}\n")
  }

  for _, written in @own.allowed { contents.add("allow: {written}\n") }
  for comment in @comments { contents.add("#{comment}\n") }
  contents
}
