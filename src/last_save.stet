// Saves the story once the screen has closed, or else keeps a rescue copy of it and prints it.
import unicode
import ./draft { Draft }
import ./failure { Failure }
import ./rescue
import ./saving { Saving }
import ./story { Story }
import ./story_file { StoryFile }

// Fails if the story had to be rescued.
pub fn save_or_rescue(saving: Saving, draft: Draft) {
  claim if succeeds {
    saving.is_untouched(draft.story)
      or any StoryFile.save(_, _, saved) returned _ { saved == draft.story }
  }

  // Only a story that couldn't be saved gets a copy. That comes first, since printing may block.
  claim before rescue.keep(_, _) { StoryFile.save failed }
  claim before rescue.keep(_, kept) { kept == draft.story.contents().bytes }
  claim before Console.print(_) { rescue.keep called }
  claim if succeeds { rescue.keep never called }
  claim if fails {
    any Console.print(printed) returned _ { printed == printable(draft.story.contents()) }
  }

  if saving.is_untouched(draft.story) { return }
  var file = copy saving.file
  file.save(saving.path, draft.story) catch e {
    outcome = try_to_rescue(saving.name, draft.story)
    Console.print(printable(draft.story.contents()))
    fail Failure { message: "can't save the story, so it's printed above: {e}. {outcome}" }
  }
}

// Says where the copy is, or why there's none.
fn try_to_rescue(name: Str, story: Story) -> LogLine {
  kept = rescue.keep(name, story.contents()) catch e { return "No rescue copy could be made: {e}" }

  "There's a rescue copy in {kept}"
}

// The terminal would obey a control character, and might wipe out what has been printed.
fn printable(text: Str) -> Text {
  var shown = ""
  for char in text.chars {
    is_control = unicode.category(char).label == "Cc" and char is not '\n' | '\t'
    shown.push_char(if is_control { '\u{fffd}' } else { char })
  }

  shown
}
