// Keeps copies of stories that couldn't be saved, and of files that are about to be replaced, in
// the editor's own folder.
import io
import settings

// The longest name that the usual file systems allow.
const max_name_bytes = 255

fn folder() -> Path {
  settings.path("XDG_STATE_HOME/soundout")
    else settings.path("HOME/.local/state/soundout")
    else fail settings.invalid("HOME", "it isn't set")
}

// Writes a new copy, named after the story's file, as in "1-story.txt", and returns its path.
pub fn keep(file_name: Str, contents: [u8]) -> Path {
  // It writes only under a name that's free, so it can't change the story's file or another copy.
  claim never uses files except [io.make_private_folders, io.save_new_private]

  claim if succeeds {
    any io.save_new_private(path, written, _) returned _ {
      identical(path, result) and written == contents
    }
  }

  // It gives up only if there's no folder, or the disk has refused, and not for a name that's
  // taken.
  claim if fails {
    folder failed
      or io.make_private_folders failed
      or any io.save_new_private(_, written, _) failed refusal {
        written == contents and refusal.reason is not :exists
      }
  }

  place = folder()
  io.make_private_folders(place)
  var number = 0
  loop {
    number += 1
    name = "{number}-{file_name}"
    path: Path = "{place}/{name.first_bytes(max_name_bytes)}"
    io.save_new_private(path, contents) catch io.Error { reason: :exists, .. } { continue }
    return path
  }
}

// Says how many copies there are, and where. It's none if there are none, or they can't be listed.
pub fn notice() -> Text? {
  claim never uses files except [files.read]

  place = folder() catch _ { return none }
  entries = io.list(place) catch _ { return none }

  // A hidden file isn't a copy. It may be one that's still being written, or another program's.
  count = entries.count(entry => entry.stat.kind is :file and not entry.name.starts_with("."))
  if count == 0 { return none }
  "You have {count.with_noun("rescue copy", "rescue copies")} of unsaved work, in\n{place.display()}"
}
