// Saves a story, without writing over what anyone else has put in its file.
import file_changes
import io
import ./rescue
import ./story { Story }

pub type StoryFile {
  // The story that was last read or written. It's none if the file may now hold something else.
  saved: Story?,
  // What the file held when it was last read, written or copied, or none if it was missing.
  known: List<u8>?,
  // What the last save tried to write. One that fails may still have replaced the file.
  attempted: Text? = none,
}
  claim @saved is none or @attempted is none

// `story` is what was made of `contents`. The file is left alone until that changes.
pub fn StoryFile.new(take contents: List<u8>?, take story: Story) -> StoryFile {
  // No change to a story is too small to need saving.
  claim every other: Story { result.holds(other) == (other == story) }

  StoryFile { saved: story, known: contents }
}

// This goes by memory. Only `save` looks at the file.
pub fn StoryFile.holds(self, story: Story) -> Bool { @saved is some(saved) and saved == story }

// Fails with the reason `changed` if someone else has changed the file.
pub fn StoryFile.save(edit self, path: Path, story: Story) {
  claim never uses files except [file_changes.snapshot, file_changes.Snapshot.replace_if_unchanged]

  // What it writes is the story. What it replaces is what we last read, copied or tried to write.
  claim before file_changes.Snapshot.replace_if_unchanged(seen, _, written, _) {
    written == story.contents().bytes
      and if seen.bytes is some(replaced) {
        (old @known) is some(known) and replaced == known
          or (old @attempted) is some(attempted) and replaced == attempted.bytes
      }
  }

  // A story counts as saved only if it has just been written, or was saved and is still there.
  claim if succeeds { @saved == story }
  claim if succeeds {
    file_changes.Snapshot.replace_if_unchanged returned _
      or (old @saved) == story and any file_changes.snapshot(_, _) returned seen {
        seen.bytes is some(there) and there == story.contents().bytes
      }
  }

  claim if fails { @saved is none or identical(self, old self) }

  // Next time, it may replace only what it has written. A refusal doesn't make their text ours.
  claim if succeeds {
    @known is some(known) and known == story.contents().bytes and @attempted is none
  }

  claim if file_changes.Snapshot.replace_if_unchanged never called { identical(self, old self) }

  found = file_changes.snapshot(path)
  if found.bytes is some(bytes) and not @may_replace(bytes) { fail io.error(path, :changed) }

  contents = story.contents()
  is_still_there = found.bytes == @known and @known is some(known) and known == contents.bytes
  if @holds(story) and is_still_there { return }

  self = StoryFile { saved: none, known: found.bytes, attempted: contents }
  found.replace_if_unchanged(path, contents)
  self = StoryFile { saved: story, known: contents.into_bytes() }
}

// Keeps what the file holds now as a rescue copy, so that `save` may replace just that. Returns the
// copy's path, or none if there's no file.
pub fn StoryFile.keep_theirs(edit self, path: Path, name: Str) -> Path? {
  claim never uses files except [file_changes.snapshot, rescue.keep]
  claim every bytes: List<u8> {
    if @may_replace(bytes) and not (old self).may_replace(bytes) {
      any io.save_new_private(_, kept, _) returned _ { kept == bytes }
    }
  }

  theirs = try file_changes.snapshot(path).bytes
  copy_path = rescue.keep(name, theirs)
  self = StoryFile { saved: none, known: theirs }
  copy_path
}

pub fn StoryFile.may_replace(self, bytes: [u8]) -> Bool {
  @known is some(known) and known == bytes
    or @attempted is some(attempted) and attempted.bytes == bytes
}
