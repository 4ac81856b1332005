// Saves a story, without writing over what anyone else has put in its file.
import file_changes
import io
import ./story { Story }

pub type StoryFile {
  // The story that's safely in the file. It's none after a save that may have failed halfway.
  saved: Story?,
  // What the file held when it was last read or written, or none if it was missing.
  known: List<u8>?,
  // What the last save tried to write. One that fails may still have replaced the file.
  attempted: Text? = none,
}

// `story` is what was made of `contents`. The file is left alone until that changes.
pub fn StoryFile.new(take contents: List<u8>?, take story: Story) -> StoryFile {
  StoryFile { saved: story, known: contents }
}

pub fn StoryFile.holds(self, story: Story) -> Bool { @saved is some(saved) and saved == story }

// Fails with the reason `changed` if someone else has changed the file, unless `overwrites` is set.
pub fn StoryFile.save(edit self, path: Path, story: Story, overwrites: Bool = false) {
  found = file_changes.snapshot(path)
  if found.bytes is some(bytes) and not overwrites and not @is_ours(bytes) {
    fail io.error(path, :changed)
  }

  contents = story.contents()
  self = StoryFile { saved: none, known: found.bytes, attempted: contents }
  found.replace_if_unchanged(path, contents)
  self = StoryFile { saved: story, known: contents.into_bytes() }
}

fn StoryFile.is_ours(self, bytes: [u8]) -> Bool {
  @known is some(known) and known == bytes
    or @attempted is some(attempted) and attempted.bytes == bytes
}
