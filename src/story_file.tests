import system { FakeDisk }

with Fs, Disk, FileInfo, FileControl = FakeDisk.new()

test "a save that fails is never mistaken for someone else's change" {
  var file = StoryFile.new(none, Story {})
  simulate(() => {
    for text in ["a", "b"] {
      file.save("story", Story { text }) catch _ {}
    }
  })

  file.save("story", Story { text: "c" })
  expect story.parse(io.read_text("story")).text == "c"
}

test "a file that has been removed is written again" {
  var file = StoryFile.new(copy "old".bytes, Story { text: "old" })
  file.save("story", Story { text: "new" })
  expect story.parse(io.read_text("story")).text == "new"
}

test "a file that has appeared is left alone" {
  var file = StoryFile.new(none, Story {})
  io.save("story", "theirs")
  expect file.save("story", Story { text: "mine" }) fails io.Error { reason: :changed, .. }
  expect io.read_text("story") == "theirs" and not file.holds(Story { text: "mine" })
}
