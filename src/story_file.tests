import sim
import system { FakeDisk }
import ./fixtures { env_with_home }

with Fs, Disk, FileInfo, FileControl = FakeDisk.new(), Env = env_with_home()

test "a save that fails is never mistaken for someone else's change" {
  var file = StoryFile.new(none, Story {})
  simulate(() => {
    for text in ["a", "b"] {
      file.save("story", Story { text }) catch _ {}
    }
  })

  file.save("story", Story { text: "c" })
  expect story.parse(io.read_text("story")).text == "c"
}

test "a file that has been removed is written again" {
  var file = StoryFile.new(copy "old".bytes, Story { text: "old" })
  file.save("story", Story { text: "new" })
  expect story.parse(io.read_text("story")).text == "new"
}

test "a file that has appeared is left alone" {
  var file = StoryFile.new(none, Story {})
  io.save("story", "theirs")
  expect file.save("story", Story { text: "mine" }) fails io.Error { reason: :changed, .. }
  expect io.read_text("story") == "theirs" and not file.holds(Story { text: "mine" })
}

test "once their version is kept, a save replaces that and no later one" {
  var file = StoryFile.new(none, Story {})
  expect file.keep_theirs("story", "story") is none
  io.save("story", "first")
  expect io.read_text(file.keep_theirs("story", "story") else panic("there's no copy")) == "first"
  io.save("story", "second")
  expect file.save("story", Story { text: "mine" }) fails io.Error { reason: :changed, .. }
  expect io.read_text("story") == "second"
}

test "whatever fails, their version survives a power cut, in the file or in a copy" {
  var file = StoryFile.new(none, Story {})
  io.save("story", "theirs")
  simulate(() => {
    _ = file.keep_theirs("story", "story") catch _ { none }
    file.save("story", Story { text: "mine" }) catch _ {}
  })

  Disk.restart(Sim.below(9))
  expect io.read_text("story") == "theirs"
    or io.read_text("/home/jo/.local/state/soundout/1-story") == "theirs"
}
