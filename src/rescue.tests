import file_details
import sim
import system { FakeDisk }
import ./fixtures { env_with_home }

with Fs, Disk, FileInfo, FileControl = FakeDisk.new(), Env = env_with_home()

fn mode_of(path: Path) -> Int? { file_details.metadata(path, follow: false)?.mode }

test "only the author can read a copy" {
  expect mode_of(keep("s.txt", "Sam")) == 0o600 and mode_of(folder()) == 0o700
}

test "a copy has its story's name, or as much of it as fits" {
  (name, expected) = each(
    (".my story", "1-.my story"),
    ("a".repeat(253), "1-" + "a".repeat(253)),
    ("é".repeat(127), "1-" + "é".repeat(126)),
  )
  _ = keep(name, "Sam")
  expect io.list_names(folder()) == [expected]
}

test "whatever the files and their names, each is kept whole" (files: List<(Text, List<u8>)>) {
  // No file's name has either of these.
  named = files.map(((name, bytes)) => (name.replace("/", "").replace("\0", ""), bytes))
  twice = named + named
  paths = twice.map(((name, written)) => keep(name, written))
  expect paths.map(path => io.read(path)) == twice.map(((_, written)) => written)
}

test "whatever fails, earlier copies stay, and a copy that's reported survives a power cut" {
  (first, second) = ("Sam", "Pat")
  earlier = keep("s.txt", first)
  later: Path? = simulate(() => keep("s.txt", second) catch _ { none })
  Disk.restart(Sim.below(9))
  expect io.read_text(earlier) == first
  if later is some(path) { expect io.read_text(path) == second }
}

test "only whole copies are counted" {
  expect notice() is none
  io.make_private_folders("{folder()}/old")
  io.save("{folder()}/.partial", "Sa")
  expect notice() is none
  for name in ["s.txt", ".hidden"] { _ = keep(name, "Sam") }
  expect notice() == "You have 2 rescue copies of unsaved work, in\n/home/jo/.local/state/soundout"
}

test "there's no notice of a folder that can't be read" {
  _ = keep("s.txt", "Sam")
  file_details.chmod(folder(), 0o000)
  expect notice() is none
}
