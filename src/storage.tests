import file_details
import system { FakeDisk }
import ./helpers { jan }

with Fs, Disk, FileInfo, FileControl = FakeDisk.new()

test "what's saved reads back" (text: Text) {
  expect load("diary") == Diary.new()
  change("diary", (edit diary) => diary.write(jan(3), :line(text)))
  expect load("diary").notes_on(jan(3)) == [:line(text)]
}

test "any diary reads back as it was saved" (saved: Diary) {
  change("diary", (edit diary) => { diary = saved })
  expect load("diary") == saved
}

test "a damaged file is never saved over" {
  io.save("diary", "shopping list")
  expect change("diary", (edit diary) => diary.write(jan(3), :line("a"))) fails Damaged { .. }
  expect io.read_text("diary") == "shopping list"
}

fn mode_of(path: Path) -> Int {
  (file_details.metadata(path, follow: true) else panic("there's no such file")).mode & 0o777
}

test "nobody else can read a new diary or its draft, wherever the saving stops" {
  Fs.default_umask = each(0, 0o022)
  Disk.power_loss_after = each(0..12)
  change("diary", (edit diary) => diary.write(jan(3), :line("a"))) catch _ {}
  Disk.restart(each(0..4))
  for name in io.list_names(".") { expect mode_of("./{name}") == 0o600 }
}

test "a diary that's already there keeps its permissions" {
  mode = each(0o600, 0o640, 0o666)
  change("diary", (edit diary) => diary.write(jan(3), :line("a")))
  file_details.chmod("diary", mode)
  change("diary", (edit diary) => diary.write(jan(3), :line("b")))
  expect mode_of("diary") == mode
}
