import system { FakeDisk }
import ./helpers { jan }

with Fs, Disk, FileInfo, FileControl = FakeDisk.new()

test "what's saved reads back" (text: Text) {
  expect load("diary") == Diary.new()
  change("diary", (edit diary) => diary.write(jan(3), :line(text)))
  expect load("diary").notes_on(jan(3)) == [:line(text)]
}

test "any diary reads back as it was saved" (saved: Diary) {
  change("diary", (edit diary) => { diary = saved })
  expect load("diary") == saved
}

test "a damaged file is never saved over" {
  io.save("diary", "shopping list")
  expect change("diary", (edit diary) => diary.write(jan(3), :line("a"))) fails Damaged { .. }
  expect io.read_text("diary") == "shopping list"
}
