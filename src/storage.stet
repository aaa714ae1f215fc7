// The diary's file. Each change reads it again, so two sessions can share one diary.
import io
import json
import settings
import system
import ./diary { Diary }

pub data Damaged { reason: Text }

pub fn usual_path() -> Path {
  folder = settings.path("XDG_DATA_HOME/scarf-diary")
    else settings.path("HOME/.local/share/scarf-diary")
    else fail settings.invalid("HOME", "it isn't set, so name the diary's file")
  io.make_private_folders(folder)
  "{folder}/diary.json"
}

pub fn load(path: Path) -> Diary {
  claim never uses files except [files.read]

  saved = io.read(path) catch io.Error { reason: :missing, .. } { return Diary.new() }
  decode(saved)
}

// Returns what `apply` did. If that fails, the file stays as it was.
pub fn change<T: Owned, E>(path: Path, apply: readonly fn(edit Diary) -> T fails E) -> T {
  // `io.update_private` would also take away permissions that the owner has given.
  system.private_file_modes()

  var outcome: T? = none
  io.update(path, contents => {
    var diary = if contents is some(saved) { decode(saved) } else { Diary.new() }
    outcome = some(apply(edit diary))
    (json.pretty(json.encode(diary)) + "\n").into_bytes()
  })

  take outcome else panic("a successful update has run its closure")
}

fn decode(saved: [u8]) -> Diary {
  json.decode_saved<Diary>(saved) catch e { fail Damaged { reason: "{e}" } }
}
