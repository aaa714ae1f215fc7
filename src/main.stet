import cli
import io
import settings
import system
import time
import zone
import ./dates { Day }
import ./picture { Ink }
import ./session { Session }
import ./storage

// A diary kept by a knitter. Type a few lines about your day, then an empty line, or /help.
data Options {
  file: cli.File?,    // the diary, if not the one in ~/.local/share/scarf-diary
  today: time.Date?,  // act as if it were this date
}

Options is cli.Cli { file as "FILE", today as "--today YYYY-MM-DD" }

// This is asked for each line, since a session may be left open overnight.
fn current_day(options: Options) -> Day {
  date = options.today else zone.local(system.time_zone()).to_local(Clock.now()).date
  date.day_number()
}

fn ink() -> Ink {
  wants_plain = Env.get("NO_COLOR") is some(value) and not value.is_empty()
  if Terminal.is_terminal(:output) and not wants_plain { :colored } else { :plain }
}

fn run(options: Options) {
  var sitting = Session(options.file?.path() else storage.usual_path(), ink()), typed = io.stdin()
  sitting.greet()
  while not sitting.is_over {
    line = typed.read_line() else break
    sitting.hear(line, current_day(options))
  }

  sitting.end_entry(current_day(options))
}

fn main() -> u8 {
  options = cli.read<Options>("scarf") catch e { return cli.report(e) }
  run(options) catch failure {
    return match failure {
      storage.Damaged(damage) => io.report(
        1,
        "scarf: the file isn't a readable diary, so it's left as it is: {damage.reason}",
      )
      io.Error(e) => io.report(1, "scarf: stopped, and the last line may not be saved: {e}")
      settings.Invalid(e) => io.report(2, "scarf: {e}")
      zone.UnknownZone(e) => io.report(2, "scarf: {e}")
    }
  }

  0
}
