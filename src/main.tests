// Runs the real main on a simulated machine. The helpers here serve every test that does so, and
// the tests are of its options and its file.
import server/scenarios {
  check_all_or_nothing, check_concurrent, read_file, run_command, write_file,
}
import ./helpers
import ./reader

pub const on_thursday = "diary --today 2027-01-07"

pub fn with_tool(scene: fn()) { scenarios.run(main, autostart: false, scene) }

// What she prints after her greeting, all on one line.
pub fn chat(typed: Str, arguments: Str = on_thursday) -> Text {
  greeting = run_command(arguments).stdout
  ran = run_command(arguments, input: typed)
  expect ran.exit_code == 0 and ran.stderr == ""
  reader.flat(ran.stdout.trim_prefix(greeting))
}

pub fn iso(day: Day) -> Text { "{time.Date.from_day_number(day)}" }

// The arguments that open the diary on this day. Here and below, days are counted as by
// `helpers.jan`.
pub fn on_day(number: Int) -> Text { "diary --today {iso(helpers.jan(number))}" }

// The days from `first` to `last`, or every so many of them.
pub fn days_from(first: Int, last: Int, period: Int = 1) -> List<Int> {
  List.filled_by((last - first) / period + 1, beat => first + beat * period)
}

// The entries from January 1 to `last`. A day has the lines that list it. If none does, it has
// "Quiet.", unless it's skipped.
pub fn entries_with(lines: [(Str, List<Int>)], last: Int, skipped: [Int] = []) -> List<Text> {
  days_from(1, last).filter_map(number => {
    text = lines.filter(((_, days)) => days.has(number)).map(((line, _)) => line).join(" ")
    if text.is_empty() and skipped.has(number) { return none }
    "{iso(helpers.jan(number))}: {if text.is_empty() { "Quiet." } else { text }}"
  })
}

// Types the entries into a new diary.
pub fn type_up(tracked: Str, entries: [Text]) {
  _ = chat("/track {tracked}\n{entries.join("\n")}", "diary --today 2027-12-31")
}

test "the diary is in the home folder unless one is named" with scenarios {
  with_tool(() => {
    expect run_command("HOME=/home/ann", input: "Hello.").exit_code == 0
    expect read_file("/home/ann/.local/share/scarf-diary/diary.json") is not none
  })
}

test "XDG_DATA_HOME comes before the home folder" with scenarios {
  with_tool(() => {
    expect run_command("HOME=/home/ann XDG_DATA_HOME=/data", input: "Hello.").exit_code == 0
    expect read_file("/data/scarf-diary/diary.json") is not none
  })
}

// The clock starts on March 1 at 09:00 UTC, which is still February in Samoa.
test "an entry with no date is for the local date" with scenarios {
  with_tool(() => {
    expect chat("Late.", "TZ=SST11 diary").starts_with("Sun Feb 28 ")
    expect chat("Early.", "TZ=UTC diary").starts_with("Mon Mar 1 ")
  })
}

test "a bad option or setting ends with code 2, and saves nothing" with scenarios {
  with_tool(() => {
    for arguments in ["diary --today soon", "diary --purl", "TZ=Nowhere/Else diary", "HOME="] {
      expect run_command(arguments, input: "Hello.").exit_code == 2
      expect read_file("diary") is none
    }
  })
}

test "a line that can't be saved ends with code 1, and gets no row" with scenarios {
  with_tool(() => {
    ran = run_command("no/such/diary", input: "Hello.")
    expect ran.exit_code == 1 and ran.stderr.contains("may not be saved")
    expect not ran.stdout.contains("Row ")
  })
}

test "a file that isn't a diary is left alone" with scenarios {
  with_tool(() => {
    for contents in ["shopping list", "", `{"name":"some other program's"}`] {
      write_file("diary", contents)
      ran = run_command(on_thursday, input: "Hello.")
      expect ran.exit_code == 1 and ran.stderr.contains("isn't a readable diary")
      expect read_file("diary") == contents
    }
  })
}

test "a crash or a failing disk keeps all of a line or none, and all before it" with scenarios {
  with_tool(() => {
    _ = chat("Monday: Rain.")
    check_all_or_nothing(on_thursday, input: "Sun.\n")
  })
}

test "two sessions at once keep both of their lines" with scenarios {
  with_tool(() => {
    _ = chat("Monday: Rain.")
    check_concurrent(on_thursday, on_thursday, first_input: "Tea.\n", second_input: "Cake.\n")
  })
}
