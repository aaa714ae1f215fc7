// These tests run the real main on a simulated machine.
import json
import random
import ./diary { Diary }
import ./helpers
import ./model { Model, names }
import ./reader { Mention }
import server/scenarios {
  becomes_true, check_all_or_nothing, check_concurrent, read_file, run_command, start_command,
  write_file,
}

const on_thursday = "diary --today 2027-01-07"

fn with_tool(scene: fn()) { scenarios.run(main, autostart: false, scene) }

// What she prints after her greeting, all on one line.
fn chat(typed: Str, arguments: Str = on_thursday) -> Text {
  greeting = run_command(arguments).stdout
  ran = run_command(arguments, input: typed)
  expect ran.exit_code == 0 and ran.stderr == ""
  reader.flat(ran.stdout.trim_prefix(greeting))
}

fn iso(day: Day) -> Text { "{time.Date.from_day_number(day)}" }

// The arguments that open the diary on this day. Here and below, days are counted as by
// `helpers.jan`.
fn on_day(number: Int) -> Text { "diary --today {iso(helpers.jan(number))}" }

// The days from `first` to `last`, or every so many of them.
fn days_from(first: Int, last: Int, period: Int = 1) -> List<Int> {
  List.filled_by((last - first) / period + 1, beat => first + beat * period)
}

// The entries from January 1 to `last`. A day has the lines that list it. If none does, it has
// "Quiet.", unless it's skipped.
fn entries_with(lines: [(Str, List<Int>)], last: Int, skipped: [Int] = []) -> List<Text> {
  days_from(1, last).filter_map(number => {
    text = lines.filter(((_, days)) => days.has(number)).map(((line, _)) => line).join(" ")
    if text.is_empty() and skipped.has(number) { return none }
    "{iso(helpers.jan(number))}: {if text.is_empty() { "Quiet." } else { text }}"
  })
}

// Types the entries into a new diary.
fn type_up(tracked: Str, entries: [Text]) {
  _ = chat("/track {tracked}\n{entries.join("\n")}", "diary --today 2027-12-31")
}

test "an entry is kept between sessions, and a late one joins its own date" with scenarios {
  with_tool(() => {
    _ = chat("Monday: Rain.\nStayed in.\n\nSun at last.\n")
    _ = chat("2027-01-04:\n\nAnd soup.")
    expect chat("/read Jan 4") == "Monday, Jan 4 Rain. Stayed in. And soup."
    expect chat("/read") == "Thursday, Jan 7 Sun at last."
    expect chat("/read tuesday") == "Nothing is written for Tuesday, Jan 5."
  })
}

test "a late entry headed Jan. 4 goes to its own row" with scenarios {
  with_tool(() => {
    _ = chat("Jan. 4: Swam.\nThen cake.")
    expect chat("/read Jan 4") == "Monday, Jan 4 Swam. Then cake."
  })
}

test "a date on a line of its own heads the lines below it" with scenarios {
  heading = each("Jan 4", "Monday, January 4", "Monday", "3 days ago")
  with_tool(() => {
    expect chat("/track swimming\n{heading}\nWent for a swim.").contains("Mon Jan 4 (VVV")
    expect chat("/read Jan 4") == "Monday, Jan 4 Went for a swim."
    expect chat("/read") == "Nothing is written for Thursday, Jan 7."
  })
}

test "a heading with a time of day waits through empty lines, and keeps its time" with scenarios {
  gap = each("\n", "\n\n", "\n\n \n\n")
  with_tool(() => {
    said = chat("Monday evening{gap}Swam.\n\n")
    expect said.count("?") == 1 and not said.contains("the same row as before")
    expect chat("/read Jan 4") == "Monday, Jan 4 evening Swam."
    expect chat("/read") == "Nothing is written for Thursday, Jan 7."
  })
}

test "a heading may end in any time of day, which is kept with its entry" with scenarios {
  (date, when) = each(
    ("Monday", "at noon"),
    ("Jan 4", "at midnight"),
    ("Monday", "6 pm"),
    ("Jan 4", "at 6 p.m."),
    ("Monday", "6:30 p.m."),
    ("Monday", "late evening"),
    ("Monday", "morning, 7:30"),
  )
  (typed, kept) = each((": ", ": "), (" - ", " - "), ("\n\n", " "))
  with_tool(() => {
    expect chat("/track swimming\n{date} {when}{typed}Swam.").contains("Mon Jan 4 (VVV")
    expect chat("/read Jan 4") == "Monday, Jan 4 {when}{kept}Swam."
    expect chat("/read") == "Nothing is written for Thursday, Jan 7."
  })
}

test "so may one that begins with its year, or has a dash after its weekday" with scenarios {
  (date, when) = each(("2027-01-04", "noon"), ("Monday - Jan 4", "at 6 pm"))
  with_tool(() => {
    expect chat("/track swimming\n{date} {when}\n\nSwam.").contains("Mon Jan 4 (VVV")
    expect chat("/read Jan 4") == "Monday, Jan 4 {when} Swam."
    expect chat("/read") == "Nothing is written for Thursday, Jan 7."
  })
}

test "a heading with the wrong week or a bare hour is refused with its entry" with scenarios {
  with_tool(() => {
    expect chat("Monday - Jan 4 at 6 pm\n\nSwam.", on_day(14)).count("isn't kept") == 2
    expect chat("Monday at 6: Swam.").ends_with("That line isn't kept.")
    expect read_file("diary") is none
  })
}

test "other wording after a day's name is kept whole, on today's row" with scenarios {
  line = each(
    "Monday after work: Swam.",
    "Monday at noon I swam.",
    "June at noon: lunch",
    "Friday at last",
  )
  with_tool(() => {
    _ = chat(line)
    expect chat("/read") == "Thursday, Jan 7 {line}"
  })
}

test "a heading with a time of day writes nothing if no entry comes" with scenarios {
  ending = each("", "\n\n/quit", "\n/since wine", "\n\nJan 20: Swam.", "\nTuesday morning")
  with_tool(() => {
    expect not chat("Monday evening{ending}").contains("?")
    expect read_file("diary") is none
  })
}

test "a time of day is kept once, and only with its own entry" with scenarios {
  with_tool(() => {
    _ = chat("Monday evening\n\nTuesday: Rain.\nMonday night\n/yarns\nSun.")
    _ = chat("Wednesday morning\n\nJan 6: Swam.\nThen cake.")
    expect chat("/read Jan 4") == "Nothing is written for Monday, Jan 4."
    expect chat("/read Jan 5") == "Tuesday, Jan 5 Rain."
    expect chat("/read Jan 6") == "Wednesday, Jan 6 morning Swam. Then cake."
    expect chat("/read") == "Thursday, Jan 7 Sun."
  })
}

test "a heading waits even if it follows a line of its own date" with scenarios {
  when = each("", " evening")
  with_tool(() => {
    said = chat("Monday morning\nRain.\nMonday{when}\n\nSwam.\n\n")
    expect said.count("?") == 1 and not said.contains("the same row as before")
    expect chat("/read Jan 4") == "Monday, Jan 4 morning Rain.{when} Swam."
    expect chat("/read") == "Nothing is written for Thursday, Jan 7."

    expect chat("Tuesday: Hail.\nTuesday{when}\n\n/quit").count("?") == 1
    expect chat("/read Jan 5") == "Tuesday, Jan 5 Hail."
  })
}

test "a crash or a failing disk never keeps a time of day without its line" with scenarios {
  with_tool(() => {
    _ = chat("Rain.")
    check_all_or_nothing(on_thursday, input: "Monday evening\n\nSwam.\n")
  })
}

test "each date before a dash, or alone, begins an entry" with scenarios {
  with_tool(() => {
    expect chat("/track swimming\nJan 4 - swam\nJan 5 — rested\nJan 6\nSwam again.").count("?") == 3
    expect run_command(on_thursday, input: "/scarf").stdout.ends_with("""
        Mon Jan 4        (VVVVVVVVVVVVVVVVVV)  swimming
        Tue Jan 5        (··················)
        Wed Jan 6        (VVVVVVVVVVVVVVVVVV)  swimming


      """)
  })
}

test "/help gives each form of heading" with scenarios {
  with_tool(() => {
    help = chat("/help")
    expect ["\"Jan 4:\"", "a line of its own", "\"Jan 4 - swam\""].all(form => help.contains(form))
  })
}

test "a bad date with no colon is refused, with the line below it" with scenarios {
  heading = each("Jan 20", "1/4", "Monday - Friday: work")
  with_tool(() => {
    expect chat("{heading}\nSwam.").contains("That line isn't kept. That line isn't kept either.")
    expect read_file("diary") is none
  })
}

test "a refused date on a line of its own waits through empty lines for its entry" with scenarios {
  (heading, gap) = (each("Jan 20", "1/4", "Jan 20:"), each("\n\n", "\n\n \n\n"))
  with_tool(() => {
    expect chat(heading).contains("\"today:\" starts afresh")
    expect chat("{heading}{gap}Swam.\n\nRested.").count("isn't kept") == 2
    expect chat("/read") == "Thursday, Jan 7 Rested."
  })
}

test "a date or a command ends the wait of a refused date" with scenarios {
  afresh = each("today: ", "today\n\n", "/yarns\n")
  with_tool(() => {
    _ = chat("Jan 20\n\n{afresh}Swam.")
    expect chat("/read") == "Thursday, Jan 7 Swam."
  })
}

test "a refused date with its entry on the same line doesn't wait" with scenarios {
  with_tool(() => {
    _ = chat("Jan 20: Swam.\n\nRested.")
    expect chat("/read") == "Thursday, Jan 7 Rested."
  })
}

test "a line that only begins like a date is kept whole, on today's row" with scenarios {
  line =
    each("Jan 4 was lovely", "Jan 4.", "Sun - bright and warm", "May", "No work - swam instead")
  with_tool(() => {
    _ = chat(line)
    expect chat("/read") == "Thursday, Jan 7 {line}"
  })
}

test "no line of an entry with a bad date lands on today" with scenarios {
  with_tool(() => {
    for heading in ["2027-02-30", "2027-01-08", "1/4"] {
      said = chat("{heading}: Swam.\nThen cake.\n")
      expect said.contains("That line isn't kept. That line isn't kept either.")
      expect read_file("diary") is none
    }
  })
}

test "an appointment with June is kept whole, on today's row" with scenarios {
  with_tool(() => {
    _ = chat("June 4:30 piano.\n9-10:30 yoga.")
    expect chat("/read") == "Thursday, Jan 7 June 4:30 piano. 9-10:30 yoga."
  })
}

test "a yarn with a time in its name can be mended out" with scenarios {
  with_tool(() => {
    _ = chat("/track 6:15 swim\nThe 6:15 swim.\n/mend no 6:15 swim")
    expect chat("/read").ends_with("(mended: no 6:15 swim)")
  })
}

test "any yarn can be mended in and out, with a date or without" with scenarios {
  name = each("tea", "no sugar", "6:15 swim", "Star Trek: Voyager", "Monday: club")
  heading = each("", "today: ", "Jan 7: ")
  with_tool(() => {
    _ = chat("/track {name}\nQuiet.")
    expect chat("/mend {heading}{name}").starts_with("Thu Jan 7 (VVV")
    expect chat("/mend {heading}no {name}").starts_with("Thu Jan 7 (···")
  })
}

test "an unreadable line may have had a date, so the lines after it don't land on today"
    with scenarios {
  with_tool(() => {
    _ = run_command(on_thursday, input: concat(["yesterday: caf", [0xe9], "\nThen cake."]))
    expect read_file("diary") is none
  })
}

test "odd lines are refused or shown safely" with scenarios {
  with_tool(() => {
    expect run_command(on_thursday, input: [0xff, '\n']).stdout.contains("isn't UTF-8")
    expect chat("/knit").starts_with("I don't know that command")
    expect chat("/read someday").starts_with("I can't find \"someday\" on my calendar.")
    expect chat("/quit\nToo late.") == ""
    expect chat("\u{1b}[2Jboo\n/read").ends_with("Thursday, Jan 7 \u{fffd}[2Jboo")
  })
}

test "an entry stays on the day it began, and the next follows the clock" with scenarios {
  with_tool(() => {
    sitting = start_command("diary")
    sitting.type_text("Before midnight.\n")
    expect becomes_true(1s, () => read_file("diary") is not none)
    scenarios.move_clock(24h)
    sitting.type_text("After midnight.\n\nNext morning.\n/read yesterday\n/quit\n")
    expect sitting.wait_for_exit(1m) == 0
    expect sitting.stdout().ends_with("\n  Before midnight.\n  After midnight.\n\n")
  })
}

test "the diary is in the home folder unless one is named" with scenarios {
  with_tool(() => {
    expect run_command("HOME=/home/ann", input: "Hello.").exit_code == 0
    expect read_file("/home/ann/.local/share/scarf-diary/diary.json") is not none
  })
}

test "XDG_DATA_HOME comes before the home folder" with scenarios {
  with_tool(() => {
    expect run_command("HOME=/home/ann XDG_DATA_HOME=/data", input: "Hello.").exit_code == 0
    expect read_file("/data/scarf-diary/diary.json") is not none
  })
}

// The clock starts on March 1 at 09:00 UTC, which is still February in Samoa.
test "an entry with no date is for the local date" with scenarios {
  with_tool(() => {
    expect chat("Late.", "TZ=SST11 diary").starts_with("Sun Feb 28 ")
    expect chat("Early.", "TZ=UTC diary").starts_with("Mon Mar 1 ")
  })
}

test "a bad option or setting ends with code 2, and saves nothing" with scenarios {
  with_tool(() => {
    for arguments in ["diary --today soon", "diary --purl", "TZ=Nowhere/Else diary", "HOME="] {
      expect run_command(arguments, input: "Hello.").exit_code == 2
      expect read_file("diary") is none
    }
  })
}

test "a line that can't be saved ends with code 1, and gets no row" with scenarios {
  with_tool(() => {
    ran = run_command("no/such/diary", input: "Hello.")
    expect ran.exit_code == 1 and ran.stderr.contains("may not be saved")
    expect not ran.stdout.contains("Row ")
  })
}

test "a file that isn't a diary is left alone" with scenarios {
  with_tool(() => {
    for contents in ["shopping list", "", `{"name":"some other program's"}`] {
      write_file("diary", contents)
      ran = run_command(on_thursday, input: "Hello.")
      expect ran.exit_code == 1 and ran.stderr.contains("isn't a readable diary")
      expect read_file("diary") == contents
    }
  })
}

test "a crash or a failing disk keeps all of a line or none, and all before it" with scenarios {
  with_tool(() => {
    _ = chat("Monday: Rain.")
    check_all_or_nothing(on_thursday, input: "Sun.\n")
  })
}

test "two sessions at once keep both of their lines" with scenarios {
  with_tool(() => {
    _ = chat("Monday: Rain.")
    check_concurrent(on_thursday, on_thursday, first_input: "Tea.\n", second_input: "Cake.\n")
  })
}

test "a yarn is knitted into rows that were written before it was tracked" with scenarios {
  with_tool(() => {
    expect chat("/scarf") == "There are no rows of yours yet."
    _ = chat("Monday: Swam with Mom.\nyesterday: Went to the pool.\ntoday: No swimming.")
    expect chat("/track Mom, swimming") == "I've wound blue for Mom. I've wound red for swimming."
    expect chat("/track Swimming = pool") == "I'm using red for swimming (also pool)."
    expect chat("/yarns") == "VVV blue Mom VVV red swimming (also pool)"
    expect run_command(on_thursday, input: "/scarf").stdout.ends_with("""
        Mon Jan 4        (VVVVVVVVVVVVVVVVVV)  Mom, swimming
        Tue Jan 5        (░░░░░░░░░░░░░░░░░░)  (unknown)
        Wed Jan 6        (·········VVVVVVVVV)  swimming
        Thu Jan 7        (··················)


      """)
    expect chat("/untrack mom").starts_with("I've put away the blue for Mom.")
    expect chat("/scarf 1").starts_with("(3 rows above") and chat("/scarf all").count("Jan") == 4
  })
}

test "a command that's refused changes nothing" with scenarios {
  with_tool(() => {
    for line in [
      "/track", "/track tea, ?", "/track a, b = c", "/untrack tea", "/scarf 0", "/answer Yes.",
      "/mend", "/mend tea", "/unpick", "/unpick soon",
    ] {
      expect not chat(line).is_empty()
      expect read_file("diary") is none
    }
  })
}

test "a refused command leaves a written diary as it was" with scenarios {
  with_tool(() => {
    _ = chat("/track tea\nTea.")
    saved = read_file("diary")
    for line in [
      "/unpick Jan 8", "/unpick Feb 30", "/mend 1/4: no tea", "/track cake, ?", "/help",
    ] {
      expect not chat(line).is_empty()
      expect read_file("diary") == saved
    }

    expect chat("Cake.\n/answer\n/read").ends_with("as /answer. Thursday, Jan 7 Tea. Cake.")
  })
}

test "yarns have their colors on a terminal, unless NO_COLOR is set" with scenarios {
  with_tool(() => {
    for (setting, is_colored) in [("", true), ("NO_COLOR=1 ", false)] {
      ran = run_command("{setting}diary", input: "/track tea\nTea.\n/quit\n", has_terminal: true)
      expect ran.stdout.contains("\u{1b}[38;5;33mVVV") == is_colored
    }
  })
}

test "entries in any order make the same pattern" with scenarios {
  with_tool(() => {
    _ = chat("/track swimming\nJan 7: Swam.\nDec 20: Swam.\nDec 21: Stiff.")
    expect chat("/patterns").starts_with("No rhythm is showing")
    _ = chat("Dec 29: Swam.")
    expect chat("/patterns")
      == "I find swimming every ninth day. knitted: Dec 20 2026, Dec 29 2026, Jan 7"
  })
}

const a_dropped_stitch = "It was due in this row and isn't there: a dropped stitch."

// Six weeks of Mondays and Fridays from January 4, and then Mondays alone until Thursday, April 22.
fn mondays_and_fridays(skipped: [Int]) -> List<Text> {
  entries_with([("Swam.", days_from(4, 109, 7) + days_from(8, 43, 7))], 112, [1, 2, 3] + skipped)
}

test "nine skipped Fridays don't take Friday out of a rhythm, in any order" with scenarios {
  var entries = mondays_and_fridays(skipped: days_from(50, 106, 7))
  var rng = random.new(1)
  if each(false, true) { rng.shuffle(edit entries) }
  with_tool(() => {
    type_up("swimming", entries)
    friday = on_day(113)
    listed = chat("/patterns", friday)
    expect listed.starts_with("I find swimming every Monday and Friday. knitted: Feb 12, Feb 15, ")
    expect not listed.contains("dropped")

    swam = chat("Swam.\n/unpick", friday)
    expect swam.contains("every Monday and Friday. This row keeps to it.")
    expect swam.contains("Apr 19, Apr 23 unknown: ") and not swam.contains("also on")

    quiet = chat("A quiet day.", friday)
    expect quiet.contains("every Monday and Friday. {a_dropped_stitch}")
    expect quiet.contains("dropped: Apr 23 ")
  })
}

test "nine Fridays that are written without swimming do take it out" with scenarios {
  with_tool(() => {
    type_up("swimming", mondays_and_fridays(skipped: []))
    expect chat("/patterns", on_day(113)).starts_with("I find swimming every Monday. ")
  })
}

test "skipping every other beat doesn't double a period" with scenarios {
  swims = days_from(1, 19, 3) + days_from(25, 79, 6)
  with_tool(() => {
    type_up("swimming", entries_with([("Swam.", swims)], 79, skipped: days_from(20, 79)))
    tuesday = on_day(82)
    expect chat("/patterns", tuesday)
      .starts_with("I find swimming every third day. knitted: Jan 13, Jan 16, Jan 19, Jan 25, ")
    expect chat("A quiet day.", tuesday).contains("every third day. {a_dropped_stitch}")
  })
}

test "skipped days don't halve a period either" with scenarios {
  swims = days_from(25, 79, 6)
  with_tool(() => {
    type_up("swimming", entries_with([("Swam.", swims)], 79, skipped: days_from(1, 79)))
    tuesday = on_day(82)
    expect chat("/patterns", tuesday).starts_with("I find swimming every sixth day. ")
    said = chat("A quiet day.", tuesday)
    expect said.contains("I find swimming every sixth day. ") and not said.contains("dropped")
  })
}

test "a daily habit outlasts fourteen scattered days" with scenarios {
  swims = days_from(1, 10) + [12, 15, 20, 22, 25, 30, 32, 35, 40, 42, 45, 50, 52, 55]
  with_tool(() => {
    type_up("swimming", entries_with([("Swam.", swims)], 55, skipped: days_from(1, 55)))
    said = chat("A quiet day.", on_day(56))
    expect said.contains("every day that you write. {a_dropped_stitch}")
    expect said.contains("Feb 21, Feb 24 dropped: Feb 25 ")
  })
}

test "she replies once to an entry, however it ends" with scenarios {
  with_tool(() => {
    for ending in ["", "\n", "\n\n\n", "\n/yarns", "\n/quit", "\n2099-01-01: Later."] {
      expect chat("Why me?\ntoday: Why today?{ending}").count("?") == 1
    }

    expect chat("Monday: Rain.\nTuesday: Sun.").count("?") == 2
  })
}

test "a misread row can be mended, and she notices what that breaks" with scenarios {
  with_tool(() => {
    _ = chat("/track Mom\nDec 11: Mom.\nDec 20: Mom.\nDec 29: Mom.\ntoday: Found Mom's scarf.")
    expect chat("/mend no mom").contains("dropped: Jan 7")
    expect chat("/read") == "Thursday, Jan 7 Found Mom's scarf. (mended: no Mom)"
    expect chat("/mend Jan 7: Mom").contains("Dec 29 2026, Jan 7")
    expect chat("/mend yesterday: Mom") == "Nothing is written for Wednesday, Jan 6."
  })
}

test "unpicking a mistyped date shortens the scarf again" with scenarios {
  with_tool(() => {
    _ = chat("Sun.\n2017-01-06: Rain.\nHail.")
    expect chat("/unpick 2017-01-06") == "I've unpicked this from Friday, Jan 6 2017: Hail."
    expect chat("/unpick 2017-01-06").ends_with("Rain. That day is unknown again.")
    expect chat("/scarf") == "Thu Jan 7 (··················)"
  })
}

test "a row that another session unpicks mid-entry gets no reply" with scenarios {
  with_tool(() => {
    sitting = start_command(on_thursday)
    sitting.type_text("Sun.\n")
    expect becomes_true(1s, () => read_file("diary") is not none)
    _ = run_command(on_thursday, input: "/unpick")
    sitting.close_input()
    expect sitting.wait_for_exit(1m) == 0 and sitting.stdout().contains("just unpicked that row")
  })
}

test "an answer is kept with its row, and knits nothing" with scenarios {
  with_tool(() => {
    _ = chat("/track tea\nMonday: Rain.\n\n/answer I wanted tea.")
    read = chat("/read Monday")
    expect read.starts_with("Monday, Jan 4 Rain. (I asked: ") and read.ends_with("?) I wanted tea.")
    expect chat("/scarf") == "Mon Jan 4 (··················)"

    _ = chat("Sun.\n/unpick\n/answer Too late.")
    expect chat("/read") == "Nothing is written for Thursday, Jan 7."
  })
}

// Returns the arguments that open the diary on its last day.
fn wine_diary(last: Int) -> Text {
  type_up("wine, swimming, Mom", entries_with([("Wine.", [2, 10]), ("Swam.", [12])], last))
  on_day(last)
}

const last_wine = "I last knitted wine on Sunday, Jan 10."
const present_without_wine = "You've gone 6 days without wine: Jan 11 to Jan 16."
const longest_without_wine = "Your longest stretch is 7 days: Jan 3 to Jan 9."
const since_wine = "{last_wine} {present_without_wine} {longest_without_wine}"

fn both_stretches(name: Str, days: Int, ends: Str) -> Text {
  "You've gone {days} days without {name}: {ends}. Your longest stretch is {days} days: {ends}."
}

test "/since gives a line each to the last date and the two stretches" with scenarios {
  name = each("wine", "WINE")
  with_tool(() => {
    expect run_command(wine_diary(16), input: "/since {name}").stdout.cut_text("\n\n").1
      == "{last_wine}\n{present_without_wine}\n{longest_without_wine}\n\n"
  })
}

test "the present stretch grows from nothing to the longest" with scenarios {
  (today, rest) = each(
    (10, "{longest_without_wine}"),
    (11, "You've gone 1 day without wine: Jan 11. {longest_without_wine}"),
    (17, both_stretches("wine", 7, "Jan 11 to Jan 17")),
  )
  with_tool(() => {
    expect chat("/since wine", wine_diary(today)) == "{last_wine} {rest}"
  })
}

test "/since follows a mend, an unpick and a late entry" with scenarios {
  with_tool(() => {
    saturday = wine_diary(16)
    _ = chat("/mend Jan 10: no wine", saturday)
    expect chat("/since wine", saturday)
      == "I last knitted wine on Saturday, Jan 2. {both_stretches("wine", 14, "Jan 3 to Jan 16")}"
    _ = chat("/unpick Jan 10", saturday)
    expect chat("/since wine", saturday) == since_wine
    _ = chat("Jan 6: Wine with lunch.", saturday)
    expect chat("/since wine", saturday)
      == "{last_wine} {both_stretches("wine", 6, "Jan 11 to Jan 16")}"
  })
}

test "a stretch may begin on the diary's first date" with scenarios {
  with_tool(() => {
    saturday = wine_diary(16)
    expect chat("/since swimming", saturday)
      == "I last knitted swimming on Tuesday, Jan 12. "
        + "You've gone 4 days without swimming: Jan 13 to Jan 16. "
        + "Your longest stretch is 11 days: Jan 1 to Jan 11."
    expect chat("/since Mom", saturday)
      == "I haven't knitted Mom yet. {both_stretches("Mom", 16, "Jan 1 to Jan 16")}"
  })
}

test "/since changes neither the file nor the question that's waiting" with scenarios {
  with_tool(() => {
    saturday = wine_diary(16)
    saved = read_file("diary")
    expect chat("/since tea", saturday) == chat("/untrack tea", saturday)
    expect chat("/since", saturday) == "Name a yarn, as in /since wine"
    expect chat("/since wine", saturday) == since_wine
    expect read_file("diary") == saved

    said = chat("Jan 5: Rain.\n\n/since tea\n/since\n/since wine\n/answer Yes", saturday)
    expect said.ends_with("{since_wine} She nods, and tucks it behind the row for Tuesday, Jan 5.")
    question = chat("/read Jan 5", saturday)
      .trim_prefix("Tuesday, Jan 5 Quiet. Rain. (I asked: ")
      .trim_suffix(") Yes")
    expect said.contains(question) and said.count("?") == 1
  })
}

test "/since has no stretch to give in a new diary, or if the yarn came each day" with scenarios {
  with_tool(() => {
    sunday = "diary --today 2027-01-03"
    expect chat("/since wine", sunday) == chat("/untrack wine", sunday)
    expect read_file("diary") is none
    _ = chat("/track wine = merlot", sunday)
    expect chat("/since wine", sunday) == "There are no rows of yours yet."
    _ = chat("Jan 1: Wine.\nJan 2: Wine.\nJan 3: Wine.", sunday)
    expect chat("/since wine", sunday) == "I last knitted wine on Sunday, Jan 3."
    expect chat("/since merlot", sunday) == chat("/untrack merlot", sunday)
  })
}

test "/since doesn't count a skipped day as a day without the yarn" with scenarios {
  with_tool(() => {
    saturday = wine_diary(16)
    _ = chat("/unpick Jan 13", saturday)
    expect chat("/since wine", saturday)
      == "{last_wine} You've gone 3 days without wine: Jan 14 to Jan 16. {longest_without_wine} "
        + "I only count days that you wrote, and 1 of the 6 from Jan 11 to Jan 16 is unknown."
  })
}

test "/help lists /since" with scenarios {
  with_tool(() => { expect chat("/help").contains("/since NAME") })
}

const wine_and_headaches: List<(Str, List<Int>)> = [
  ("Wine.", [1, 4, 9, 13, 20, 27]),
  ("Headache.", [2, 5, 10, 21]),
]

const five_skipped: List<Int> = [15, 16, 17, 18, 19]
const next_day_headache = "headache the day after wine."
const three_headaches = "knitted: Jan 1 → Jan 2, Jan 4 → Jan 5, Jan 9 → Jan 10"

test "a follower picks up its stitch after skipped days, and its next break is noticed"
    with scenarios {
  var entries = entries_with(wine_and_headaches, 20, each(five_skipped, []))
  var rng = random.new(1)
  if each(false, true) { rng.shuffle(edit entries) }
  lists = "{three_headaches}, Jan 20 → Jan 21 dropped: Jan 13 → Jan 14"
  with_tool(() => {
    type_up("wine, headache", entries)
    expect chat("Headache.", on_day(21))
      .contains("{next_day_headache} This row picks up the stitch that was dropped. {lists}")
    _ = chat(entries_with(wine_and_headaches, 27)[21..].join("\n"), on_day(27))
    expect chat("Quiet.", on_day(28)).contains("{next_day_headache} {a_dropped_stitch}")
    expect chat("/patterns", on_day(28))
      == "I had been finding {next_day_headache} {lists}, Jan 27 → Jan 28"
  })
}

test "a follower with three dates is cast off at its second dropped stitch" with scenarios {
  with_tool(() => {
    type_up("wine, headache", entries_with(wine_and_headaches, 20, five_skipped))
    expect chat("Quiet.", on_day(21)).contains("{next_day_headache} {one_too_many}")
  })
}

const one_too_many = "This row drops one stitch too many, so I'm casting that rhythm off."

test "a follower doesn't vanish on a day that keeps to it" with scenarios {
  lists = "{three_headaches}, Jan 13 → Jan 14 dropped: Jan 11 → Jan 12"
  with_tool(() => {
    type_up(
      "wine, headache",
      entries_with([("Wine.", [1, 4, 9, 11, 13]), ("Headache.", [2, 5, 10])], 13),
    )
    said = chat("Headache.", on_day(14))
    expect said.contains(next_day_headache) and said.contains(lists)
    expect chat("/patterns", on_day(14)) == "I find {next_day_headache} {lists}"
  })
}

test "a follower stays when its yarn gains a rhythm of its own" with scenarios {
  entries = entries_with([("Wine.", [1, 10, 18, 34, 44]), ("Headache.", [6, 15, 23, 39])], 48, [31])
  with_tool(() => {
    type_up("wine, headache", entries[..38])
    expect chat("/patterns", on_day(39))
      == "I find headache every eighth day. knitted: Jan 15, Jan 23, Feb 8 unknown: Jan 31 "
        + "I find headache 5 days after wine. "
        + "knitted: Jan 1 → Jan 6, Jan 10 → Jan 15, Jan 18 → Jan 23, Feb 3 → Feb 8"
    _ = chat(entries[38..].join("\n"), on_day(48))
    expect chat("Felt fine.", on_day(49)).contains("headache 5 days after wine. {a_dropped_stitch}")
  })
}

test "a yarn with a rhythm of its own isn't newly found to follow from afar" with scenarios {
  (sundays, thursdays) = (days_from(3, 59, 7), days_from(7, 56, 7))
  with_tool(() => {
    _ = chat("/track Mom, swimming")
    for entry in entries_with([("Mom.", sundays), ("Swam.", thursdays)], 59) {
      expect not chat("{entry}\n/patterns", on_day(59)).contains("after Mom")
    }

    expect chat("/patterns", on_day(59)).split_text("I find ").map(said => said.cut('.').0)
      == ["", "Mom every Sunday", "Mom 3 days after swimming", "swimming every Thursday"]
  })
}

// She gave the row and one question, and mentioned no rhythm.
fn is_only_row(said: Str) -> Bool {
  said.count("Row ") == 1
    and said.count("?") == 1
    and not ["rhythm", "knitted:"].any(word => said.contains(word))
}

test "adding to an old row doesn't cast off a rhythm that never stood" with scenarios {
  added = each("Jan 19: It rained too.", "/mend Jan 19: Mom")
  with_tool(() => {
    type_up("swimming, Mom", entries_with([("Swam.", [1, 10, 28])], 29))
    expect is_only_row(chat(added, on_day(29)))
  })
}

test "a row's first entry casts a rhythm off, and its next doesn't do so again" with scenarios {
  with_tool(() => {
    type_up("swimming, Mom", entries_with([("Swam.", [1, 10, 28])], 29, [19]))
    expect chat("/patterns", on_day(29)).starts_with("I find swimming every ninth day.")
    expect chat("Jan 19: It rained.", on_day(29)).contains("every ninth day. {one_too_many}")
    expect is_only_row(chat("Jan 19: Windy too.", on_day(29)))
  })
}

test "a mend that breaks a rhythm casts it off" with scenarios {
  with_tool(() => {
    type_up("swimming, Mom", entries_with([("Swam.", [1, 10, 19, 28])], 29))
    expect chat("/mend Jan 19: no swimming", on_day(29))
      .contains("every ninth day. {one_too_many} knitted: Jan 1, Jan 10, Jan 28 dropped: Jan 19")
  })
}

const heart = "\u{2764}\u{fe0f}"
const cup = "\u{2615}\u{fe0f}"

test "an emoji doesn't hide the word after it" with scenarios {
  with_tool(() => {
    type_up("Mom, wine, café", entries_with([("Mom.", [1, 10, 19])], 27))
    expect chat("{heart}Mom came for lunch.", on_day(28))
      .contains("every ninth day. This row keeps to it.")
    expect chat("/since Mom", on_day(28)).starts_with("I last knitted Mom on Thursday, Jan 28.")
  })
}

test "an emoji is no part of a word, but an accent is" with scenarios {
  (line, found) = each(
    ("{cup}wine", "wine"),
    ("{heart}No wine today", ""),
    ("{heart}Momentum", ""),
    ("Caf\u{e9} time", "café"),
    ("Cafe\u{301} time", "café"),
  )
  with_tool(() => {
    _ = chat("/track Mom, wine, café\n{line}")
    expect chat("/scarf").cut(')').1?.trim() == found
  })
}

test "an emoji is refused as a name" with scenarios {
  with_tool(() => {
    expect chat("/track coffee = {cup}") == chat("/track coffee = 🍷")
    expect read_file("diary") is none
  })
}

test "a diary that has an emoji for a name still opens, and that name matches nothing"
    with scenarios {
  var saved = Diary.new()
  _ = saved.track("coffee", [cup])
  _ = saved.track(heart, [])
  with_tool(() => {
    write_file("diary", json.encode(saved))
    expect chat("Lovely \u{2600}\u{fe0f} {cup} {heart}")
      .starts_with("Thu Jan 7 (··················) Row")
    expect chat("Coffee.").contains(") coffee Row")
    expect chat("/untrack {heart}").starts_with("I've put away")
  })
}

// What's typed for a mark of `helpers.unsteady_days`, and the yarns that it names.
table entry_for(mark: u8) -> (Str, List<Text>) {
  's'  => ("Swam.", ["swimming"])
  'c'  => ("Cake.", ["cake"])
  'b'  => ("Swam for cake.", ["swimming", "cake"])
  else => ("No cake.", [])
}

test "every date that she prints is true of the entries so far, in whatever order they come" (
  seed: u64,
) with scenarios {
  days = helpers.unsteady_days(seed).first_bytes(40)
  var order = List.filled_by(days.size, i => i).filter(index => days[index] != '_')
  var rng = random.new(seed)
  for _ in 0..6 { order.swap(rng.below(order.size), rng.below(order.size)) }

  var diarist = Diarist { model: Model { tracked: ["swimming", "cake"] }, today: helpers.jan(60) }
  entries = order.map(index => "{iso(helpers.jan(index + 1))}: {entry_for(days[index]).0}")
  with_tool(() => {
    _ = chat("/track swimming, cake")
    var said = diarist.sit(entries.join("\n"))
    for index in order {
      day = helpers.jan(index + 1)
      diarist.model.jot(day, :line(entry_for(days[index]).1))
      question = said.find_where(block => block.contains("?")) else panic("she didn't reply")
      _ = reader.checked_reply(said[..=question], false, diarist.model, day, diarist.today)
      said.remove_range(0, question + 1)
    }

    expect said.is_empty()
  })
}

// Someone who uses every command, with a model of what their diary should hold.
type Diarist { model: Model, today: Day }

// The paragraphs that she prints in a sitting, without her greeting and her hint.
fn Diarist.sit(self, typed: Str) -> List<Text> {
  ran = run_command("diary --today {iso(@today)}", input: typed)
  expect ran.exit_code == 0 and ran.stderr == ""
  blocks = ran.stdout.trim_end().split_text("\n\n").map(block => "{block}")
  blocks[1..].filter(block => not block.starts_with("(To answer"))
}

fn Diarist.patterns(self) -> List<Mention> {
  @sit("/patterns")
    .filter(block => not block.starts_with("No rhythm is showing"))
    .map(block => reader.checked_mention(block, @model, @today))
}

fn Diarist.has_rhythm(self, mentions: [Mention], rhythm: Mention) -> Bool {
  mentions.any(
    other => other.name == rhythm.name
      and other.beat == rhythm.beat
      and (rhythm.beat is not :every_so_many(_) or other.is_due(@model, rhythm.kept[0]))
  )
}

// What she casts off was `listed` before the entry or mend, and isn't now. She brings up each
// listed rhythm that has lost a stitch, if enough of its dates come before that one to show it.
fn Diarist.check_cast_offs(self, mentions: [Mention], listed: [Mention], day: Day) {
  for at, said in mentions {
    expect not @has_rhythm(mentions[..at], said)
    if said.remark.contains("casting") {
      expect @has_rhythm(listed, said) and not @has_rhythm(@patterns(), said)
    }
  }

  for rhythm in listed {
    if rhythm.beat is :loosely(_, _) or @model.has(rhythm.name, day) { continue }
    if rhythm.kept.find(day) is some(earlier) and earlier >= 3 {
      expect @has_rhythm(mentions, rhythm)
    }
  }
}

fn Diarist.enter(edit self, day: Day, named: [Text], answers: Bool) {
  (listed, is_reworked) = (@patterns(), @model.is_written(day))
  heading = if day == @today { "" } else { "{iso(day)}: " }
  var said = @sit(
    "{heading}{model.line_naming(named)}{if answers { "\n/answer Tea and cake." } else { "" }}"
  )
  if answers {
    expect said.pop() is some(nod) and nod.starts_with("She nods")
  }

  @model.jot(day, :line(copy named))
  mentions = reader.checked_reply(said, is_reworked, @model, day, @today)
  @check_cast_offs(mentions, listed, day)
  for rhythm in listed {
    if not rhythm.unknown.has(day) or named.has(rhythm.name) { continue }

    // A loose rhythm drops its stitch on the last due day, which may be a later one or none yet.
    dropped: List<Day> = if rhythm.beat is :loosely(shortest, longest) {
      @model.reckon(rhythm.name, (shortest, longest), rhythm.kept[0], @today)
        .days(:dropped)
        .filter(date => not rhythm.dropped.has(date))
    } else {
      [day]
    }

    for date in dropped {
      expect mentions.any(
        other => other.name == rhythm.name and other.beat == rhythm.beat and other.dropped.has(date)
      )
    }
  }

  if answers {
    @model.jot(day, :answer(reader.flat(said[said.size - 1]), "Tea and cake."))
  }
}

fn Diarist.mend(edit self, day: Day, name: Str, is_present: Bool) {
  listed = @patterns()
  said = @sit("/mend {iso(day)}: {if is_present { "" } else { "no " }}{name.upper_ascii()}")
  if not @model.tracked.any(other => other == name) {
    expect said[0].starts_with("I have no yarn")
  } else if not @model.is_written(day) {
    expect said[0].starts_with("Nothing is written")
  } else {
    @model.jot(day, :mend(name, is_present))
    @check_cast_offs(reader.checked_reply(said, true, @model, day, @today), listed, day)
  }
}

fn Diarist.unpick(edit self, day: Day) {
  expect @sit("/unpick {iso(day)}")[0].starts_with("I've unpicked") == @model.is_written(day)
  @model.unpick(day)
}

// Tracks the name if it's put away, and otherwise puts it away.
fn Diarist.change_yarn(edit self, name: Str) {
  if @model.tracked.find_where(other => other == name) is some(at) {
    _ = @sit("/untrack {name}")
    @model.tracked.remove(at)
  } else {
    _ = @sit("/track {name}")
    @model.tracked.push(name)
  }
}

fn Diarist.check_file(self) {
  saved = json.decode_saved<Diary>(read_file("diary") else panic("there's no file"))
  expect saved.pages == @model.diary().pages
    and saved.yarns.map(yarn => yarn.name) == @model.tracked
}

fn Diarist.check_since(self, name: Str) {
  [said] = @sit("/since {name}") else panic("it isn't one paragraph")
  if @model.tracked.any(other => other == name) {
    reader.check_since(said, name, @model, @today)
  } else {
    expect said.starts_with("I have no yarn")
  }
}

fn Diarist.check_scarf(self) {
  written = @model.pages.keys().sorted()
  rows = @sit("/scarf all")[0].lines()
  expect rows.size == written[written.size - 1] - written[0] + 1
  for at, row in rows { reader.check_row(row, @model, written[0] + at, @today) }
}

test "through entries, mends, answers and changes of yarn, all that she says and saves is true" (
  seed: u64,
) with scenarios {
  set_time_limit(120s)
  var rng = random.new(seed)
  start = model.drawn_start(edit rng)
  life = model.habits(edit rng, start, 300)
  var diarist = Diarist { model: Model {}, today: start + rng.between(20, 70) }
  for day in start..diarist.today {
    if rng.below(6) > 0 { diarist.model.jot(day, :line(life[day])) }
  }

  with_tool(() => {
    write_file("diary", json.encode(diarist.model.diary()))
    for _ in 0..16 {
      (recent, name) = (diarist.today - rng.below(12), names[rng.below(names.size)])
      match rng.below(12) {
        0..=4 => {
          diarist.today += [1, 1, 1, 2, 3, 9][rng.below(6)]
          diarist.enter(diarist.today, life[diarist.today], answers: rng.below(3) == 0)
        }
        5 => diarist.enter(recent, [name], answers: rng.below(3) == 0)
        6 => diarist.enter(diarist.today - rng.below(500), [], answers: false)
        7 | 8 => diarist.mend(recent, name, is_present: rng.below(2) == 0)
        9 => diarist.unpick(recent)
        else => diarist.change_yarn(name)
      }

      diarist.check_since(name)
      diarist.check_file()
    }

    _ = diarist.patterns()
    diarist.check_scarf()
  })
}

test "whatever is added to an old row, she only casts off what was standing" (seed: u64)
    with scenarios {
  set_time_limit(120s)
  var rng = random.new(seed), diary = Model {}
  start = model.drawn_start(edit rng)
  if rng.below(3) == 0 {
    diary = model.loosely(edit rng, start, rng.between(6, 10))
  } else {
    for day, named in model.habits(edit rng, start, rng.between(20, 70)) {
      if rng.below(8) > 0 { diary.jot(day, :line(named)) }
    }
  }

  written = diary.pages.keys()
  var diarist = Diarist { model: diary, today: written[written.size - 1] }
  with_tool(() => {
    write_file("diary", json.encode(diary.diary()))
    for _ in 0..8 {
      name = diary.tracked[rng.below(diary.tracked.size)]
      day = written[rng.below(written.size)]
      match rng.below(3) {
        0 => diarist.enter(day, [name], answers: false)
        1 => diarist.enter(day, [], answers: false)
        else => {
          came = rng.choice(written.filter(date => diarist.model.has(name, date))) else continue
          diarist.mend(came, name, is_present: false)
          diarist.enter(came, [], answers: false)
        }
      }
    }
  })
}
