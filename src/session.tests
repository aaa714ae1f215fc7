// Where each typed line goes, and when she replies.
import server/scenarios {
  becomes_true, check_all_or_nothing, read_file, run_command, start_command,
}
import ./main { chat, on_day, on_thursday, with_tool }

test "an entry is kept between sessions, and a late one joins its own date" with scenarios {
  with_tool(() => {
    _ = chat("Monday: Rain.\nStayed in.\n\nSun at last.\n")
    _ = chat("2027-01-04:\n\nAnd soup.")
    expect chat("/read Jan 4") == "Monday, Jan 4 Rain. Stayed in. And soup."
    expect chat("/read") == "Thursday, Jan 7 Sun at last."
    expect chat("/read tuesday") == "Nothing is written for Tuesday, Jan 5."
  })
}

test "a late entry headed Jan. 4 goes to its own row" with scenarios {
  with_tool(() => {
    _ = chat("Jan. 4: Swam.\nThen cake.")
    expect chat("/read Jan 4") == "Monday, Jan 4 Swam. Then cake."
  })
}

test "a date on a line of its own heads the lines below it" with scenarios {
  heading = each("Jan 4", "Monday, January 4", "Monday", "3 days ago")
  with_tool(() => {
    expect chat("/track swimming\n{heading}\nWent for a swim.").contains("Mon Jan 4 (VVV")
    expect chat("/read Jan 4") == "Monday, Jan 4 Went for a swim."
    expect chat("/read") == "Nothing is written for Thursday, Jan 7."
  })
}

test "a heading with a time of day waits through empty lines, and keeps its time" with scenarios {
  gap = each("\n", "\n\n", "\n\n \n\n")
  with_tool(() => {
    said = chat("Monday evening{gap}Swam.\n\n")
    expect said.count("?") == 1 and not said.contains("the same row as before")
    expect chat("/read Jan 4") == "Monday, Jan 4 evening Swam."
    expect chat("/read") == "Nothing is written for Thursday, Jan 7."
  })
}

test "a heading may end in any time of day, which is kept with its entry" with scenarios {
  (date, when) = each(
    ("Monday", "at noon"),
    ("Jan 4", "at midnight"),
    ("Monday", "6 pm"),
    ("Jan 4", "at 6 p.m."),
    ("Monday", "6:30 p.m."),
    ("Monday", "late evening"),
    ("Monday", "morning, 7:30"),
  )
  (typed, kept) = each((": ", ": "), (" - ", " - "), ("\n\n", " "))
  with_tool(() => {
    expect chat("/track swimming\n{date} {when}{typed}Swam.").contains("Mon Jan 4 (VVV")
    expect chat("/read Jan 4") == "Monday, Jan 4 {when}{kept}Swam."
    expect chat("/read") == "Nothing is written for Thursday, Jan 7."
  })
}

test "2027-01-04 and Monday - Jan 4 may each end in a time of day" with scenarios {
  (date, when) = each(("2027-01-04", "noon"), ("Monday - Jan 4", "at 6 pm"))
  with_tool(() => {
    expect chat("/track swimming\n{date} {when}\n\nSwam.").contains("Mon Jan 4 (VVV")
    expect chat("/read Jan 4") == "Monday, Jan 4 {when} Swam."
    expect chat("/read") == "Nothing is written for Thursday, Jan 7."
  })
}

test "a heading with the wrong week or a bare hour is refused with its entry" with scenarios {
  with_tool(() => {
    expect chat("Monday - Jan 4 at 6 pm\n\nSwam.", on_day(14)).count("isn't kept") == 2
    expect chat("Monday at 6: Swam.").ends_with("That line isn't kept.")
    expect read_file("diary") is none
  })
}

test "other wording after a day's name is kept whole, on today's row" with scenarios {
  line = each(
    "Monday after work: Swam.",
    "Monday at noon I swam.",
    "June at noon: lunch",
    "Friday at last",
  )
  with_tool(() => {
    _ = chat(line)
    expect chat("/read") == "Thursday, Jan 7 {line}"
  })
}

test "a heading with a time of day writes nothing if no entry comes" with scenarios {
  ending = each("", "\n\n/quit", "\n/since wine", "\n\nJan 20: Swam.", "\nTuesday morning")
  with_tool(() => {
    expect not chat("Monday evening{ending}").contains("?")
    expect read_file("diary") is none
  })
}

test "a time of day is kept once, and only with its own entry" with scenarios {
  with_tool(() => {
    _ = chat("Monday evening\n\nTuesday: Rain.\nMonday night\n/yarns\nSun.")
    _ = chat("Wednesday morning\n\nJan 6: Swam.\nThen cake.")
    expect chat("/read Jan 4") == "Nothing is written for Monday, Jan 4."
    expect chat("/read Jan 5") == "Tuesday, Jan 5 Rain."
    expect chat("/read Jan 6") == "Wednesday, Jan 6 morning Swam. Then cake."
    expect chat("/read") == "Thursday, Jan 7 Sun."
  })
}

test "a heading waits even if it follows a line of its own date" with scenarios {
  when = each("", " evening")
  with_tool(() => {
    said = chat("Monday morning\nRain.\nMonday{when}\n\nSwam.\n\n")
    expect said.count("?") == 1 and not said.contains("the same row as before")
    expect chat("/read Jan 4") == "Monday, Jan 4 morning Rain.{when} Swam."
    expect chat("/read") == "Nothing is written for Thursday, Jan 7."

    expect chat("Tuesday: Hail.\nTuesday{when}\n\n/quit").count("?") == 1
    expect chat("/read Jan 5") == "Tuesday, Jan 5 Hail."
  })
}

test "two waiting headings for one date keep both of their times" with scenarios {
  with_tool(() => {
    expect chat("/track swimming, wine\nMonday morning\nMonday evening\n\nSwam.").count("?") == 1
    expect run_command(on_thursday, input: "/read Jan 4").stdout
      .ends_with("Monday, Jan 4\n  morning\n  evening\n  Swam.\n\n")
  })
}

test "a heading takes the place of one that's waiting, even one that was refused" with scenarios {
  earlier = each("Monday morning\n", "Jan 9\n\n")
  with_tool(() => {
    said = chat("/track swimming, wine\n{earlier}Tuesday evening\n\nSwam.")
    expect said.contains("Jan 9 hasn't come yet") == earlier.starts_with("Jan 9")
    expect said.count("?") == 1
    expect chat("/read Jan 5") == "Tuesday, Jan 5 evening Swam."
    expect chat("/read Jan 4") == "Nothing is written for Monday, Jan 4."
  })
}

test "a refused heading drops the time of one that's waiting, and takes its entry" with scenarios {
  with_tool(() => {
    _ = chat("Jan 9\n\nMonday evening\n\nSwam.")
    expect chat("/read Jan 4") == "Monday, Jan 4 evening Swam."
    saved = read_file("diary")
    expect chat("Monday evening\n\nJan 9\n\nSwam.").count("isn't kept") == 2
    expect read_file("diary") == saved
  })
}

test "a crash or a failing disk never keeps a time of day without its line" with scenarios {
  with_tool(() => {
    _ = chat("Rain.")
    check_all_or_nothing(on_thursday, input: "Monday evening\n\nSwam.\n")
  })
}

test "each date before a dash, or alone, begins an entry" with scenarios {
  with_tool(() => {
    expect chat("/track swimming\nJan 4 - swam\nJan 5 — rested\nJan 6\nSwam again.").count("?") == 3
    expect run_command(on_thursday, input: "/scarf").stdout.ends_with("""
        Mon Jan 4        (VVVVVVVVVVVVVVVVVV)  swimming
        Tue Jan 5        (··················)
        Wed Jan 6        (VVVVVVVVVVVVVVVVVV)  swimming


      """)
  })
}

test "/help gives each form of heading" with scenarios {
  with_tool(() => {
    help = chat("/help")
    expect ["\"Jan 4:\"", "a line of its own", "\"Jan 4 - swam\""].all(form => help.contains(form))
  })
}

test "a bad date with no colon is refused, with the line below it" with scenarios {
  heading = each("Jan 20", "1/4", "Monday - Friday: work")
  with_tool(() => {
    expect chat("{heading}\nSwam.").contains("That line isn't kept. That line isn't kept either.")
    expect read_file("diary") is none
  })
}

test "a refused date on a line of its own waits through empty lines for its entry" with scenarios {
  (heading, gap) = (each("Jan 20", "1/4", "Jan 20:"), each("\n\n", "\n\n \n\n"))
  with_tool(() => {
    expect chat(heading).contains("\"today:\" starts afresh")
    expect chat("{heading}{gap}Swam.\n\nRested.").count("isn't kept") == 2
    expect chat("/read") == "Thursday, Jan 7 Rested."
  })
}

test "a date or a command ends the wait of a refused date" with scenarios {
  afresh = each("today: ", "today\n\n", "/yarns\n")
  with_tool(() => {
    _ = chat("Jan 20\n\n{afresh}Swam.")
    expect chat("/read") == "Thursday, Jan 7 Swam."
  })
}

test "a refused date with its entry on the same line doesn't wait" with scenarios {
  with_tool(() => {
    _ = chat("Jan 20: Swam.\n\nRested.")
    expect chat("/read") == "Thursday, Jan 7 Rested."
  })
}

test "a line that only begins like a date is kept whole, on today's row" with scenarios {
  line =
    each("Jan 4 was lovely", "Jan 4.", "Sun - bright and warm", "May", "No work - swam instead")
  with_tool(() => {
    _ = chat(line)
    expect chat("/read") == "Thursday, Jan 7 {line}"
  })
}

test "no line of an entry with a bad date lands on today" with scenarios {
  with_tool(() => {
    for heading in ["2027-02-30", "2027-01-08", "1/4"] {
      said = chat("{heading}: Swam.\nThen cake.\n")
      expect said.contains("That line isn't kept. That line isn't kept either.")
      expect read_file("diary") is none
    }
  })
}

test "an appointment with June is kept whole, on today's row" with scenarios {
  with_tool(() => {
    _ = chat("June 4:30 piano.\n9-10:30 yoga.")
    expect chat("/read") == "Thursday, Jan 7 June 4:30 piano. 9-10:30 yoga."
  })
}

test "an unreadable line may have had a date, so the lines after it don't land on today"
    with scenarios {
  with_tool(() => {
    _ = run_command(on_thursday, input: concat(["yesterday: caf", [0xe9], "\nThen cake."]))
    expect read_file("diary") is none
  })
}

test "odd lines are refused or shown safely" with scenarios {
  with_tool(() => {
    expect run_command(on_thursday, input: [0xff, '\n']).stdout.contains("isn't UTF-8")
    expect chat("/knit").starts_with("I don't know that command")
    expect chat("/read someday").starts_with("I can't find \"someday\" on my calendar.")
    expect chat("/quit\nToo late.") == ""
    expect chat("\u{1b}[2Jboo\n/read").ends_with("Thursday, Jan 7 \u{fffd}[2Jboo")
  })
}

test "an entry stays on the day it began, and the next follows the clock" with scenarios {
  with_tool(() => {
    sitting = start_command("diary")
    sitting.type_text("Before midnight.\n")
    expect becomes_true(1s, () => read_file("diary") is not none)
    scenarios.move_clock(24h)
    sitting.type_text("After midnight.\n\nNext morning.\n/read yesterday\n/quit\n")
    expect sitting.wait_for_exit(1m) == 0
    expect sitting.stdout().ends_with("\n  Before midnight.\n  After midnight.\n\n")
  })
}

test "she replies once to an entry, however it ends" with scenarios {
  with_tool(() => {
    for ending in ["", "\n", "\n\n\n", "\n/yarns", "\n/quit", "\n2099-01-01: Later."] {
      expect chat("Why me?\ntoday: Why today?{ending}").count("?") == 1
    }

    expect chat("Monday: Rain.\nTuesday: Sun.").count("?") == 2
  })
}

test "a row that another session unpicks mid-entry gets no reply" with scenarios {
  with_tool(() => {
    sitting = start_command(on_thursday)
    sitting.type_text("Sun.\n")
    expect becomes_true(1s, () => read_file("diary") is not none)
    _ = run_command(on_thursday, input: "/unpick")
    sitting.close_input()
    expect sitting.wait_for_exit(1m) == 0 and sitting.stdout().contains("just unpicked that row")
  })
}
