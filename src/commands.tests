// Each command but /since, which has since.tests.
import json
import server/scenarios { read_file, run_command, write_file }
import ./main { chat, entries_with, on_day, on_thursday, type_up, with_tool }

const heart = "\u{2764}\u{fe0f}"
const cup = "\u{2615}\u{fe0f}"

test "a yarn is knitted into rows that were written before it was tracked" with scenarios {
  with_tool(() => {
    expect chat("/scarf") == "There are no rows of yours yet."
    _ = chat("Monday: Swam with Mom.\nyesterday: Went to the pool.\ntoday: No swimming.")
    expect chat("/track Mom, swimming") == "I've wound blue for Mom. I've wound red for swimming."
    expect chat("/track Swimming = pool") == "I'm using red for swimming (also pool)."
    expect chat("/yarns") == "VVV blue Mom VVV red swimming (also pool)"
    expect run_command(on_thursday, input: "/scarf").stdout.ends_with("""
        Mon Jan 4        (VVVVVVVVVVVVVVVVVV)  Mom, swimming
        Tue Jan 5        (░░░░░░░░░░░░░░░░░░)  (unknown)
        Wed Jan 6        (·········VVVVVVVVV)  swimming
        Thu Jan 7        (··················)


      """)
    expect chat("/untrack mom").starts_with("I've put away the blue for Mom.")
    expect chat("/scarf 1").starts_with("(3 rows above") and chat("/scarf all").count("Jan") == 4
  })
}

test "a command that's refused changes nothing" with scenarios {
  with_tool(() => {
    for line in [
      "/track", "/track tea, ?", "/track a, b = c", "/untrack tea", "/scarf 0", "/answer Yes.",
      "/mend", "/mend tea", "/unpick", "/unpick soon",
    ] {
      expect not chat(line).is_empty()
      expect read_file("diary") is none
    }
  })
}

test "a refused command leaves a written diary as it was" with scenarios {
  with_tool(() => {
    _ = chat("/track tea\nTea.")
    saved = read_file("diary")
    for line in [
      "/unpick Jan 8", "/unpick Feb 30", "/mend 1/4: no tea", "/track cake, ?", "/help",
    ] {
      expect not chat(line).is_empty()
      expect read_file("diary") == saved
    }

    expect chat("Cake.\n/answer\n/read").ends_with("as /answer. Thursday, Jan 7 Tea. Cake.")
  })
}

test "yarns have their colors on a terminal, unless NO_COLOR is set" with scenarios {
  with_tool(() => {
    for (setting, is_colored) in [("", true), ("NO_COLOR=1 ", false)] {
      ran = run_command("{setting}diary", input: "/track tea\nTea.\n/quit\n", has_terminal: true)
      expect ran.stdout.contains("\u{1b}[38;5;33mVVV") == is_colored
    }
  })
}

test "a yarn with a time in its name can be mended out" with scenarios {
  with_tool(() => {
    _ = chat("/track 6:15 swim\nThe 6:15 swim.\n/mend no 6:15 swim")
    expect chat("/read").ends_with("(mended: no 6:15 swim)")
  })
}

test "any yarn can be mended in and out, with a date or without" with scenarios {
  name = each("tea", "no sugar", "6:15 swim", "Star Trek: Voyager", "Monday: club")
  heading = each("", "today: ", "Jan 7: ")
  with_tool(() => {
    _ = chat("/track {name}\nQuiet.")
    expect chat("/mend {heading}{name}").starts_with("Thu Jan 7 (VVV")
    expect chat("/mend {heading}no {name}").starts_with("Thu Jan 7 (···")
  })
}

test "a misread row can be mended, and she notices what that breaks" with scenarios {
  with_tool(() => {
    _ = chat("/track Mom\nDec 11: Mom.\nDec 20: Mom.\nDec 29: Mom.\ntoday: Found Mom's scarf.")
    expect chat("/mend no mom").contains("dropped: Jan 7")
    expect chat("/read") == "Thursday, Jan 7 Found Mom's scarf. (mended: no Mom)"
    expect chat("/mend Jan 7: Mom").contains("Dec 29 2026, Jan 7")
    expect chat("/mend yesterday: Mom") == "Nothing is written for Wednesday, Jan 6."
  })
}

test "unpicking a mistyped date shortens the scarf again" with scenarios {
  with_tool(() => {
    _ = chat("Sun.\n2017-01-06: Rain.\nHail.")
    expect chat("/unpick 2017-01-06") == "I've unpicked this from Friday, Jan 6 2017: Hail."
    expect chat("/unpick 2017-01-06").ends_with("Rain. That day is unknown again.")
    expect chat("/scarf") == "Thu Jan 7 (··················)"
  })
}

test "/unpick with no date takes from today, even just after a late entry" with scenarios {
  with_tool(() => {
    expect chat("/track swimming, wine\nRain.\n\nJan 4: Swam.\n\n/unpick")
      .ends_with("Thursday, Jan 7: Rain. That day is unknown again.")
    expect chat("/read Jan 4") == "Monday, Jan 4 Swam."
  })
}

test "an answer is kept with its row, and knits nothing" with scenarios {
  with_tool(() => {
    _ = chat("/track tea\nMonday: Rain.\n\n/answer I wanted tea.")
    read = chat("/read Monday")
    expect read.starts_with("Monday, Jan 4 Rain. (I asked: ") and read.ends_with("?) I wanted tea.")
    expect chat("/scarf") == "Mon Jan 4 (··················)"

    _ = chat("Sun.\n/unpick\n/answer Too late.")
    expect chat("/read") == "Nothing is written for Thursday, Jan 7."
  })
}

test "an emoji doesn't hide the word after it" with scenarios {
  with_tool(() => {
    type_up("Mom, wine, café", entries_with([("Mom.", [1, 10, 19])], 27))
    expect chat("{heart}Mom came for lunch.", on_day(28))
      .contains("every ninth day. This row keeps to it.")
    expect chat("/since Mom", on_day(28)).starts_with("I last knitted Mom on Thursday, Jan 28.")
  })
}

test "an emoji is no part of a word, but an accent is" with scenarios {
  (line, found) = each(
    ("{cup}wine", "wine"),
    ("{heart}No wine today", ""),
    ("{heart}Momentum", ""),
    ("Caf\u{e9} time", "café"),
    ("Cafe\u{301} time", "café"),
  )
  with_tool(() => {
    _ = chat("/track Mom, wine, café\n{line}")
    expect chat("/scarf").cut(')').1?.trim() == found
  })
}

test "an emoji is refused as a name" with scenarios {
  with_tool(() => {
    expect chat("/track coffee = {cup}") == chat("/track coffee = 🍷")
    expect read_file("diary") is none
  })
}

test "a diary that has an emoji for a name still opens, and that name matches nothing"
    with scenarios {
  var saved = Diary.new()
  _ = saved.track("coffee", [cup])
  _ = saved.track(heart, [])
  with_tool(() => {
    write_file("diary", json.encode(saved))
    expect chat("Lovely \u{2600}\u{fe0f} {cup} {heart}")
      .starts_with("Thu Jan 7 (··················) Row")
    expect chat("Coffee.").contains(") coffee Row")
    expect chat("/untrack {heart}").starts_with("I've put away")
  })
}
