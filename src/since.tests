// What /since prints.
import server/scenarios { read_file, run_command }
import ./main { chat, entries_with, on_day, type_up, with_tool }

// Returns the arguments that open the diary on its last day.
fn wine_diary(last: Int) -> Text {
  type_up("wine, swimming, Mom", entries_with([("Wine.", [2, 10]), ("Swam.", [12])], last))
  on_day(last)
}

const last_wine = "I last knitted wine on Sunday, Jan 10."
const present_without_wine = "You've gone 6 days without wine: Jan 11 to Jan 16."
const longest_without_wine = "Your longest stretch is 7 days: Jan 3 to Jan 9."
const since_wine = "{last_wine} {present_without_wine} {longest_without_wine}"

fn both_stretches(name: Str, days: Int, ends: Str) -> Text {
  "You've gone {days} days without {name}: {ends}. Your longest stretch is {days} days: {ends}."
}

test "/since gives a line each to the last date and the two stretches" with scenarios {
  name = each("wine", "WINE")
  with_tool(() => {
    expect run_command(wine_diary(16), input: "/since {name}").stdout.cut_text("\n\n").1
      == "{last_wine}\n{present_without_wine}\n{longest_without_wine}\n\n"
  })
}

test "the present stretch grows from nothing to the longest" with scenarios {
  (today, rest) = each(
    (10, "{longest_without_wine}"),
    (11, "You've gone 1 day without wine: Jan 11. {longest_without_wine}"),
    (17, both_stretches("wine", 7, "Jan 11 to Jan 17")),
  )
  with_tool(() => {
    expect chat("/since wine", wine_diary(today)) == "{last_wine} {rest}"
  })
}

test "/since follows a mend, an unpick and a late entry" with scenarios {
  with_tool(() => {
    saturday = wine_diary(16)
    _ = chat("/mend Jan 10: no wine", saturday)
    expect chat("/since wine", saturday)
      == "I last knitted wine on Saturday, Jan 2. {both_stretches("wine", 14, "Jan 3 to Jan 16")}"
    _ = chat("/unpick Jan 10", saturday)
    expect chat("/since wine", saturday) == since_wine
    _ = chat("Jan 6: Wine with lunch.", saturday)
    expect chat("/since wine", saturday)
      == "{last_wine} {both_stretches("wine", 6, "Jan 11 to Jan 16")}"
  })
}

test "a stretch may begin on the diary's first date" with scenarios {
  with_tool(() => {
    saturday = wine_diary(16)
    expect chat("/since swimming", saturday)
      == "I last knitted swimming on Tuesday, Jan 12. "
        + "You've gone 4 days without swimming: Jan 13 to Jan 16. "
        + "Your longest stretch is 11 days: Jan 1 to Jan 11."
    expect chat("/since Mom", saturday)
      == "I haven't knitted Mom yet. {both_stretches("Mom", 16, "Jan 1 to Jan 16")}"
  })
}

test "/since changes neither the file nor the question that's waiting" with scenarios {
  with_tool(() => {
    saturday = wine_diary(16)
    saved = read_file("diary")
    expect chat("/since tea", saturday) == chat("/untrack tea", saturday)
    expect chat("/since", saturday) == "Name a yarn, as in /since wine"
    expect chat("/since wine", saturday) == since_wine
    expect read_file("diary") == saved

    said = chat("Jan 5: Rain.\n\n/since tea\n/since\n/since wine\n/answer Yes", saturday)
    expect said.ends_with("{since_wine} She nods, and tucks it behind the row for Tuesday, Jan 5.")
    question = chat("/read Jan 5", saturday)
      .trim_prefix("Tuesday, Jan 5 Quiet. Rain. (I asked: ")
      .trim_suffix(") Yes")
    expect said.contains(question) and said.count("?") == 1
  })
}

test "/since ends an open entry, so that an answer goes to its row" with scenarios {
  with_tool(() => {
    expect chat("/track swimming, wine\nJan 5: Rain.\n\nJan 6: Wine.\n/since wine\n/answer Yes")
      .ends_with("tucks it behind the row for Wednesday, Jan 6.")
  })
}

test "/since has no stretch to give in a new diary, or if the yarn came each day" with scenarios {
  with_tool(() => {
    sunday = "diary --today 2027-01-03"
    expect chat("/since wine", sunday) == chat("/untrack wine", sunday)
    expect read_file("diary") is none
    _ = chat("/track wine = merlot", sunday)
    expect chat("/since wine", sunday) == "There are no rows of yours yet."
    _ = chat("Jan 1: Wine.\nJan 2: Wine.\nJan 3: Wine.", sunday)
    expect chat("/since wine", sunday) == "I last knitted wine on Sunday, Jan 3."
    expect chat("/since merlot", sunday) == chat("/untrack merlot", sunday)
  })
}

test "/since doesn't count a skipped day as a day without the yarn" with scenarios {
  with_tool(() => {
    saturday = wine_diary(16)
    _ = chat("/unpick Jan 13", saturday)
    expect chat("/since wine", saturday)
      == "{last_wine} You've gone 3 days without wine: Jan 14 to Jan 16. {longest_without_wine} "
        + "I only count days that you wrote, and 1 of the 6 from Jan 11 to Jan 16 is unknown."
  })
}

test "/help lists /since" with scenarios {
  with_tool(() => { expect chat("/help").contains("/since NAME") })
}
