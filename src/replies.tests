// What she says of rhythms, in diaries that are typed into the whole program.
import random
import server/scenarios
import ./main { chat, days_from, entries_with, on_day, type_up, with_tool }

const a_dropped_stitch = "It was due in this row and isn't there: a dropped stitch."
const one_too_many = "This row drops one stitch too many, so I'm casting that rhythm off."

const wine_and_headaches: List<(Str, List<Int>)> = [
  ("Wine.", [1, 4, 9, 13, 20, 27]),
  ("Headache.", [2, 5, 10, 21]),
]

const five_skipped: List<Int> = [15, 16, 17, 18, 19]
const next_day_headache = "headache the day after wine."
const three_headaches = "knitted: Jan 1 → Jan 2, Jan 4 → Jan 5, Jan 9 → Jan 10"

// Six weeks of Mondays and Fridays from January 4, and then Mondays alone until Thursday, April 22.
fn mondays_and_fridays(skipped: [Int]) -> List<Text> {
  entries_with([("Swam.", days_from(4, 109, 7) + days_from(8, 43, 7))], 112, [1, 2, 3] + skipped)
}

// She gave the row and one question, and mentioned no rhythm.
fn is_only_row(said: Str) -> Bool {
  said.count("Row ") == 1
    and said.count("?") == 1
    and not ["rhythm", "knitted:"].any(word => said.contains(word))
}

// The rhythms of which she says that this row drops a stitch, in her order.
fn dropped_in_row(said: Str) -> List<Text> {
  said.split_text("I had been finding ").filter_map(part => {
    (rhythm, lists) = part.cut_text(" {a_dropped_stitch}")
    lists.map(_ => "{rhythm}")
  })
}

test "entries in any order make the same pattern" with scenarios {
  with_tool(() => {
    _ = chat("/track swimming\nJan 7: Swam.\nDec 20: Swam.\nDec 21: Stiff.")
    expect chat("/patterns").starts_with("No rhythm is showing")
    _ = chat("Dec 29: Swam.")
    expect chat("/patterns")
      == "I find swimming every ninth day. knitted: Dec 20 2026, Dec 29 2026, Jan 7"
  })
}

test "nine skipped Fridays don't take Friday out of a rhythm, in any order" with scenarios {
  var entries = mondays_and_fridays(skipped: days_from(50, 106, 7))
  var rng = random.new(1)
  if each(false, true) { rng.shuffle(edit entries) }
  with_tool(() => {
    type_up("swimming", entries)
    friday = on_day(113)
    listed = chat("/patterns", friday)
    expect listed.starts_with("I find swimming every Monday and Friday. knitted: Feb 12, Feb 15, ")
    expect not listed.contains("dropped")

    swam = chat("Swam.\n/unpick", friday)
    expect swam.contains("every Monday and Friday. This row keeps to it.")
    expect swam.contains("Apr 19, Apr 23 unknown: ") and not swam.contains("also on")

    quiet = chat("A quiet day.", friday)
    expect quiet.contains("every Monday and Friday. {a_dropped_stitch}")
    expect quiet.contains("dropped: Apr 23 ")
  })
}

test "nine Fridays that are written without swimming take Friday out of a rhythm" with scenarios {
  with_tool(() => {
    type_up("swimming", mondays_and_fridays(skipped: []))
    expect chat("/patterns", on_day(113)).starts_with("I find swimming every Monday. ")
  })
}

test "skipping every other beat doesn't double a period" with scenarios {
  swims = days_from(1, 19, 3) + days_from(25, 79, 6)
  with_tool(() => {
    type_up("swimming", entries_with([("Swam.", swims)], 79, skipped: days_from(20, 79)))
    tuesday = on_day(82)
    expect chat("/patterns", tuesday)
      .starts_with("I find swimming every third day. knitted: Jan 13, Jan 16, Jan 19, Jan 25, ")
    expect chat("A quiet day.", tuesday).contains("every third day. {a_dropped_stitch}")
  })
}

test "skipped days don't halve a period" with scenarios {
  swims = days_from(25, 79, 6)
  with_tool(() => {
    type_up("swimming", entries_with([("Swam.", swims)], 79, skipped: days_from(1, 79)))
    tuesday = on_day(82)
    expect chat("/patterns", tuesday).starts_with("I find swimming every sixth day. ")
    said = chat("A quiet day.", tuesday)
    expect said.contains("I find swimming every sixth day. ") and not said.contains("dropped")
  })
}

test "a daily habit outlasts fourteen scattered days" with scenarios {
  swims = days_from(1, 10) + [12, 15, 20, 22, 25, 30, 32, 35, 40, 42, 45, 50, 52, 55]
  with_tool(() => {
    type_up("swimming", entries_with([("Swam.", swims)], 55, skipped: days_from(1, 55)))
    said = chat("A quiet day.", on_day(56))
    expect said.contains("every day that you write. {a_dropped_stitch}")
    expect said.contains("Feb 21, Feb 24 dropped: Feb 25 ")
  })
}

test "a follower picks up its stitch after skipped days, and its next break is noticed"
    with scenarios {
  var entries = entries_with(wine_and_headaches, 20, each(five_skipped, []))
  var rng = random.new(1)
  if each(false, true) { rng.shuffle(edit entries) }
  lists = "{three_headaches}, Jan 20 → Jan 21 dropped: Jan 13 → Jan 14"
  with_tool(() => {
    type_up("wine, headache", entries)
    expect chat("Headache.", on_day(21))
      .contains("{next_day_headache} This row picks up the stitch that was dropped. {lists}")
    _ = chat(entries_with(wine_and_headaches, 27)[21..].join("\n"), on_day(27))
    expect chat("Quiet.", on_day(28)).contains("{next_day_headache} {a_dropped_stitch}")
    expect chat("/patterns", on_day(28))
      == "I had been finding {next_day_headache} {lists}, Jan 27 → Jan 28"
  })
}

test "a follower with three dates is cast off at its second dropped stitch" with scenarios {
  with_tool(() => {
    type_up("wine, headache", entries_with(wine_and_headaches, 20, five_skipped))
    expect chat("Quiet.", on_day(21)).contains("{next_day_headache} {one_too_many}")
  })
}

test "a follower doesn't vanish on a day that keeps to it" with scenarios {
  lists = "{three_headaches}, Jan 13 → Jan 14 dropped: Jan 11 → Jan 12"
  with_tool(() => {
    type_up(
      "wine, headache",
      entries_with([("Wine.", [1, 4, 9, 11, 13]), ("Headache.", [2, 5, 10])], 13),
    )
    said = chat("Headache.", on_day(14))
    expect said.contains(next_day_headache) and said.contains(lists)
    expect chat("/patterns", on_day(14)) == "I find {next_day_headache} {lists}"
  })
}

test "a follower stays when its yarn gains a rhythm of its own" with scenarios {
  entries = entries_with([("Wine.", [1, 10, 18, 34, 44]), ("Headache.", [6, 15, 23, 39])], 48, [31])
  with_tool(() => {
    type_up("wine, headache", entries[..38])
    expect chat("/patterns", on_day(39))
      == "I find headache every eighth day. knitted: Jan 15, Jan 23, Feb 8 unknown: Jan 31 "
        + "I find headache 5 days after wine. "
        + "knitted: Jan 1 → Jan 6, Jan 10 → Jan 15, Jan 18 → Jan 23, Feb 3 → Feb 8"
    _ = chat(entries[38..].join("\n"), on_day(48))
    expect chat("Felt fine.", on_day(49)).contains("headache 5 days after wine. {a_dropped_stitch}")
  })
}

test "a yarn with a rhythm of its own isn't newly found to follow from afar" with scenarios {
  (sundays, thursdays) = (days_from(3, 59, 7), days_from(7, 56, 7))
  with_tool(() => {
    _ = chat("/track Mom, swimming")
    for entry in entries_with([("Mom.", sundays), ("Swam.", thursdays)], 59) {
      expect not chat("{entry}\n/patterns", on_day(59)).contains("after Mom")
    }

    expect chat("/patterns", on_day(59)).split_text("I find ").map(said => said.cut('.').0)
      == ["", "Mom every Sunday", "Mom 3 days after swimming", "swimming every Thursday"]
  })
}

test "adding to an old row doesn't cast off a rhythm that never stood" with scenarios {
  added = each("Jan 19: It rained too.", "/mend Jan 19: Mom")
  with_tool(() => {
    type_up("swimming, Mom", entries_with([("Swam.", [1, 10, 28])], 29))
    expect is_only_row(chat(added, on_day(29)))
  })
}

test "a row's first entry casts a rhythm off, and its next doesn't do so again" with scenarios {
  with_tool(() => {
    type_up("swimming, Mom", entries_with([("Swam.", [1, 10, 28])], 29, [19]))
    expect chat("/patterns", on_day(29)).starts_with("I find swimming every ninth day.")
    expect chat("Jan 19: It rained.", on_day(29)).contains("every ninth day. {one_too_many}")
    expect is_only_row(chat("Jan 19: Windy too.", on_day(29)))
  })
}

test "a mend that breaks a rhythm casts it off" with scenarios {
  with_tool(() => {
    type_up("swimming, Mom", entries_with([("Swam.", [1, 10, 19, 28])], 29))
    expect chat("/mend Jan 19: no swimming", on_day(29))
      .contains("every ninth day. {one_too_many} knitted: Jan 1, Jan 10, Jan 28 dropped: Jan 19")
  })
}

test "a row's next entry tells again of the stitches that it still drops" with scenarios {
  entries = entries_with(
    [
      ("Swam.", [1, 10, 19]),
      ("Mom.", [7, 14, 21]),
      ("Wine.", [2, 5, 12, 27]),
      ("Headache.", [3, 6, 13]),
    ],
    27,
  )
  (swimming, mom) = ("swimming every ninth day.", "Mom every Thursday.")
  with_tool(() => {
    type_up("swimming, Mom, wine, headache", entries)
    said = chat("Quiet.", on_day(28))
    expect dropped_in_row(said) == [swimming, mom, next_day_headache]
    expect said.count("?") == 1
      and said.cut_text("dropped: Jan 27 → Jan 28").1?.contains("swimming") == true

    again = chat("Mom came after all.", on_day(28))
    expect dropped_in_row(again) == [swimming, next_day_headache] and not again.contains(mom)
    expect chat("/patterns", on_day(28)).contains("{mom} knitted: Jan 7, Jan 14, Jan 21, Jan 28 ")
  })
}

test "a late entry for a leader's day knits a follower's date, or undoes the follower in silence"
    with scenarios {
  entries = entries_with([("Wine.", [1, 4, 9]), ("Headache.", [2, 5, 7, 10])], 11, skipped: [6])
  with_tool(() => {
    type_up("wine, headache", entries)
    expect chat("/patterns", on_day(12))
      == "I find {next_day_headache} {three_headaches} also on: Jan 7"
    expect chat("Jan 6: Wine.\n/patterns", on_day(12)).ends_with(
      "I find {next_day_headache} "
        + "knitted: Jan 1 → Jan 2, Jan 4 → Jan 5, Jan 6 → Jan 7, Jan 9 → Jan 10"
    )

    _ = chat("/unpick Jan 6", on_day(12))
    expect is_only_row(chat("Jan 6: Quiet.", on_day(12)))
    expect chat("/patterns", on_day(12)).starts_with("No rhythm is showing")
  })
}

test "a mend that leaves a rhythm two dates ends it in silence, until it's unpicked"
    with scenarios {
  with_tool(() => {
    type_up("swimming", entries_with([("Swam.", [1, 10, 19])], 26))
    expect is_only_row(chat("/mend Jan 10: no swimming", on_day(27)))
    expect chat("/patterns", on_day(27)).starts_with("No rhythm is showing")
    _ = chat("/unpick Jan 10", on_day(27))
    expect chat("/patterns", on_day(27))
      == "I find swimming every ninth day. knitted: Jan 1, Jan 10, Jan 19"
  })
}
