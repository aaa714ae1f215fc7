import ./helpers { chart_of, jan }
import ./rhythms

fn mentioned(days: Str) -> Text {
  chart = chart_of(days)
  today = jan(days.size)
  rhythms.find(chart, today).map(pattern => mention(pattern, "", chart, today)).join("\n")
}

test "a pattern comes with each kind of date" {
  expect mentioned("s........s........s........_........s.s.......") == """
    I had been finding swimming every ninth day.
      knitted: Jan 1, Jan 10, Jan 19, Feb 6
      dropped: Feb 15
      unknown: Jan 28
      also on: Feb 8
    """
}

test "days in a row are given by their ends" {
  expect mentioned("ssss_ss") == """
    I find swimming every day that you write.
      knitted: Jan 1 to Jan 4, Jan 6, Jan 7
      unknown: Jan 5
    """
}

test "she says when the days between are all unknown" {
  expect mentioned("s______s______s" + "_".repeat(49)) == """
    I find swimming every Friday. I know nothing of the days in between.
      knitted: Jan 1, Jan 8, Jan 15
      unknown: 7 dates between Jan 22 and Mar 5
    """
}

test "how often" {
  for (cycle, words) in [
    ("s", "every day."),
    ("s.", "every other day."),
    ("s" + ".".repeat(11), "every twelfth day."),
    ("s" + ".".repeat(13), "every other Friday."),
    ("s" + ".".repeat(29), "every 30 days."),
    ("s..s...", "every Monday and Friday."),
    ("s..ssss", "every weekday."),
  ] {
    expect mentioned(cycle.repeat(5)).starts_with("I find swimming {words}")
  }
}

test "a follower's dates come with its leader's" {
  expect mentioned("s.c..s.c....s.c.s..") == """
    I had been finding cake 2 days after swimming.
      knitted: Jan 1 → Jan 3, Jan 6 → Jan 8, Jan 13 → Jan 15
      dropped: Jan 17 → Jan 19
    """
}
