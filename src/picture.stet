// Draws the scarf. Each yarn has a lane of its own, so that a rhythm shows as a regular stripe.
import ./chart { Chart }
import ./dates { Day }
import ./yarns { Color }

pub type Ink = plain | colored

// Narrower lanes would make a shoelace.
const least_width = 18

pub fn row(chart: Chart, day: Day, today: Day, ink: Ink) -> Text {
  label = "{dates.weekday_name(dates.weekday(day))[..3]} {dates.short(day, today)}"
  names = chart.yarns_on(day).map(yarn => chart.yarns[yarn].name).join(", ")
  caption = if chart.is_written(day) { names } else { "(unknown)" }
  "  {label.pad_end(15)}  ({stitches(chart, day, ink)})  {caption}".trim_end()
}

fn stitches(chart: Chart, day: Day, ink: Ink) -> Text {
  lanes = max(chart.yarns.size, 1)
  lane_width = least_width.ceil_div(lanes)
  if not chart.is_written(day) { return "░".repeat(lanes * lane_width) }
  if chart.yarns.is_empty() { return "·".repeat(lane_width) }

  var drawn = ""
  for index, yarn in chart.yarns {
    is_present = chart.stitch(index, day) == :present
    drawn += if is_present {
      dyed("V".repeat(lane_width), yarn.color, ink)
    } else {
      "·".repeat(lane_width)
    }
  }

  drawn
}

pub fn dyed(text: Str, color: Color, ink: Ink) -> Text {
  match ink {
    :plain => text
    :colored => "\u{1b}[38;5;{color.shade}m{text}\u{1b}[0m"
  }
}
