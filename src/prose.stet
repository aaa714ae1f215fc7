// Laying out what the knitter says.
import printf
import unicode

const width = 78

// Joins the pieces with spaces, and starts a new line between two of them where it has to.
pub fn fill(pieces: [Text], first_indent: Str, indent: Str) -> Text {
  var text = "{first_indent}", column = first_indent.size
  for index, piece in pieces {
    columns = unicode.display_width(piece)
    if index > 0 {
      fits = column + 1 + columns <= width
      text.add(if fits { " " } else { "\n{indent}" })
      column = if fits { column + 1 } else { indent.size }
    }

    text.add(piece)
    column += columns
  }

  text
}

// The text may quote the diarist, so it's made safe for a terminal.
pub fn paragraph(text: Str, indent: Str = "") -> Text {
  fill(text.words().map(word => printf.replace_control_chars(word)), indent, indent)
}

test "a paragraph is broken between words" {
  expect paragraph("knit ".repeat(17)) == "knit ".repeat(14) + "knit\nknit knit"
}

// "a", "a and b" or "a, b and c"
pub fn series(items: [Text]) -> Text {
  if items.size <= 1 { return items.join("") }
  "{items[..items.size - 1].join(", ")} and {items[items.size - 1]}"
}

test series {
  ["a"]           => "a"
  ["a", "b", "c"] => "a, b and c"
}
