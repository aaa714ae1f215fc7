fn hears(name: Str, line: Str) -> Bool {
  Listener([Yarn { name, color: :blue }]).yarns_in(line).has(0)
}

test "a yarn is found in its usual forms" {
  for (name, line) in [
    ("swimming", "Swam before work."),
    ("Swimming", "a quick SWIM"),
    ("baking", "I baked."),
    ("dancing", "We danced"),
    ("run", "ran 5k"),
    ("nap", "napped all afternoon"),
    ("headaches", "Another headache"),
    ("party", "two parties"),
    ("Mom", "Dinner at mom’s."),
    ("Zoë", "saw ZOE\u{308} (finally)"),
    ("book club", "Book-club night"),
    ("Dr. Lee", "Saw Dr Lee"),
    ("Will", "Lunch with Will"),
  ] {
    expect hears(name, line)
  }
}

test "a yarn isn't found in a word that only resembles it" {
  for (name, line) in [
    ("Sam", "the same as ever"),
    ("Rob", "we were robbed"),
    ("Will", "it will rain"),
    ("tea", "team meeting"),
    ("car", "nobody cared"),
    ("wine", "we win"),
    ("news", "new shoes"),
    ("book club", "read a book"),
  ] {
    expect not hears(name, line)
  }
}

test "what didn't happen isn't knitted" {
  for line in [
    "No swimming.",
    "I didn’t get to go swimming",
    "skipped my swim",
    "Swimming was canceled",
    "swimming didn't happen",
    "Swimming tomorrow!",
  ] {
    expect not hears("swimming", line)
  }
}

test "a denial ends with its clause" {
  expect hears("swimming", "No work, swam instead")
  expect hears("swimming", "didn't sleep but swam")
  expect hears("swimming", "No swim at dawn. Swam at dusk.")
  expect hears("Mom", "Mom didn't like the cake")
  expect hears("swimming", "Swam without coming up for air")
  expect hears("no sugar", "Another no sugar day")
}

test "a swim after a dash isn't denied" { expect hears("swimming", "No work - swam instead") }

test "a visit that didn't happen isn't knitted, however that's spelled" {
  expect not hears("Mom", "Mom did not come")
  expect not hears("swimming", "Skipped the 6:15 swim")
}

test "a denial doesn't cross any mark that parts two clauses" {
  mark = each(", ", ". ", "; ", ": ", "! ", "? ", "—", " - ", " – ", "--", "...", "… ")
  for denial in ["No work", "Didn't sleep", "No bus at 6", "Busy day tomorrow"] {
    expect hears("swimming", "{denial}{mark}swam") and hears("swimming", "Swam{mark}{denial}")
  }
}

test "a denial crosses a mark inside a word or a number" {
  between = each("6:15", "2.5k", "early-morning", "6–7")
  expect not hears("swimming", "{each("No", "Skipped my")} {between} swim")
}

test "a denial is the same with an apostrophe, without one and spelled out" {
  verb = each("did", "does", "do", "was", "were", "is", "has", "have", "had", "could", "would")
  denial = verb + each("n't", "n’t", "nt", " not")
  expect not hears("Mom", "{denial} see Mom") and not hears("Mom", "Mom {denial} come")
  expect hears("Mom", "Mom {denial} mind") and hears("Mom", "Mom {verb} come")
}

test "what was called off or is still to come isn't knitted, in any tense" {
  for ending in ["never came", "hasn't called", "never showed up", "is canceled", "got cancelled"] {
    expect not hears("Mom", "Mom {ending}")
  }

  expect not hears("swimming", "Tomorrow{each(" ", ": ", ", ", " - ")}swimming")
}

// Each of Unicode's emoji characters, alone and in each kind of sequence.
fn all_emoji() -> List<Text> {
  var emoji: List<Text> = ["🇳🇿", "\u{1f3f4}\u{e0067}\u{e0062}\u{e0073}\u{e0063}\u{e0074}\u{e007f}"]
  ranges = unicode.property_ranges("Emoji") else panic("it's a property")
  for range in ranges.chunks(2) {
    for code in range[0]..=range[1] {
      base = Char.of(u32(code)) else panic("it's a character")
      endings: List<Text> = if code < 128 {
        ["\u{20e3}", "\u{fe0f}\u{20e3}"]
      } else {
        ["", "\u{fe0e}", "\u{fe0f}", "\u{1f3fd}", "\u{200d}\u{2640}\u{fe0f}"]
      }

      emoji += endings.map(ending => "{base}{ending}")
    }
  }

  emoji
}

test "every emoji parts words as a space does, and isn't one itself" {
  line = each("*", "**", "*Mom*", "*No*wine, *cafe\u{301}*6*15")
  for emoji in all_emoji() {
    expect words.split(line.replace("*", emoji)) == words.split(line.replace("*", " "))
  }
}

test "other names count for the same yarn" {
  listener = Listener([
    Yarn { name: "tea", color: :blue },
    Yarn { name: "Mom", other_names: ["my mother"], color: :red },
  ])
  expect listener.yarns_in("Rang my mother") == Set.of([1])
}

test "any name with a word in it is found in itself" (name: Text) {
  expect hears(name, name) == not words.split(name).is_empty()
}

test "colors are only shared once they've all been used" {
  var tracked = List<Yarn>()
  for _ in Color.all { tracked.push(Yarn { name: "a", color: next_color(tracked) }) }
  expect tracked.map(yarn => yarn.color) == Color.all.map(color => color)
  expect next_color(tracked) == :blue
}
