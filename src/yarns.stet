// The people and activities that the diarist tracks, and how they're found in a line.
import unicode
import ./words { Word }

// `shade` is the color's number on a 256-color terminal.
pub table Color | shade: Int {
  blue          | 33
  red           | 160
  gold          | 178
  green         | 34
  violet        | 135
  orange        | 208
  teal          | 37
  pink          | 211
  rust          | 130
  lime          | 112
  plum          | 126
  indigo        | 62
}

pub data Yarn { name: Text, other_names: List<Text> = [], color: Color }

pub fn Yarn.is_named(self, name: Str) -> Bool { unicode.name_key(@name) == unicode.name_key(name) }

// Colors are only shared once they've all been used.
pub fn next_color(in_use: [Yarn]) -> Color {
  Color.all.min_by(color => in_use.count(yarn => yarn.color == color))
    else panic("there are colors")
}

// One of a yarn's names, with the spellings that count for each of its words.
type Phrase { yarn: Size, spellings: List<Set<Text>>, needs_capital: Bool }

pub type Listener { by_first_word: Map<Text, List<Phrase>> }

// A person with one of these names is only found with a capital letter.
const everyday_words = [
  "will", "may", "mark", "bill", "rose", "hope", "grace", "joy", "pat", "drew",
]

pub fn Listener.new(tracked: [Yarn]) -> Listener {
  var by_first_word = Map<Text, List<Phrase>>()
  for index, yarn in tracked {
    for name in [yarn.name] + yarn.other_names {
      parts = words.split(name)
      first = parts.first() else continue
      phrase = Phrase {
        yarn: index,
        spellings: parts.map(word => words.forms(word)),
        needs_capital: first.is_capitalized and everyday_words.has(first.text),
      }

      for spelling in phrase.spellings[0] { by_first_word.get_or_insert(spelling, []).push(phrase) }
    }
  }

  Listener { by_first_word }
}

// Returns the positions of the yarns that the line says were part of the day.
pub fn Listener.yarns_in(self, text: Str) -> Set<Int> {
  line = words.split(text)
  var found = Set<Int>()
  for start, word in line {
    for phrase in @by_first_word.get(word.text) else continue {
      if phrase.begins(line[start..])
          and not words.is_denied(line, start, start + phrase.spellings.size) {
        found.add(phrase.yarn)
      }
    }
  }

  found
}

fn Phrase.begins(self, line: [Word]) -> Bool {
  line.size >= @spellings.size
    and (line[0].is_capitalized or not @needs_capital)
    and every i in 0..@spellings.size { @spellings[i].has(line[i].text) }
}
