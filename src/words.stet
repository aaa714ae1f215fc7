// Just enough English to tell "swam with Mom" from "didn't swim" and "swimming tomorrow".
import unicode

pub data Word {
  text: Text,  // In lower case, without a possessive 's.
  is_capitalized: Bool,
  clause: Int,
}

const clause_openers: Set<Text> = set_of("and but so then because though although instead until")

const denials: Set<Text> = set_of(
  "no not never without neither nor cannot cant wont skip skipped skipping missed canceled "
    + "cancelled forgot"
)

const auxiliaries: Set<Text> = set_of("do does did is are was were has have had could would will")

const arrivals: Set<Text> = set_of(
  "call called come came coming ring rang rung visit visited happen happened show showed phone "
    + "phoned write wrote written"
)

// How many words a denial reaches, as in "didn't get to see Mom".
const denial_reach = 4

const irregular_verbs: List<Text> = [
  "bring brought",
  "build built",
  "buy bought",
  "dig dug",
  "draw drew drawn",
  "dream dreamt",
  "drink drank",
  "drive drove driven",
  "eat ate eaten",
  "fight fought",
  "fly flew flown",
  "go went",
  "make made",
  "meet met",
  "ride rode ridden",
  "run ran",
  "sing sang sung",
  "sleep slept",
  "speak spoke spoken",
  "swim swam swum",
  "take took",
  "teach taught",
  "wake woke",
  "write wrote written",
]

// These only look like forms of another word.
const uninflected: Set<Text> = set_of("news evening morning wedding")

fn set_of(list: Str) -> Set<Text> { Set.of(list.words().map(word => "{word}")) }

pub fn split(line: Str) -> List<Word> {
  var found = List<Word>(), clause = 0
  for phrase in phrases(without_keycaps(line)) {
    clause += 1
    for piece in unicode.split_where(phrase, c => not (is_in_word(c) or c is '.' | ':')) {
      typed = unicode.trim_where(piece, c => is_apostrophe(c))
      first = typed.chars.first() else continue
      folded = if typed.is_ascii() {
        typed.lower_ascii()
      } else {
        unicode.name_key(typed).replace("’", "'")
      }

      if clause_openers.has(folded) { clause += 1 }
      found.push(Word {
        text: folded.trim_suffix("'s"),
        is_capitalized: unicode.is_upper(first),
        clause,
      })
    }
  }

  found
}

const keycap = "\u{20e3}"

// These emoji begin with an ordinary digit.
fn without_keycaps(line: Str) -> Text {
  if not line.contains(keycap) { return line }
  unicode.graphemes(line).map(symbol => if symbol.contains(keycap) { " " } else { symbol }).join("")
}

// Splits the line at the marks that part its clauses. Those in "6:15" and "warm-up" don't.
fn phrases(line: Str) -> List<Str> {
  var found = List<Str>(), start = 0, previous = Char(' ')
  for (at, c) in unicode.char_indices(line) {
    end = at + c.utf8_size()
    is_break = match c {
      ',' | ';' | '!' | '?' | '—' | '…' => true
      '.' | ':' => not (previous.is_digit() and line.get(end) is some('0'..='9'))
      '-' | '–' =>
        not (is_in_word(previous) and line[end..].chars.first() is some(next) and is_in_word(next))
      else => false
    }

    if is_break {
      found.push(line[start..at])
      start = end
    }

    previous = c
  }

  found.push(line[start..])
  found
}

fn is_apostrophe(c: Char) -> Bool { c is '\'' | '’' }

// Unicode counts the emoji for information as a letter. The two selectors, which follow many emoji
// to say how they're drawn, are marks like any accent.
fn is_part_of_emoji(c: Char) -> Bool { c is '\u{2139}' | '\u{fe0e}' | '\u{fe0f}' }

fn is_in_word(c: Char) -> Bool {
  if is_part_of_emoji(c) { return false }
  unicode.is_letter(c)
    or unicode.is_digit(c)
    or is_apostrophe(c)
    or unicode.category(c) is :nonspacing_mark | :spacing_mark
}

// True if the line names `line[start..end]` only to say that it didn't happen, or hasn't yet.
pub fn is_denied(line: [Word], start: Int, end: Int) -> Bool {
  before = line[..start].last_items(denial_reach).filter(word => word.clause == line[start].clause)
  after = line[end..].first_items(3).filter(word => word.clause == line[end - 1].clause)
  is_called_off = match after.map(word => word.text[..]) {
    ["canceled" | "cancelled" | "tomorrow", ..] => true
    ["is" | "was" | "got", "canceled" | "cancelled", ..] => true
    [verb, "not", action] if auxiliaries.has(verb) => arrivals.has(action)
    ["without", ..] => false  // As in "ran without phone".
    [denial, action, ..] => is_denial(denial) and arrivals.has(action)
    else => false
  }

  // In "Tomorrow: swimming", the first word speaks for the clause after it.
  is_plan = line[0].text == "tomorrow"
    and 1 <= start <= denial_reach
    and line[1].clause == line[start].clause
  is_called_off or is_plan or before.any(word => is_denial(word.text) or word.text == "tomorrow")
}

fn is_denial(word: Str) -> Bool {
  denials.has(word)
    or word.ends_with("n't")
    or (word.strip_suffix("nt") is some(verb) and auxiliaries.has(verb))
}

// The spellings that count as this word. Some aren't English, which does no harm. A capital marks a
// name, so that Rob isn't found in "robbed".
pub fn forms(word: Word) -> Set<Text> {
  var found = Set.of([word.text])
  is_name = word.is_capitalized and not word.text.ends_with("ing")
  if is_name or uninflected.has(word.text) { return found }
  for root in roots(word.text) {
    if root.size >= 3 { found.extend(inflections(root)) }
    for verb in irregular_verbs {
      if verb.words().first() == root[..] { found.add_all(set_of(verb)) }
    }
  }

  found
}

fn roots(word: Str) -> List<Text> {
  if word.strip_suffix("ing") is some(stem) and stem.bytes.any(b => is_vowel(b) or b == 'y') {
    if stem.size >= 4 and stem.is_ascii() and stem[stem.size - 1] == stem[stem.size - 2] {
      return [stem, stem[..stem.size - 1]]  // calling, swimming
    }

    return if is_short_syllable(stem) { ["{stem}e"] } else { [stem, "{stem}e"] }  // baking, dancing
  }

  if word.strip_suffix("ies") is some(stem) { return ["{stem}y", "{stem}ie"] }
  if word.strip_suffix("es") is some(stem) and hisses(stem) { return [stem, "{stem}e"] }
  if word.strip_suffix("s") is some(stem) and not stem.ends_with("s") { return [stem] }
  [word]
}

fn inflections(root: Str) -> List<Text> {
  var found: List<Text> = [root, if hisses(root) { "{root}es" } else { "{root}s" }]
  if root.strip_suffix("y") is some(stem) { found.append(["{stem}ies", "{stem}ied"]) }
  stem = if is_short_syllable(root) {
    "{root}{root.last_bytes(1)}"
  } else {
    "{root.trim_suffix("e")}"
  }

  found + ["{stem}ed", "{stem}ing"]
}

// True for a word like "swim" or "nap", which doubles its last letter.
fn is_short_syllable(word: Str) -> Bool {
  word.size >= 3
    and word.bytes.count(b => is_vowel(b)) == 1
    and is_vowel(word[word.size - 2])
    and not "wxy".has(word[word.size - 1])
}

fn hisses(word: Str) -> Bool {
  ["s", "x", "z", "ch", "sh"].any(ending => word.ends_with(ending))
}

fn is_vowel(letter: u8) -> Bool { "aeiou".has(letter) }
