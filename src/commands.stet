// The lines that begin with a slash.
import unicode
import ./chart { Chart }
import ./citing
import ./dates { Day }
import ./diary { Diary, Note }
import ./picture { Ink }
import ./prose { paragraph }
import ./rhythms
import ./storage
import ./stretches
import ./words
import ./yarns { Yarn }

table Command | usage: Str                | purpose: Str {
  track       | "/track NAME, NAME"       | "give each person or activity a yarn"
  untrack     | "/untrack NAME"           | "put a yarn away"
  yarns       | "/yarns"                  | "list the yarns"
  scarf       | "/scarf [ROWS or all]"    | "look at the last rows"
  patterns    | "/patterns"               | "hear every rhythm, with its dates"
  since       | "/since NAME"             | "hear how long it has been since a yarn came"
  read        | "/read [DATE]"            | "read back what you wrote"
  answer      | "/answer WORDS"           | "answer my question without changing any row"
  mend        | "/mend [DATE:] [no] NAME" | "put a yarn in a row or take it out, if I misread"
  unpick      | "/unpick [DATE]"          | "take back the last thing you wrote for a date"
  help        | "/help"                   | "show this"
}

const usual_rows = 21
const no_rows = "There are no rows of yours yet."

// Something that she can't do, in her words.
data Refusal { message: Text }

// The last thing that she asked, and the row that it was about.
pub data Question { day: Day, text: Text }

pub type Outcome =
  | said(Text)
  | reworked(day: Day, earlier_notes: Size)  // She owes this row a fresh reply.

pub fn obey(
  name: Str,
  argument: Str,
  path: Path,
  asked: Question?,
  today: Day,
  ink: Ink,
) -> Outcome {
  claim if name == "since" { storage.change never called }
  claim if name == "since" and succeeds { result is :said(_) }

  command = Command.from_name(name)
    else return :said(paragraph("I don't know that command, and the line isn't kept. Try /help."))

  :said(
    match command {
      :track => storage.change(path, (edit diary) => track(edit diary, argument))
      :untrack => storage.change(path, (edit diary) => untrack(edit diary, argument))
      :yarns => list_yarns(storage.load(path), ink)
      :scarf => show_scarf(Chart(storage.load(path)), argument, today, ink)
      :patterns => list_patterns(Chart(storage.load(path)), today)
      :since => tell_since(storage.load(path), argument, today)
      :read => read_back(storage.load(path), day_or_today(argument, today), today)
      :answer => storage.change(path, (edit diary) => answer(edit diary, asked, argument, today))
      :mend => return storage.change(path, (edit diary) => mend(edit diary, argument, today))
      :unpick => storage.change(
        path,
        (edit diary) => unpick(edit diary, day_or_today(argument, today), today),
      )
      :help => help()
    } catch Refusal(refusal) {
      paragraph(refusal.message)
    }
  )
}

fn track(edit diary: Diary, argument: Str) -> Text {
  (listed, aliases) = argument.cut('=')
  names = names_in(listed)
  other_names = if aliases is some(text) { names_in(text) } else { [] }
  if names.size > 1 and not other_names.is_empty() {
    fail Refusal { message: "Give other names to one yarn at a time: /track swimming = pool, lake" }
  }

  var said = List<Text>()
  for name in names {
    opening = if diary.find_yarn(name) is none { "I've wound" } else { "I'm using" }
    index = diary.track(name, other_names)
    said.push("{opening} {diary.yarns[index].color.name} for {all_names(diary.yarns[index])}.")
  }

  paragraph(said.join(" "))
}

// A name has no question mark, since she asks only one question at a time.
fn names_in(list: Str) -> List<Text> {
  names = list.split(',').map(name => unicode.words(name).join(" "))
  for name in names {
    if words.split(name).is_empty() or name.chars.any(c => c == '?' or c.is_unsafe_to_print()) {
      fail Refusal { message: "A yarn's name is a word or a few, as in /track Mom, book club" }
    }
  }

  names
}

fn all_names(yarn: Yarn) -> Text {
  if yarn.other_names.is_empty() { return yarn.name }
  "{yarn.name} (also {yarn.other_names.join(", ")})"
}

fn untrack(edit diary: Diary, name: Str) -> Text {
  yarn = diary.untrack(name) else fail no_such_yarn(name)
  paragraph("I've put away the {yarn.color.name} for {yarn.name}. What you wrote stays as it is.")
}

fn no_such_yarn(name: Str) -> Refusal {
  Refusal { message: "I have no yarn called \"{name}\". /yarns lists the ones I do have." }
}

fn list_yarns(diary: Diary, ink: Ink) -> Text {
  if diary.yarns.is_empty() { return "The basket is empty. Try /track Mom, swimming" }
  diary.yarns
    .map(
      yarn => "  {picture.dyed("VVV", yarn.color, ink)} {yarn.color.name.pad_end(7)} {all_names(yarn)}"
    )
    .join("\n")
}

fn show_scarf(chart: Chart, argument: Str, today: Day, ink: Ink) -> Text {
  rows = chart.rows()
  wanted = match argument {
    "" => usual_rows
    "all" => rows.size
    else => if argument.to_int() is some(count) and count > 0 {
      count
    } else {
      fail Refusal { message: "Say how many rows to hold up, as in /scarf 30 or /scarf all" }
    }
  }

  if rows.is_empty() { return no_rows }
  drawn = rows.last_items(wanted).map(day => picture.row(chart, day, today, ink)).join("\n")
  if wanted >= rows.size { return drawn }
  "({(rows.size - wanted).with_noun("row", "rows")} above, on the way to the street)\n{drawn}"
}

fn list_patterns(chart: Chart, today: Day) -> Text {
  found = rhythms.find(chart, today)
  if found.is_empty() {
    return "No rhythm is showing just now. It takes at least three dates to make one."
  }

  found.map(pattern => citing.mention(pattern, "", chart, today)).join("\n\n")
}

fn tell_since(diary: Diary, name: Str, today: Day) -> Text {
  if name.is_empty() { fail Refusal { message: "Name a yarn, as in /since wine" } }
  yarn = diary.find_yarn(name) else fail no_such_yarn(name)
  if diary.pages.is_empty() { return no_rows }
  stretches.tell(Chart(diary), yarn, today)
}

fn read_back(diary: Diary, day: Day, today: Day) -> Text {
  notes = diary.notes_on(day)
  if notes.is_empty() { fail nothing_written(day, today) }
  "{dates.long(day, today)}\n{notes.map(note => quote(note)).join("\n")}"
}

fn quote(note: Note) -> Text {
  match note {
    :line(text) => paragraph(text, "  ")
    :answer(question, reply) =>
      "{paragraph("(I asked: {question})", "  ")}\n{paragraph(reply, "    ")}"
    :mend(name, is_present) =>
      paragraph("(mended: {if is_present { "" } else { "no " }}{name})", "  ")
  }
}

// Every day that was skipped is still unknown.
spec fn writes_no_new_day(after: Diary, before: Diary) -> Bool {
  every day: Day { after.is_written(day) == before.is_written(day) }
}

fn answer(edit diary: Diary, asked: Question?, reply: Str, today: Day) -> Text {
  claim writes_no_new_day(diary, old diary)

  question = asked else fail Refusal { message: "I haven't asked you anything in this sitting." }
  if reply.is_empty() {
    fail Refusal { message: "Put your answer on the same line as /answer." }
  }

  // An answer alone mustn't turn an unknown day into a written one.
  if not diary.is_written(question.day) { fail nothing_written(question.day, today) }
  diary.write(question.day, :answer(question.text, reply))
  "She nods, and tucks it behind the row for {dates.long(question.day, today)}."
}

fn mend(edit diary: Diary, argument: Str, today: Day) -> Outcome {
  claim writes_no_new_day(diary, old diary)

  (day, named) = match argument.cut(':') {
    (heading, some(rest)) if read_mend(diary, argument) is none =>
      (day_or_today(heading, today), rest.trim())
    else => (today, argument)
  }

  (yarn, is_present) = read_mend(diary, named) else fail no_such_yarn(without_no(named))

  // Mending a skipped day would make every other yarn look absent from it.
  if not diary.is_written(day) { fail nothing_written(day, today) }
  earlier_notes = diary.notes_on(day).size
  diary.write(day, :mend(diary.yarns[yarn].name, is_present))
  :reworked(day, earlier_notes)
}

// Returns the yarn, and whether it belongs in the row. A yarn's own name may begin with "no".
fn read_mend(diary: Diary, named: Str) -> (Size, Bool)? {
  if diary.find_yarn(named) is some(yarn) { return (yarn, true) }
  (try diary.find_yarn(without_no(named)), false)
}

fn without_no(named: Str) -> Str {
  if named.lower_ascii().starts_with("no ") { named["no ".size..] } else { named }
}

fn unpick(edit diary: Diary, day: Day, today: Day) -> Text {
  note = diary.unpick(day) else fail nothing_written(day, today)
  rest = if diary.is_written(day) { "" } else { "\nThat day is unknown again." }
  "I've unpicked this from {dates.long(day, today)}:\n{quote(note)}{rest}"
}

fn nothing_written(day: Day, today: Day) -> Refusal {
  Refusal { message: "Nothing is written for {dates.long(day, today)}." }
}

fn day_or_today(text: Str, today: Day) -> Day {
  if text.is_empty() { return today }
  found = dates.parse(text, today) catch problem {
    fail Refusal { message: problem.explain(today) }
  }

  found else fail Refusal { message: dates.DateProblem.not_on_calendar(text).explain(today) }
}

fn help() -> Text {
  about = paragraph(
    "Write a few lines about your day, then an empty line. For an earlier day, begin with its date "
      + "and a colon, as in \"yesterday:\", \"Monday:\", \"Jan 4:\" or \"2027-01-04:\". A date may also have a line "
      + "of its own, or come before a dash with a space on each side, as in \"Jan 4 - swam\"."
  )
  tips = paragraph(
    "To give a yarn other names, write \"/track swimming = pool, lake\". Leave with /quit or Ctrl-D."
  )
  commands = Command.all.map(command => "  {command.usage.pad_end(26)}{command.purpose}")
  "{about}\n\n{commands.join("\n")}\n\n{tips}"
}
