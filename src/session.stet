// One sitting with the knitter. Each line is saved as it comes, and she replies when its entry
// ends.
import ./chart { Chart }
import ./commands { Question }
import ./dates { Day }
import ./diary { Diary }
import ./input
import ./knitter
import ./picture { Ink }
import ./prose
import ./storage

// The entry whose lines are being typed.
type Entry =
  | closed
  | open(day: Day, earlier_notes: Size)
  | refused  // Its date was no good or unreadable, so the rest of its lines have nowhere to go.

// A heading that was alone on its line. It waits through empty lines for the next line of text, and
// an entry that's open for the same date stays open meanwhile.
type Heading =
  | dated(day: Day, times: List<Text>)  // Times such as "evening" are saved with that line.
  | refused

pub type Session {
  path: Path,
  ink: Ink,
  entry: Entry = :closed,
  waiting: Heading? = none,
  asked: Question? = none,
  pub readonly is_over: Bool = false,
}

pub fn Session.new(take path: Path, ink: Ink) -> Session { Session { path, ink } }

pub fn Session.greet(self) {
  if storage.load(@path) == Diary.new() {
    say(
      "The knitter shifts along the bench. Her scarf runs off her knees, down the stairs and out "
        + "into the street, and she has room on it for you."
    )
    say(
      "Tell me whom and what to keep an eye on, as in \"/track Mom, swimming\". Then give me a few "
        + "lines about your day, and an empty line. /help tells you the rest."
    )
  } else {
    say("The knitter finds her place. Tell me about your day, then leave an empty line.")
  }
}

pub fn Session.hear(edit self, typed: [u8], today: Day) {
  line = typed.utf8() else return @refuse_entry("I can't read that, since it isn't UTF-8.", today)
  match input.parse(line, today) {
    :blank => if @waiting is none { @end_entry(today) }
    :text(text) => @hear_text(text, today)
    :dated(day, text) => {
      @hear_heading(day, none, today)
      @hear_text(text, today)
    }
    :heading(day, time) => @hear_heading(day, time, today)
    :badly_dated(problem) => @refuse_entry(problem.explain(today), today)
    :bad_heading(problem) => @refuse_heading(problem.explain(today), today)
    :command(name, argument) => {
      @end_entry(today)
      @obey(name, argument, today)
    }
  }
}

fn Session.hear_heading(edit self, day: Day, take time: Text?, today: Day) {
  is_same_entry = (@waiting is some(:dated(headed, _)) and headed == day)
    or (@entry is :open(opened, _) and opened == day)
  if not is_same_entry { @end_entry(today) }

  var times = if @waiting.take() is some(:dated(_, earlier)) { earlier } else { [] }
  if time is some(text) { times.push(text) }
  @waiting = :dated(day, times)
}

fn Session.hear_text(edit self, text: Str, today: Day) {
  match @waiting.take() {
    some(:dated(day, times)) => @write(day, times + ["{text}"])
    some(:refused) => {
      @entry = :refused
      say("That line isn't kept either. It's under a refused date, but \"today:\" starts afresh.")
    }
    none => match @entry {
      :closed => @write(today, [text])
      :open(day, _) => @write(day, [text])
      :refused => say("That line isn't kept either. Give a date, or an empty line to start afresh.")
    }
  }
}

// This ends a heading's wait too.
pub fn Session.end_entry(edit self, today: Day) {
  @waiting = none
  if replace(edit @entry, :closed) is :open(day, earlier_notes) {
    @reply(day, earlier_notes, today)
  }
}

fn Session.obey(edit self, name: Str, argument: Str, today: Day) {
  claim if name == "since" { @asked == old @asked }

  if name == "quit" {
    @is_over = true
    return
  }

  match commands.obey(name, argument, @path, @asked, today, @ink) {
    :said(text) => show(text)
    :reworked(day, earlier_notes) => @reply(day, earlier_notes, today)
  }
}

fn Session.reply(edit self, day: Day, earlier_notes: Size, today: Day) {
  saved = storage.load(@path)
  chart = Chart(saved)
  if not chart.is_written(day) { return say("Another session has just unpicked that row.") }

  before = chart.before_entry(saved, day, earlier_notes)
  reply = knitter.reply(chart, before, day, today, earlier_notes, @ink)
  show(reply.text())
  if @asked is none {
    say("(To answer, begin with /answer. Other lines are a new entry.)")
  }

  @asked = Question { day, text: reply.question }
}

fn Session.refuse_entry(edit self, reason: Str, today: Day) {
  @end_entry(today)
  @entry = :refused
  say("{reason} That line isn't kept.")
}

fn Session.refuse_heading(edit self, reason: Str, today: Day) {
  warning = "An entry below it will be refused too, but \"today:\" starts afresh."
  @end_entry(today)
  @waiting = :refused
  say("{reason} {warning} That line isn't kept.")
}

// The lines are saved together or not at all.
fn Session.write(edit self, day: Day, lines: [Text]) {
  earlier_notes = storage.change(@path, (edit diary) => {
    before = diary.notes_on(day).size
    for line in lines { diary.write(day, :line(line)) }
    before
  })

  if @entry is not :open(_, _) { @entry = :open(day, earlier_notes) }
}

fn say(text: Str) { show(prose.paragraph(text)) }

fn show(block: Str) { Console.print("{block}\n") }
