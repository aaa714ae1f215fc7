// One sitting with the knitter. Each line is saved as it comes, and she replies when its entry
// ends.
import ./chart { Chart }
import ./commands { Question }
import ./dates { Day }
import ./diary { Diary }
import ./input
import ./knitter
import ./picture { Ink }
import ./prose
import ./storage

type Entry =
  | closed
  | headed(Day)  // It has a date, and no lines yet.
  | open(day: Day, earlier_notes: Size)
  | headed_again(day: Day, earlier_notes: Size)  // Its date has come again, with no line below yet.
  | badly_headed  // Its date was no good, and it has no lines yet.
  | refused  // Its date was no good or unreadable, so the rest of its lines have nowhere to go.

pub type Session {
  path: Path,
  ink: Ink,
  entry: Entry = :closed,
  times: List<Text> = [],  // From headings like "Monday evening". They're saved with the next line.
  asked: Question? = none,
  pub readonly is_over: Bool = false,
}

pub fn Session.new(take path: Path, ink: Ink) -> Session { Session { path, ink } }

pub fn Session.greet(self) {
  if storage.load(@path) == Diary.new() {
    say(
      "The knitter shifts along the bench. Her scarf runs off her knees, down the stairs and out "
        + "into the street, and she has room on it for you."
    )
    say(
      "Tell me whom and what to keep an eye on, as in \"/track Mom, swimming\". Then give me a few "
        + "lines about your day, and an empty line. /help tells you the rest."
    )
  } else {
    say("The knitter finds her place. Tell me about your day, then leave an empty line.")
  }
}

pub fn Session.hear(edit self, typed: [u8], today: Day) {
  line = typed.utf8() else return @refuse_entry("I can't read that, since it isn't UTF-8.", today)
  match input.parse(line, today) {
    :blank => if @entry is not :headed(_) | :headed_again(_, _) | :badly_headed {
      @end_entry(today)
    }
    :text(text) => match @entry {
      :closed => @write(today, text)
      :headed(day) | :open(day, _) | :headed_again(day, _) => @write(day, text)
      :badly_headed => {
        @entry = :refused
        say("That line isn't kept either. It's under a refused date, but \"today:\" starts afresh.")
      }
      :refused => say("That line isn't kept either. Give a date, or an empty line to start afresh.")
    }
    :dated(day, text) => {
      @head_entry(day, today)
      @write(day, text)
    }
    :heading(day, time) => {
      @head_entry(day, today)
      if time is some(text) { @times.push(text) }
    }
    :badly_dated(problem) => @refuse_entry(problem.explain(today), today)
    :bad_heading(problem) => @refuse_heading(problem.explain(today), today)
    :command(name, argument) => {
      @end_entry(today)
      @obey(name, argument, today)
    }
  }
}

fn Session.head_entry(edit self, day: Day, today: Day) {
  match @entry {
    :headed(current) | :headed_again(current, _) if current == day => {}
    :open(current, earlier_notes) if current == day => @entry = :headed_again(day, earlier_notes)
    else => {
      @end_entry(today)
      @entry = :headed(day)
    }
  }
}

pub fn Session.end_entry(edit self, today: Day) {
  @times.clear()
  ended = replace(edit @entry, :closed)
  if ended is :open(day, earlier_notes) | :headed_again(day, earlier_notes) {
    @reply(day, earlier_notes, today)
  }
}

fn Session.obey(edit self, name: Str, argument: Str, today: Day) {
  claim if name == "since" { @asked == old @asked }

  if name == "quit" {
    @is_over = true
    return
  }

  match commands.obey(name, argument, @path, @asked, today, @ink) {
    :said(text) => show(text)
    :reworked(day, earlier_notes) => @reply(day, earlier_notes, today)
  }
}

fn Session.reply(edit self, day: Day, earlier_notes: Size, today: Day) {
  saved = storage.load(@path)
  chart = Chart(saved)
  if not chart.is_written(day) { return say("Another session has just unpicked that row.") }

  before = chart.before_entry(saved, day, earlier_notes)
  reply = knitter.reply(chart, before, day, today, earlier_notes, @ink)
  show(reply.text())
  if @asked is none {
    say("(To answer, begin with /answer. Other lines are a new entry.)")
  }

  @asked = Question { day, text: reply.question }
}

fn Session.refuse_entry(edit self, reason: Str, today: Day) {
  @end_entry(today)
  @entry = :refused
  say("{reason} That line isn't kept.")
}

fn Session.refuse_heading(edit self, reason: Str, today: Day) {
  warning = "An entry below it will be refused too, but \"today:\" starts afresh."
  @refuse_entry("{reason} {warning}", today)
  @entry = :badly_headed
}

fn Session.write(edit self, day: Day, text: Str) {
  earlier_notes = storage.change(@path, (edit diary) => {
    before = diary.notes_on(day).size
    for time in @times { diary.write(day, :line(time)) }
    diary.write(day, :line(text))
    before
  })

  @times.clear()
  @entry = match @entry {
    :open(_, at_start) | :headed_again(_, at_start) => :open(day, at_start)
    else => :open(day, earlier_notes)
  }
}

fn say(text: Str) { show(prose.paragraph(text)) }

fn show(block: Str) { Console.print("{block}\n") }
