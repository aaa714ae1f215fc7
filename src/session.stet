// One sitting with the knitter. Each line is saved as it comes, and she replies when its entry
// ends.
import printf
import ./dates { Day, DateProblem }
import ./input
import ./prose
import ./storage

type Entry =
  | closed
  | headed(Day)  // It has a date, and no lines yet.
  | open(Day)
  | refused  // Its date was no good, so the rest of its lines have nowhere to go.

pub type Session { path: Path, entry: Entry = :closed, pub readonly is_over: Bool = false }

table Command | usage: Str     | purpose: Str {
  read        | "/read [DATE]" | "read back what you wrote"
  help        | "/help"        | "show this"
  quit        | "/quit"        | "leave, as Ctrl-D does"
}

// Something that she can't do, in her words.
data Refusal { message: Text }

pub fn Session.new(take path: Path) -> Session { Session { path } }

pub fn Session.greet(self) {
  if storage.load(@path).pages.is_empty() {
    say(
      "The knitter shifts along the bench. Her scarf runs off her knees, down the stairs and out "
        + "into the street, and she has room on it for you."
    )
    say("Give me a few lines about your day, then an empty line. /help tells you the rest.")
  } else {
    say("The knitter finds her place. Tell me about your day, then leave an empty line.")
  }
}

pub fn Session.hear(edit self, typed: [u8], today: Day) {
  line =
    typed.utf8() else return say("I can't read that line, since it isn't UTF-8. It's not kept.")
  heard = input.parse(line, today) catch problem {
    @end_entry(today)
    @entry = :refused
    return say("{explain(problem, today)} That entry isn't kept.")
  }

  match heard {
    :blank => if @entry is not :headed(_) { @end_entry(today) }
    :text(text) => match @entry {
      :closed => @write(today, text)
      :headed(day) | :open(day) => @write(day, text)
      :refused => say("That line isn't kept either. Give a date, or an empty line to start afresh.")
    }
    :dated(day, text) => {
      if @entry != :open(day) {
        @end_entry(today)
        @entry = :headed(day)
      }

      if not text.is_empty() { @write(day, text) }
    }
    :command(name, argument) => {
      @end_entry(today)
      @obey(name, argument, today) catch Refusal(refusal) { say(refusal.message) }
    }
  }
}

pub fn Session.end_entry(edit self, today: Day) {
  :open(day) = replace(edit @entry, :closed) else return
  say("{dates.long(day, today)} is on the needles.")
}

fn Session.write(edit self, day: Day, text: Str) {
  storage.change(@path, (edit diary) => diary.write(day, :line(text)))
  @entry = :open(day)
}

fn Session.obey(edit self, name: Str, argument: Str, today: Day) {
  command = Command.from_name(name) else fail Refusal {
    message: "I don't know that command, and the line isn't kept. /help lists the ones I do.",
  }

  match command {
    :read => @read_back(day_or_today(argument, today), today)
    :help => show(help())
    :quit => @is_over = true
  }
}

fn Session.read_back(self, day: Day, today: Day) {
  notes = storage.load(@path).notes_on(day)
  if notes.is_empty() {
    return say("Nothing is written for {dates.long(day, today)}.")
  }

  lines = notes.map(note => {
    :line(text) = note
    "  {printf.replace_control_chars(text)}"
  })

  show("{dates.long(day, today)}\n{lines.join("\n")}")
}

fn day_or_today(text: Str, today: Day) -> Day {
  if text.is_empty() { return today }
  found = dates.parse(text, today) catch problem {
    fail Refusal { message: explain(problem, today) }
  }

  found else fail Refusal { message: explain(:not_on_calendar(text), today) }
}

fn explain(problem: DateProblem, today: Day) -> Text {
  match problem {
    :not_on_calendar(text) =>
      "I can't find \"{text}\" on my calendar. Try yesterday, Monday, Jan 4 or 2027-01-04."
    :in_future(day) => "{dates.long(day, today)} hasn't come yet, and I don't knit ahead."
  }
}

fn help() -> Text {
  about = prose.paragraph(
    "Write a few lines about your day, then an empty line. For an earlier day, begin with its date "
      + "and a colon, as in \"yesterday:\", \"Monday:\", \"Jan 4:\" or \"2027-01-04:\"."
  )
  commands = Command.all.map(command => "  {command.usage.pad_end(28)}{command.purpose}")
  "{about}\n\n{commands.join("\n")}"
}

fn say(text: Str) { show(prose.paragraph(printf.replace_control_chars(text))) }

fn show(block: Str) { Console.print("{block}\n") }
