// Prints a story with its faulty steps numbered, and then explains them.
import unicode
import ./copies { Copy }
import ./findings { Finding, Handover, Stall, Touch, Verdict }
import ./spellings { Spellings }
import ./story { Step, Story }
import ./vocabulary { Lock, Subject }

// The numbers are those of the faulty steps, in reading order.
type Report {
  story: read Story,
  verdict: read Verdict,
  numbers: Map<Size, Int>,
  spellings: Spellings,
}

// A step that's wider than this runs on into the next column, if nothing is beside it.
const widest_column = 48

fn Report.mark(self, step: Size) -> Text {
  number = if @numbers.get(step) is some(n) { "[{n}]" } else { "" }
  if @story.steps[step].meaning.is_complete { number } else { "{number}?" }
}

fn Report.is_last_on_line(self, step: Size) -> Bool {
  @story.steps.get(step + 1)?.first_line != @story.steps[step].first_line
}

// Where a thread's marks and its steps begin on the printed line.
data Column { mark: Int, text: Int }

fn Report.columns(self, left: Int) -> List<Column> {
  var mark_widths = @story.threads.map(_ => 0)
  var text_widths = @story.threads.map(name => unicode.display_width(name))
  for at, step in @story.steps {
    mark = @mark(at)
    if not mark.is_empty() {
      mark_widths[step.thread] = max(mark_widths[step.thread], mark.size + 1)
    }

    width = unicode.display_width(step.text)
    if width <= widest_column or not @is_last_on_line(at) {
      text_widths[step.thread] = max(text_widths[step.thread], width)
    }
  }

  var columns = List<Column>(), mark = left
  for thread, mark_width in mark_widths {
    columns.push(Column { mark, text: mark + mark_width })
    mark += mark_width + text_widths[thread] + 3
  }

  columns
}

fn put(edit line: Text, at: Int, text: Str) { line = unicode.pad_end(line, at) + text }

fn Report.drawing(self) -> List<Text> {
  last_step = @story.steps.last() else panic("a story has steps")
  number_width = max("{last_step.first_line}".size, "line".size)
  columns = @columns(left: number_width + 2)
  var names = "line".pad_start(number_width), underlines = ""
  for thread, name in @story.threads {
    put(edit names, columns[thread].text, name)
    put(edit underlines, columns[thread].text, "-".repeat(unicode.display_width(name)))
  }

  var lines: List<Text> = [names, underlines], line = ""
  for at, step in @story.steps {
    if line.is_empty() { line = "{step.first_line}".pad_start(number_width) }
    put(edit line, columns[step.thread].mark, @mark(at))
    put(edit line, columns[step.thread].text, step.text)
    if @is_last_on_line(at) { lines.push(replace(edit line, "")) }
  }

  lines
}

fn Report.thread(self, step: Size) -> Str { @story.threads[@story.steps[step].thread] }

fn Report.line(self, step: Size) -> Size { @story.steps[step].first_line }

fn Report.place(self, step: Size) -> Text { "{@thread(step)} on line {@line(step)}" }

fn Report.actor(self, step: Size) -> Text { "[{@numbers[step]}] {@thread(step)}" }

// A hold is a writer's unless it's said not to be.
fn purpose(lock: Lock) -> Str {
  if lock.mode is :reading { " for reading" } else { "" }
}

fn Report.awaited(self, stall: Stall) -> Text {
  match stall.blocker {
    :held(lock, taken) => "lock {@spellings.at(stall.step, lock.subject)}, which {@thread(taken)} has held{purpose(lock)} since line {@line(taken)}"
    :behind(lock, writer) => "lock {@spellings.at(stall.step, lock)}, which {@thread(writer)} has waited for since line {@line(writer)}"
    :unsignaled(signal, some(next)) =>
      "signal {@spellings.at(stall.step, signal)}, which comes from {@place(next)}"
    :unsignaled(signal, none) =>
      "signal {@spellings.at(stall.step, signal)}, and no other thread has one left to send"
    :arrow(tail) => "the arrow from {@place(tail)}"
  }
}

fn Report.touch(self, touch: Touch) -> Text {
  "{@actor(touch.step)} {touch.access.kind.verb} {touch.access.name}"
}

fn Report.locks(self, touch: Touch) -> Text {
  held = if touch.locks.is_empty() {
    "no lock"
  } else {
    touch.locks.map(lock => @spellings.at(touch.step, lock.subject) + purpose(lock)).join(" and ")
  }

  "{@thread(touch.step)} holds {held}"
}

fn Report.handover(self, handover: Handover) -> Text {
  (from, to) = (@place(handover.from), @place(handover.to))
  match handover.cause {
    :lock(lock, _) => "lock {@spellings.at(handover.from, lock)} passing from {from} to {to}, and either might take it first"
    :signal(signal) => "signal {@spellings.at(handover.from, signal)} from {from} reaching {to}, and it isn't the only one sent"
    :arrow => panic("an arrow is always forced")
  }
}

// Steps are in reading order, and a step's fetches are in the order that they're written.
fn Report.copies(self, copies: [Copy]) -> List<Text> {
  copies.sorted_by(made => (made.step, made.fetch)).map(made => {
    "  {@thread(made.step)} copied {made.name} from {made.source} on line {@line(made.step)}."
  })
}

fn Report.explanation(self, finding: Finding) -> List<Text> {
  match finding {
    :too_early(step, stall) => [
      "Impossible: {@actor(step)} can't go on yet.",
      "  On line {@line(stall.step)} it has to wait for {@awaited(stall)}.",
    ]
    :cannot_take(stall) => ["Impossible: {@actor(stall.step)} can't take {@awaited(stall)}."]
    :not_held(step, lock) => [
      "Impossible: {@actor(step)} releases lock {@spellings.at(step, lock)}, which it doesn't hold.",
    ]
    :wrong_release(step, held) => [
      "Impossible: {@actor(step)} releases lock {@spellings.at(step, held.subject)}, which it holds for {held.mode.name}.",
    ]
    :race(first, second) => [
      "Race: {@touch(first)}, and {@touch(second)}.",
      "  Nothing orders them. {@locks(first)}, and {@locks(second)}.",
    ]
    :not_forced(first, second, handover) => [
      "Not forced: {@touch(first)} before {@touch(second)}.",
      "  That rests on {@handover(handover)}.",
    ]
    :use_after_free(free, use) => ["Use after free: {@touch(free)}, and then {@touch(use)}."]
    :deadlock(stalls) =>
      stalls.map(stall => "Deadlock: {@actor(stall.step)} waits for {@awaited(stall)}.")
  }
}

fn Report.arrows(self) -> List<Text> {
  followed =
    @story.arrows.map(arrow => "Arrow: {@place(arrow.tail)} comes before {@place(arrow.head)}.")
  followed + @story.unfollowed_lines.map(line => {
    "Arrow not followed: the one on line {line} has two heads, or no step at one end."
  })
}

fn Report.summary(self) -> List<Text> {
  found = @verdict.findings
  possible = if found.any(finding => finding.is_impossible()) { "impossible" } else { "possible" }
  races = found.count(finding => finding is :race(_, _))
  var counts: List<Text> = [if races == 0 { "no races" } else { races.with_noun("race", "races") }]
  for (count, one, many) in [
    (found.count(finding => finding is :not_forced(_, _, _)), "unforced order", "unforced orders"),
    (found.count(finding => finding is :use_after_free(_, _)), "use after free", "uses after free"),
    (found.count(finding => finding is :deadlock(_)), "deadlock", "deadlocks"),
  ] {
    if count > 0 { counts.push(count.with_noun(one, many)) }
  }

  var lines: List<Text> = ["The drawn order is {possible}, with {counts.join(" and ")}."]
  unknown = @story.steps.count(step => not step.meaning.is_complete)
  if unknown > 0 {
    lines.push(
      "That leaves out what wasn't understood in {unknown.with_noun("step", "steps")}, marked ?."
    )
  }

  if @story.skipped_from is some(line) { lines.push("The text from line {line} on was skipped.") }
  if @verdict.gave_up {
    lines.push("There were too many orders to try, so a numbered step may be sound.")
  }

  lines
}

pub fn text(story: Story, verdict: Verdict) -> Text {
  var numbers = Map<Size, Int>()
  for at, step in Set.of(verdict.findings.flat_map(finding => finding.steps())).keys().sorted() {
    numbers[step] = at + 1
  }

  report = Report { story, verdict, numbers, spellings: Spellings(story.steps) }
  sections = [
    report.drawing(),
    report.arrows(),
    verdict.findings.flat_map(
      finding => report.explanation(finding) + report.copies(finding.copies())
    ),
    verdict.waiting.map(
      stall => "Still waiting: {report.place(stall.step)}, for {report.awaited(stall)}."
    ),
    report.summary(),
  ]

  var printed = ""
  for lines in sections {
    if not lines.is_empty() and not printed.is_empty() { printed.push('\n') }
    for line in lines { printed.add("{line}\n") }
  }

  printed
}
