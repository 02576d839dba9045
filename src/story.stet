// Turns the text of a story into its threads and their steps.
import ./arrows { Anchor, Crossing, Separated }
import ./ending
import ./grid { Row }
import ./header { Header }
import ./meaning
import ./numbers
import ./operands
import ./ownership
import ./passes
import ./prose
import ./quoting
import ./remarks { Line }
import ./subjects
import ./vocabulary { Meaning }
import ./waits
import ./wrapping { Passage }

// Lines are those of the input, and count from 1.
pub data Step {
  thread: Size,
  first_line: Size,
  last_line: Size,
  text: Text,
  code: Text,  // the text without its markers, with closed comments emptied and waits spelled out
  meaning: Meaning,
}

// One step is forced to come before another. Both are positions in a story's steps.
pub data Arrow { tail: Size, head: Size }

pub data Story {
  threads: List<Text>,
  steps: List<Step>,  // in reading order
  arrows: List<Arrow>,
  unfollowed_lines: List<Size>,  // where an arrow has two heads, or no step at one of its ends
  skipped_from: Size?,           // the first line below the story that has a letter or a digit
}

pub type Unreadable = no_header | second_header(line: Size) | no_actions

pub fn Unreadable.message(self) -> Text {
  match self {
    :no_header => "no line above the steps names two or more threads, as \"CPU0    CPU1\" would"
    :second_header(line) => "another story starts on line {line}, so give them one at a time"
    :no_actions => "none of the steps is a read, a write, a free, a lock or a signal"
  }
}

// Two columns may have the same name, as two calls of one function would.
fn thread_names(top: Header) -> List<Text> {
  names = top.texts().map(text => copy text.trim_suffix(":"))
  List.filled_by(names.size, at => {
    if names.count(name => name == names[at]) == 1 { names[at] } else { "{names[at]} #{at + 1}" }
  })
}

// What lies between the line of names and the end of the story. An aside is a line that has only
// remarks. The rows are laid out as if those weren't there, so they can't change how it's read.
type Body {
  top: Header,
  lines: List<Line>,  // Those that aren't asides have given their cells to the rows.
  rows: List<Row>,
  line_numbers: List<Size>,  // for each row
  skipped_from: Size?,
}

fn find_body(text: Str) -> Body {
  var page = quoting.unquote(text)
  top = header.find(page.rows) else fail Unreadable.no_header
  cut_line = ending.cut(top, edit page.rows, page.margin_end)
  var lines = remarks.lift(top, take page.rows)

  var rows = List<Row>(), line_numbers = List<Size>()
  for edit line in lines {
    if line.is_aside { continue }
    rows.push(replace(edit line.cells, []))
    line_numbers.push(line.number)
  }

  rows.truncate(prose.story_height(top, rows))
  prose_line = line_numbers.split_off(rows.size).first()
  if prose_line is some(end) { lines.retain(line => line.number < end) }
  Body { top, lines, rows, line_numbers, skipped_from: prose_line else cut_line }
}

fn Body.read_steps(self, separated: Separated) -> List<Step> {
  var lines_by_thread = Map<Size, List<Passage>>()
  var y = 0, next_rows = @top.names.map(_ => 0)
  for line in @lines {
    entries = if line.is_aside {
      line.aside_entries(@top, separated.usual_margins)
    } else {
      line.entries(separated.rows[y], separated.margins[y])
    }

    next_row = if line.is_aside { y } else { y + 1 }
    for thread, entry in take entries {
      if header.is_rule(entry.text) { continue }
      lines_by_thread.get_or_insert(thread, []).push(Passage {
        first_line: line.number,
        last_line: line.number,
        text: entry.text,
        code: entry.code,
        follows_gap: next_rows[thread] < y,
      })

      next_rows[thread] = next_row
    }

    y = next_row
  }

  var steps = List<Step>()
  for thread, column in lines_by_thread {
    for passage in wrapping.join(column) {
      steps.push(Step {
        thread,
        first_line: passage.first_line,
        last_line: passage.last_line,
        text: passage.text.replace("\n", " "),
        code: passage.code,
        meaning: meaning.of(passage.code),
      })
    }
  }

  steps.sorted_by(step => (step.first_line, step.thread))
}

// A column that's named "Time" may hold any labels, so only its actions count.
fn ignore_time_labels(top: Header, edit steps: List<Step>) {
  for edit step in steps {
    is_clock = top.names[step.thread].text.equals_no_case_ascii("time")
    if is_clock and step.meaning.actions.is_empty() { step.meaning = Meaning {} }
  }
}

fn Body.refuse_unless_one_story(self, steps: [Step]) {
  first_action = steps.first_where(step => not step.meaning.actions.is_empty())?.first_line
  for y, line in @line_numbers {
    names = header.at_row(@rows, y)
    is_below_action = first_action is some(first) and first < line
    if names.texts() == @top.texts() or (is_below_action and names.starts_another_story(@rows)) {
      fail Unreadable.second_header(line)
    }
  }

  if first_action is none { fail Unreadable.no_actions }
}

// An arrow passes over remarks to reach its step, but it may be drawn to a comment on purpose.
fn Step.can_end_arrow(self, thread: Size, line: Size) -> Bool {
  @thread == thread
    and (not meaning.is_remark(@code) or (@first_line == line and not @code.is_blank()))
}

fn step_at(steps: [Step], anchor: Anchor, line_numbers: [Size]) -> Size? {
  line = line_numbers[anchor.row]
  match anchor.search {
    :above => steps.find_last_where(
      step => step.first_line <= line and step.can_end_arrow(anchor.thread, line)
    )
    :below =>
      steps.find_where(step => step.last_line >= line and step.can_end_arrow(anchor.thread, line))
  }
}

fn Story.attach_arrow(edit self, crossing: Crossing, line_numbers: [Size]) {
  ends =
    (step_at(@steps, crossing.tail, line_numbers), step_at(@steps, crossing.head, line_numbers))
  if ends is (some(tail), some(head)) and not crossing.arrow.has_two_heads {
    @arrows.push(Arrow { tail, head })
  } else {
    @unfollowed_lines.push_unique(line_numbers[crossing.head.row])
  }
}

pub fn parse(text: Str) -> Story {
  body = find_body(text)
  separated = arrows.separate(body.top, body.rows)
  var steps = body.read_steps(separated)
  passes.settle(edit steps)

  // These two come after the passes, which may leave a step with no action.
  ignore_time_labels(body.top, edit steps)
  body.refuse_unless_one_story(steps)

  var story = Story {
    threads: thread_names(body.top),
    steps,
    arrows: [],
    unfollowed_lines: [],
    skipped_from: body.skipped_from,
  }

  for crossing in separated.crossings { story.attach_arrow(crossing, body.line_numbers) }
  story
}
