// Turns the text of a story into its threads and their steps.
import ./arrows { Anchor }
import ./columns { Margins }
import ./grid { Row }
import ./header { Header }
import ./meaning
import ./vocabulary { Meaning }
import ./wrapping { Passage }

// Lines are those of the input, and count from 1.
pub data Step { thread: Size, first_line: Size, last_line: Size, text: Text, meaning: Meaning }

// One step is forced to come before another. Both are positions in a story's steps.
pub data Arrow { tail: Size, head: Size }

pub data Story {
  threads: List<Text>,
  steps: List<Step>,  // in reading order
  arrows: List<Arrow>,
  unfollowed_lines: List<Size>,  // where an arrow has two heads, or no step at one of its ends
}

pub type Unreadable = no_header | second_header(line: Size) | no_actions

pub fn Unreadable.message(self) -> Text {
  match self {
    :no_header => "no line above the steps names two or more threads, as \"CPU0    CPU1\" would"
    :second_header(line) => "another story starts on line {line}, so give them one at a time"
    :no_actions => "none of the steps is a read, a write, a free, a lock or a signal"
  }
}

// Two columns may have the same name, as two calls of one function would.
fn thread_names(top: Header) -> List<Text> {
  names = top.texts().map(text => copy text.trim_suffix(":"))
  List.filled_by(names.size, at => {
    if names.count(name => name == names[at]) == 1 { names[at] } else { "{names[at]} #{at + 1}" }
  })
}

// How many plain words a paragraph has to start with to be taken for prose.
const sentence_words = 5

fn is_sentence(text: Str) -> Bool {
  text.words().filter(word => word.bytes.all(byte => byte.is_letter())).size >= sentence_words
}

// Leaves out the text that follows a story, which starts with a paragraph of prose and has no
// actions in it.
fn without_closing_prose(rows: [Row]) -> [Row] {
  var end = rows.size
  for y in reverse 1..rows.size {
    fragments = grid.fragments(rows[y])
    if fragments.any(fragment => meaning.has_actions(fragment.text)) { break }
    starts_paragraph = rows[y - 1].all(cell => grid.is_blank(cell))
    if starts_paragraph and fragments.first() is some(first) and is_sentence(first.text) { end = y }
  }

  rows[..end]
}

// Blanks the margin of a quoted mail or of a block comment.
fn without_quote_marks(take row: Row) -> Row {
  for x in 0..row.size {
    if row[x] == ">" or (row[x] == "*" and grid.is_blank(grid.cell(row, x + 1))) {
      row[x] = " "
    } else if not grid.is_blank(row[x]) {
      break
    }
  }

  row
}

fn read_steps(rows: [Row], margins: [Margins], top_line: Size) -> List<Step> {
  var lines_by_thread = Map<Size, List<Passage>>()
  for y, row in rows {
    for thread, text in columns.cut(row, margins[y]) {
      if header.is_rule(text) { continue }
      line = Passage { first_line: top_line + y, last_line: top_line + y, text }
      lines_by_thread.get_or_insert(thread, []).push(line)
    }
  }

  var steps = List<Step>()
  for thread, lines in lines_by_thread {
    for passage in wrapping.join(lines) {
      steps.push(Step {
        thread,
        first_line: passage.first_line,
        last_line: passage.last_line,
        text: passage.text.replace("\n", " "),
        meaning: meaning.of(passage.text),
      })
    }
  }

  steps.sorted_by(step => (step.first_line, step.thread))
}

fn step_at(steps: [Step], anchor: Anchor, top_line: Size) -> Size? {
  line = top_line + anchor.row
  match anchor.search {
    :above =>
      steps.find_last_where(step => step.thread == anchor.thread and step.first_line <= line)
    :below => steps.find_where(step => step.thread == anchor.thread and step.last_line >= line)
  }
}

pub fn parse(text: Str) -> Story {
  all_rows = text.lines().map(line => without_quote_marks(grid.row_of(line)))
  top = header.find(all_rows) else fail Unreadable.no_header
  rows = without_closing_prose(all_rows[top.row + 1..])
  top_line = top.row + 2
  for y in 0..rows.size {
    if header.at_row(rows, y).texts() == top.texts() { fail Unreadable.second_header(top_line + y) }
  }

  separated = arrows.separate(top, rows)
  var steps = read_steps(separated.rows, separated.margins, top_line)
  for edit step in steps {
    is_clock = top.names[step.thread].text.equals_no_case_ascii("time")
    if is_clock and step.meaning.actions.is_empty() { step.meaning = Meaning {} }
  }

  if steps.all(step => step.meaning.actions.is_empty()) { fail Unreadable.no_actions }

  var story = Story { threads: thread_names(top), steps, arrows: [], unfollowed_lines: [] }
  for crossing in separated.crossings {
    ends = (step_at(steps, crossing.tail, top_line), step_at(steps, crossing.head, top_line))
    if ends is (some(tail), some(head)) and not crossing.has_two_heads {
      story.arrows.push(Arrow { tail, head })
    } else {
      story.unfollowed_lines.push_unique(top_line + crossing.head.row)
    }
  }

  story
}
