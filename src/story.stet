// Turns the text of a story into its threads and their steps.
import ./columns
import ./grid { Row }
import ./header { Header }
import ./meaning
import ./vocabulary { Meaning }

// Lines are those of the input, and count from 1.
pub data Step { thread: Size, first_line: Size, last_line: Size, text: Text, meaning: Meaning }

// The steps are in reading order.
pub data Story { threads: List<Text>, steps: List<Step> }

pub type Unreadable = no_header | second_header(line: Size) | no_actions

pub fn Unreadable.message(self) -> Text {
  match self {
    :no_header => "no line above the steps names two or more threads, as \"CPU0    CPU1\" would"
    :second_header(line) => "another story starts on line {line}, so give them one at a time"
    :no_actions => "none of the steps is a read, a write, a free, a lock or a signal"
  }
}

// Two columns may have the same name, as two calls of one function would.
fn thread_names(top: Header) -> List<Text> {
  names = top.texts().map(text => copy text.trim_suffix(":"))
  List.filled_by(names.size, at => {
    if names.count(name => name == names[at]) == 1 { names[at] } else { "{names[at]} #{at + 1}" }
  })
}

// How many words a paragraph has to start with to be taken for prose.
const sentence_words = 5

fn is_sentence(text: Str) -> Bool {
  text.words().count() >= sentence_words and not text.has('(') and not meaning.has_actions(text)
}

// Leaves out the text that follows a story, which starts with a paragraph of prose and has no
// actions in it.
fn without_closing_prose(rows: [Row]) -> [Row] {
  var end = rows.size
  for y in reverse 1..rows.size {
    fragments = grid.fragments(rows[y])
    if fragments.any(fragment => meaning.has_actions(fragment.text)) { break }
    starts_paragraph = rows[y - 1].all(cell => grid.is_blank(cell))
    if starts_paragraph and fragments.first() is some(first) and is_sentence(first.text) { end = y }
  }

  rows[..end]
}

pub fn parse(text: Str) -> Story {
  all_rows = text.lines().map(grid.row_of)
  top = header.find(all_rows) else fail Unreadable.no_header
  rows = without_closing_prose(all_rows[top.row + 1..])
  first_line = top.row + 2
  for y in 0..rows.size {
    if header.at_row(rows, y).texts() == top.texts() {
      fail Unreadable.second_header(first_line + y)
    }
  }

  margins = columns.margins(top, rows)
  var steps = List<Step>()
  for y, row in columns.without_bars(top, rows) {
    line = first_line + y
    for thread, cell in columns.cut(row, margins[y]) {
      if header.is_rule(cell) { continue }
      steps.push(Step {
        thread,
        first_line: line,
        last_line: line,
        text: cell,
        meaning: meaning.of(cell),
      })
    }
  }

  if steps.all(step => step.meaning.actions.is_empty()) { fail Unreadable.no_actions }
  Story { threads: thread_names(top), steps }
}
