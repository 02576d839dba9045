// Takes the remarks out of a story before it's read, and puts them back in the text that's printed.
import ./columns { column_at }
import ./comments { Part }
import ./grid { Fragment, Row, hard_gap }
import ./header { Header }
import ./markers { Flanked }
import ./meaning
import ./prose

data Comment { thread: Size, text: Text }

pub data Line {
  number: Size,
  cells: Row,  // with a gap for each marker, and with each closed comment emptied
  comments: Map<Size, Comment> = Map(),  // by where they start
  markers: List<Fragment> = [],
  flanked_steps: List<Flanked> = [],
  is_aside: Bool = false,  // set if it has remarks, and nothing else
}

// What one column holds on one line, as it's printed and as it's read.
pub data Entry { text: Text, code: Text }

fn without_markers(top: Header, number: Size, take row: Row) -> Line {
  var line = Line { number, cells: row }
  for flanked in markers.find(top, line.cells) {
    if flanked.has_action() {
      line.flanked_steps.push(flanked)
      continue
    }

    line.markers.push(grid.squeezed(line.cells, flanked.left.start, flanked.right.end))
    for x in flanked.left.start..flanked.right.end {
      // A bar that crosses the marker may divide two columns, or be part of an arrow.
      is_in_shaft = x < flanked.left.end or x >= flanked.right.start
      if not (line.cells[x] == "|" and (is_in_shaft or top.bars.has(x))) {
        line.cells[x] = hard_gap
      }
    }
  }

  line
}

// An emptied comment keeps its width, so the text after it stays in the same column.
fn Line.empty_comment(edit self, written: [Text], part: Part) {
  if part.start == part.end { return }
  text = grid.squeezed(written, part.start, part.end).text
  @comments[part.start] = Comment { thread: part.thread, text }
  for x in part.start..part.end {
    @cells[x] = if x == part.start { meaning.empty_comment } else { "" }
  }

  // The next column's step may be only one space away.
  if part.is_last and @cells.get(part.end) == " " { @cells[part.end] = hard_gap }
}

fn Line.has_only_remarks(self, top: Header) -> Bool {
  rest: Row =
    @cells.map(cell => if cell == meaning.empty_comment or cell == "" { " " } else { cell })
  columns.is_empty(top, rest)
}

// How many of the rows below the header to search for comments. That leaves out any closing prose,
// which would sway the margins. But a comment can look like prose.
fn commented_height(top: Header, rows: [Row]) -> Size {
  last_closer = rows.find_last_where(row => row.join("").contains("*/")) else return 0
  max(last_closer + 1, prose.story_height(top, rows))
}

// Returns the lines below the header.
pub fn lift(top: Header, take rows: List<Row>) -> List<Line> {
  below = rows.split_off(top.row + 1)
  height = commented_height(top, below)
  written = copy below[..height]
  var lines = List<Line>()
  for y, row in take below { lines.push(without_markers(top, top.row + 2 + y, row)) }
  parts = comments.find(top, written, lines[..height].map(line => line.cells))
  for y, edit line in lines {
    own = if y < height { parts[y] } else { [] }
    for part in own { line.empty_comment(written[y], part) }
    line.is_aside = not (own.is_empty() and line.markers.is_empty()) and line.has_only_remarks(top)

    // A marker in the middle of a comment is printed as part of that.
    line.markers.retain(marker => line.cells[marker.start] == hard_gap)
  }

  lines
}

data Piece { start: Size, text: Text, code: Text }

// In `<-- signal s -->`, an arrow that stays in the column would make a remark of the action.
fn Line.without_flanks(self, start: Size, code: Str) -> Str {
  flanked = @flanked_steps.first_where(step => step.left.start == start) else return code
  words = code.trim_prefix(flanked.left.text).trim_suffix(flanked.right.text).trim()
  if meaning.has_actions(words) { words } else { code }
}

fn Line.entry(self, take pieces: List<Piece>) -> Entry {
  pieces.sort_by(piece => piece.start)

  // A marker between two actions separates them.
  first = pieces.find_where(piece => not meaning.is_remark(piece.code)) else pieces.size
  last = pieces.find_last_where(piece => not meaning.is_remark(piece.code)) else 0
  for at in first..last {
    if pieces[at].code.is_empty() { pieces[at].code = ";" }
  }

  joined = pieces.map(piece => piece.code).join(" ")
  code = joined.trim_start()
  Entry {
    text: pieces.map(piece => piece.text).join(" "),
    code: if pieces.get(first) is some(piece) { @without_flanks(piece.start, code) } else { code },
  }
}

// Returns a fragment's text with its comments put back.
fn Line.written(self, row: [Text], fragment: Fragment) -> Text {
  if @comments.is_empty() { return fragment.text }
  var text = ""
  for x in fragment.start..fragment.end { text += @comments.get(x)?.text else row[x] }
  text
}

// Returns each column's entry. `row` has the line's cells without their bars and arrows.
pub fn Line.entries(self, row: [Text], margins: [Size]) -> List<Entry> {
  var pieces = margins.map(_ => List<Piece>())
  for part in columns.cut(row, margins) {
    thread = @comments.get(part.start)?.thread else column_at(margins, part.start)
    pieces[thread].push(Piece { start: part.start, text: @written(row, part), code: part.text })
  }

  for marker in @markers {
    piece = Piece { start: marker.start, text: marker.text, code: "" }
    pieces[column_at(margins, marker.start)].push(piece)
  }

  pieces.map(own => @entry(own))
}

// An aside has no arrows, and no bars but those between the columns.
pub fn Line.aside_entries(self, top: Header, usual_margins: [Size]) -> List<Entry> {
  row: Row = @cells.map(cell => if cell == "|" { hard_gap } else { cell })
  @entries(row, columns.margins_on(top, @cells, usual_margins))
}
