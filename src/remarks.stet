// Takes the remarks out of a story before it's read, and puts them back in the text that's printed.
import ./columns { column_at }
import ./grid { Fragment, Row, hard_gap }
import ./header { Header }
import ./markers { Flanked }
import ./meaning

pub data Line {
  number: Size,
  cells: Row,  // with a gap for each marker
  markers: List<Fragment> = [],
  flanked_steps: List<Flanked> = [],
  is_aside: Bool = false,  // set if it has remarks, and nothing else
}

// What one column holds on one line, as it's printed and as it's read.
pub data Entry { text: Text, code: Text }

fn without_markers(top: Header, number: Size, row: [Text]) -> Line {
  var line = Line { number, cells: copy row }
  for flanked in markers.find(top, row) {
    if flanked.has_action() {
      line.flanked_steps.push(flanked)
      continue
    }

    line.markers.push(grid.squeezed(row, flanked.left.start, flanked.right.end))
    for x in flanked.left.start..flanked.right.end {
      // A bar that crosses the marker may divide two columns, or be part of an arrow.
      is_in_shaft = x < flanked.left.end or x >= flanked.right.start
      if not (row[x] == "|" and (is_in_shaft or top.bars.has(x))) { line.cells[x] = hard_gap }
    }
  }

  line
}

// Returns the lines below the header.
pub fn lift(top: Header, rows: [Row]) -> List<Line> {
  var lines = List<Line>()
  for y in top.row + 1..rows.size { lines.push(without_markers(top, y + 1, rows[y])) }
  for edit line in lines {
    line.is_aside = not line.markers.is_empty() and columns.is_empty(top, line.cells)
  }

  lines
}

data Piece { start: Size, text: Text, code: Text }

// In `<-- signal s -->`, an arrow that stays in the column would make a remark of the action.
fn Line.without_flanks(self, start: Size, code: Str) -> Str {
  flanked = @flanked_steps.first_where(step => step.left.start == start) else return code
  words = code.trim_prefix(flanked.left.text).trim_suffix(flanked.right.text).trim()
  if meaning.has_actions(words) { words } else { code }
}

fn Line.entry(self, take pieces: List<Piece>) -> Entry {
  pieces.sort_by(piece => piece.start)

  // A marker between two actions separates them.
  first = pieces.find_where(piece => not piece.code.is_empty()) else pieces.size
  last = pieces.find_last_where(piece => not piece.code.is_empty()) else 0
  for at in first..last {
    if pieces[at].code.is_empty() { pieces[at].code = ";" }
  }

  code = pieces[first..].map(piece => piece.code).join(" ")
  Entry {
    text: pieces.map(piece => piece.text).join(" "),
    code: if pieces.get(first) is some(piece) { @without_flanks(piece.start, code) } else { code },
  }
}

// Returns each column's entry. `row` has the line's cells without their bars and arrows.
pub fn Line.entries(self, row: [Text], margins: [Size]) -> List<Entry> {
  var pieces = margins.map(_ => List<Piece>())
  for part in columns.cut(row, margins) {
    piece = Piece { start: part.start, text: part.text, code: part.text }
    pieces[column_at(margins, part.start)].push(piece)
  }

  for marker in @markers {
    piece = Piece { start: marker.start, text: marker.text, code: "" }
    pieces[column_at(margins, marker.start)].push(piece)
  }

  pieces.map(own => @entry(own))
}
