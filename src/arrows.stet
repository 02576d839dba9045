// Decides which columns each arrow joins. One that stays in its column is only a remark.
import ./columns { Margins, column_at }
import ./grid { Row, hard_gap, is_blank }
import ./header { Header }
import ./tracing { End, DrawnArrow }

// Where to look for the step at one end of an arrow, if there's none on its own row.
pub type Search = above | below

pub data Anchor { thread: Size, row: Size, search: Search }

pub data Crossing { tail: Anchor, head: Anchor, arrow: DrawnArrow }

// The rows are left with just the text of their steps.
pub data Separated {
  rows: List<Row>,
  usual_margins: Margins,
  margins: List<Margins>,  // for each row
  crossings: List<Crossing>,
}

// How far from an arrow's end a step may start, and still be plainly the one that's meant.
pub const reach = 3

fn erase(edit rows: List<Row>, arrow: DrawnArrow) {
  for point in arrow.cells { rows[point.y][point.x] = hard_gap }
}

// An end that faces right usually stops short of its column, in the space of the one before.
fn column_ahead(row: [Text], margins: [Size], end: End, other: End) -> Size {
  x = end.at.x
  if row[x..].find_where(cell => not is_blank(cell)) is some(distance) {
    column = column_at(margins, x + distance)
    if distance <= reach or column == column_at(margins, x) { return column }
  }

  // A straight arrow with nothing after it leaves its column, however short it is.
  first = if other.at.y == end.at.y { column_at(margins, other.at.x) + 1 } else { 1 }
  nearest = margins[first..].find_min_by(margin => (margin - x).abs()) else return first - 1
  first + nearest
}

// The bare rows have neither bars nor arrows.
type Layout { drawn: [Row], bare: [Row], margins: [Margins] }

fn Layout.anchor(self, end: End, other: End, usual: Search) -> Anchor {
  row = end.at.y
  margins = @margins[row]
  starts_at_bar = grid.cell(@drawn[row], end.at.x - 1) == "|"
  thread = match end.faces {
    :right => column_ahead(@bare[row], margins, end, other)
    :left => column_at(margins, if starts_at_bar { end.at.x - 1 } else { end.at.x })
    else => column_at(margins, end.at.x)
  }

  search: Search = if end.faces.dy < 0 { :above } else if end.faces.dy > 0 { :below } else { usual }
  Anchor { thread, row, search }
}

pub fn separate(top: Header, drawn: [Row]) -> Separated {
  found = tracing.arrows(drawn)
  var rows = columns.without_bars(top, drawn)
  var bare = copy rows
  for arrow in found { erase(edit bare, arrow) }

  (usual_margins, margins) = columns.margins(top, drawn, bare)
  layout = Layout { drawn, bare, margins }
  var crossings = List<Crossing>()
  for arrow in found {
    tail = layout.anchor(arrow.tail, arrow.head, :above)
    head = layout.anchor(arrow.head, arrow.tail, :below)
    if tail.thread == head.thread { continue }
    crossings.push(Crossing { tail, head, arrow: arrow })
    erase(edit rows, arrow)
  }

  Separated { rows, usual_margins, margins, crossings }
}
