// Finds the closed comments, each of which runs from `/*` to the next `*/` in its column.
import ./arrows
import ./columns { column_at }
import ./delimiters
import ./grid { Row, cell, hard_gap, is_blank }
import ./header { Header }
import ./tokens
import ./tracing { DrawnArrow }

// One row of a comment. It has the room from `from` up to `to`, and its text is from `start` up to
// `end`, which are equal if there's none.
pub data Part {
  y: Size,
  thread: Size,
  from: Size,
  to: Size,
  start: Size,
  end: Size,
  is_last: Bool,  // set if any text after it is another column's
}

// One column's room on a row, which has neither bars nor arrows between columns.
type Slot { row: [Text], y: Size, thread: Size, from: Size, to: Size }

fn Slot.part(self, from: Size, to: Size) -> Part {
  is_last = to <= @to and @row[to..@to].all(is_blank)
  var part = Part { y: @y, thread: @thread, from, to, start: from, end: from, is_last }
  for x in from..to {
    if not is_blank(cell(@row, x)) { part.cover(x) }
  }

  part
}

fn Part.cover(edit self, x: Size) {
  (@start, @end) = if @start == @end { (x, x + 1) } else { (min(@start, x), max(@end, x + 1)) }
}

// Where the comments that begin with `/*` start and end. Not every `/*` begins one, since it may be
// in a string or after a `//`.
fn Slot.comments(self, from: Size) -> List<(Size, Size?)> {
  var text = "", positions = List<Size>()
  for x in from..@to {
    text += if is_blank(@row[x]) { " " } else { @row[x] }
    positions.grow_to(text.size, x)
  }

  tokens.comments(text).filter(span => text[span.start..].starts_with("/*")).map(span => {
    is_closed = text[span.start + 2..span.end].ends_with("*/")
    (positions[span.start], if is_closed { positions[span.end - 1] + 1 } else { none })
  })
}

// The parts of a column's latest comment are kept apart until it turns out to be closed.
type Column { open: List<Part> = [], closed: List<Part> = [] }

fn Column.close(edit self, last: Part) {
  @closed.append(replace(edit @open, []))
  @closed.push(last)
}

// Returns where the comment that's left open starts on this row, if one is.
fn Column.read(edit self, slot: Slot) -> Size? {
  var from = slot.from
  if not @open.is_empty() {
    delimiter = delimiters.next(slot.row, from, slot.to) else return from
    if delimiter.opens {
      @open.clear()
    } else {
      from = delimiter.x + 2
      @close(slot.part(slot.from, from))
    }
  }

  for (start, end) in slot.comments(from) { @close(slot.part(start, end else return start)) }

  none
}

// A comment that runs on past its column may close there. An arrow in it, a semicolon or the two
// spaces after a sentence would otherwise be taken to start the next column's text.
fn run_on_end(row: [Text], margin: Size) -> Size? {
  if grid.is_gap(row, margin - 1, -1) { return none }
  var end = margin
  while cell(row, end) != hard_gap
      and not (is_blank(cell(row, end)) and grid.is_gap(row, end + 1, 1)) {
    end += 1
  }

  delimiters.closing(row, margin, end)
}

// An arrow is in a comment if it starts there, unless it leaves another column's step.
fn Part.holds(self, arrow: DrawnArrow, row: [Text]) -> Bool {
  origin = arrow.origin()
  ahead = arrow.tail.at.x + 1
  leaves_step = arrow.tail.faces is :right
    and any x in ahead..ahead + arrows.reach { x >= @to and not is_blank(cell(row, x)) }
  @from <= origin.x < @to and not leaves_step
}

fn cover_arrow(edit parts: List<List<Part>>, arrow: DrawnArrow, row: [Text]) {
  origin = arrow.origin()
  first = parts[origin.y].find_where(part => part.holds(arrow, row)) else return
  for point in arrow.cells {
    // A straight arrow may run on past its column. One that bends may pass other columns' steps.
    at = if arrow.is_straight() {
      first
    } else {
      parts[point.y].find_where(part => part.from <= point.x < part.to) else continue
    }

    parts[point.y][at].cover(point.x)
  }
}

// Returns the parts on each row. `rows` has the written rows without their markers.
pub fn find(top: Header, written: [Row], rows: [Row]) -> List<List<Part>> {
  separated = arrows.separate(top, rows)
  unbarred = columns.without_bars(top, written)
  var threads = top.names.map(_ => Column {})
  for y, row in separated.rows {
    margins = separated.margins[y]
    var ends = margins[1..] + [row.size], from = 0
    for piece in columns.cut(row, margins) {
      edit end = ends[column_at(margins, piece.start)]
      end = max(end, piece.end)
    }

    for thread, end in ends {
      slot = Slot { row, y, thread, from, to: end.clamp(from, row.size) }
      from = slot.to
      part = slot.part(threads[thread].read(slot) else continue, slot.to)
      if run_on_end(unbarred[y], slot.to) is some(closed)
          and threads[column_at(margins, closed - 2)].open.is_empty() {
        threads[thread].close(slot.part(part.from, closed))
        from = closed
      } else {
        // An arrow may follow text that has run on.
        threads[thread].open.push(Part { ..part, to: max(part.to, part.end + 2) })
      }
    }
  }

  var parts = rows.map(_ => List<Part>())
  for part in threads.flat_map(column => column.closed) { parts[part.y].push(part) }
  for crossing in separated.crossings {
    cover_arrow(edit parts, crossing.arrow, separated.rows[crossing.arrow.origin().y])
  }

  parts
}
