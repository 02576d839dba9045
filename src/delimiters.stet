// Finds the `/*` and `*/` on a grid. Before the columns are known, their layout is all that there
// is to tell which text is a comment's.
import ./grid { Fragment, Row }

pub data Delimiter { x: Size, opens: Bool }

// Returns the first delimiter from `start` up to `end`.
pub fn next(row: [Text], start: Size, end: Size) -> Delimiter? {
  for x in start..end - 1 {
    if row[x] == "/" and row[x + 1] == "*" { return Delimiter { x, opens: true } }
    if row[x] == "*" and row[x + 1] == "/" { return Delimiter { x, opens: false } }
  }

  none
}

// Returns the position after the first delimiter, if that one ends a comment.
pub fn closing(row: [Text], start: Size, end: Size) -> Size? {
  delimiter = try next(row, start, end)
  if delimiter.opens { none } else { delimiter.x + 2 }
}

// One row of a comment.
pub data Stretch {
  start: Size,
  end: Size,
  edge: Size?,      // where the comment's `/*` is, if that's the first text on its row
  is_astray: Bool,  // set if it isn't lined up below the `/*`, so it may be another column's
}

type Outline { x: Size, edge: Size?, stretches: List<(Size, Stretch)> = [] }

// How far a comment's later lines are usually indented from its `/*`, at most.
const hanging_indent = 4

fn Outline.add(edit self, y: Size, start: Size, end: Size) {
  // The comment has its place in the rows that it skipped, too.
  for skipped in (@stretches.last()?.0 else y) + 1..y {
    @stretches.push((skipped, Stretch { start, end: start, edge: @edge, is_astray: false }))
  }

  is_astray = start > @x + hanging_indent and @stretches.last()?.0 != y
  @stretches.push((y, Stretch { start, end, edge: @edge, is_astray }))
}

// A fragment carries on with the comment that it hangs below, or closes the nearest on its left.
fn continued(open: [Outline], row: [Text], fragment: Fragment) -> Size? {
  at = try open.find_last_where(outline => outline.x <= fragment.start)
  is_hanging = fragment.start <= open[at].x + hanging_indent
  if is_hanging or closing(row, fragment.start, fragment.end) is not none { at } else { none }
}

// Returns each row's stretches of the comments that look closed.
pub fn stretches(rows: [Row]) -> List<List<Stretch>> {
  var found = rows.map(_ => List<Stretch>()), open = List<Outline>()
  for y, row in rows {
    if open.is_empty() and next(row, 0, row.size) is none { continue }
    for index, fragment in grid.fragments(row) {
      var outline: Outline? = none, start = fragment.start, x = fragment.start
      if continued(open, row, fragment) is some(at) { outline = open.remove(at) }
      while next(row, x, fragment.end) is some(delimiter) {
        x = delimiter.x + 2
        if delimiter.opens {
          start = delimiter.x
          is_first = index == 0 and start == fragment.start
          outline = Outline { x: start, edge: if is_first { start } else { none } }
        } else if edit outline is some(closed) {
          closed.add(y, start, x)
          for (line, stretch) in closed.stretches { found[line].push(stretch) }
          outline = none
        }
      }

      var unclosed = outline else continue
      unclosed.add(y, start, fragment.end)
      open.retain(other => other.x != unclosed.x)
      open.insert(open.count(other => other.x < unclosed.x), unclosed)
    }
  }

  found
}
