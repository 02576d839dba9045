// Finds where a story ends, if a commit's trailers, a diff or code follow it.
import unicode
import ./delimiters
import ./grid { Row, is_blank }
import ./header { Header }
import ./tracing { Point }

const trailers: List<Text> = ["Fixes:", "Signed-off-by:", "diff --git", "@@ -"]

fn indent(row: Row) -> Size? { row.find_where(cell => not is_blank(cell)) }

fn has_words(row: Row) -> Bool {
  row.any(cell => cell.chars.any(c => unicode.is_letter(c) or unicode.is_digit(c)))
}

fn is_trailer(row: Row) -> Bool {
  text = row[(indent(row) else return false)..].join("")
  trailers.any(start => text.starts_with(start))
}

// A line that hangs below the `/*` of a closed comment is only a part of that.
fn first_trailer(rows: [Row]) -> Size? {
  first = try rows.find_where(is_trailer)
  comments = delimiters.stretches(rows)
  for y in first..rows.size {
    is_commented = comments[y].any(comment => {
      comment.edge is some(edge) and edge < comment.start and indent(rows[y]) == comment.start
    })

    if is_trailer(rows[y]) and not is_commented { return y }
  }

  none
}

// Where the `/*` is in its row, if the rows down to the header leave a block comment open.
fn quote_indent(rows: [Row]) -> Size? {
  var open: Size? = none
  for y, row in rows {
    var x = 0
    while delimiters.next(row, x, row.size) is some(delimiter) {
      x = delimiter.x + 2
      before = row[..delimiter.x].last_where(cell => not is_blank(cell))
      follows_code = y < rows.size - 1 and before is some(";" | "\{" | "}" | ")")
      if not delimiter.opens {
        open = none
      } else if open is none and (before is none or follows_code) {
        open = delimiter.x
      }
    }
  }

  open
}

// A quote ends at a `*/` that closes no comment inside it, or that's lined up below its `/*` and to
// the left of the story. If there's none, a comment inside it was left open, and has taken its
// `*/`. That's then one that's lined up, or that has such text on the next line.
fn quote_end(rows: [Row], quote_indent: Size) -> Point? {
  var depth = 0, story_indent = Int.max_value()
  var candidates = List<(Int, Point)>(), above: (Int, Point)? = none
  for y, row in rows {
    start = indent(row) else continue
    is_lined_up = start <= quote_indent + 1
    is_outside = is_lined_up and start < story_indent
    if above.take() is some(closer) and is_outside { candidates.push(closer) }
    var x = start
    while delimiters.next(row, x, row.size) is some(delimiter) {
      is_first = x == start
      x = delimiter.x + 2
      depth += if delimiter.opens { 1 } else { -1 }
      if delimiter.opens { continue }
      end = Point { y, x: (row[..delimiter.x].find_last_where(cell => cell != "*") else -1) + 1 }
      if depth < 0 or (end.x == start and is_outside) { return end }
      if end.x == start and is_lined_up { candidates.push((depth, end)) }
      if is_first { above = (depth, end) }
    }

    story_indent = min(story_indent, start)
  }

  candidates.min_by(((left_open, _)) => left_open)?.1
}

// Where the comment that quotes a story ends, if it has steps in it as well as the names.
fn comment_end(top: Header, rows: [Row], margin_end: Size?) -> Point? {
  first = top.row + 1
  end = if margin_end is some(y) and y >= first {
    Point { y, x: 0 }
  } else {
    closer = try quote_end(rows[first..], try quote_indent(rows[..first]))
    Point { y: first + closer.y, x: closer.x }
  }

  if rows[first..end.y].any(has_words) or has_words(rows[end.y][..end.x]) { end } else { none }
}

// Removes what follows the story, and returns the first line of that which has a letter or a digit.
// `margin_end` is the first row of text that's outside the story's line comment.
pub fn cut(top: Header, edit rows: List<Row>, margin_end: Size?) -> Size? {
  var end = comment_end(top, rows, margin_end) else Point { y: rows.size, x: 0 }
  if first_trailer(rows[top.row + 1..min(end.y + 1, rows.size)]) is some(y) {
    end = Point { y: top.row + 1 + y, x: 0 }
  }

  var skipped = rows.split_off(end.y)
  if end.x > 0 {
    rest = skipped[0].split_off(end.x)
    rows.push(replace(edit skipped[0], rest))
  }

  end.y + (try skipped.find_where(has_words)) + 1
}
