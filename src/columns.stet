// Decides where each thread's column begins, and cuts the rows there.
import ./delimiters { Stretch }
import ./grid { Fragment, Row, cell, cell_at, hard_gap, is_blank }
import ./header { Header }
import ./meaning
import ./wrapping

// Where each column begins, on one row. The first begins at 0.
pub type Margins = List<Size>

pub fn column_at(margins: [Size], x: Int) -> Size {
  margins.find_last_where(margin => margin <= x) else panic("the first margin is 0")
}

// Whether a cell is a bar on its own, and not part of `||` or `|=`.
fn is_bar(row: [Text], x: Size) -> Bool {
  row[x] == "|" and cell(row, x - 1) != "|" and cell(row, x + 1) is not "|" | "="
}

fn bars(row: [Text]) -> List<Size> {
  var found = List<Size>()
  for x in 0..row.size {
    if is_bar(row, x) { found.push(x) }
  }

  found
}

// Where the header's bars continue on a row. They needn't line up, if none is missing.
fn dividers(header: Header, row: [Text]) -> List<Size> {
  own = bars(row)
  is_aligned = header.bars.all(x => cell(row, x) is "|" | "+" | "-")
  if own.size == header.bars.size and not is_aligned { own } else { header.bars }
}

// Whether a bar is part of a drawn line, and not the operator in `a | b`.
fn is_drawn(rows: [Row], y: Size, x: Size) -> Bool {
  row = rows[y]
  cell_at(rows, y - 1, x) == "|"
    or cell_at(rows, y + 1, x) == "|"
    or (is_blank(cell(row, x - 1)) and is_blank(cell(row, x - 2)))
    or (is_blank(cell(row, x + 1)) and is_blank(cell(row, x + 2)))
}

// Returns the rows with gaps in place of the bars between their columns.
pub fn without_bars(header: Header, rows: [Row]) -> List<Row> {
  var cleared = copy rows
  for y, row in rows {
    for x in dividers(header, row) + bars(row).filter(x => is_drawn(rows, y, x)) {
      if cell(row, x) == "|" { cleared[y][x] = hard_gap }
    }
  }

  cleared
}

// Whether a fragment hangs below an unfinished one, as an argument does below its bracket.
fn is_continuation(fragment: Fragment, above: [Fragment]) -> Bool {
  above.any(other => {
    other.start <= fragment.start <= other.end
      and [",", "(", "=", "&&", "||", " +"].any(ending => other.text.ends_with(ending))
      and not header.is_rule(other.text)
  })
}

// Where steps begin. Other text later on a row may be only a remark, so it doesn't count.
fn step_starts(rows: [Row], bare: [Row], comments: [List<Stretch>]) -> List<Size> {
  var starts = Set<Size>(), above = List<Fragment>()
  for y, row in bare {
    fragments = grid.fragments(row)
    for fragment in fragments {
      if header.is_rule(fragment.text) or is_continuation(fragment, above) { continue }
      if comments[y].any(comment => comment.start <= fragment.start < comment.end) { continue }
      is_first = rows[y][..fragment.start].all(before => is_blank(before) or before == "|")
      if is_first or wrapping.begins_action(fragment.text) { _ = starts.add(fragment.start) }
    }

    above = fragments
  }

  starts.keys().sorted()
}

// A name may be centered over its column, and calls may be nested deeply in the one before it. So
// the column begins after the widest stretch between the two names in which no step starts. But if
// steps begin right below both names, it's at most a little to the left of its name.
fn margin_between(left: Fragment, right: Fragment, starts: [Size], is_flush: Bool) -> Size {
  slack = (right.start - left.start) / 4
  limit = if is_flush and starts.has(right.start) {
    max(left.end, right.start - slack)
  } else {
    left.end
  }

  var margin = right.start, widest = 0, previous = left.start
  for start in starts.filter(start => left.start < start < right.start) + [right.start] {
    if start > limit and start - previous >= widest {
      widest = start - previous
      margin = start
    }

    previous = start
  }

  margin
}

fn margins_for(names: [Fragment], starts: [Size], is_flush: Bool) -> Margins {
  List.filled_by(names.size, at => {
    if at == 0 { 0 } else { margin_between(names[at - 1], names[at], starts, is_flush) }
  })
}

// Returns the usual margins below a header, and those of each row. `bare` has the same rows without
// their bars and arrows. A comment is placed as a step would be, but moves no other row's margins.
pub fn margins(header: Header, rows: [Row], bare: [Row]) -> (Margins, List<Margins>) {
  comments = delimiters.stretches(rows)
  starts = step_starts(rows, bare, comments)
  is_flush = starts.first() == header.names[0].start
  usual = margins_for(header.names, starts, is_flush)
  by_row = List.filled_by(rows.size, y => {
    var own_starts = comments[y].filter_map(comment => comment.edge)

    // If the names are centered, a stray `*/` may be all that shows where the next column begins.
    for comment in comments[y] {
      if comment.is_astray and not is_flush { own_starts.push(comment.start) }
    }

    if own_starts.is_empty() { return margins_on(header, rows[y], usual) }
    own_starts.extend(starts)
    margins_on(header, rows[y], margins_for(header.names, own_starts.sorted(), is_flush))
  })

  (usual, by_row)
}

// A row's bars overrule the usual margins.
pub fn margins_on(header: Header, row: [Text], usual: [Size]) -> Margins {
  var margins = copy usual
  for bar, divider in dividers(header, row) {
    column = header.names.count(name => name.start < header.bars[bar])
    if 0 < column < header.names.size { margins[column] = divider + 1 }
  }

  margins
}

// Whether a row has nothing on it but the bars between the columns.
pub fn is_empty(header: Header, row: [Text]) -> Bool {
  row.count(cell => not is_blank(cell)) == dividers(header, row).count(x => cell(row, x) == "|")
}

// Whether two steps are only one space apart, because the left one fills its column.
fn are_two_steps(left: Str, right: Str) -> Bool {
  if left.starts_with("if") or left.starts_with("while") { return false }
  left.ends_with(";")
    or (meaning.has_actions(right) and (left.ends_with(")") or meaning.has_actions(left)))
}

// Returns a row's text in pieces, each of which belongs to the column where it begins, even if it
// runs on past a margin.
pub fn cut(row: [Text], margins: [Size]) -> List<Fragment> {
  var pieces = List<Fragment>()
  for whole in grid.fragments(row) {
    var rest = whole
    for margin in margins {
      if not (rest.start < margin < rest.end and row[margin - 1] == " ") { continue }
      left = grid.fragment(row, rest.start, margin - 1)
      right = grid.fragment(row, margin, rest.end)
      if are_two_steps(left.text, right.text) {
        pieces.push(left)
        rest = right
      }
    }

    pieces.push(rest)
  }

  pieces
}
