// Finds words between two arrows that point away from them, as in `<-- preempted -->`.
import ./grid { Fragment, cell, hard_gap, is_background, is_blank, is_gap }
import ./header { Header }
import ./meaning

// If the words hold an action, they're a step with two arrows. Otherwise it's all a marker.
pub data Flanked { left: Fragment, words: List<Text>, right: Fragment }

fn is_stroke(cell: Str) -> Bool { cell is "-" | "=" | "═" }

// Returns the far end of the shaft that leaves a head. It may cross the bar between two columns.
fn shaft_end(row: [Text], head: Size, dx: Int) -> Size {
  var x: Int = head
  while is_stroke(cell(row, x + dx))
      or (cell(row, x + dx) is "|" | "+" and is_stroke(cell(row, x + 2 * dx))) {
    x += dx
  }

  x
}

fn left_arrow(row: [Text], head: Size) -> Fragment? {
  if row[head] is not "<" | "←" { return none }
  end = shaft_end(row, head, 1) + 1
  if row[head] == "<" and end == head + 1 { return none }
  grid.fragment(row, if cell(row, head - 1) == "<" { head - 1 } else { head }, end)
}

fn right_arrow(row: [Text], head: Size) -> Fragment? {
  if row[head] is not ">" | "→" { return none }
  start = shaft_end(row, head, -1)
  if row[head] == ">" and start == head { return none }
  grid.fragment(row, start, if cell(row, head + 1) == ">" { head + 2 } else { head + 1 })
}

// A short arrow may be an operator, or one of the words, so what's around it has to decide.
fn is_short(arrow: Fragment) -> Bool { arrow.end - arrow.start <= 2 }

fn is_spaced(row: [Text], arrow: Fragment) -> Bool {
  is_background(cell(row, arrow.start - 1)) and is_background(cell(row, arrow.end))
}

fn opens(row: [Text], left: Fragment, is_inside: Bool) -> Bool {
  not is_short(left)
    or is_gap(row, left.start - 1, -1)
    or (is_spaced(row, left) and left.text != "<=" and not is_inside)
}

fn closes(row: [Text], left: Fragment, right: Fragment) -> Bool {
  if left.text == "<=" { return right.text == "=>" and is_gap(row, right.end, 1) }
  if not is_short(right) { return true }
  (is_apart, is_last) = (is_spaced(row, right), is_gap(row, right.end, 1))
  if is_short(left) { is_apart or is_last } else { is_apart and is_last }
}

// Whether an arrow bends at `x`, as `+-->` does, and so comes from another line.
fn is_corner(row: [Text], x: Int, inward: Int) -> Bool {
  cell(row, x) is "+" | "." | "'" | "`" | "/" | "\\" and is_blank(cell(row, x + inward))
}

fn between(top: Header, row: [Text], left: Fragment, right: Fragment) -> Flanked? {
  if left.end >= right.start or is_corner(row, left.end, 1) or is_corner(row, right.start - 1, -1) {
    return none
  }

  cells: List<Text> =
    row[left.end..right.start].map(cell => if cell == "|" { hard_gap } else { cell })
  words = grid.fragments(cells).filter(word => not header.is_rule(word.text))
  if words.is_empty() { return none }

  // In `use p <-- crash      post() -->`, each arrow belongs to the step in its own column.
  columns = words.map(word => top.names[1..].count(name => name.start <= left.end + word.start))
  if columns.first() != columns.last() and not row[..left.start].all(is_background) { return none }
  Flanked { left, words: words.map(word => word.text), right }
}

pub fn find(top: Header, row: [Text]) -> List<Flanked> {
  var found = List<Flanked>(), open: Fragment? = none
  for x in 0..row.size {
    if left_arrow(row, x) is some(left) and opens(row, left, is_inside: open is not none) {
      open = left
    } else if open is some(left)
        and right_arrow(row, x) is some(right)
        and closes(row, left, right) {
      if between(top, row, left, right) is some(flanked) { found.push(flanked) }
      open = none
    }
  }

  found
}

// Dashes may set an action off from an arrow's label. If they stand alone, they aren't a decrement.
pub fn Flanked.has_action(self) -> Bool {
  whole = @words.join(" ")
  texts = (@words + [whole]).filter(text => not text.words().any(word => word is "--" | "---"))
  texts.any(text => meaning.has_actions(text))
    or whole.split_text("--").any(text => meaning.has_actions(text))
}
