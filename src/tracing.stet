// Follows the arrows that are drawn on a grid, from each head back to its tail.
import ./grid { Row, cell_at, is_background, is_blank }
import ./meaning
import ./tokens { is_word }

pub data Point { y: Int, x: Int }

pub table Direction | dy: Int | dx: Int | stroke: Str {
  left              | 0       | -1      | "-"
  right             | 0       | 1       | "-"
  up                | -1      | 0       | "|"
  down              | 1       | 0       | "|"
  up_left           | -1      | -1      | "\\"
  up_right          | -1      | 1       | "/"
  down_left         | 1       | -1      | "/"
  down_right        | 1       | 1       | "\\"
}

// One end of an arrow, which faces the step that it belongs to.
pub data End { at: Point, faces: Direction }

pub data DrawnArrow { head: End, tail: End, cells: Set<Point>, has_two_heads: Bool }

pub fn DrawnArrow.is_straight(self) -> Bool { @head.at.y == @tail.at.y and @head.faces.dy == 0 }

// Where an arrow begins on the page, which is at its left end if it's straight.
pub fn DrawnArrow.origin(self) -> Point {
  if @is_straight() and @head.faces is :left { @head.at } else { @tail.at }
}

fn Point.moved(self, direction: Direction, distance: Int = 1) -> Point {
  Point { y: @y + direction.dy * distance, x: @x + direction.dx * distance }
}

fn Direction.is_diagonal(self) -> Bool { @dx != 0 and @dy != 0 }

fn Direction.is_drawn_by(self, cell: Str) -> Bool { cell == @stroke or (@dy == 0 and cell == "=") }

type Canvas { rows: [Row] }

fn Canvas.at(self, point: Point) -> Str {
  cell = cell_at(@rows, point.y, point.x)
  if cell == "═" { "-" } else { cell }
}

fn Canvas.beside(self, point: Point) -> [Str; 2] {
  [@at(point.moved(:left)), @at(point.moved(:right))]
}

// The cells on either side tell a corner or a slope from the same character in `a.b` or `a/b`.
fn Canvas.is_corner(self, point: Point) -> Bool {
  @at(point) is "+" | "." | "'" | "`"
    and @beside(point).any(cell => cell is "-" | ">" | "<" | "→" | "←")
}

fn Canvas.is_slope(self, point: Point) -> Bool {
  @at(point) is "/" | "\\" and @beside(point).all(cell => is_blank(cell) or cell == "-")
}

// Whether a line that's going one way can carry on from a point in another, or in the same.
fn Canvas.connects(self, from: Point, heading: Direction, turn: Direction) -> Bool {
  to = from.moved(turn)
  if turn.is_diagonal() {
    if @is_slope(to) { return @at(to) == turn.stroke }
    return @is_slope(from) and @at(from) == turn.stroke and (@at(to) == "-" or @is_corner(to))
  }

  can_turn = @is_corner(from) or @is_slope(from) or heading.is_diagonal()
  if turn != heading and not can_turn { return false }
  beyond = to.moved(turn)
  is_crossing = @at(to) is "-" | "|" and (turn.is_drawn_by(@at(beyond)) or @is_corner(beyond))
  turn.is_drawn_by(@at(to)) or is_crossing or @is_corner(to) or @is_slope(to)
}

// Returns the width of the words that are set into the line, as in `--IPI-->` or `-- send IPI -->`.
fn Canvas.label_width(self, from: Point, heading: Direction) -> Int? {
  if heading.dy != 0 or @at(from) != "-" { return none }
  is_padded = @at(from.moved(heading)) == " "
  var cells = List<Text>()
  loop {
    cell = @at(from.moved(heading, cells.size + 1))
    is_space = is_padded and cell == " " and cells.last() != " "
    if not (is_space or is_word(cell) or cell == "") { break }
    cells.push(cell)
  }

  label = (if heading is :left { cells.reversed() } else { cells }).join("")
  if label.is_blank() or (is_padded and cells.last() != " ") { return none }
  if label.trim().has(' ') and meaning.has_actions(label) { return none }

  // In `<-- b -->`, b is a step with two arrows. In `n-- if last -->`, n is counted down.
  var dashes = 0
  while @at(from.moved(heading, cells.size + dashes + 1)) == "-" { dashes += 1 }
  beyond = @at(from.moved(heading, cells.size + dashes + 1))
  is_step = is_padded and (beyond is "<" | ">" or (dashes == 2 and is_word(beyond)))
  if dashes >= 2 and not is_step { cells.size } else { none }
}

// Going straight across comes first. A line that's going up or down turns at its first corner,
// since the bar between two columns may carry on beyond it.
fn Canvas.next_heading(self, end: End, seen: Set<Point>) -> Direction? {
  straight: List<Direction> = if end.faces.dy == 0 { [end.faces] } else { [] }
  for turn in straight + Direction.all {
    if not seen.has(end.at.moved(turn)) and @connects(end.at, end.faces, turn) { return turn }
  }

  none
}

fn Canvas.follow(self, head: End, backward: Direction) -> DrawnArrow {
  var tail = End { at: head.at, faces: backward }, cells = Set.of([head.at])
  loop {
    var distance = 1
    if @next_heading(tail, cells) is some(turn) {
      tail.faces = turn
    } else if @label_width(tail.at, tail.faces) is some(width)
        and not cells.has(tail.at.moved(tail.faces)) {
      distance = width + 1
    } else {
      break
    }

    for _ in 0..distance {
      tail.at = tail.at.moved(tail.faces)
      _ = cells.add(tail.at)
    }
  }

  beyond = tail.at.moved(tail.faces)
  has_two_heads = (tail.faces is :left and @at(beyond) is "<" | "←")
    or (tail.faces is :right and @at(beyond) is ">" | "→")
  if has_two_heads { _ = cells.add(beyond) }
  DrawnArrow { head, tail, cells, has_two_heads }
}

// Where an arrowhead points, and the way back along its shaft.
table head_directions(cell: Str) -> (Direction, Direction)? {
  ">" or "→"        => (:right, :left)
  "<" or "←"        => (:left, :right)
  "v" or "V" or "▼" => (:down, :up)
  "^" or "▲"        => (:up, :down)
  else              => none
}

// Tells an arrow from an operator or a letter that only looks like the start of one.
fn Canvas.is_arrow(self, found: DrawnArrow) -> Bool {
  head = found.head
  if head.faces.dx == 0 {
    return found.cells.size > 1 and @beside(head.at).all(is_blank)
  }

  stands_alone = [head, found.tail].all(end => is_background(@at(end.at.moved(end.faces))))
  if @at(head.at) is "→" | "←" { return found.cells.size > 1 or stands_alone }
  if found.cells.size != 2 { return found.cells.size > 2 }

  // At the end of a line, `->` only says that a call goes on below.
  is_last = @rows[head.at.y][head.at.x + 1..].all(is_background)
  stands_alone and @at(found.tail.at) == "-" and not is_last
}

pub fn arrows(rows: [Row]) -> List<DrawnArrow> {
  canvas = Canvas { rows }
  var drawn = List<DrawnArrow>()
  for y, row in rows {
    for x, cell in row {
      (forward, backward) = head_directions(cell) else continue
      found = canvas.follow(End { at: Point { y, x }, faces: forward }, backward)
      if canvas.is_arrow(found) { drawn.push(found) }
    }
  }

  drawn
}
