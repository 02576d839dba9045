// A text as it looks on a screen, with one cell for each position.
import unicode

// The second half of a wide character is an empty cell. A gap that always separates, as a tab
// does, is made of these cells.
pub const hard_gap = "\t"

pub type Row = List<Text>

// A run of text on one row, from `start` up to `end`.
pub data Fragment { start: Size, end: Size, text: Text }

const tab_width = 8

table plain_char(c: Char) -> Char? {
  '─' or '━' or '—' => '-'
  '│' or '┃' or '║' => '|'
  '┌' or '┐' or '└' or '┘' or '├' or '┤' or '┬' or '┴' or '┼' or '╭' or '╮' or '╰' or '╯' => '+'
  '┏' or '┓' or '┗' or '┛' or '╔' or '╗' or '╚' or '╝' => '+'
  '▶' or '►' or '⟶' => '→'
  '◀' or '◄' or '⟵' => '←'
  '\u{a0}'          => ' '
  else              => none
}

pub fn row_of(line: Str) -> Row {
  var row = Row()
  for written in line.chars {
    if written == '\t' {
      row.grow_by(tab_width - row.size % tab_width, hard_gap)
    } else if written == '\u{3000}' {
      row.grow_by(2, " ")
    } else if not unicode.is_default_ignorable(written) {
      // The text is printed again later, so it mustn't be able to control the terminal.
      shown = if written.is_unsafe_to_print() {
        '\u{fffd}'
      } else {
        plain_char(written) else written
      }

      width = unicode.char_width(shown)
      if width == 0 and not is_blank(cell(row, row.size - 1)) {
        row[row.size - 1].push_char(shown)
      } else {
        row.push("{shown}")
      }

      if width == 2 { row.push("") }
    }
  }

  row
}

// Positions outside the row are blank.
pub fn cell(row: [Text], x: Int) -> Str {
  if 0 <= x < row.size { row[x] } else { " " }
}

pub fn cell_at(rows: [Row], y: Int, x: Int) -> Str {
  if 0 <= y < rows.size { cell(rows[y], x) } else { " " }
}

pub fn is_blank(cell: Str) -> Bool { cell == " " or cell == hard_gap }

pub fn is_background(cell: Str) -> Bool { is_blank(cell) or cell == "|" }

// Whether there's more than a single space from `x` on, in the direction `dx`.
pub fn is_gap(row: [Text], x: Int, dx: Int) -> Bool {
  is_background(cell(row, x)) and (cell(row, x) != " " or is_background(cell(row, x + dx)))
}

pub fn fragment(row: [Text], start: Size, end: Size) -> Fragment {
  Fragment { start, end, text: row[start..end].join("") }
}

// Splits a row wherever there's more than a single space.
pub fn fragments(row: [Text]) -> List<Fragment> {
  var found = List<Fragment>(), x = 0
  while x < row.size {
    start = x
    while not is_blank(cell(row, x))
        or (x > start and cell(row, x) == " " and not is_blank(cell(row, x + 1))) {
      x += 1
    }

    if x > start { found.push(fragment(row, start, x)) } else { x += 1 }
  }

  found
}

// Returns a stretch of a row with a single space for each gap, as it's printed.
pub fn squeezed(row: [Text], start: Size, end: Size) -> Fragment {
  Fragment { start, end, text: fragments(row[start..end]).map(part => part.text).join(" ") }
}

fn starts(line: Str) -> List<Size> { fragments(row_of(line)).map(found => found.start) }

expect starts(" a b  c") == [1, 6]
expect starts("1234567\tb") == [0, 8]
expect starts("读写  e\u{301}  x") == [0, 6, 9]
expect row_of("\u{1b}│").join("") == "\u{fffd}|"
expect fragments(row_of("a\t\u{301}")).map(found => found.text) == ["a", "\u{301}"]
