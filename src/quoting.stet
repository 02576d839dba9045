// Blanks the margin that a story has if it's copied from a mail, a comment or a kernel log.
import scan
import ./grid { Row, is_blank }
import ./header

const digits = ascii_set("0123456789")

// The width of a log's `[   12.345678]`, and of the `[  T123]` that may follow it.
fn timestamp_width(line: Str) -> Size? {
  var scanner = scan.new(line)
  if not scanner.eat("[") { return none }
  scanner.skip_while(" ")
  scanner.skip_while(digits)
  if not (scanner.eat(".") and scanner.eat_while(digits).size == 6 and scanner.eat("]")) {
    return none
  }

  caller = scanner.rest.strip_prefix("[")?.find(']') else return scanner.offset()
  scanner.offset() + caller + 2
}

fn without_quote_marks(take row: Row) -> Row {
  for x in 0..row.size {
    if row[x] == ">" or (row[x] == "*" and is_blank(grid.cell(row, x + 1))) {
      row[x] = " "
    } else if row[x] == "[" and timestamp_width(row[x..].join("")) is some(width) {
      for edit cell in row[x..min(x + width, row.size)] { cell = " " }
    } else if not is_blank(row[x]) {
      break
    }
  }

  row
}

fn is_comment_mark(word: Str) -> Bool { word is "//" | "///" | "//!" | "#" }

fn starts_with_mark(text: Str) -> Bool {
  text.words().first() is some(word) and is_comment_mark(word)
}

fn is_commented(row: Row) -> Bool { starts_with_mark(row.join("")) }

fn first_cell(row: Row) -> Text? { row.first_where(cell => not is_blank(cell)) }

fn uncommented(take row: Row) -> Row {
  if not is_commented(row) { return row }
  var x = row.find_where(cell => not is_blank(cell)) else panic("a mark isn't blank")
  while not is_blank(grid.cell(row, x)) {
    row[x] = " "
    x += 1
  }

  row
}

pub data Unquoted {
  rows: List<Row>,
  margin_end: Size? = none,  // the first row of text below a margin of `//` or `#`
}

// A `//` or a `#` is a margin only if the line of names has it too. Otherwise it begins a comment
// in the first column.
fn without_comment_margin(take rows: List<Row>) -> Unquoted {
  if not rows.any(row => is_commented(row)) { return Unquoted { rows } }
  bare = rows.map(row => uncommented(row))
  top = header.find(bare) else return Unquoted { rows }

  // In `// Thread 1    // Thread 2`, each name is a comment of its own.
  labels_columns = starts_with_mark(top.names[1].text) and not starts_with_mark(top.names[0].text)
  if labels_columns or not is_commented(rows[top.row]) { return Unquoted { rows } }
  mark = first_cell(rows[top.row])
  height = rows[top.row..].find_where(row => {
    first_cell(row) is some(first) and (first != mark or not is_commented(row))
  })

  end = top.row + (height else return Unquoted { rows: bare })
  Unquoted { rows: bare[..end] + rows[end..], margin_end: end }
}

pub fn unquote(text: Str) -> Unquoted {
  without_comment_margin(text.lines().map(line => without_quote_marks(grid.row_of(line))))
}
