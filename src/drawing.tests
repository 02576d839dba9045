// Draws a story from its rows, which have a | between the columns A, B and C.
pub fn draw(rows: [Str]) -> Text {
  var lines = List<Text>()
  for row in ["A | B | C"][..] + rows {
    lines.push(row.split('|').map(cell => cell.trim().pad_end(48)).join(""))
  }

  lines.join("\n")
}
