import ./findings
import ./report
import ./story

// Draws a story from its rows, which have a | between the columns A, B and C.
pub fn draw(rows: [Str]) -> Text {
  var lines = List<Text>()
  for row in ["A | B | C"][..] + rows {
    lines.push(row.split('|').map(cell => cell.trim().pad_end(48)).join(""))
  }

  lines.join("\n")
}

// All that's printed below the table. The first row is on line 2.
pub fn explained(rows: [Str]) -> Text {
  parsed = story.parse(draw(rows))
  printed = report.text(parsed, findings.check(parsed))
  (printed.cut_text("\n\n").1 else panic("there's a summary")).trim_end()
}
