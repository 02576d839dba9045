// Draws stories and gets their reports, for the other tests.
import ./findings
import ./report
import ./story

pub const safe = "The drawn order is possible, with no races."

// Draws a story from its rows, which have a | between the columns A, B and C.
pub fn draw(rows: [Str]) -> Text {
  var lines = List<Text>()
  for row in ["A | B | C"][..] + rows {
    lines.push(row.split('|').map(cell => cell.trim().pad_end(48)).join(""))
  }

  lines.join("\n")
}

// Prints a story, so that `stet test -v` shows it if its test fails.
pub fn show(text: Str) {
  for line in text.lines() { Console.print(line.trim_end()) }
}

// A story's whole report.
pub fn printed(text: Str) -> Text {
  parsed = story.parse(text)
  report.text(parsed, findings.check(parsed))
}

pub fn below_table(output: Str) -> Text {
  output.cut_text("\n\n").1 else panic("a report has a table and a summary")
}

// All that's printed below the table. The first row is on line 2.
pub fn explained(rows: [Str]) -> Text { below_table(printed(draw(rows))).trim_end() }
