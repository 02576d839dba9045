// Rule 10: what's below the end of a story changes nothing, and isn't skipped in silence.
import random
import ./findings
import ./layout
import ./report
import ./story

fn pick(edit rng: random.Rng, choices: [Text]) -> Text { choices[rng.below(choices.size)] }

fn printed(text: Str) -> Text {
  parsed = story.parse(text)
  report.text(parsed, findings.check(parsed))
}

fn notice(line: Int) -> Text { "The text from line {line} on was skipped.\n" }

// Lines that may be steps or prose, or have no words. Each N is given a name of its own.
const last_lines: List<Text> = [
  "",
  "",
  "",
  "...",
  "N()",
  "N = 1",
  "the N thread then goes to sleep.",
  "then the worker calls N and sleeps",
  "Fix this by making the worker call N before it takes a reference to anything at all",
  "release N.",
  "<-- N -->",
  "/* N */",
]

test "the words below the steps are printed, down to the line that's said to be skipped" (
  seed: u64,
) {
  var rng = random.new(seed)
  style = layout.any_style(edit rng)
  model = layout.any_model(edit rng)
  var text = style.text(edit rng, layout.steps_of(model), model.arrows), lines = List<Int>()
  for _ in 0..rng.below(8) {
    line = pick(edit rng, last_lines)
    number = text.count("\n") + 2
    text += "\n" + style.margin + line.replace("N", "odd{number}_name")
    if line.has('N') { lines.push(number) }
  }

  output = printed(text)
  if lines.first_where(line => not output.contains("odd{line}_name")) is some(first) {
    expect output.ends_with(notice(first))
    expect lines.all(line => line < first or not output.contains("odd{line}_name"))
  } else {
    expect not output.contains("skipped")
  }
}
