// Adds remarks to random stories, and expects the same verdict as without them.
import random
import ./findings
import ./grid
import ./report
import ./story

const width = 32

const steps: List<Text> = [
  "x = 1", "r = x", "read p->n", "kfree(p)", "lock m", "unlock m", "signal s", "wait s", "foo()",
  "y = 2;",
]

fn pick(edit rng: random.Rng, choices: [Text]) -> Text { choices[rng.below(choices.size)] }

type Style = flush | centered | barred
type Sheet { style: Style, threads: Size }

fn Sheet.row(self, cells: [Text]) -> Text {
  divider = if @style is :barred { "| " } else { "  " }
  List.filled_by(@threads, at => (cells.get(at) else "").pad_end(width - 2)).join(divider)
}

fn Sheet.alone(self, thread: Size, text: Str) -> Text { @row(List.filled(thread, "") + [text]) }

fn Sheet.header(self) -> Text {
  indent = if @style is :centered { 8 } else { 0 }
  @row(List.filled_by(@threads, at => " ".repeat(indent) + "CPU{at}"))
}

fn step(edit rng: random.Rng) -> Text { " ".repeat(2 * rng.below(3)) + pick(edit rng, steps) }

// A few lines, which hold steps, a wrapped step or an arrow.
fn Sheet.passage(self, edit rng: random.Rng) -> List<Text> {
  thread: Size = rng.below(@threads)
  left = " ".repeat(width * rng.below(@threads - 1))
  shaft = "-".repeat(width - 8)
  match rng.below(12) {
    0 => [""]
    1 => [left + "      {shaft}>"]
    2 => [left + "      <{shaft}"]
    3 => ["x = 1 {shaft}+", " ".repeat(width - 2) + "|", " ".repeat(width - 2) + "+---> r = x"]
    4 => [@alone(thread, "wait for"), @alone(thread, "  s")]
    5 => [@alone(thread, "WRITE_ONCE(x,"), @alone(thread, "           1)")]
    6 => [@row(List.filled_by(@threads, _ => step(edit rng)))]
    else => [@alone(thread, step(edit rng))]
  }
}

fn Sheet.story(self, edit rng: random.Rng) -> List<Text> {
  var lines: List<Text> = [@header(), "z = 0"]
  for _ in 0..rng.below(10) { lines += @passage(edit rng) }
  lines
}

fn any_sheet(edit rng: random.Rng) -> Sheet {
  Sheet { style: Style.all[rng.below(3)], threads: 2 + rng.below(2) }
}

// All that's printed below the table. Lines are numbered as if the `added` ones, which follow line
// `after`, weren't there.
fn verdict(lines: [Text], after: Size = 0, added: Size = 0) -> Text {
  var parsed = story.parse(lines.join("\n"))
  found = findings.check(parsed)
  for edit step in parsed.steps {
    if step.first_line > after + added { step.first_line -= added }
  }

  for edit line in parsed.unfollowed_lines {
    if line > after + added { line -= added }
  }

  report.text(parsed, found).cut_text("\n\n").1 else panic("a report has a table and a summary")
}

const marker_words: List<Text> = [
  "preempted",
  "IRQ",
  "race window",
  "lock held",
  "state A -> B",
  "a -- b",
  "???",
  "this thread sleeps for a very long time",
]

// Each is the left head, a piece of the shaft, and the right head.
const arrow_styles: List<Text> = ["< - >", "< = >", "◀ ─ ▶", "← - →", "<< - >>", "◄ ═ ►"]

fn any_marker(edit rng: random.Rng) -> Text {
  style = pick(edit rng, arrow_styles)
  parts = style.split(' ').list()
  shaft = parts[1].repeat(1 + rng.below(if rng.below(2) == 0 { 3 } else { 30 }))
  padding = " ".repeat(rng.below(3))
  words = pick(edit rng, marker_words.filter(text => shaft.char_count() > 1 or not text.has('>')))
  parts[0] + shaft + padding + words + padding + shaft + parts[2]
}

test "a marker on a line of its own is printed whole, and changes nothing else" (seed: u64) {
  var rng = random.new(seed)
  sheet = any_sheet(edit rng)
  lines = sheet.story(edit rng)
  after: Size = 1 + rng.below(lines.size)
  marker = any_marker(edit rng)
  marked = lines[..after] + [" ".repeat(rng.below(sheet.threads * width)) + marker] + lines[after..]
  expect verdict(marked, after, added: 1) == verdict(lines)

  printed = grid.row_of(marker).join("").words().list().join(" ")
  expect story.parse(marked.join("\n")).steps.any(step => step.text.contains(printed))
}
