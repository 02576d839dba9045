// Adds remarks to random stories, and expects the same verdict as without them.
import random
import ./chance { pick }
import ./drawing { below_table }
import ./findings
import ./grid
import ./report
import ./story

const width = 32

const steps: List<Text> = [
  "x = 1", "r = x", "read p->n", "kfree(p)", "lock m", "unlock m", "signal s", "wait s", "foo()",
  "y = 2;",
]

type Style = flush | centered | barred
type Sheet { style: Style, threads: Size }

fn Sheet.row(self, cells: [Text]) -> Text {
  divider = if @style is :barred { "| " } else { "  " }
  List.filled_by(@threads, at => (cells.get(at) else "").pad_end(width - 2)).join(divider)
}

fn Sheet.alone(self, thread: Size, text: Str) -> Text { @row(List.filled(thread, "") + [text]) }

fn Sheet.header(self) -> Text {
  indent = if @style is :centered { 8 } else { 0 }
  @row(List.filled_by(@threads, at => " ".repeat(indent) + "CPU{at}"))
}

fn step(edit rng: random.Rng) -> Text { " ".repeat(2 * rng.below(3)) + pick(edit rng, steps) }

// A few lines, which hold steps, a wrapped step or an arrow.
fn Sheet.passage(self, edit rng: random.Rng) -> List<Text> {
  thread: Size = rng.below(@threads)
  left = " ".repeat(width * rng.below(@threads - 1))
  shaft = "-".repeat(width - 8)
  match rng.below(12) {
    0 => [""]
    1 => [left + "      {shaft}>"]
    2 => [left + "      <{shaft}"]
    3 => ["x = 1 {shaft}+", " ".repeat(width - 2) + "|", " ".repeat(width - 2) + "+---> r = x"]
    4 => [@alone(thread, "wait for"), @alone(thread, "  s")]
    5 => [@alone(thread, "WRITE_ONCE(x,"), @alone(thread, "           1)")]
    6 => [@row(List.filled_by(@threads, _ => step(edit rng)))]
    else => [@alone(thread, step(edit rng))]
  }
}

fn Sheet.story(self, edit rng: random.Rng) -> List<Text> {
  var lines: List<Text> = [@header(), "z = 0"]
  for _ in 0..rng.below(10) { lines += @passage(edit rng) }
  lines
}

fn any_sheet(edit rng: random.Rng) -> Sheet {
  Sheet { style: Style.all[rng.below(3)], threads: 2 + rng.below(2) }
}

// All that's printed below the table. Lines are numbered as if the `added` ones, which follow line
// `after`, weren't there.
fn verdict(lines: [Text], after: Size = 0, added: Size = 0) -> Text {
  var parsed = story.parse(lines.join("\n"))
  found = findings.check(parsed)
  for edit step in parsed.steps {
    if step.first_line > after + added { step.first_line -= added }
  }

  for edit line in parsed.unfollowed_lines {
    if line > after + added { line -= added }
  }

  below_table(report.text(parsed, found))
}

const marker_words: List<Text> = [
  "preempted",
  "IRQ",
  "race window",
  "lock held",
  "state A -> B",
  "a -- b",
  "???",
  "this thread sleeps for a very long time",
]

// Each is the left head, a piece of the shaft, and the right head.
const arrow_styles: List<Text> = ["< - >", "< = >", "◀ ─ ▶", "← - →", "<< - >>", "◄ ═ ►"]

fn any_marker(edit rng: random.Rng) -> Text {
  style = pick(edit rng, arrow_styles)
  parts = style.split(' ').list()
  shaft = parts[1].repeat(1 + rng.below(if rng.below(2) == 0 { 3 } else { 30 }))
  padding = " ".repeat(rng.below(3))
  words = pick(edit rng, marker_words.filter(text => shaft.char_count() > 1 or not text.has('>')))
  parts[0] + shaft + padding + words + padding + shaft + parts[2]
}

test "a marker on a line of its own is printed whole, and changes nothing else" (seed: u64) {
  var rng = random.new(seed)
  sheet = any_sheet(edit rng)
  lines = sheet.story(edit rng)
  after: Size = 1 + rng.below(lines.size)
  marker = any_marker(edit rng)
  marked = lines[..after] + [" ".repeat(rng.below(sheet.threads * width)) + marker] + lines[after..]
  expect verdict(marked, after, added: 1) == verdict(lines)

  printed = grid.row_of(marker).join("").words().list().join(" ")
  expect story.parse(marked.join("\n")).steps.any(step => step.text.contains(printed))
}

// Lines that would be actions, arrows, prose or the start of a wrapped step, outside a comment.
const comment_lines: List<Text> = [
  "kfree(p)", "x = 2;", "unlock m", "signal s", "wait for", "y =", "foo(a,", "spin_", "",
  "* read x", "then -->", "<---", "a --+", "+-->", "<-- b -->", "a.  x = 3", "// or", "\"quote",
  "-----", "so it is not a bug",
]

fn any_comment(edit rng: random.Rng, indent: Size) -> List<Text> {
  var lines: List<Text> = [" ".repeat(indent) + "/* " + pick(edit rng, comment_lines)]
  for _ in 0..rng.below(4) {
    lines.push(" ".repeat(indent + rng.below(4)) + pick(edit rng, comment_lines))
  }

  last = lines.size - 1
  lines[last] += " */"
  lines
}

test "a closed comment on lines of its own changes nothing" (seed: u64) {
  var rng = random.new(seed)
  sheet = any_sheet(edit rng)
  lines = sheet.story(edit rng)
  after: Size = 1 + rng.below(lines.size)
  thread: Size = rng.below(sheet.threads)
  comment = any_comment(edit rng, indent: rng.below(6)).map(line => sheet.alone(thread, line))
  commented = lines[..after] + comment + lines[after..]
  expect verdict(commented, after, added: comment.size) == verdict(lines)
}

// Each of these is one column's line. A write stands where there's a W.
const line_shapes: List<Text> = [
  "", "W", "W", "W /* W", "/* W", "W */ W", "*/ W", "W */", "/* W */ W", "W /* W */", "*/ W /* W",
  "W // /* W", "W /* a_",
]

// The writes in a column that are outside its comments, by the rule in README.md. It takes the
// words of each line.
fn uncommented(column: [List<Text>]) -> List<Text> {
  var words = column.flat_map(line => line + ["\n"]), found = List<Text>(), at = 0
  while at < words.size {
    word = words[at]
    rest = words[at + 1..]
    to_line_end = rest.find("\n") else 0
    next = rest.find_where(other => other is "/*" | "*/")
    if word == "/*" and next is some(distance) and rest[distance] == "*/" {
      at += distance + 1
    } else if word is "/*" | "//" {
      at += to_line_end + 1
    } else if word.starts_with("w") {
      found.push(word.trim_suffix("++;"))
    }

    at += 1
  }

  found
}

test "exactly the actions outside the comments count, in each column" (seed: u64) {
  var rng = random.new(seed), count = 0
  sheet = any_sheet(edit rng)
  var columns = List.filled(sheet.threads, List<List<Text>>())
  var lines: List<Text> = [sheet.header(), sheet.row(columns.map(_ => "read z"))]
  for _ in 0..rng.below(8) {
    for edit column in columns {
      var words = List<Text>()
      for word in pick(edit rng, line_shapes).words() {
        count += 1
        if word == "*/" { words.push(";") }
        words.push(if word == "W" { "w{count}++;" } else { word })
        if word == "*/" { words.push(";") }
      }

      column.push(words)
    }

    lines.push(sheet.row(columns.map(column => column[column.size - 1].join(" "))))
  }

  parsed = story.parse(lines.join("\n"))
  for thread, column in columns {
    own = parsed.steps.filter(step => step.thread == thread)
    accesses = own.flat_map(step => step.meaning.actions.flat_map(action => action.accesses))
    expect accesses.map(access => access.name).filter(name => name != "z") == uncommented(column)
  }
}
