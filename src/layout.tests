// Types one random story in many ways, and expects it to be read the same in each.
import random
import ./drawing { below_table, printed, show }
import ./findings { Verdict }
import ./model { Arrow, Model, thread_count }
import ./random_story
import ./story { Story }

type Divider = spaces | tabs | bars | box_bars | table

pub data Style {
  divider: Divider,
  is_centered: Bool,
  is_underlined: Bool,
  indents: Bool,
  wraps: Bool,
  margin: Text,
  line_end: Text,
}

const margins: List<Text> = [
  "",
  "",
  "",
  "    ",
  "> ",
  " * ",
  "// ",
  "    /// ",
  "//! ",
  "# ",
  "> // ",
  "[   12.345678] ",
  "[12345.678901][  T123] ",
]

pub fn any_style(edit rng: random.Rng) -> Style {
  Style {
    divider: Divider.all[rng.below(Divider.all.size)],
    is_centered: rng.below(3) == 0,
    is_underlined: rng.below(2) == 0,
    indents: rng.below(2) == 0,
    wraps: rng.below(2) == 0,
    margin: margins[rng.below(margins.size)],
    line_end: if rng.below(4) == 0 { "\r\n" } else { "\n" },
  }
}

const verbs: List<Text> = [
  "read", "write", "check", "use", "free", "lock", "trylock", "unlock", "signal", "wait",
]

// Cuts a step where README.md allows: after an open bracket, an operator or a verb, or with a `\`.
fn wrapped(edit rng: random.Rng, step: Str) -> List<Text> {
  var lines = List<Text>(), start = 0
  for at in 1..step.size {
    (before, after) = (step[start..at], step[at..])
    word = before.trim_end().cut_last(' ').1 else before.trim_end()
    follows_word = before.ends_with(" ") and (word == "=" or word.ends_with(",") or verbs.has(word))
    if (follows_word or before.ends_with("(") or before.ends_with("->")) and rng.below(4) == 0 {
      lines.push(before.trim_end())
      start = at
    } else if step[at - 1].is_letter() and after[0].is_letter() and rng.below(24) == 0 {
      lines.push("{before}\\")
      start = at
    }
  }

  lines + [step[start..]]
}

fn Style.cell(self, edit rng: random.Rng, step: Str, wraps: Bool) -> List<Text> {
  indent = " ".repeat(if @indents { rng.below(7) } else { 0 })
  if not wraps { return [indent + step] }
  lines = wrapped(edit rng, step)
  hang = " ".repeat(rng.below(5))
  [indent + lines[0]] + lines[1..].map(line => indent + hang + line)
}

// Puts a tab wherever one could stand for two or more spaces.
fn with_tabs(line: Str) -> Text {
  var tabbed = ""
  for start in 0..line.size by 8 {
    stretch = line[start..min(start + 8, line.size)]
    tabbed += if stretch.size == 8 and stretch.ends_with("  ") {
      stretch.trim_end() + "\t"
    } else {
      stretch
    }
  }

  tabbed
}

fn Style.line(self, cells: [Text]) -> Text {
  match @divider {
    :spaces => @margin + cells.join("")
    :tabs => with_tabs(@margin + cells.join(""))
    :bars => @margin + cells.join("| ")
    :box_bars => @margin + cells.join("│ ")
    :table => "{@margin}| {cells.join("| ")}|"
  }
}

// `steps` has the text of each row's steps. The steps of one row begin on one line.
pub fn Style.text(self, edit rng: random.Rng, steps: [List<Text>], arrows: [Arrow]) -> Text {
  var body = List<List<Text>>(), tops = List<Size>()
  for number, row in steps {
    if rng.below(6) == 0 { body.push(row.map(_ => "")) }
    tops.push(body.size)
    cells = List.filled_by(row.size, thread => {
      // By README.md, half an action between two outward arrows is a marker.
      is_flanked = arrows.count(arrow => arrow.tail == (number, thread)) == 2
      @cell(edit rng, row[thread], @wraps and not is_flanked)
    })

    for y in 0..(cells.map(cell => cell.size).max() else 0) {
      body.push(cells.map(cell => cell.get(y) else ""))
    }
  }

  placed = arrows.map(arrow => {
    Arrow { tail: (tops[arrow.tail.0], arrow.tail.1), head: (tops[arrow.head.0], arrow.head.1) }
  })

  var names = List<Text>(), rules = List<Text>()
  for thread in 0..thread_count {
    beside = placed.filter(arrow => random_story.gutter(arrow) == thread)
    width = max(body.map(line => line[thread].size).max() else 0, 24)
    for y, edit line in body {
      line[thread] = line[thread].pad_end(width) + random_story.gutter_text(beside, y, thread)
    }

    indent = " ".repeat(if @is_centered { 8 } else { 0 })
    names.push("{indent}CPU{thread}".pad_end(body[0][thread].size))
    rules.push("{indent}----".pad_end(body[0][thread].size))
  }

  top = if @is_underlined { [names, rules][..] } else { [names][..] }
  text = (top + body).map(cells => copy @line(cells).trim_end()).join(@line_end)
  show(text)
  text
}

// With one seed, two versions of a story get the same blank lines, and so the same line numbers.
pub fn Style.retyped(self, seed: u64, steps: [List<Text>], arrows: [Arrow]) -> Text {
  var rng = random.new(seed)
  @text(edit rng, steps, arrows)
}

// All that's printed below the table, for a story that's given one more row at its top.
pub fn Style.explained(
  self,
  seed: u64,
  opening: List<Text>,
  steps: [List<Text>],
  arrows: [Arrow],
) -> Text {
  lowered = arrows.map(arrow => {
    Arrow { tail: (arrow.tail.0 + 1, arrow.tail.1), head: (arrow.head.0 + 1, arrow.head.1) }
  })

  below_table(printed(@retyped(seed, [opening] + steps, lowered)))
}

// What each thread may call `p`.
pub const own_names: List<Text> = ["p_0", "p_1", "p_2"]

// Puts each thread's name in place of `p`, in a row of steps.
pub fn with_names(row: [Text], names: [Text]) -> List<Text> {
  List.filled_by(row.size, thread => row[thread].replace("p", names[thread]))
}

pub fn without_own_names(text: Str) -> Text {
  var restored = copy text
  for name in own_names { restored = restored.replace(name, "p") }
  restored
}

// The text of each row's steps.
pub fn steps_of(model: Model) -> List<List<Text>> {
  List.filled_by(model.row_count(), row => {
    List.filled_by(thread_count, thread => random_story.step_text(model, (row, thread)))
  })
}

// Most of these stories are impossible somewhere, which has to be reported the same too.
pub fn any_model(edit rng: random.Rng) -> Model {
  recipe = random_story.any_recipe(edit rng)
  var grown = Model {}
  for _ in 0..1 + rng.below(16) { grown = random_story.grown(grown, edit rng, recipe) }
  grown
}

const plain = Style {
  divider: :spaces,
  is_centered: false,
  is_underlined: false,
  indents: false,
  wraps: false,
  margin: "",
  line_end: "\n",
}

fn typed(edit rng: random.Rng, model: Model, style: Style) -> Story {
  story.parse(style.text(edit rng, steps_of(model), model.arrows))
}

// The pairs of steps that could come in either order, or none if the story is impossible.
fn unordered_pairs(verdict: Verdict) -> Set<List<Size>>? {
  if verdict.findings.any(finding => finding.is_impossible()) { return none }
  pairs = verdict.findings.filter(finding => finding is :race(_, _) | :not_forced(_, _, _))
  Set.of(pairs.map(finding => finding.steps().sorted()))
}

test "tabs, bars, indents and wrapped steps leave the findings alone" (seed: u64) {
  var rng = random.new(seed)
  drawn = any_model(edit rng)
  style = any_style(edit rng)
  expected = typed(edit rng, drawn, plain)
  actual = typed(edit rng, drawn, style)
  expect actual.steps.map(step => step.thread) == expected.steps.map(step => step.thread)
  for at, step in actual.steps { expect step.meaning == expected.steps[at].meaning }
  expect actual.arrows == expected.arrows and actual.unfollowed_lines == []

  // A step that's wrapped further than its neighbor has longer to run, so it may go second, or
  // make an order possible. But no pair of a possible story gains or loses its number.
  (verdict, plain_verdict) = (findings.check(actual), findings.check(expected))
  if unordered_pairs(plain_verdict) is some(pairs) { expect unordered_pairs(verdict) == pairs }
  is_even = actual.steps.all(
    a => actual.steps.all(b => a.first_line != b.first_line or a.last_line == b.last_line)
  )
  if is_even { expect verdict == plain_verdict }
}
