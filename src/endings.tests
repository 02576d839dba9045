// Rule 10: what's below the end of a story changes nothing, and isn't skipped in silence.
import random
import ./chance { pick }
import ./drawing { printed }
import ./layout
import ./meaning
import ./story

fn notice(line: Int) -> Text { "The text from line {line} on was skipped.\n" }

// Lines that may be steps or prose, or have no words. Each N is given a name of its own.
const last_lines: List<Text> = [
  "",
  "",
  "",
  "...",
  "N()",
  "N = 1",
  "the N thread then goes to sleep.",
  "then the worker calls N and sleeps",
  "Fix this by making the worker call N before it takes a reference to anything at all",
  "release N.",
  "<-- N -->",
  "/* N */",
]

test "the words below the steps are printed, down to the line that's said to be skipped" (
  seed: u64,
) {
  var rng = random.new(seed)
  style = layout.any_style(edit rng)
  model = layout.any_model(edit rng)
  var text = style.text(edit rng, layout.steps_of(model), model.arrows), lines = List<Int>()
  for _ in 0..rng.below(8) {
    line = pick(edit rng, last_lines)
    number = text.count("\n") + 2
    text += "\n" + style.margin + line.replace("N", "odd{number}_name")
    if line.has('N') { lines.push(number) }
  }

  output = printed(text)
  if lines.first_where(line => not output.contains("odd{line}_name")) is some(first) {
    expect output.ends_with(notice(first))
    expect lines.all(line => line < first or not output.contains("odd{line}_name"))
  } else {
    expect not output.contains("skipped")
  }
}

// Each of these would change a story, or be refused, if it were read as part of one.
const strays: List<Text> = [
  "",
  "x = 1;",
  "\tkfree(p);",
  "+\tunlock m",
  "                                        write y",
  "signal s ------------------------------> read x",
  "                               |",
  "/*",
  " */",
  "*/",
  "x++; /* why */",
  "// y = 2",
  "CPU0    CPU1    CPU2",
  "Task A    Task B\n------    ------\nfree p",
  "Fix this by taking the lock in both of the paths.",
  "}",
]

// The last lines of a story, some of which would go on into what follows if they could.
const last_steps: List<Text> = [
  "read z",
  "read z; wait for",
  "kfree(",
  "read z /* not closed\nwrite x",
  "/* not closed\nwrite x",
  "/* not\n   write x\n*/\nread x",
  "read z\n\nFix this by taking the lock in both of the paths.",
]

// A story with an action in it, which may have plain words for names.
fn any_story(edit rng: random.Rng, margin: Str) -> Text {
  style = layout.Style { ..layout.any_style(edit rng), margin }
  model = layout.any_model(edit rng)
  var text = style.text(edit rng, layout.steps_of(model), model.arrows)
  if rng.below(2) == 0 { text = text.replace("CPU", "job") }
  text + ("\n" + pick(edit rng, last_steps)).replace("\n", "\n{margin}")
}

// Expects the report of the story alone, and then the first line of words that was left out.
fn expect_ended(edit rng: random.Rng, alone: Str, ending: Str) {
  var text = alone + ending
  for _ in 0..rng.below(8) { text += "\n" + pick(edit rng, strays) }
  Console.print(text)
  var expected = printed(alone)
  height = alone.lines().size
  words = text.lines()[height..].find_where(line => line.bytes.any(byte => byte.is_letter()))
  if words is some(at) and not expected.contains("skipped") { expected += notice(height + at + 1) }
  expect printed(text) == expected
}

const trailers: List<Text> = [
  "Fixes: 123456789abc (\"foo: free p\")",
  "Signed-off-by: Ann Lee <ann@example.org>",
  "diff --git a/foo.c b/foo.c",
  "@@ -10,3 +10,5 @@ static void foo_close(struct foo *foo)",
]

test "nothing from a trailer or a diff on changes a story's report" (seed: u64) {
  set_time_limit(120s)
  var rng = random.new(seed)
  margin = pick(edit rng, ["", "", "    ", "> ", " * ", "// ", "# ", "[   12.345678] "])
  alone = any_story(edit rng, margin)
  indent = if alone.contains("/*") { "" } else { pick(edit rng, ["", "", "  ", "\t"]) }
  expect_ended(edit rng, alone, "\n{margin}{indent}{pick(edit rng, trailers)}")
}

// The start of a comment, the margin of its lines, and its end.
const quotes: List<(Text, Text, Text)> = [
  ("/*\n", " * ", "\n */"),
  ("\t/** The race is:\n", "\t *  ", "\n\t **/"),
  ("foo(); /*\n", "        * ", "\n        */"),
  ("/* The race is:\n", "    ", "\n*/"),
  ("", "// ", "\n\nstatic void reset(void)"),
  ("", "  # ", "\n  x = 0"),
  ("", "/// ", "\n# define x 1"),
]

test "nothing after the comment that quotes a story changes its report" (seed: u64) {
  set_time_limit(120s)
  var rng = random.new(seed)
  (start, margin, end) = quotes[rng.below(quotes.size)]
  expect_ended(edit rng, start + any_story(edit rng, margin), end)
}

// The text of each step, and then the report's last line if that's about skipped text.
fn steps(text: Str) -> List<Text> {
  notices = printed(text).lines().filter(line => line.ends_with("skipped."))
  story.parse(text).steps.map(step => step.text) + notices.map(line => "{line}\n")
}

test "a quote may end on the line of a step, or of code" {
  expect steps("/* A   B\n * x = 1 */\ny = 1") == ["x = 1", notice(3)]
  expect steps("/*\n * A   B\n * x = 1 /* a */ */ y = 1") == ["x = 1 /* a */", notice(3)]
  expect steps("/*\n * A   B\n * x = 1\n */\n\n}\n_\n数") == ["x = 1", notice(8)]
  expect steps("/*\n * A   B\n * x = 1\n */\n}\n0") == ["x = 1", notice(6)]
}

test "a comment that's left open doesn't take the end of the quote from a step's line" {
  code = each("y = 1", "y = 1\n/*\n * why\n */\ny = 2")
  expect steps("/*\n * A        B\n * /* a\n *          x = 1 */\n{code}")
    == ["/* a", "x = 1", notice(5)]
}

test "a quote with no margin is told from the comments in it and below it" {
  code = "\nz = 1\n/*\n * why\n*/\nz = 2"
  expect steps("/*\nA   B\n/* a\n*/\nx = 1\n*/{code}") == ["/* a", "*/", "x = 1", notice(7)]
  expect steps("/*\nA   B\n/* a\nx = 1\n*/{code}") == ["/* a", "x = 1", notice(6)]
}

test "a comment that has only the names doesn't end the story" {
  names = each("// A   B\n// -   -", "/* A */  /* B */", "/* A     B\n   -     - */", "# A   B\n")
  expect steps("{names}\nx = 1\n/* a\n*/").last_items(3) == ["x = 1", "/* a", "*/"]
}

test "a /* in the prose quotes nothing" {
  expect steps("It's in /*.c\n\nA   B\nx = 1\n/* a\n*/\ny = 1") == ["x = 1", "/* a", "*/", "y = 1"]
}

test "a trailer above the names, or in a comment between steps, ends nothing" {
  trailer = trailers[each(0..trailers.size)]
  expect steps("{trailer}\n\nA   B\nx = 1") == ["x = 1"]
  comment = each("// {trailer}", "/*\n * {trailer}\n */", "/* see\n   {trailer} */")
  expect steps("A   B\nx = 1\n{comment}\ny = 1").last() == "y = 1"
}

test "a story is still the first one if its only actions are wrapped, or beside an arrow" {
  step = each("wait for\ns", "kfree(\np)", "write x ---> read x")
  alone = "reader       writer\n{step}"
  expect printed("{alone}\nFixes: 123\nCPU0  CPU1\nx = 1")
    == printed(alone) + notice(alone.lines().size + 1)
}

const titles: List<Text> = [
  "Task A|Task B",
  "CPU1|CPU0|CPU2",
  "reader|writer",
  "open()|close()",
  "Main thread|Signal handler",
  "write path|read path",
]

test "a second underlined line of names is refused, whatever the names are" {
  first = each("CPU0     CPU1\n----     ----", "left     right") + "\nx = 1\n         r = x\n"
  between = each("", "\n", "After the patch:\n", "\nAfter the patch, the two look like this.\n\n")
  names = titles[each(0..titles.size)].split('|').list()
  (divider, rule) = each(("     ", "-"), ("\t\t", "="), (" | ", "-"))

  // Right below a step, these are steps too.
  if between == "" and names.any(name => meaning.has_actions(name)) { return }
  above = first + between
  underline = names.map(name => rule.repeat(name.size)).join(divider)
  expect story.parse("{above}{names.join(divider)}\n{underline}\nlock m") fails :second_header(
    above.count("\n") + 1
  )
}

test "a second story may have one long underline, or a box" {
  second = each(
    "reader    writer\n----------------",
    "+--------+--------+\n| reader | writer |\n+--------+--------+",
  )
  expect story.parse("A    B\nx = 1\n\n{second}\nlock m") fails :second_header(_)
}

test "steps above a rule, and a table in the closing prose, start no second story" {
  text = each(
    "A         B\nx = 1\nfoo()     bar()\n----------------\nr = x",
    "A         B\nx = 1\nlock m    read x\n------    ------\nr = x",
    "A         B\nx = 1\n\nsleeps    wakes\n---",
    "A         B\nx = 1\n\nsleeps    wakes\n  :         :\nr = x",
    "| A | B |\n|---|---|\n| x = 1 | |\n|---|---|\n| sleeps | wakes |\n|---|---|",
    "| A      | B     |\n| x = 1  |       |\n| sleeps | wakes |\n+--------+-------+",
    "A         B\n(reader)  (writer)\n--------  --------\nx = 1",
    "A         B\nx = 1\n\nThe fix costs us very little time.\n\nBefore    After\n------    -----\n10        11",
  )
  expect story.parse(text).threads == ["A", "B"]
}
