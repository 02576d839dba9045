import ./story

// Takes a column's lines with a / between them.
fn passages(column: Str) -> List<Passage> {
  var lines = List<Passage>()
  for at, text in column.split_text(" / ") {
    if text.is_empty() { continue }
    follows_gap = lines.last()?.last_line != at - 1
    lines.push(Passage { first_line: at, last_line: at, text, code: text, follows_gap })
  }

  lines
}

// Returns a column's steps in the same form.
fn joined(column: Str) -> Text {
  join(passages(column)).map(passage => passage.text.replace("\n", " ")).join(" / ")
}

test "open brackets" {
  expect joined("lock_irq(&l, / f(a, / b)) / x = 1") == "lock_irq(&l, f(a, b)) / x = 1"
  expect joined("foo( / x = 1 / y = 2") == "foo( / x = 1 / y = 2"
}

test "operators at either end" {
  expect joined("x = / a + / b / && c / y++ / z++") == "x = a + b && c / y++ / z++"
  expect joined("dev-> / count = 1") == "dev->count = 1"
  expect joined("dev / ->count = 1") == "dev ->count = 1"
}

test "a name that's cut in two" {
  expect joined("spin_ / lock / (&m)") == "spin_lock (&m)"
  expect joined("read coun\\ / ter") == "read counter"
}

test "words" {
  expect joined("wait / for / done / write / p->x / set y / to 1")
    == "wait for done / write p->x / set y to 1"
  expect joined("1. free the / buffer") == "1. free the buffer"
}

test "a step with several actions may wrap in any of them" {
  expect joined("x = 1; lock / m; read / y; kfree / (p)") == "x = 1; lock m; read y; kfree (p)"
  expect joined("lock m; / wait for / s") == "lock m; / wait for s"
}

test "an object's name may be cut after a line that's only its verb" {
  expect joined("lock / p-> / m") == "lock p->m"
  expect joined("lock / p-> / n = 1") == "lock / p->n = 1"
}

test "separate steps stay apart" {
  column = each(
    "lock / x = 1 / unlock / read x",
    "read x / sleep",
    "wait s / (blocks)",
    "close() -> / lock m",
    "close / -> free p / => lock m",
  )
  expect joined(column) == column
  expect joined("write /  / x") == "write / x"
}

// Each of these is a whole step, about the name N.
const whole_steps: List<Text> = [
  "read N", "delete N", "wait for N", "lock N", "set x = N", "r = N", "r = p->N", "++N", "N++",
  "N = 0", "N->n = 0", "N.lock()", "if (N)", "return N", "kfree(N);", "x = 1; unlock N",
]

test "two whole steps stay apart, however their names are spelled" {
  name = each("a", "a_", "_a", "a__", "A_", "a1", "größe_", "数")
  (first, second) = (whole_steps[each(0..whole_steps.size)], whole_steps[each(0..whole_steps.size)])
  column = "{first} / {second}".replace("N", name)
  expect joined(column) == column
}

const labels: List<Text> = [
  "1.", "2)", "(3)", "t4:", "[5]", "#6", "#7:", "-", "->", "`->", "+--", "--", "`-", "|-", "\\_",
]

fn meanings(column: Str) -> List<vocabulary.Meaning> {
  join(passages(column)).map(passage => meaning.of(passage.code))
}

test "a label leaves a step, and the step above it, as they were" {
  step =
    each("x = 1", "p->x", "read x", "spin_lock(&m)", "kfree( / p)", "p-> / x = 1", "wait for / s")
  above = each("foo()", "lock m;", "y = 1")
  expect meanings("{above} / {labels[each(0..labels.size)]} {step}") == meanings("{above} / {step}")
}

test "a lock that has no name doesn't take one from the next step" {
  column = each("lock / x++ / unlock / return", "lock / sleep / unlock")
  expect joined(column) == column
}

test "an assignment may wrap after a minus" { expect joined("x = y - / z") == "x = y - z" }

test "a step of one word may go anywhere among locks that have no names" {
  var lines: List<Text> = ["lock", "x++", "unlock", "Lock", "unlock"]
  lines.insert(each(0..=5), each("sleep", "return", "done", "p->x", "schedule()"))
  column = lines.join(" / ")
  expect joined(column) == column
}

test "an assignment may wrap after any of its operators" {
  operator = each("+", "-", "*", "/", "%", "&", "^", "<<", ">>", "<", ">", "==", "!=", "&&", "||")
  left = each("y", "1", "f(y)", "a[i]")
  expect meanings("x = {left}{operator} / z") == meanings("x = {left}{operator} z")
}

test "below centered names, a lock that's cut after its name shows where its column begins" {
  (above, below) =
    each(("lock m for read", "ing"), ("lock p->m f", "or writing"), ("trylock p->m succ", "eeds"))
  parsed = story.parse(
    "     CPU0                CPU1\nx = 1               {above}\\\n                           {below}"
  )
  expect parsed.steps.map(step => (step.thread, step.text[..]))
    == [(0, "x = 1"), (1, "{above}{below}")]
}
