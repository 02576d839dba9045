// Rule 11: it makes no difference whether a thread takes a lock by "lock m" or by waiting for it.
import random
import ./chance { pick }
import ./drawing { draw }
import ./findings { Verdict }
import ./layout
import ./model { Model }
import ./story

fn verdict(rows: [Str]) -> Verdict { findings.check(story.parse(draw(rows))) }

const lock_waits: List<Text> = ["wait for lock", "waits on the lock", "await mutex"]
const plain_waits: List<Text> = ["wait for", "waits on", "await"]

// Whether a move's neighbor in its thread takes the same lock, so that one may become a remark.
fn is_doubled(drawn: Model, at: Size) -> Bool {
  move = drawn.moves[at]
  before = drawn.moves[..at].last_where(other => other.thread == move.thread)
  after = drawn.moves[at + 1..].first_where(other => other.thread == move.thread)
  before?.sync == move.sync or after?.sync == move.sync
}

// Takes some of a model's locks by waiting for them, and adds a wait beside others.
fn reworded(edit rng: random.Rng, drawn: Model) -> Model {
  var changed = drawn, named = Set<Text>()
  for at, edit move in changed.moves {
    some(:lock(name)) = move.sync else continue
    if move.text.is_empty() or move.is_try or is_doubled(drawn, at) { continue }
    wait = "{pick(edit rng, lock_waits + plain_waits)} {name}"
    is_named = not named.add(name)
    move.text = match rng.below(5) {
      0 | 1 if move.way == :to_read => "{move.text}; {wait}"
      _ if move.way == :to_read => "{pick(edit rng, lock_waits)} {name} for reading"
      0 => "lock {name}; {wait}"
      1 => "{wait}; spin_lock(&{name})"
      2 => "{pick(edit rng, lock_waits)} {name}; {pick(edit rng, plain_waits)} {name}"
      3 if is_named => wait
      else => "{pick(edit rng, lock_waits)} {name}"
    }
  }

  changed
}

test "a story has the same verdict, whichever of its locks are waited for" (seed: u64) {
  var rng = random.new(seed)
  drawn = layout.any_model(edit rng)
  style = layout.Style { ..layout.any_style(edit rng), wraps: false }
  [expected, actual] = [drawn, reworded(edit rng, drawn)].map(version => {
    story.parse(style.retyped(seed, layout.steps_of(version), version.arrows))
  }) else panic("there are two")

  expect actual.steps.all(step => step.meaning.is_complete)
  expect findings.check(actual) == findings.check(expected)
}

test "a wait for a lock reads its name as a lock does" {
  name = each("m", "&m", "*m", "p->m", "locks[i++]", "lock", "m (again)", "|\n m")
  [waited, locked] = ["wait for lock", "lock"].map(verb => {
    step = "{verb} {name}".replace(" |", "")
    findings.check(
      story.parse(
        "A                             B\n{step}\n{step}\nx = 1\n{" ".repeat(30)}kfree(p); i++"
      )
    )
  }) else panic("there are two")

  expect waited == locked and locked.findings.any(finding => finding.is_impossible())
}

test "a wait beside the taking of its lock means no more than a comment" {
  wait = each("| wait for m", "| wait for lock m")
  rows = each(
    ["lock m", "| lock m", "W", "unlock m", "| x = 1"],
    ["lock m", "W", "| mutex_lock(&m)", "unlock m", "| x = 1"],
    ["lock m", "| lock m", "| (sleeps)", "W", "W"],
    ["| lock m; cond_wait(c, m)", "lock m; signal c", "W", "unlock m", "| x = 1"],
  )
  [waited, commented] = [wait, "| // a"].map(remark => verdict(rows.map(row => if row == "W" {
    remark
  } else {
    row
  }))) else panic("there are two")

  expect waited == commented and waited.findings == []
}

test "an arrow into such a wait doesn't show that the thread has gone on, and one out of it does" {
  (above, below) = each(("lock m", ""), ("", "lock m"))
  rows =
    "A            B\nlock m\n             {above}\n          +> wait for m\n          |  {below}"
  found = findings.check(story.parse("{rows}\nunlock m -+\n             x = 1"))
  expect found == Verdict { findings: [], waiting: [] }

  left = story.parse("A            B\nlock m\n             lock m\nx = 1 <----- wait for m")
  expect findings.check(left).findings.any(finding => finding.is_impossible())
}

test "an arrow enters a step at its lock, and not at the wait before that" {
  [waited, locked] = ["await m; lock m", "lock m"].map(step => {
    findings.check(
      story.parse("A            B\nlock m\n          +> {step}\n          |  x = 1\ny = 1 ----+")
    )
  }) else panic("there are two")

  expect waited == locked
}

fn syncs(column: Str) -> Text {
  steps = story.parse("A      B\nx = 1\n" + column.replace(" / ", "\n")).steps[1..]
  steps
    .map(step => {
      actions = step.meaning.actions.filter_map(action => action.sync.map(sync => "{sync}"))
      (if step.meaning.is_complete { actions } else { actions + ["?"] }).join(" ")
    })
    .join(" / ")
}

test "a wait is for a signal if it's a call, or the story signals its name or never locks it" {
  wait = syncs("wait for m")
  column = each("lock m / signal m / wait for m", "lock m / wait_event(m)", "lock n / wait for m")
  expect syncs(column).ends_with(" / {wait}")
  expect syncs("signal m / wait for lock m") == syncs("signal m / lock m")
}

test "a wait for no lock in particular is marked ?, unless something is called \"lock\"" {
  bare = each("wait for lock", "waits for the lock", "wait for lock (held by A)")
  expect syncs("lock m / {bare}") == syncs("lock m / foo()")
  expect syncs("{bare} / x++ / unlock") == syncs("lock / x++ / unlock")
  expect syncs("lock / {bare} / sleep / unlock") == syncs("lock / // a / sleep / unlock")
  expect syncs("signal lock / {bare}") == syncs("signal lock / wait(lock)")
}

test "a wait that's given a lock of the story's is a condition wait" (seed: u64) {
  var rng = random.new(seed)
  drawn = layout.any_model(edit rng)
  style = layout.Style { ..layout.any_style(edit rng), wraps: false }

  // The last step takes both locks, in case no other does.
  rows = layout.steps_of(drawn) + [["lock m; lock n; lock p->n", "", ""]]
  shortened = rows.map(row => row.map(step => step.replace("cond_wait", "wait")))
  [expected, actual] = [rows, shortened].map(steps => {
    story.parse(style.retyped(seed, steps, drawn.arrows))
  }) else panic("there are two")

  expect actual.steps.map(step => step.meaning) == expected.steps.map(step => step.meaning)
}

test "the lock of a condition wait may be taken in any way" {
  (taking, lock) = each(
    ("pthread_mutex_lock(&m)", "&m"),
    ("wait for lock m", "m"),
    ("trylock m", "m"),
    ("lock dev->m; d = dev", "d->m"),
    ("lock(sk_lock-AF_INET#8)", "sk_lock-AF_INET#8"),
  )
  step =
    each("1. W(cv, L)", "while (!done) W(cv, L)", "r = W(&cv, L) // wait(a, b)").replace("L", lock)
  expect syncs("{taking} / {step.replace("W(", each("wait(", "await("))}")
    == syncs("{taking} / {step.replace("W(", "cond_wait(")}")
}

test "any other wait with more arguments keeps the lock, and is marked ?" {
  step = each("wait(cv, n)", "wait(cv, m, 10)", "wait(cv, m == 1)", "wait(cv, 5)")
  expect syncs("lock m / {step}") == syncs("lock m / wait(cv); foo()")
  expect syncs("lock m / {each("cv.wait(cv, m)", "waits(cv, m)")}") == syncs("lock m / foo()")
}
