// Rule 14, and how a try's outcome is decided.
import ./drawing { draw, explained }
import ./story

const safe = "The drawn order is possible, with no races."

// What A's first try comes to, where its steps are given, with a ? if that step is marked.
fn outcome(steps: Str) -> Text {
  step = story.parse(draw(steps.split_text(" / "))).steps[0]
  action = step.meaning.actions.first_where(
    action => action.is_try or action.sync is some(:attempt(_))
  ) else return "unread"
  (if action.is_try { "takes" } else { "nothing" })
    + if step.meaning.is_complete { "" } else { "?" }
}

test "a try succeeded if a release comes next, whatever is done with its value" {
  step = each(
    "T",
    "if (T) \{",
    "if (!T)",
    "while (T != 0);",
    "ok = T",
    "int busy = !T",
    "if (x && T == 0) return",
  ).replace("T", each("mutex_trylock(&m)", "m.try_lock()", "trylock m"))
  expect outcome("{step} / x++ / unlock n / {each("unlock m", "up_read(&m)", "cond_wait(c, m)")}")
    == "takes"
  expect outcome("{step} / x++") == "nothing?"
}

test "a try in a condition counts, even if what it guards isn't understood" {
  expect outcome("{each("if", "else if")} (!mutex_trylock(&m)) goto out; / unlock m") == "takes?"
  expect outcome("if (x) goto out; / unlock m") == "unread"
}

test "a try is unknown if its thread's next action on that lock is any other" {
  expect outcome("trylock m / {each("lock m", "trylock m", "wait for m")} / unlock m") == "nothing?"
  expect outcome("trylock m / {each("| unlock m", "unlock n", "// unlock m")}") == "nothing?"
}

test "a try that isn't known to have succeeded protects nothing and orders nothing" {
  expect explained(["lock m; x++; unlock m", "| trylock m; x++"])
    .contains("Nothing orders them. A holds m, and B holds no lock.")
}

test "one that succeeded counts as taking the lock" {
  expect explained(["lock m; x++; unlock m", "| trylock m; x++; unlock m"]) == safe
  expect explained(["x++; lock m; unlock m", "| trylock m; unlock m; x++"])
    .starts_with("Not forced:")
  expect explained(["trylock m", "| lock m; x++", "unlock m"])
    .starts_with("Impossible: [1] B can't go on")
}

test "a try never waits" {
  expect explained(["rlock(m)", "| trylock m", "unlock m", "| unlock m"]).starts_with(
    "Impossible: [1] B can't take lock m, which A has held for reading since line 2.\n\n"
  )
  expect explained(["rlock(m)", "| lock m", "| | read_trylock(m)", "| | unlock m"]).ends_with(safe)
  expect explained(["lock m", "unlock m | trylock m", "| unlock m"]) == safe
  expect not explained(["lock m", "| trylock m"]).contains("wait")
}

test "any try shows that its thread has gone on" {
  expect explained(["lock m", "| lock m", "| trylock n"]).starts_with("Impossible:")
}

test "any try reads the object that its lock is in" {
  expect explained(["kfree(p)", "spin_trylock(&p->m)", each("", "unlock p->m")])
    .starts_with("Use after free:")
}

test "a try at a lock in private memory is its thread's own" {
  own = "void *p = kmalloc(8)"
  expect explained(["{own} | {own}", "lock p->m", "| trylock p->m; unlock p->m"]) == safe
}

test "after an impossible try, the earlier holder is named" {
  expect explained(["| lock m", "trylock m", "| | lock m; x++", "unlock m"])
    .contains("wait for lock m, which B has held since line 2.")
}
