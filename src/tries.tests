// Rules 2 and 8 for tries, and how a try's outcome is decided.
import ./drawing { draw, explained, safe }
import ./story

// What A's first try comes to, where its steps are given, with a ? if that step is marked.
fn outcome(steps: Str) -> Text {
  step = story.parse(draw(steps.split_text(" / "))).steps[0]
  action = step.meaning.actions.first_where(action => action.is_try()) else return "unread"
  (if action.sync is some(:lock(_)) { "takes" } else { "nothing" })
    + if step.meaning.is_complete { "" } else { "?" }
}

test "a try succeeded if a release comes next, whatever is done with its value" {
  step = each(
    "T",
    "if (T) \{",
    "if (!T)",
    "while (T != 0);",
    "ok = T",
    "int busy = !T",
    "if (x && T == 0) return",
  ).replace("T", each("mutex_trylock(&m)", "m.try_lock()", "trylock m"))
  expect outcome("{step} / x++ / unlock n / {each("unlock m", "up_read(&m)", "cond_wait(c, m)")}")
    == "takes"
  expect outcome("{step} / x++") == "nothing?"
}

test "a try in a condition counts, even if what it guards isn't understood" {
  expect outcome("{each("if", "else if")} (!mutex_trylock(&m)) goto out; / unlock m") == "takes?"
  expect outcome("if (x) goto out; / unlock m") == "unread"
}

test "a try is unknown if its thread's next action on that lock is any other" {
  expect outcome("trylock m / {each("lock m", "trylock m", "wait for m")} / unlock m") == "nothing?"
  expect outcome("trylock m / {each("| unlock m", "unlock n", "// unlock m")}") == "nothing?"
}

test "a word in the step says what happened, whatever comes next" {
  attempt = each("trylock m", "spin_trylock(&p->m)", "if (!m.try_lock())", "ok = read_trylock(&m);")
  wording = each(
    " W",
    " W.",
    " (W)",
    " (W, as A has it)",
    " W (too soon)",
    ", W",
    ": W",
    " -> W",
    " --> W",
    " -- W",
    " ... W",
    " [W]",
    " <-- it W",
    " /* so */ W",
    " W; x++",
    " W -> x++",
  )
  below = each("x++", "unlock m; unlock p->m")
  step = attempt + wording
  expect (step, outcome("{step.replace("W", "succeeds")} / {below}")) == (step, "takes")
  expect (step, outcome("{step.replace("W", "Fails")} / {below}")) == (step, "nothing")
}

test "it does so in a wrapped step too, and before words that aren't understood" {
  expect outcome(each("trylock / m succeeds", "spin_trylock( / &m) succeeds", "trylock succeeds"))
    == "takes"
  expect outcome("{each("trylock m", "spin_trylock(&m)")} succeeds at long last") == "takes?"
  expect outcome("spin_trylock(&m) this time succeeds") == "takes?"
}

test "it doesn't in a comment, before the try, in another step or as a name in code" {
  step = each(
    "T // fails",
    "T /* fails */",
    "T # fails",
    "x++ (fails); T",
    "T / fails",
    "T; fails++",
    "T; p->fails = 1",
    "T; n = fails",
    "T; if (fails)",
    "T; s = \"fails\"",
  ).replace("T", each("trylock m", "spin_trylock(&m)"))
  expect (step, outcome("{step} / unlock m")) == (step, "takes")
}

test "a change beside the word isn't lost with it" {
  change = each("x-- W", "W --x", "W, x++", "x = 1 (W)", "W; fails++; x += 1", "(W) x = 1")
  step = "if (spin_trylock(&m)) " + change.replace("W", each("succeeds", "fails"))
  expect (step, explained([step, "| r = x"]).contains("A writes x")) == (step, true)
}

test "a word is about the nearest try" {
  expect outcome("trylock a; trylock b fails") == "nothing?"
  expect outcome("trylock a succeeds; trylock b fails") == "takes"
}

test "a try that fails is always possible, and orders nothing" {
  expect explained([each("", "lock m"), "trylock m fails", "| trylock m fails"]) == safe
  expect explained(["x++; lock m; unlock m", "| trylock m fails; x++"]).starts_with("Race:")
  expect explained(["kfree(p)", "trylock p->m fails"]).starts_with("Use after free:")
}

test "a try that isn't known to have succeeded protects nothing and orders nothing" {
  expect explained(["lock m; x++; unlock m", "| trylock m; x++"])
    .contains("Nothing orders them. A holds m, and B holds no lock.")
}

test "one that succeeded counts as taking the lock" {
  expect explained(["lock m; x++; unlock m", "| trylock m; x++; unlock m"]) == safe
  expect explained(["x++; lock m; unlock m", "| trylock m; unlock m; x++"])
    .starts_with("Not forced:")
  expect explained(["trylock m", "| lock m; x++", "unlock m"])
    .starts_with("Impossible: [1] B can't go on")
}

test "a try never waits" {
  expect explained(["rlock(m)", "| trylock m", "unlock m", "| unlock m"]).starts_with(
    "Impossible: [1] B can't take lock m, which A has held for reading since line 2.\n\n"
  )
  expect explained(["rlock(m)", "| lock m", "| | read_trylock(m)", "| | unlock m"]).ends_with(safe)
  expect explained(["lock m", "unlock m | trylock m", "| unlock m"]) == safe
  expect not explained(["lock m", each("| trylock m", "| trylock m succeeds", "| trylock m fails")])
    .contains("wait")
}

test "any try shows that its thread has gone on" {
  expect explained(["lock m", "| lock m", "| trylock n"]).starts_with("Impossible:")
}

test "any try reads the object that its lock is in" {
  expect explained(["kfree(p)", "spin_trylock(&p->m)", each("", "unlock p->m")])
    .starts_with("Use after free:")
}

test "a try at a lock in private memory is its thread's own" {
  own = "void *p = kmalloc(8)"
  expect explained(["{own} | {own}", "lock p->m", "| trylock p->m; unlock p->m"]) == safe
}

test "after an impossible try, the earlier holder is named" {
  expect explained(["| lock m", "trylock m", "| | lock m; x++", "unlock m"])
    .contains("wait for lock m, which B has held since line 2.")
}
