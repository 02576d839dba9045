import ./drawing { explained }
import ./meaning
import ./story

// The locks that a step takes, tries or releases, with a ? if part of it wasn't understood.
fn names(text: Str) -> Text {
  understood = meaning.of(text)
  locks = understood.actions
    .filter(action => action.sync?.uses_lock() == true)
    .map(action => copy action.subject_name)
  Set.of(locks).keys().join(" ") + if understood.is_complete { "" } else { "?" }
}

test "hyphens and endings are part of a lock's name" {
  name = each("m", "k-sk_lock-AF_INET6", "sb->s_type->key", "p->a-b", "locks[i-j]")
    + each("", "#8", "/1", "#18/2")
  call = each(
    "lock(N);",
    "rlock(&N)",
    "unlock(N)",
    "spin_lock_irqsave(&N, flags)",
    "if (spin_trylock(&N)) fails",
    "cond_wait(&c, &N)",
  )
  expect names(call.replace("N)", "{name})").replace("N,", "{name},")) == name
}

test "anything else in such a call is still code" {
  expect names(
    "lock({each("a - b", "a -b", "a-1", "a1-b", "m / 1", "m/n", "m#8x", "m#8->n", "a-b+1", "-a")})"
  ) == "?"
  expect names(each("lock m#8", "lock a-b", "p.lock(a-b)", "wait_event(a-b)")) == "?"
}

test "a subtraction elsewhere in the step still reads its names" {
  expect explained([each("lock(a-b); x = i-j", "lock(locks[i-j]#2)", "x = lock(i-j+1)"), "| j++"])
    .starts_with("Race:")
}

test "two endings make two locks" {
  (first, second) = (each("m", "m#8", "m#9", "m/1"), each("m", "m#8", "m#9", "m/1"))
  expect explained(["lock({first})", "lock({second})"]).starts_with("Deadlock:")
    == (first == second)
}

test "such a lock is still in its object" {
  expect explained(["kfree(p)", "lock(&p->m#2)"]).starts_with("Use after free:")
  own = "void *p = kmalloc(8)"
  expect not explained(["{own} | {own}", "lock(&p->m#2)", "| lock(&p->m#2)"]).contains("waiting")
}

test "such a call isn't the name of a bare lock above it" {
  expect explained(["lock", "lock(a-b)", "| lock(a-b)"]).starts_with("Still waiting:")
}

test "an arrow passes over lockdep's banner, as over any remark" {
  parsed =
    story.parse("A            B\nx = 1 ------>\n             *** DEADLOCK ***\n             r = x")
  expect parsed.arrows.map(arrow => parsed.steps[arrow.head].text) == ["r = x"]
}
