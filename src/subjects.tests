import random
import ./chance { pick }
import ./drawing { draw, explained, safe, show }
import ./findings
import ./story

test "a lock that's taken through a copy is its object's" {
  (take_it, release) = each(
    ("lock p->m", "unlock p->m"),
    ("spin_lock(&p->m)", "spin_unlock(&dev->buf->m)"),
    ("lock dev->buf->m", "unlock p->m"),
    ("trylock p->m", "unlock dev->buf->m"),
    ("wait for p->m", "unlock p->m"),
    ("l = p->m; lock l", "unlock l"),
    ("lock p->m", "q = p; p = NULL; unlock q->m"),
  )
  expect explained([
    "p = dev->buf; {take_it}",
    "dev->buf->len++; {release}",
    "| lock dev->buf->m; dev->buf->len++",
    "| unlock dev->buf->m",
  ]) == safe
}

test "so is a signal, even if its field is assigned to" {
  expect explained([
    "p = dev->buf; p->len = 1; complete(&p->done)",
    "| wait dev->buf->done; use dev->buf->len",
  ]) == safe
  expect explained(["d = dev; signal d->ready", "| wait dev->ready; x = 1"]) == safe
  expect explained(["d = dev; wait d->ready", "| dev->ready = 1; signal dev->ready", "x = 1"])
    == safe
}

test "a lock that's spelled the same still matches, whichever thread comes first" {
  turns = [
    "lock p->m; x++; unlock p->m",
    "| local p; p = a; lock p->m; x++; unlock p->m",
    "| | lock a->m; x++; unlock a->m",
  ]
  first = each(0..3)
  order = each([0, 1, 2], [0, 2, 1])
  expect explained(order.map(at => turns[(first + at) % 3])) == safe
  expect explained(["p = a; lock p->m", "p = b; unlock p->m", "| lock a->m; x++"]) == safe
}

test "one name may lead to two locks in turn" {
  rows = ["p = a; lock p->m; x++; unlock p->m", "p = b; lock p->m; y++; unlock p->m"]
  expect explained(rows + ["| lock a->m; lock b->m; x++; y++"]) == safe
  expect explained(rows + ["| lock b->m; x++"]).starts_with("Not forced: [1] A writes x")
  expect explained([
    "p = d->buf; lock d->buf->m; unlock p->m",
    "d->buf = b; lock p->m; lock d->buf->m; x++",
  ]) == safe
  expect explained(["p = head; lock p->m; q = p", "p = p->next; lock p->m; unlock q->m"]) == safe
}

test "two locks that a thread holds at once don't become one through a shared spelling" {
  expect explained([
    "int *p = a; lock p->m; unlock p->m",
    "| int *p = b; lock p->m; unlock p->m",
    "| | lock a->m; lock b->m; x++",
  ]) == safe
}

test "a lock in private memory stays private through a copy" {
  expect explained([
    "void *p = kmalloc(8) | void *p = kmalloc(8)",
    "a = p; lock a->m; x++; unlock p->m",
    "| b = p; lock b->m; x++; unlock b->m",
  ]).contains("A holds p->m, and B holds b->m.")
}

test "the report spells a lock as each thread did" {
  expect explained(["d = dev; lock d->m", "x++; unlock d->m", "| | x++", "| lock dev->m", "| x++"])
      .lines()
      .filter(line => line.contains("holds"))
    == [
      "  Nothing orders them. A holds d->m, and C holds no lock.",
      "  Nothing orders them. C holds no lock, and B holds dev->m.",
    ]
}

test "a thread that has two names for a lock is quoted by the one that it used last" {
  expect explained(["d = dev; rlock(d->m)", "x++", "rlock(dev->m)", "y++", "| x++; y++"])
      .lines()
      .filter(line => line.contains("holds"))
    == [
      "  Nothing orders them. A holds d->m for reading, and B holds no lock.",
      "  Nothing orders them. A holds dev->m for reading, and B holds no lock.",
    ]
}

test "a step that's held up under another name is linked to its obstacle" {
  expect explained(["lock dev->m", "| d = dev; lock d->m", "| x++"]) == """
    Impossible: [1] B can't go on yet.
      On line 3 it has to wait for lock d->m, which A has held since line 2.
      B copied d from dev on line 3.

    The drawn order is impossible, with no races.
    """
  expect explained(["l = a; lock l", "| lock b", "lock b", "| lock a"]) == """
    Deadlock: [1] A waits for lock b, which B has held since line 3.
    Deadlock: [2] B waits for lock a, which A has held since line 2.
      A copied l from a on line 2.

    The drawn order is possible, with no races and 1 deadlock.
    """
  expect explained(["wait dev->s", "x++", "| d = dev; signal d->s"])
    .contains("comes from B on line 4.\n  B copied d from dev on line 4.")
  expect not explained(["int *d = dev; lock d->m", "| int *d = dev; lock d->m; x++"])
    .contains("copied")
}

test "a wait that's only a remark may be all that links two names" {
  expect explained(["lock p->m", "| p = a; wait for p->m; lock a->m; x++"])
    .contains("has to wait for lock a->m, which A has held since line 2.")
}

test "two locks that are reached by one name may be held at the same time" {
  expect explained([
    "int *q = a; lock q->m; unlock q->m",
    "| int *q = b; lock q->m; unlock q->m",
    "lock a->m",
    "| lock b->m; unlock b->m",
    "unlock a->m",
  ]) == safe
}

// A thread's turn under the lock of `object`, which it reaches through `names`, one after another.
data Visit { thread: Size, object: Text, names: List<Text> }

fn any_visit(edit rng: random.Rng, object: Str) -> Visit {
  names: List<Text> = match rng.below(5) {
    0 => []
    1 => ["r"]
    2 => ["q", "r"]
    else => ["q"]
  }

  Visit { thread: rng.below(3), object, names }
}

// The lock is written by its object's name, or else by the last copy's.
fn Visit.steps(self, through_copies: Bool) -> List<Text> {
  var opening = "", name = @object
  for variable in @names {
    opening += "int *{variable} = {name}; "
    name = variable
  }

  lock = "{if through_copies { name } else { @object }}->m"
  ["{opening}lock {lock}", "total++", "unlock {lock}"]
}

// The steps of each finding, where the threads' visits are shuffled together.
fn numbered_steps(visits: [Visit], through_copies: Bool, seed: u64) -> List<List<Size>> {
  var rng = random.new(seed), rows = List<Text>()
  var columns = List.filled_by(3, thread => {
    own = visits.filter(visit => visit.thread == thread)
    own.flat_map(visit => visit.steps(through_copies)).reversed()
  })

  while columns.any(column => not column.is_empty()) {
    thread = rng.below(3)
    for _ in 0..3 * rng.below(2) + rng.below(2) {
      if columns[thread].pop() is some(step) { rows.push("| ".repeat(thread) + step) }
    }
  }

  text = draw(rows.map(row => row[..]))
  show(text)
  findings.check(story.parse(text)).findings.map(finding => finding.steps())
}

test "where each lock is taken by its own name too, a copy leads to just that lock" (seed: u64) {
  var rng = random.new(seed)
  objects: List<Text> = ["a", "b", "dev->c"]
  var visits = objects.map(object => Visit { thread: rng.below(3), object, names: [] })
  for _ in 0..rng.below(8) { visits.push(any_visit(edit rng, pick(edit rng, objects))) }

  rng.shuffle(edit visits)
  expect numbered_steps(visits, through_copies: true, seed)
    == numbered_steps(visits, through_copies: false, seed)
}

test "where at most one lock is taken by its own name, one spelling is one lock" (seed: u64) {
  var rng = random.new(seed)
  objects: List<Text> = ["a", "b", "dev->c"]
  var visits = List<Visit>()
  for thread in 0..3 {
    visits.push(Visit { thread, object: pick(edit rng, objects), names: ["q"] })
    if rng.below(2) == 0 { visits[thread].names.push("r{rng.below(2)}") }
  }

  named = visits[rng.below(3)].object
  if rng.below(2) == 0 {
    visits.push(Visit { thread: rng.below(3), object: named, names: [] })
  }

  rng.shuffle(edit visits)
  same = visits.map(visit => Visit { ..visit, object: "a" })
  expect numbered_steps(visits, through_copies: true, seed)
    == numbered_steps(same, through_copies: false, seed)
}

// Whether A's and B's writes race, under `a->m` and `b->m`, once each has locked its `q->m`.
fn are_two_locks(first: Str, second: Str, third: Str = "") -> Bool {
  explained([
    "{first}; lock q->m; unlock q->m",
    "| {second}; lock q->m; unlock q->m",
    "| | {third}",
    "lock a->m; x++; unlock a->m",
    "| lock b->m; x++; unlock b->m",
  ]).contains("Race: [1] A writes x")
}

test "two names are two locks, unless a copy makes them one object" {
  expect are_two_locks("int *a = d->rx, *q = a", "int *b = d->tx, *q = b")
  expect not are_two_locks("int *q = a", "int *b = a, *q = b")
  expect not are_two_locks("int *a = d->rx, *q = a", "int *b = d->rx, *q = b")
  expect not are_two_locks("int *q = a", "int *q = b", "b = a; lock b->m; unlock b->m")
}

test "a spelling that leads to two locks doesn't give either to a third thread" {
  (opening, lock) = (each("int *q = c", "local q"), each("a->m", "b->m"))
  expect explained([
    "int *q = a; lock q->m; unlock q->m; lock a->m; unlock a->m",
    "| int *q = b; lock q->m; unlock q->m; lock b->m; unlock b->m",
    "| | {opening}; lock q->m; x++",
    "lock {lock}; x++",
  ]).starts_with("Race: [1] C writes x")
}

test "two signals that threads reach by one name stay two as well" {
  expect explained([
    "int *q = a; x = 1; signal q->s; signal a->s",
    "| int *q = b; wait q->s; r = x",
    "| | signal b->s",
  ]).contains("A writes x")
}
