import ./drawing { explained }

// The report's lines that begin a finding or name a copy. The first row is on line 2.
fn finding_lines(rows: [Str]) -> List<Text> {
  explained(rows)
    .lines()
    .filter(line => line.has('[') or line.contains(" copied "))
    .map(line => copy line.trim())
}

// Whether A's last step and B's `dev->buf->len = 0` are found to meet.
fn meets(steps: Str) -> Bool {
  rows = steps.split_text(" / ").map(step => step[..]) + ["| dev->buf->len = 0"]
  finding_lines(rows).any(line => line.contains("B writes dev->buf->len"))
}

test "what's done through a copy is done to its object" {
  step = each("p->len = 1", "r = p->len", "kfree(p)", "use p", "*p = 0", "if (p->len.a)")
  expect (step, meets("p = dev->buf / {step}")) == (step, true)
  expect meets(each("d = dev / d->buf->len++", "d = dev / p = d->buf / q = p / kfree(q)"))
  expect meets(each("local p / p = dev->buf, p->len = 1", "alloc(p), p = dev->buf, p->len = 1"))
}

test "other fields, the pointer itself and what the object points to are apart" {
  step = each("p->size = 1", "if (p)", "p = NULL", "p = kmalloc(8)", "alloc p", "p.len = 1")
  expect (step, meets("p = dev->buf / {step}")) == (step, false)
  expect finding_lines(["p = dev->buf", "p->next->len = 0", "| dev->buf->len = 0"]) == []
}

test "a copy lasts until its own thread gives the name another value" {
  ending =
    each("p = get()", "p++", "p = q", "set p to NULL", "alloc p", "WRITE_ONCE(p, q)", "p = p->a")
  expect (ending, meets("p = dev->buf / {ending} / p->len = 1")) == (ending, false)
  other = each("| | p = get()", "p = p", "write p", "get(&p)", "*p = 1", "q->p = 1")
  rows = ["p = dev->buf", other, "p->len = 1", "| dev->buf->len = 0"]
  expect (other, explained(rows).contains("A writes p->len, and [")) == (other, true)
  expect meets("p = dev->buf / q = p / p = NULL / q->len = 1")
}

test "a copy is only its own thread's" { expect not meets("| | p = dev->buf / p->len = 1") }

test "going through a copy doesn't read its source again" {
  expect finding_lines(["p = dev->buf; signal s", "| wait s; dev->buf = NULL", "p->len = 0"]) == []
}

test "names that are spelled the same still match, and need no copy" {
  source = each("dev->buf", "dev->spare")
  expect finding_lines(["int *p = dev->buf | int *p = {source}", "p->len = 0 | kfree(p)"])
    == ["Race: [1] A writes p->len, and [2] B frees p."]
}

test "a copy of a copy also matches the name in between" {
  expect finding_lines(["local p; p = dev->buf", "q = p", "q->len = 0 | kfree(p)"])
    == ["Race: [1] A writes q->len, and [2] B frees p.", "A copied q from p on line 3."]
}

test "copies are listed by line, then by column, then as they're written" {
  expect finding_lines([
    "| b = dev",
    "z = dev; a = z->buf | c = b->buf; other = dev",
    "a->n++ | c->n++",
  ])
    == [
      "Race: [1] A writes a->n, and [2] B writes c->n.",
      "B copied b from dev on line 2.",
      "A copied z from dev on line 3.",
      "A copied a from z->buf on line 3.",
      "B copied c from b->buf on line 3.",
    ]
}

test "a copy of private memory is private, but not what its fields point to" {
  own = "void *p = kmalloc(8) | void *p = kmalloc(8)"
  expect finding_lines([own, "a = p | b = p", "a->n++ | b->n++; p->n++"]) == []
  expect finding_lines([own, "a = p->dev", "a->n++ | p->dev->n++"])
    .has("A copied a from p->dev on line 3.")
}

fn has_race_with_free(rows: [Str]) -> Bool {
  finding_lines(rows).any(line => line.starts_with("Race:") and line.contains("frees"))
}

test "a copy keeps the old object when its source is replaced" {
  change = each("dev->buf = NULL", "dev->buf = kmalloc(8)", "dev = next", "d = dev; d->buf = b")
  expect not has_race_with_free([
    "p = dev->buf",
    "{change}; signal s",
    "kfree(p) | wait s; dev->buf->len = 0",
  ])
  expect has_race_with_free([
    "| q = dev->buf; signal t",
    "wait t; p = dev->buf",
    change,
    "kfree(p) | q->len = 0",
  ])
}

test "being lower on the page than the replacement doesn't make it another object" {
  expect has_race_with_free(["p = dev->buf", "dev->buf = NULL", "kfree(p)", "| dev->buf->len = 0"])
  expect has_race_with_free(["p = dev->buf", "| dev->buf = b", "| kfree(dev->buf) ", "p->len = 0"])
}

test "an object that's taken out under a lock may be freed outside it" {
  expect finding_lines([
    "lock m; p = dev->buf; dev->buf = NULL",
    "unlock m; kfree(p)",
    "| lock m",
    each("| dev->buf->len++; unlock m", "| q = dev->buf; dev->buf = 0; unlock m; kfree(q)"),
  ]) == []
}

test "a copy of a new object races with its allocation, and one of the old object doesn't" {
  expect finding_lines(["dev->buf = kmalloc(8)", "| p = dev->buf", "| p->len = 0"])
    .has("Race: [1] A allocates dev->buf, and [3] B writes p->len.")
  expect finding_lines(["p = dev->buf; signal s", "p->len = 0 | wait s; dev->buf = kmalloc(8)"])
    == []
}

test "a copy that misses a free only by who took a lock first is pointed out" {
  expect finding_lines([
    "lock m; kfree(dev->buf)",
    "dev->buf = NULL; unlock m",
    "| lock m; p = dev->buf; unlock m",
    "| p->len = 0",
  ])
    == [
      "Not forced: [1] A frees dev->buf before [2] B writes p->len.",
      "B copied p from dev->buf on line 4.",
    ]
}

test "another thread's own variable, or another object's field, replaces nothing" {
  change = each("dev = get()", "struct dev *dev = arg", "other->buf = NULL", "write dev->buf")
  expect has_race_with_free([
    "p = dev->buf; signal s",
    "| wait s; {change}",
    "p->len = 0 | kfree(dev->buf)",
  ])
  expect has_race_with_free([
    "local dev; p = dev->buf",
    "dev = NULL; signal s",
    "p->len = 0 | wait s; kfree(dev->buf)",
  ])
}

// The uses after free where steps run one after another. One that begins with | is B's.
fn stale(steps: Str) -> List<Text> {
  explained(steps.split_text(" / ").map(step => step[..])).lines().filter_map(line => {
    (try line.strip_prefix("Use after free: ")).words().filter(word => word[0] != '[').join(" ")
  })
}

test "a copy of what was freed stays stale, whatever its source is given" {
  renewal = each("dev->buf = NULL", "dev->buf = kmalloc(8)", "alloc dev->buf", "dev = next")
  expect stale("p = dev->buf / | kfree(dev->buf) / | {renewal} / p->len = 0")
    == ["B frees dev->buf, and then A writes p->len."]
  expect stale("p = dev->buf / | q = dev->buf / | {renewal} / | kfree(q) / kfree(p)")
    == ["B frees q, and then A frees p."]
  expect stale("kfree(dev->buf) / | p = dev->buf / {renewal} / | use p")
    == ["A frees dev->buf, and then B reads p."]
}

test "the source of a freed copy stays stale, whatever the copy is given" {
  renewal = each("p = NULL", "p = kmalloc(8)", "p = q")
  expect stale("p = dev->buf / kfree(p) / {renewal} / | dev->buf->len++")
    == ["A frees p, and then B writes dev->buf->len."]
  expect stale("q = p / kfree(p) / p = NULL / p = q / p->n++")
    == ["A frees p, and then A writes p->n."]
}

test "a new object isn't stale" {
  steps = each(
    "kfree(dev->buf) / dev->buf = kmalloc(8) / | p = dev->buf / | p->len = 0",
    "p = dev->buf / dev->buf = kmalloc(8) / kfree(p) / | dev->buf->len = 0",
    "p = dev->buf / | dev->buf = b / kfree(p) / | dev->buf->len = 0",
    "p = dev->buf / kfree(p) / dev->buf = b / | dev->buf->len = 0",
    "p = dev->buf / | dev->buf = b / | kfree(dev->buf) / p->len = 0",
    "kfree(dev->buf) / | d = dev / | d->buf = kmalloc(8) / dev->buf->len = 0",
    "d = dev / kfree(d->buf) / | dev->buf = kmalloc(8) / d->buf->len = 0",
    "void *p = dev->buf / kfree(p) / p = get() / p->len = 0",
    "local p / p = q / kfree(p) / q = kmalloc(8) / p = q / p->len = 0",
    "local p / kfree(p) / p = q / p = get() / p->len = 0",
    "local p / kfree(p) / p = dev->buf / p->len = 0",
    "local p, n / p = head / n = p->next / kfree(p) / p = n / n = p->next / kfree(p) / use n",
    "q = p / kfree(q) / | void *p = kmalloc(8) / | p->len = 0",
  )
  expect (steps, stale(steps)) == (steps, [])
}

test "after a free, another thread's assignment renews no name, with a copy or without" {
  free = each("kfree(dev->buf)", "p = dev->buf; kfree(p)")
  use = each("dev->buf->len = 0", "q = dev->buf; q->len = 0")
  expect stale("{free} / | dev->buf = cached / | {use}").size == 1
}

test "a copy is followed through a pointer that's freed, and past one" {
  expect stale("d = dev / kfree(dev) / d->buf->len = 0")
    == ["A frees dev, and then A reads d->buf."]
  expect stale("p = dev->buf / kfree(dev) / p->len = 0") == []
  expect stale("p = dev->buf / kfree(dev->buf) / q = p / if (q)") == []
}

test "a copy that both steps went through doesn't link them" {
  expect finding_lines(["p = dev->buf", "q = p", "kfree(p)", "q->len = 0"]) == [
    "Use after free: [1] A frees p, and then [2] A writes q->len.",
    "A copied q from p on line 3.",
  ]
}

test "putting a copy back replaces nothing" {
  steps = each("dev->buf = p", "dev->buf = NULL / q = p / dev->buf = q")
  expect stale("p = dev->buf / {steps} / | kfree(dev->buf) / p->len = 0").size == 1
  expect stale("p = dev->buf / dev->buf = get() / kfree(dev->buf) / dev->buf = p / use p") == []
}

test "an assignment to a field isn't followed" {
  expect stale("dev->buf = p / | kfree(dev->buf) / p->len = 0") == []
}

test "a race through copies is reported once for a pair of steps" {
  expect finding_lines([
    "a = p | b = p",
    "wait s; free a | use b; signal t; wait u; use b",
    "| | signal s; signal u",
  ]).count(line => line.starts_with("Race:")) == 1
}

// Whether A's copy of a copy meets its source, where C has one more step, above or below.
fn is_linked(step: Str, is_above: Bool) -> Bool {
  rows = ["d = dev; s = d->n; t = s; signal go", "use t | wait go; write dev->n"]
  extra = "| | local s, t, u; {step}"
  finding_lines(if is_above { [extra[..]] + rows } else { rows + [extra[..]] }).any(
    line => line.starts_with("Race:") and line.contains("A reads t") and line.contains("B writes")
  )
}

// Each of these is linked to the others by copies, if C makes the one of `u`.
const linked_names: List<Text> = ["t", "s", "d->n", "dev->n", "u"]

test "a verb goes through a copy if any linked name is shown to be a pointer" {
  shown = each(
    "kfree(N)",
    "free N",
    "N = kmalloc(8)",
    "alloc N",
    "lock N; unlock N",
    "trylock N fails",
    "complete(N)",
    "r = N->len",
    "r = N[i]",
    "r = *N",
    "r = &N->list",
    "if (!*N) goto out",
    "now N->len is stale",
  )
  step = "u = dev->n; " + shown.replace("N", linked_names[each(0..linked_names.size)])
  expect (step, is_linked(step, is_above: each(false, true))) == (step, true)
}

test "so it does if one is declared with a star" {
  step = each(
    "int *u = dev->n",
    "int *t = get()",
    "struct buf *t",
    "struct buf *v, *t",
    "Buf *s",
    "std::Buf *s",
    "worker(struct buf *t)",
  )
  expect (step, is_linked(step, is_above: each(false, true))) == (step, true)
}

test "any other copy is a number, and links nothing" {
  step = each(
    "r = N + 1",
    "r = k * N",
    "N++",
    "use N",
    "check N",
    "r = N.len",
    "r = a[N]",
    "r = &N",
    "print(N, k * N)",
    "atomic_inc(N)",
    "wait for N",
    "so *N* is stale",
    "int *v = get(N)",
    "int *v = 0, w = N",
    "kfree(dev); kfree(other->n); other->t = v->len",
  ).replace("N", linked_names[each(0..linked_names.size)])
  expect (step, is_linked("u = dev->n; {step}", is_above: each(false, true))) == (step, false)
}

test "two variables that are given one constant stay two" {
  expect finding_lines(["state = READY; set state | mode = READY; read mode"]) == []
}
