// Rule 12: memory is private if each thread allocates its own, and never if they might share it.
import random
import ./drawing { draw }
import ./findings
import ./layout
import ./model { Arrow }
import ./report
import ./story

// All that's printed below the table.
fn explanations(text: Str) -> Text {
  parsed = story.parse(text)
  report.text(parsed, findings.check(parsed)).cut_text("\n\n").1 else panic("there's a summary")
}

const openings: List<Text> = [
  "struct buf *p = kmalloc(sizeof(*p))",
  "local p; alloc p",
  "void *p = NULL; p = malloc(8)",
  "auto p = new Buf()",
  "double *w, *p = malloc(8)",
  "std::Buf *p, *w = NULL; alloc p",
]

test "private memory gets the findings that it would under a name of its own" (seed: u64) {
  var rng = random.new(seed)
  drawn = layout.any_model(edit rng)
  style = layout.Style { ..layout.any_style(edit rng), wraps: false }
  rows = [List.filled_by(3, _ => copy openings[rng.below(openings.size)])] + layout.steps_of(drawn)
  renamed = rows.map(row => List.filled_by(3, thread => row[thread].replace("p", "p_{thread}")))
  arrows = drawn.arrows.map(arrow => {
    Arrow { tail: (arrow.tail.0 + 1, arrow.tail.1), head: (arrow.head.0 + 1, arrow.head.1) }
  })

  [actual, expected] = [rows, renamed].map(steps => {
    var typing = random.new(seed)
    explanations(style.text(edit typing, steps, arrows))
  }) else panic("there are two")

  expect actual == expected.replace("p_0", "p").replace("p_1", "p").replace("p_2", "p")
}

const own = "struct buf *p = kmalloc(n)"

// Whether A's and B's `p->len` are taken for one, where B's steps above that are given.
fn is_shared(steps: Str, third: Str = "") -> Bool {
  rows = [copy own] + steps.split_text(" / ").map(step => "| {step}") + ["| | {third}"]
  found = explanations(draw(rows.map(row => row[..]) + ["p->len = 1 | p->len = 2"]))
  found.contains("A writes p->len, and")
}

test "a pointer that's given another value, or may be, is shared" {
  step = each(
    "p = q",
    "p = dev->buf",
    "p = p->next",
    "p++",
    "--p",
    "p += 1",
    "p = lookup(n)",
    "(p) = q",
    "++(p)",
    "p = n ? q : NULL",
    "p = NULL ?: q",
    "foo(p, NULL), p = q",
    "p = NULL, p = q",
    "write p",
    "set p to Q",
    "set p to q",
    "write p (was NULL)",
    "WRITE_ONCE(p, q)",
    "atomic_store(p, q)",
    "atomic_store(&p, q); kfree(p)",
    "ACCESS_ONCE(p) = q",
    "get(&p)",
    "q = &p",
    "q = &(p)",
    "xchg(&p, q)",
    "swap(p, q)",
    "list_for_each_entry(p, h, n)",
    "p now points to q",
    "read x (p = q)",
    "read x (write p)",
    "read x [p = q]",
    "<-- p = q",
    "p = kmalloc(n) ?: q",
    "p = kmalloc(n)->next",
    "p = krealloc(q, n)",
    "p = last_alloc",
    "p = alloc->buf",
    "p = new (q) Buf",
    "struct buf *p = q",
  )
  expect (step, is_shared("{own} / {step}")) == (step, true)
}

test "so is one that some column doesn't declare, or uses before it allocates" {
  expect is_shared(
    each(
      "p = kmalloc(n)",
      "local p",
      "local p / p = NULL",
      "local p / if (p) / alloc p",
      "local p / foo(p) / alloc p",
      "local p / lock p / alloc p",
      "void *p = kmalloc(p->n)",
    )
  )
  expect is_shared(own, third: each("if (p)", "foo(p)", "lock p", "p = NULL", "p = kmalloc(n)"))
}

test "using a pointer, clearing it or allocating again leaves it private" {
  step = each(
    "init(p)",
    "memset(p, 0, n)",
    "if (!p) goto out",
    "dev->buf = p",
    "foo(); use p",
    "*p = *q",
    "foo(&p->list)",
    "p[0] = q",
    "q->p = r",
    "kfree(p), p = NULL",
    "if (p) p = nullptr",
    "set p to NULL",
    "store NULL to p",
    "WRITE_ONCE(p, NULL)",
    "p = kzalloc(n, GFP_KERNEL)",
    "if (!(p = malloc(n)))",
    "p = realloc(p, n)",
    "x = 1 // p = q",
    "atomic_inc(p); atomic_set(p, 1); kfree(p)",
  )
  expect (step, is_shared("{own} / {step}")) == (step, false)
  expect not is_shared(own, third: each("local p", "q->p = 1", "/* p */", own))
}

test "what private memory points to is shared" {
  step = each("p->dev->count++", "kfree(p->buf)", "p->slots[0] = 1", "**p = 1")
  expect explanations(draw(["{own} | {own}", "{step} | {step}"])).contains("Race:")
}

test "a lock in private memory protects nothing, unless the story points it somewhere" {
  rows = ["lock p->m; x++; unlock p->m", "| lock p->m; x++; unlock p->m"]
  start = "{own} | {own}"
  expect explanations(draw([start[..]] + rows)).contains("A holds p->m, and B holds p->m.")
  expect not explanations(draw([start[..], "p->m = &m | p->m = &m"] + rows)).contains("Race:")
}
