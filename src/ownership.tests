// Rule 12: memory is private if each thread allocates its own, and never if they might share it.
import random
import ./chance { pick }
import ./drawing { explained }
import ./layout

const openings: List<Text> = [
  "struct buf *p = kmalloc(sizeof(*p))",
  "local p; alloc p",
  "void *p = NULL; p = malloc(8)",
  "auto p = new Buf()",
  "double *w, *p = malloc(8)",
  "std::Buf *p, *w = NULL; alloc p",
]

test "private memory gets the findings that it would under a name of its own" (seed: u64) {
  var rng = random.new(seed)
  drawn = layout.any_model(edit rng)
  style = layout.Style { ..layout.any_style(edit rng), wraps: false }
  opening = List.filled_by(3, _ => pick(edit rng, openings))
  steps = layout.steps_of(drawn)
  renamed = ([opening] + steps).map(row => layout.with_names(row, layout.own_names))
  expected = style.explained(seed, renamed[0], renamed[1..], drawn.arrows)
  expect style.explained(seed, opening, steps, drawn.arrows) == layout.without_own_names(expected)
}

const own = "struct buf *p = kmalloc(n)"

// Whether A's and B's `p->len` are taken for one, where B's steps above that are given.
fn is_shared(steps: Str, third: Str = "") -> Bool {
  rows = [copy own] + steps.split_text(" / ").map(step => "| {step}") + ["| | {third}"]
  explained(rows.map(row => row[..]) + ["p->len = 1 | p->len = 2"]).contains("A writes p->len, and")
}

test "a pointer that's given another value, or may be, is shared" {
  step = each(
    "p = q",
    "p = dev->buf",
    "p = p->next",
    "p++",
    "--p",
    "p += 1",
    "p = lookup(n)",
    "(p) = q",
    "++(p)",
    "p = n ? q : NULL",
    "p = NULL ?: q",
    "foo(p, NULL), p = q",
    "p = NULL, p = q",
    "write p",
    "set p to Q",
    "set p to q",
    "write p (was NULL)",
    "WRITE_ONCE(p, q)",
    "atomic_store(p, q)",
    "atomic_store(&p, q); kfree(p)",
    "ACCESS_ONCE(p) = q",
    "get(&p)",
    "q = &p",
    "q = &(p)",
    "xchg(&p, q)",
    "swap(p, q)",
    "list_for_each_entry(p, h, n)",
    "p now points to q",
    "read x (p = q)",
    "read x (write p)",
    "read x [p = q]",
    "<-- p = q",
    "p = kmalloc(n) ?: q",
    "p = kmalloc(n)->next",
    "p = krealloc(q, n)",
    "p = last_alloc",
    "p = alloc->buf",
    "p = new (q) Buf",
    "struct buf *p = q",
  )
  expect (step, is_shared("{own} / {step}")) == (step, true)
}

test "so is one that some column doesn't declare, or uses before it allocates" {
  expect is_shared(
    each(
      "p = kmalloc(n)",
      "local p",
      "local p / p = NULL",
      "local p / if (p) / alloc p",
      "local p / foo(p) / alloc p",
      "local p / lock p / alloc p",
      "void *p = kmalloc(p->n)",
    )
  )
  expect is_shared(own, third: each("if (p)", "foo(p)", "lock p", "p = NULL", "p = kmalloc(n)"))
}

test "using a pointer, clearing it or allocating again leaves it private" {
  step = each(
    "init(p)",
    "memset(p, 0, n)",
    "if (!p) goto out",
    "dev->buf = p",
    "foo(); use p",
    "*p = *q",
    "foo(&p->list)",
    "p[0] = q",
    "q->p = r",
    "kfree(p), p = NULL",
    "if (p) p = nullptr",
    "set p to NULL",
    "store NULL to p",
    "WRITE_ONCE(p, NULL)",
    "p = kzalloc(n, GFP_KERNEL)",
    "if (!(p = malloc(n)))",
    "p = realloc(p, n)",
    "x = 1 // p = q",
    "atomic_inc(p); atomic_set(p, 1); kfree(p)",
  )
  expect (step, is_shared("{own} / {step}")) == (step, false)
  expect not is_shared(own, third: each("local p", "q->p = 1", "/* p */", own))
}

test "a remark may follow NULL, but other punctuation or any word before a star leaves a doubt" {
  expect not is_shared("{own} / p = NULL (done)")
  expect is_shared("{own} / {each("p = NULL!", "then *p = q")}")
}

test "what private memory points to is shared" {
  step = each("p->dev->count++", "kfree(p->buf)", "p->slots[0] = 1", "**p = 1")
  expect explained(["{own} | {own}", "{step} | {step}"]).contains("Race:")
}

test "a lock in private memory protects nothing, unless the story points it somewhere" {
  rows = ["lock p->m; x++; unlock p->m", "| lock p->m; x++; unlock p->m"]
  start = "{own} | {own}"
  expect explained([start[..]] + rows).contains("A holds p->m, and B holds p->m.")
  expect not explained([start[..], "p->m = &m | p->m = &m"] + rows).contains("Race:")
}
