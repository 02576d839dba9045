// Rule 5: what isn't understood is marked `?`, and no text is dropped without one.
import random
import ./chance { pick }
import ./drawing
import ./findings
import ./layout
import ./meaning
import ./report
import ./story

// None of these is in the vocabulary. Each gets a name of its own in place of the N.
const strangers: List<Text> = [
  "N",
  "N()",
  "N(x, 1);",
  "(N)",
  "call N",
  "N runs here",
  "then the worker goes to N and sleeps",
  "lock m and N",
  "x = N(y)",
  "read x; N",
  "N; signal s",
  "if (N()) x++",
  "free the old N",
  "*** N ***",
]

fn squeezed(texts: [Text]) -> Text { texts.join("").replace(" ", "") }

test "a step that isn't understood is printed with a ?, in its own column" (seed: u64) {
  var rng = random.new(seed)
  model = layout.any_model(edit rng)
  var rows = layout.steps_of(model), threads = Map<Text, Size>()
  for _ in 0..rng.below(3) { rows.push(["", "", ""]) }
  for y, edit row in rows {
    for thread, edit step in row {
      if not step.is_empty() or rng.below(4) > 0 { continue }
      stranger = pick(edit rng, strangers)
      name = "odd{threads.size}_name"
      threads[name] = thread
      step = stranger.replace("N", name)
    }
  }

  // Below centered names, only actions show where the columns begin (see NOTES.md).
  var style = layout.any_style(edit rng)
  if style.is_centered {
    style.indents = false
    rows.push(["read z", "read z", "read z"])
  }

  parsed = story.parse(style.text(edit rng, rows, model.arrows))
  for thread in 0..3 {
    own = parsed.steps.filter(step => step.thread == thread)
    expect squeezed(own.map(step => step.text)) == squeezed(rows.map(row => row[thread]))
  }

  unknown = parsed.steps.filter(step => not step.meaning.is_complete)
  for name, thread in threads {
    expect unknown.any(step => step.thread == thread and step.text.contains(name))
  }

  // The last ? is in the summary.
  after_marks = report.text(parsed, findings.check(parsed)).split('?').list()[1..]
  expect after_marks.size == if threads.is_empty() { 0 } else { unknown.size + 1 }
  for at, step in unknown { expect after_marks[at].trim_start().starts_with(step.text) }
}

// Each of these changes `w`, or what it points to.
const changes: List<Text> = [
  "w++",
  "--w",
  "w = 1",
  "w += x",
  "write w",
  "free w",
  "kfree(w)",
  "(*w)++",
  "(*w).a = 1",
  "++(w)",
  "*w++ = 0",
  "((struct item *)w)->a = 0",
  "x = *w++",
  "w[0] = 1",
  "atomic_inc(&w)",
  "set w to 1",
]

// Ways to put a change C beside or inside something else, none of which is a comment.
const settings: List<Text> = [
  "C",
  "read x; C",
  "C; read x",
  "read x, C",
  "read x C",
  "C read x",
  "read x (C)",
  "kfree(p) (C)",
  "x = 1 (C)",
  "lock m [C]",
  "[C]",
  "x = a [C",
  "if (x) C",
  "if (C) x++",
  "else C",
  "f(C)",
  "f() -> C",
  "lock m -> C",
  "x = 1 -> C",
  "x++ -> C",
  "set x to 1 and C",
  "C (too late)",
  "1. C",
  "#1 C",
  "<--- C",
  "\{ C }",
  "spin_lock(&m, C)",
  "wait_event(s, C)",
  "x = y ? C : 0",
  "return C",
  "local t, C",
  "int t = C",
]

test "a change is either seen or marked ?, however it's written" {
  text = settings[each(0..settings.size)].replace("C", changes[each(0..changes.size)])
  understood = meaning.of(text)
  accesses = understood.actions.flat_map(action => action.accesses)
  is_seen = accesses.any(access => access.kind is not :read and access.name.contains("w"))
  expect (text, is_seen or not understood.is_complete) == (text, true)
}

// Each of these is the pointer `w`.
const pointers: List<Text> = [
  "w", "(w)", "READ_ONCE(w)", "rcu_dereference(w)", "((struct item *)w)", "(w + 1)", "(x ? w : 0)",
]

// Each of these reads what a pointer P points to.
const dereferences: List<Text> = [
  "*P", "P->a", "P[0]", "(*P).a", "(int)*P", "(unsigned long)*P", "(s32)*P", "*(int *)P", "2 * *P",
]

const uses: List<Text> = [
  "x = D", "if (D)", "if (x) D", "return D", "x += D + 1", "WRITE_ONCE(x, D)",
]

test "a read through a pointer is either seen or marked ?, however it's written" {
  read = dereferences[each(0..dereferences.size)].replace("P", pointers[each(0..pointers.size)])
  text = uses[each(0..uses.size)].replace("D", read)
  understood = meaning.of(text)
  accesses = understood.actions.flat_map(action => action.accesses)
  is_seen = accesses.any(access => access.place.block.name == "*w")
  expect (text, is_seen or not understood.is_complete) == (text, true)
}

const actions: List<Text> = [
  "x = 1", "x = y", "x++", "x = p->a", "if (x)", "kfree(p)", "spin_lock(&m)", "read x", "lock m",
]

// Words, and arrows in styles that aren't followed.
const leftovers: List<Text> = [
  "sleeps", "unlock", "-> DEAD", "-- stale", "~~~~>", "<~~~~", "- - - >", ".....>", "⇒", "↘", "┄┄▶",
]

test "a word or an unknown arrow after an action is marked ?" {
  (action, leftover) = (actions[each(0..actions.size)], leftovers[each(0..leftovers.size)])

  // After a value or a call, an arrow leads to a result.
  if leftover == "-> DEAD" and action is "x = 1" | "x++" | "if (x)" | "kfree(p)" | "spin_lock(&m)" {
    return
  }

  text = "{action} {leftover}"
  expect (text, meaning.of(text).is_complete) == (text, false)
}

// Types that have to be understood, and others that only have to be pointed out.
const known_types: List<Text> = [
  "int", "double", "float", "short", "long double", "signed char", "unsigned short", "s8", "s16",
  "s32", "s64", "u32", "__u8", "__s64", "__le16", "__le32", "__be64", "size_t", "struct buf",
  "const float", "Buf", "std::Buf", "std::string", "::net::io::Buf", "const std::Buf",
]

const other_types: List<Text> = [
  "node", "ulong", "_Bool", "__sum16", "union buf", "static int", "std::vector<int>", "List<Buf>",
]

// Ways to declare `p` with the type T as a copy of `dev->buf`.
const declarations: List<Text> = [
  "T *p = dev->buf",
  "T* p = READ_ONCE(dev->buf);",
  "T **p = dev->buf",
  "T *q, *p = dev->buf;",
  "T *q, **r, **p = dev->buf",
  "T *q = NULL, *p = dev->buf",
  "T *q = r, **p = dev->buf",
  "T *p = dev->buf, *q",
]

const other_declarations: List<Text> = [
  "T *q[4], *p = dev->buf",
  "if (T *p = dev->buf)",
  "lock(m), T *p = dev->buf",
]

// What's printed where `p` is used after `dev->buf` is freed.
fn after_declaring(step: Str) -> Text {
  drawing.explained([step, "| kfree(dev->buf); kfree(q); kfree(r)", "p[0] = 1"])
}

test "a copy gets the same findings, whichever known type it's declared with" {
  type_name = known_types[each(0..known_types.size)]
  step = declarations[each(0..declarations.size)].replace("T", type_name)
  expect (step, after_declaring(step)) == (step, after_declaring("int *p = dev->buf"))
}

test "a declared copy is either followed or marked ?, however it's written" {
  (types, forms) = (known_types + other_types, declarations + other_declarations)
  step = forms[each(0..forms.size)].replace("T", types[each(0..types.size)])
  printed = after_declaring(step)
  expect (step, printed.contains("copied p from") or printed.contains("marked ?")) == (step, true)
}

// The words in README.md's table, and how many arguments each takes as a call.
const words: List<(Text, Size)> = [
  ("read load use access dereference check test", 1),
  ("write store set clear update modify increment decrement initialize", 2),
  ("free delete destroy lock acquire rlock trylock unlock release", 1),
  ("signal notify wake complete wait await", 1),
]

const arguments: List<Text> = ["a", "&p->b", "c[READ_ONCE(i)]", "1"]

test "a word's call is marked ? just if it has more arguments than the word takes" {
  (row, limit) = words[each(0..words.size)]
  choices = row.words().list()
  word = choices[each(0..choices.size)]
  count = each(1..=arguments.size)
  call = "{each(word, word.upper_ascii())}({arguments[..count].join(", ")})"
  text = each("C", "r = C", "if (C) x++", "x++, C, y++", "C (late)").replace("C", call)
  expect (text, meaning.of(text).is_complete) == (text, count <= limit)
}

test "methods, allocations and C's functions are understood with all of their arguments" {
  text = each(
    "spin_lock_irqsave(&l, flags)",
    "wait_event(q, a, b)",
    "kfree(p, n)",
    "p = alloc(a, b)",
    "allocate(p, 8)",
    "write(x, a[i, j])",
    "m.lock()",
  )
  expect (text, meaning.of(text).is_complete) == (text, true)
}
