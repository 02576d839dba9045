import ./drawing { draw }

// Gives each finding's kind and rows, counting from 1.
fn reported(rows: [Str]) -> List<Text> {
  parsed = story.parse(draw(rows))
  check(parsed).findings.map(finding => {
    kind = match finding {
      :too_early(_, _) | :cannot_take(_) | :not_held(_, _) | :wrong_release(_, _) => "impossible"
      :race(_, _) => "race"
      :not_forced(_, _, _) => "not forced"
      :use_after_free(_, _) => "freed"
      :deadlock(_) => "deadlock"
    }

    "{kind} {finding.steps().map(step => "{parsed.steps[step].first_line - 1}").join(" ")}"
  })
}

test "a lost update" {
  expect reported(["int t = n", "| int t = n", "n = t + 1", "| n = t + 1"])
    == ["race 1 4", "race 2 3", "race 3 4"]
}

test "a local variable is its thread's own, but not what it points to" {
  threads = script.threads_of(story.parse("A  B\nlocal p\np->x = 1"))
  touched = footprint(threads, EventId { thread: 0, index: 0 })
  expect touched.accesses.map(access => access.name) == ["p->x"]
}

test "a lock protects what's done while both hold it" {
  expect reported(["lock m", "x++", "unlock m", "| lock m", "| x++", "| unlock m"]) == []
  expect reported(["lock m", "x++", "unlock m", "| lock n", "| x++", "| unlock n"]) == ["race 2 5"]
  expect reported(["lock m", "unlock m", "x++", "| lock m", "| x++", "| unlock m"]) == ["race 3 5"]
}

test "an order that comes only from who got a lock first isn't a race, and isn't passed" {
  expect reported(["x++", "lock m", "unlock m", "| lock m", "| unlock m", "| x++"])
    == ["not forced 1 6"]
}

test "an order that every timing has isn't numbered, even if no one link forces it" {
  expect reported([
    "x++", "signal s", "| wait s", "| x++", "| signal t", "| | wait t", "| | signal s",
  ]) == []
}

test "a free conflicts with each use of the object, even of a lock in it" {
  expect reported(["| spin_lock(&p->lock)", "| p->n++", "kfree(p)"]) == ["race 1 3", "race 2 3"]
  expect reported(["| if (p)", "kfree(p)"]) == []
  expect reported(["wait_for_completion(&p->done)", "| complete(&p->done)", "kfree(p)"]) == []
}

test "a condition variable hands data over" {
  expect reported([
    "lock m",
    "while (!ready) pthread_cond_wait(&c, &m)",
    "| lock m",
    "| pthread_cond_signal(&c)",
    "| ready = 1; data = 2",
    "| unlock m",
    "unlock m",
    "read data",
  ]) == []
}

test "each object of a pair of steps is reported once" {
  expect reported(["x = y | y = x"]) == ["race 1 1", "race 1 1"]
  expect reported(["write x; write x | read x"]) == ["race 1 1"]
}

test "an impossible step isn't called a race as well" {
  expect reported(["lock m", "| lock m", "| x++", "x++"]) == ["impossible 3"]
  expect reported(["wait s", "x++", "| x++", "| signal s"]) == ["impossible 2"]
}

fn count_with_upward_arrow_to(head: Str) -> Size {
  check(
    story.parse("A            B\n          +> {head}\nwrite x --+\n             read x")
  ).findings.size
}

test "an arrow can't point up the page, unless its head can wait for it" {
  expect count_with_upward_arrow_to("read y") == 1
  expect count_with_upward_arrow_to(each("wait s", "lock m")) == 0
}

test "a use after a free is found, however well it's ordered" {
  expect reported(["free p", "signal s", "| wait s", "| p->n++"]) == ["freed 1 4"]
  expect reported(["lock m; kfree(p); unlock m", "| lock m; kfree(p)"]) == ["freed 1 2"]
  expect reported(["free p", "write p", "read p"]) == ["freed 1 2", "freed 1 3"]
  expect reported(["kfree(p)", "| p->n++"]) == ["race 1 2", "freed 1 2"]
}

test "a use beside a free is only a race" {
  expect reported([each("kfree(p) | p->n++", "p->n++ | kfree(p)")]) == ["race 1 1"]
}

test "a use that's beside one free is found after another" {
  expect reported(["kfree(p) | kfree(p); p->n++"]).has("freed 1 1")
}

test "a thread uses a lock or a signal for as long as it's blocked on it" {
  expect reported(["lock p->m", "| lock p->m", "kfree(p)"]) == ["freed 3 2"]
  expect reported(["wait p->s", "| kfree(p)", "| | signal p->s"]).has("freed 2 1")
  expect reported(["wait p->s", "| | signal p->s", "| kfree(p)"]) == ["race 1 3", "race 2 3"]
}

test "a lock that's still awaited races with a free, even if it could only be taken after that" {
  expect reported(["kfree(p)", "| lock p->m; signal s", "| | wait s", "signal s", "| | lock p->m"])
    .has("race 1 5")
}

test "a pointer may be cleared or reused after a free" {
  expect reported(["kfree(p)", "p = NULL", "if (p)"]) == []
  expect reported(["kfree(p)", each("p = kmalloc(8)", "alloc p", "p = q"), "p->n = 0"]) == []
  expect reported(["kfree(p)", "post ---> | struct item *p = cached", "| p->n = 0"])
    == ["freed 1 3"]
}

test "a story may end in a deadlock" {
  expect reported(["lock m", "| lock n", "lock n", "| lock m", "| | lock m", "*** DEADLOCK ***"])
    == ["deadlock 3 4"]
  expect reported(["lock m | lock n | lock o", "lock n | lock o | lock m"]) == ["deadlock 2 2 2"]
  expect reported(["lock m", "lock m"]) == ["deadlock 2"]
  expect reported(["lock m", "| lock m"]) == []
}

test "a write is on the side of a lock or a signal that it's written on" {
  expect reported(["lock m", "spin_unlock(&m) -> x = 1", "| lock m; x = 2"]) == ["race 2 3"]
  expect reported(["complete(&s), x = 1", "| wait s", "| r = x"]) == ["race 1 3"]
  expect reported(["| r = x", "| signal s", "if (x++) wait_for_completion(&s)"]) == ["race 1 3"]
  expect reported(["kfree(p) -> p->n = 0"]) == ["freed 1 1"]
}

test "a name that ends in an underscore doesn't swallow the next step" {
  expect reported(["delete ptr_", "ptr_ = NULL", "| if (ptr_)"]) == ["race 2 3"]
  expect reported(["r = count_", "done = 1", "| count_++"]) == ["race 1 3"]
}

test "a step in words touches its index and its value too" {
  expect reported([each("read a[i]", "write a[i++]", "lock a[i]"), "| i++"]) == ["race 1 2"]
  expect reported([each("set X = Y", "write Y to X", "check X == Y"), "| Y = 1"]) == ["race 1 2"]
}

test "sizeof doesn't use what it measures" {
  expect reported(["kfree(p)", "p = kmalloc(sizeof(*p), GFP_KERNEL)", "p->n = 0"]) == []
}

test "a number or a branch before a step is no part of it" {
  expect reported(["#1 x = 1", "| r = x"]) == ["race 1 2"]
  expect reported(["1) kfree(", "p)", "| use p"]).has("freed 1 3")
  expect reported(["foo()", "└── p->x", "| r = p->x"]) == []
}

test "a character in quotes isn't a name" { expect reported(["c = 'x'", "| x = 1"]) == [] }

test "a lock's method is called through its pointer" {
  expect reported(["kfree(p)", "p->lock()"]) == ["freed 1 2"]
}

test "any method of a freed object is a use after free" {
  method =
    each("lock", "unlock", "signal", "wait", "release", "read", "check", "clear", "destroy", "run")
  object = each("p", "p->q", "p->a[1]")
  expect reported(["kfree({object})", "{object}->{method}()"]).has("freed 1 2")
}

test "a freed lock, signal or atomic is used, however that's written" {
  use = each(
    "pthread_mutex_lock(m)",
    "spin_lock(&m)",
    "wait for lock m",
    "m.lock()",
    "trylock m fails",
    "unlock m",
    "wake_up(m)",
    "wait for m",
    "cond_wait(m, l)",
    "atomic_read(m)",
    "atomic_store(m, q)",
    "read a[atomic_load(m)]",
  )
  expect (use, reported(["free(m)", "| {use}"]).has("freed 1 2")) == (use, true)
}

test "a completion may be freed once it's been waited for" {
  expect reported(["| complete(done)", "wait_for_completion(done)", "kfree(done); done = NULL"])
    == []
}

test "an atomic on a freed object leaves its pointer alone, unless it's given its address" {
  expect reported(["atomic_inc(p) | if (p)", "kfree(p)"]) == []
  expect reported(["kfree(p)", "if (atomic_load(&p))", "atomic_store(&p, q)", "p->n = 0"]) == []
  expect reported(["kfree(p)", "WRITE_ONCE(p, q)", "p->n = 0"]) == []
}

test "a free of another object changes nothing for a lock, a signal or an atomic" {
  start = each("r = 0", "kfree(p)", "t = p; kfree(t); t = n")
  expect reported([start, "atomic_inc(n) | if (n)"]) == ["race 2 2"]
  expect reported(["{start}; signal s", "signal n | wait s; n = 1; n->a = 1"]) == []
}

const pointer_steps: List<Text> = [
  "kfree(p)",
  "p->n = 0",
  "p = get()",
  "p = NULL",
  "p = kmalloc(8)",
  "p = next(p->n)",
  "p = get(), kfree(p)",
  "write p",
  "atomic_inc(p)",
]

test "one thread's uses after free are the same whether it declares its pointer or not" {
  steps = List.filled_by(3, _ => pointer_steps[each(0..pointer_steps.size)][..])
  rows = ["p = kmalloc(8); kfree(p)"][..] + steps + ["use p"]
  expect (steps, reported(["local p"][..] + rows)) == (steps, reported(["r = 0"][..] + rows))
}

test "a pointer to private memory is renewed too" {
  own = "void *p = kmalloc(8) | void *p = kmalloc(8)"
  expect reported([own, "kfree(p) | kfree(p)", "p = NULL", "use p | use p"]) == ["freed 2 4"]
}

test "renewing a declared variable leaves another thread's pointer stale" {
  renewal = each("p = NULL", "p = get()", "p = get(); write p")
  expect reported(["local p; kfree(p)", "{renewal}; signal s", "| wait s; p->n = 0"])
    == ["freed 1 3"]
}
