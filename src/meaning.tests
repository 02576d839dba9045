// Describes a step's meaning briefly, with a ? if part of it wasn't understood.
fn summary(text: Str) -> Text {
  meaning = of(text)
  var parts = List<Text>()
  for action in meaning.actions {
    if action.sync is some(sync) {
      name = action.subject_name
      expect sync.subject() == :shared(name)
      parts.push(match sync {
        :lock(lock) => if lock.mode is :reading { "rlock {name}" } else { "lock {name}" }
        :attempt(lock) => "try {name} for {lock.mode.name}"
        :unlock(_, none) => "unlock {name}"
        :unlock(_, some(mode)) => "unlock {name} for {mode.name}"
        :signal(_) => "signal {name}"
        :wait(_) => "wait {name}"
      })
    }

    for access in action.accesses {
      parts.push("{access.kind.name} {([access.place.block.name] + access.place.fields).join(".")}")
    }
  }

  for name in meaning.locals { parts.push("local {name}") }
  if not meaning.is_complete { parts.push("?") }
  parts.join(", ")
}

test "words touch both a name and what it points to" {
  expect summary(each("read x", "Reads the x", "accesses x", "read x -> 0")) == "read x, read *x"
  expect summary(each("write x", "modifies x", "set x to 1", "store 5 to x", "write x = -1"))
    == "write x, write *x"
  expect summary("set X to 1") == "write X, write *X"
}

test "a free reads the pointer, and frees its target" {
  expect summary("free dev->buf (too early)") == "read dev, read *dev.buf, free *dev->buf"
}

test "locks and signals" {
  expect summary(each("lock m", "acquire the lock m", "locks &m")) == "lock m"
  expect summary("lock; release lock") == "lock lock, unlock lock"
  expect summary("wake up q; wait for q") == "signal q, wait q"
  expect summary("unlock p->m") == "unlock p->m, read p, read *p.m"
}

test "labels and comments are left out" {
  expect summary(each("1. lock m", "(2) lock m", "t3: lock m", "-> lock m", "[4] lock m // why"))
    == "lock m"
  expect summary(each("...", "// just a comment", "}", "*** DEADLOCK ***")) == ""
}

test "what's only partly in the vocabulary isn't understood" {
  expect summary(each("ponder", "read", "free the old buffer", "lock m and write x")) == "?"
  expect summary("lock m; ponder") == "lock m, ?"
}

test "clearing or checking a pointer leaves its target alone" {
  expect summary(each("set p to NULL", "store NULL to p", "p = NULL;")) == "write p"
  expect summary(each("check p", "if (!p)", "p == NULL", "BUG_ON(p)")) == "read p"
}

test "a step in words knows fewer spellings of NULL than code does" {
  expect summary("set p to null") == "write p"
  expect summary("set p to 0") == "write p, write *p"
  expect summary("set p to nullptr") == "?"
  expect summary("p = nullptr") == "read nullptr, write p"
}

test "assignments" {
  expect summary(each("x = y + 1", "x += y", "x = READ_ONCE(y)", "x = 2 * y")) == "read y, write x"
  expect summary(each("x++", "--x", "WRITE_ONCE(x, 1)", "atomic_inc(&x)")) == "write x"
  expect summary("p->a.b = &y") == "read p, write *p.a.b"
  expect summary("if (c) *p = 1") == "read c, read p, write *p"
  expect summary("a[i] = 0") == "read i, read a, write *a.[i]"
  expect summary("p = kzalloc(8)") == "read p, allocate *p, write p"
}

test "calls" {
  expect summary(each("raw_spin_lock_irq(&m);", "pthread_mutex_lock(&m)", "m.Lock()")) == "lock m"
  expect summary("if (p) kfree(p)") == "read p, read p, free *p"
  expect summary("kfree(p) (too early)") == "read p, free *p"
  expect summary("n = wait_event(q, ready)") == "wait q, read ready, write n"
  expect summary("pthread_cond_wait(&c, &m)") == "unlock m, wait c, lock m"
  expect summary("close() -> kfree(p)") == "read p, free *p, ?"
}

test "an unknown call is pointed out, and counts only for what it certainly touches" {
  expect summary(each("flush(p)", "slowpath(&p->m)", "rcu_read_lock()", "kfree(get())")) == "?"
  expect summary("flush(p->q)") == "read p, read *p.q, ?"
  expect summary("p->run()") == "read p, read *p.run, ?"
  expect summary("x = next(y)") == "read y, write x, ?"
}

test "a verb may announce an assignment" { expect summary("set x = y + 1") == "read y, write x" }

test "what only sounds like a lock or a wait isn't one" {
  expect summary(each("release()", "lock acquired", "wait returns", "wait 10ms")) == "?"
  expect summary("mutex_lock(); unlock()") == "lock lock, unlock lock"
}

test "only a lock is taken or dropped" {
  expect summary("take lock m; drops the mutex m") == "lock m, unlock m"
  expect summary("drop ref") == "?"
}

test "declarations" {
  expect summary(each("int t = x", "size_t t = x", "struct node *t = x"))
    == "read x, write t, local t"
  expect summary("local a, b") == "local a, local b"
}

test "an assignment to something that isn't a plain name is pointed out" {
  expect summary("(*count)++") == "read count, read *count, ?"
  expect summary("x = *p++") == "write x, read p, write *p, ?"
}

test "a remark in brackets is pointed out if it holds an action" {
  expect summary(each("check x (free p)", "check x [y++]")) == "read x, ?"
  expect summary(each("check x (x == 0)", "check x (sees y = 0)", "check x [1]", "check x [stale]"))
    == "read x"
}

test "an arrow after a value leads to the next action, and one after a name is a field" {
  expect summary("x = 1 -> kfree(p)") == "write x, read p, free *p"
  expect summary("p -> n = 1") == "read p, write *p.n, ?"
  expect summary("lock m -> kfree(p)") == "lock m->kfree, read m, read *m.kfree, ?"
}

test "prose isn't code" {
  expect summary(each("sees x = 0", "struct is freed", "*** CRASH ***", "if it fails")) == "?"
}

test "a pointer that's followed after a call or a cast isn't passed over" {
  expect summary(each("r = rcu_dereference(p)->x", "r = *READ_ONCE(p)")) == "read p, write r, ?"
  expect summary("r = (int)*p") == "read int, read p, read *p, write r"
}

test "what's left over in code is pointed out" {
  expect summary("state -> DEAD") == "read state, read *state.DEAD, ?"
  expect summary("if (x) unlock") == "read x, read unlock, ?"
  expect summary("x = 1 ~~~~~>") == "write x, ?"
}

// What a step does, in the order that it takes effect.
fn timeline(text: Str) -> List<Text> {
  var effects = List<Text>()
  for action in of(text).actions {
    if action.sync is some(sync) and sync is :lock(_) | :wait(_) { effects.push("{sync}") }
    frees = action.accesses.filter(access => access.kind is :free)
    for access in action.accesses.filter(access => access.kind is not :free) + frees {
      effects.push("{access.kind.name} {access.name}")
    }

    if action.sync is some(sync) and sync is :unlock(_, _) | :signal(_) { effects.push("{sync}") }
  }

  effects
}

const clauses: List<Text> = [
  "x = 1",
  "n++",
  "r = p->a",
  "kfree(p)",
  "p = kmalloc(8)",
  "spin_lock(&m)",
  "spin_unlock(&p->m)",
  "complete(&s)",
  "r = wait_event(s, c)",
  "cond_wait(&s, &m)",
  "r = complete(&s)",
]

test "two actions happen in the order that they're written, whatever is between them" {
  (first, second) = (clauses[each(0..clauses.size)], clauses[each(0..clauses.size)])
  text = each("{first}, {second}", "{first} => {second}", "if ({first}) {second}")
  expect (text, timeline(text)) == (text, timeline("{first}; {second}"))
}

test "a call's result is assigned after it has let go" {
  expect timeline("r = mutex_unlock(&m)") == timeline("mutex_unlock(&m); r = 0")
}

// A step in words about an object O and a value V, and the same step as code.
const translations: List<(Text, Text)> = [
  ("read O", "if (O)"),
  ("check O == V", "O == V"),
  ("write O", "O = 1"),
  ("set O = V", "O = V"),
  ("set O to V", "O = V"),
  ("store V to O", "O = V"),
  ("load O = V", "if (O && V)"),
  ("free the O", "kfree(O)"),
  ("lock O", "spin_lock(&O)"),
  ("wait for O", "wait_for_completion(&O)"),
]

test "a step in words touches all that it does as code, or is marked ?" {
  object = each("x", "X", "p->a", "a[i]", "a[i + p->n].b", "a[b[i]][j]", "a[n++]", "*a[f(p->n)]")
  value = each("1", "y", "Y", "R1", "数")
  (words, code) = translations[each(0..translations.size)]
  [in_words, as_code] = [words, code].map(text => of(text.replace("V", value).replace("O", object)))
    else panic("there are two")
  seen = in_words.actions.flat_map(action => action.accesses)
  missed =
    as_code.actions.flat_map(action => action.accesses).filter(access => not seen.has(access))
  expect not in_words.is_complete or (missed == [] and as_code.is_complete)
}

test "a size means no more than a number does" {
  size = each("(*p)", " *p", "(p->a[i])", " p->a[i]", "(struct p)", "(unsigned long)", "(*f(p))")
  text = each("p = kmalloc(S)", "n = S * k", "n = k * S + *q", "if (n > S) kfree(q)", "n = S")
  expect summary(text.replace("S", "sizeof{size}")) == summary(text.replace("S", "8"))
}

test "a remark that's a whole step is pointed out if it holds an action" {
  expect summary(each("<--- x = 1", "<- signal s", "2. ← kfree(p)")) == "?"
  expect summary(each("<-- crash", "# x = 1", "// x = 1")) == ""
}

test "a word between dashes isn't passed as a decrement" {
  expect not of(each("-- preempted --", "preempted --", "r = x --")).is_complete
  expect summary(each("x--", "-- x--", "--x")) == "write x"
}

test "a character means no more than a number does" {
  character = each("x", "_", "数", ";", "(", "\"", "=", " ", "#", "\\n", "\\'", "\\\\")
  text = each("c = C", "if (c == C) kfree(p)", "c = C; x++", "a[0] = C + n")
  expect summary(text.replace("C", "'{character}'")) == summary(text.replace("C", "8"))
}

test "reader-writer locks" {
  expect summary(
    each(
      "read_lock(&m)",
      "raw_read_lock_irq(&m)",
      "down_read_killable(&m)",
      "pthread_rwlock_rdlock(&m)",
      "rlock(m)",
      "m.lock_shared()",
    )
  ) == "rlock m"
  expect summary(each("write_lock_bh(&m)", "down_write(&m)", "pthread_rwlock_wrlock(&m)"))
    == "lock m"
  expect summary(each("read_unlock(&m)", "up_read(&m)", "m.unlock_shared()"))
    == "unlock m for reading"
  expect summary(each("write_unlock_irq(&m)", "up_write(&m)")) == "unlock m for writing"
  expect summary("pthread_rwlock_unlock(&m)") == "unlock m"
  expect summary("down_read(); up_read()") == "rlock lock, unlock lock for reading"
}

test "RCU and counting semaphores are unknown" {
  expect summary(
    each("rcu_read_lock()", "srcu_read_lock(&s)", "down(&s)", "up(&s)", "down_trylock(&s)")
  ) == "?"
}

test "words may say what a lock is taken for" {
  expect summary(
    each(
      "lock m for reading",
      "takes the lock m for reading (again)",
      "wait for lock m for reading",
    )
  ) == "rlock m"
  expect summary("lock m for writing") == "lock m"
  expect summary("lock for reading") == "rlock lock"
  expect summary(
    each(
      "read x for reading",
      "lock m for reading x",
      "lock m for now",
      "lock m for reading for writing",
    )
  ) == "?"
  expect summary("wait for reading") == "wait reading"
}

test "try-locks" {
  expect summary(
    each(
      "trylock m",
      "m.try_lock()",
      "raw_spin_trylock_bh(&m)",
      "pthread_mutex_trylock(&m)",
      "write_trylock(&m)",
      "down_write_trylock(&m)",
    )
  ) == "try m for writing"
  expect summary(each("read_trylock(&m)", "down_read_trylock(&m)", "trylock m for reading"))
    == "try m for reading"
}

// Each copy in a step, as "p from q".
fn copied(text: Str) -> List<Text> {
  of(text).actions
    .flat_map(
      action => action.assignments.filter(assignment => assignment.is_copy).map(assignment => {
        "{action.accesses[assignment.at].name} from {assignment.source}"
      })
    )
}

test "a copy's whole value is a name or a field" {
  source = each("q", "Q", "dev->buf", "dev.buf", "devs[i]->a.b", "new->next", "dev->last_alloc")
  value = each("@", "READ_ONCE(@)").replace("@", source)
  text = each(
    "p = @",
    "struct buf *p = @;",
    "set p = @, n++",
    "if (x) p = @",
    "if ((p = @) != NULL)",
    "lock(m), p = @.",
    "r = unlock(m), p = @ => 0x10",
    "p = @ // old",
  ).replace("@", value)
  expect (text, copied(text)) == (text, ["p from {source}"])
}

test "a copy isn't hidden by a remark, or taken for an allocation" {
  expect copied("p = READ_ONCE(q) (still the old one)") == ["p from q"]
  expect summary("p = alloc->buf") == "read alloc, read *alloc.buf, write p"
}

test "a copy may end in punctuation, but brackets after its name may be a call's" {
  expect copied("p = q!") == ["p from q"]
  expect copied("p = q (old)") == []
}

test "other calls, arithmetic, casts, addresses and constants aren't copies" {
  text = each(
    "p = get(q)",
    "p = rcu_dereference(q)",
    "p = q->get()",
    "p = q + 1",
    "p = READ_ONCE(q) + 1",
    "p = READ_ONCE(q + 1)",
    "p = READ_ONCE(q)->next",
    "p = q ? q : r",
    "p += q",
    "p = (struct buf *)q",
    "p = &q",
    "p = &q->a",
    "p = *q",
    "p = q[1]",
    "p = NULL",
    "p = nullptr",
    "p = true",
    "p = 0",
    "p = new",
    "*p = q",
    "p->a = q",
    "p.a = q",
    "WRITE_ONCE(p, q)",
  )
  expect (text, copied(text)) == (text, [])
}

test "a copy may be declared in other ways" {
  text = each("const struct buf *p = q", "const auto p = q", "Node *p = q", "Node **p = q")
  expect (text, summary(text), copied(text)) == (text, "read q, write p, local p", ["p from q"])
  expect copied("struct buf *a = x, *b = y->b") == ["a from x", "b from y->b"]
  expect summary(each("Then *p = q", "Write *p = q", "else *p = q")).ends_with("write *p")
}

test "a declaration may have several variables" {
  expect summary("struct buf *q, *p = x") == "read x, write p, local q, local p"
  expect summary("int *p = x, *q") == "read x, write p, local p, local q"
  expect summary("int t = x, *q = 1") == "read x, write t, read q, write *q, local t"
  expect summary(each("long wait, x = 1", "double free, p = NULL", "Foo::run x = 1")) == "?"
  expect summary("double check x = 1") == "?"
  expect summary("Now *p = 0, r = x").contains("write *p")
}

test "a word that might be a type is pointed out" {
  expect summary(each("node *p = q", "now *p = q", "node *p = NULL")).ends_with("write *p, ?")
  expect summary(each("if (a * b) *p = q", "x = a * b, *p = q")).ends_with("write *p")
}
