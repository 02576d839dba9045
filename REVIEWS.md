# Reviews

## 2027-01-07, after "Follow a copy of a pointer" (def0ffe)
I ran about 190 hand-written stories with copies, some of them through the build from before that ticket too. They covered declarations, replaced and restored pointers, lists, globals, private memory, and locks and signals reached through copies. I also tried a commit message, lockdep output, a Markdown table, CRLF, a BOM, no-break spaces, wide characters, a file cut short, the same story twice and the program's own output, and found nothing wrong there. None of 60,000 random stories that mix copies, locks, waits, tries and arrows crashed it.

### Bugs, worst first

**1. Two different locks are taken for one, which hides a race.**

```
CPU0                    CPU1
struct queue *q = a
lock q->m
unlock q->m
                        struct queue *q = b
                        lock q->m
                        unlock q->m
lock a->m
total++
unlock a->m
                        lock b->m
                        total++
                        unlock b->m
```

- Right: a race on `total`, and exit 1. The two writes hold `a->m` and `b->m`, which are spelled differently, nothing makes `a` and `b` one object, and no chain orders the writes (NOTES.md, rule 2). The build from before the ticket reports it.
- Got: "The drawn order is possible, with no races.", exit 0 and no `?`.

It also makes a sound story impossible (rule 4). Replace the last six lines with CPU0's `lock a->m`, CPU1's `lock b->m` and `unlock b->m`, and CPU0's `unlock a->m`. The report says that CPU1 "has to wait for lock b->m, which CPU0 has held since line 8", though CPU0 never takes `b->m`, and it lists no copy. The earlier build exits with 0.

**2. Some declared copies aren't followed, so a use after free passes without a `?`.**

```
CPU0                    CPU1
double *p = dev->buf;
                        kfree(dev->buf);
p[0] = 1;
```

- Right: a race and a use after free, as with `int *p`. The ticket's copy is an assignment to a plain name, "declared there or not" (and rules 5 and 15).
- Got: "The drawn order is possible, with no races.", exit 0 and no `?`.

The same happens with `float *p`, `short *p`, `s32 *p`, `__le32 *p`, `std::Buf *p` and `buf *p`. NOTES.md admits this for "an unknown word in lower case", but the ticket has no such exception, README.md doesn't give it, and `double`, `float` and `short` are C's own. It also happens with `struct buf *q, *p = dev->buf;`, which NOTES.md doesn't cover, though `struct buf *q = NULL, *p = dev->buf;` works.

**3. Putting a copy back goes wrong if another object has a field of the same name.** It can hide a use after free:

```
CPU0                    CPU1
p = rx->buf
rx->buf = NULL
tx->buf->len = 0
rx->buf = p
kfree(p)
complete(&done)
                        wait_for_completion(&done)
                        rx->buf->len = 1
```

- Right: a use after free of `rx->buf`. NOTES.md says that putting a copy back doesn't part the names, unless the thread has followed that field's other value, and `tx->buf` is another field. It's reported if line 4 is `tx->len = 0`.
- Got: no finding, exit 0 and no `?`.

It can also invent one:

```
CPU0                    CPU1
old = tx->buf
saved = rx->buf
rx->buf = NULL
tx->buf = fresh
rx->buf = saved
kfree(old)
complete(&done)
                        wait_for_completion(&done)
                        tx->buf->len = 0
```

- Right: no finding, since `tx->buf` was replaced before the old one was freed. That's the answer without line 6, which has nothing to do with `tx`.
- Got: "Use after free: [1] CPU0 frees old, and then [2] CPU1 writes tx->buf->len.", and exit 1.

**4. A copy of a temporary value is taken for the pointer that's put back later.**

```
CPU0                    CPU1
p = dev->buf
dev->buf = spare
complete(&a)
                        wait_for_completion(&a)
                        q = dev->buf
                        complete(&b)
wait_for_completion(&b)
dev->buf = p
kfree(p)
                        q->len = 0
```

- Right: no finding. The signals force `q` to be `spare`, which is never freed (rule 1).
- Got: a race and a use after free between `kfree(p)` and `q->len = 0`, and exit 1.

**5. Two threads that each take a node off a list under a lock are said to touch the same node.**

```
CPU0                    CPU1
lock m
a = head
head = a->next
unlock m
kfree(a)
                        lock m
                        b = head
                        head = b->next
                        unlock m
                        kfree(b)
```

- Right: no finding, as before the ticket. Whichever thread takes the lock first, `a` and `b` are two nodes, and README.md's "not forced" needs one object. The wording of NOTES.md ("that chain has to be forced") allows this answer, but its open question is about an object that another timing would give, and here none does.
- Got: "Not forced: [1] CPU0 reads a->next before [2] CPU1 frees b.", and exit 1. With 200 turns each (2,000 lines), it gives 119,202 of these in 29 s.

### For the owner to decide
Each of these follows from the ticket, README.md or NOTES.md, but could hurt a user.
- **The usual fix for the ticket's crash still exits with 1.** CPU0 does `lock m; dev->buf->len++; unlock m`, and below that CPU1 does `lock m; old = dev->buf; dev->buf = kmalloc(8); unlock m; kfree(old)`. The write and the free are "not forced", though in the other order the write goes to the new buffer, and drawn that way it exits with 0.
- **A copy of a number races with its source.** CPU0 does `lock m; int tmp = count; unlock m; use tmp`, and CPU1 does `lock m; increment count; unlock m`. That's a race. So is `state = READY; set state` beside `mode = READY; read mode`.
- **A pointer that's published in a global isn't followed by other threads.** CPU0 does `lock m; g = fresh; unlock m`, CPU1 does `lock m; old = g; g = NULL; unlock m; kfree(old)`, and CPU0 writes `fresh->x`. It exits with 0 and has no `?`. The other way round, after CPU0's `head = a` and CPU1's `head = b`, in a forced order, CPU0's `kfree(a); head->x = 1` is a false use after free.
- **What isn't followed is often passed without a `?`.** The ticket's own crash exits with 0, unmarked, if the copy is `p = rcu_dereference(dev->buf)`, which is how kernel code often spells it. README.md says the same of `dev->buf = p`.
- **Two threads' own `p` are one object, even where they're copies of different things.** With `struct buf *p = dev->a; kfree(p)` in one column and `struct buf *p = dev->b; kfree(p)` in the other, there's a race and a use after free.
- **A freed field stays freed when another thread refills it.** CPU0 frees `dev->buf` through a copy and signals. CPU1 waits, and does `dev->buf = spare; dev->buf->x = 1`. That's called a use after free.
- **Both open questions in NOTES.md** still stand. I saw the second with `void *p = kmalloc(8); kfree(p); p = get(); p->x = 1`.

## 2027-01-07, second review (8ff68fc)
The review above was about copies, so I left those alone. I ran about 200 hand-written stories on the vocabulary, a call's arguments, declarations, wraps, odd arrows, tables, and commit messages with tables or code above the story. I also retyped tens of thousands of random call trees with other branches, indents and alignments, and compared each with its plain form. Nothing crashed, and 2,400 lines with 160,000 findings took under a second.

"Passes" below means "The drawn order is possible, with no races." and exit 0.

### Bugs, worst first

**1. A freed lock, completion or atomic isn't seen to be used, if it's passed as a pointer.**

```
CPU0                    CPU1
kfree(req->done)
                        complete(req->done)
```

- Right: a race and a use after free (rule 15). That's the answer for `complete(&req->done->c)`.
- Got: it passes, with no `?`.

So does `free(m)` above `pthread_mutex_lock(m)`, though `m->lock()` is reported, and so does `kfree(p)` above `atomic_read(p)`. An atomic can also hide a later use: `kfree(p)`, `atomic_inc(p)` and `p->x = 1`, on three lines of one column, pass with no `?`.

**2. A word that's written as a call drops its later arguments, without a `?`.**

```
CPU0                    CPU1
kfree(buf)
                        write(fd, buf, n)
```

- Right: a use after free, or at least a `?`, as `send(fd, buf, n)` gets (rule 5).
- Got: it passes, with no `?`.

`free(a, b)` frees only `a`, and `lock(a, b)` takes only `a`, both unmarked. `wait(cv, m)` keeps `m`, so this is called impossible, with no `?`, though it passes with `cond_wait(cv, m)`:

```
CPU0                    CPU1
lock(m)
wait(cv, m)
                        lock(m)
                        signal(cv)
                        unlock(m)
unlock(m)
```

**3. An empty cell that's typed as `||` moves a step into the first column.**

```
| CPU0 | CPU1 |
|---|---|
| x = 1 | |
|| x = 2 |
```

- Right: a race on `x`. It's an ordinary Markdown table, README.md lets `|` set off the columns, and it's reported if the last line starts with `| |`.
- Got: it passes, with no `?`, and `| x = 2` is printed as CPU0's. If line 3 is `| x = 1 ||`, the two lines are also joined into one step.

**4. A step that starts with the letters "if" swallows its neighbor, if it fills its column.**

```
CPU0                    CPU1
ifp->if_flags = IFF_UP; kfree(ifp);
```

- Right: a race, as with `dev` in place of `ifp`. README.md says that text that starts exactly at a column's margin belongs to that column.
- Got: it passes, with no `?`, and the whole line is CPU0's. The same goes for `iface->users++;` and for a finished `if (a) users++;`.

**5. An arrow of an unknown style passes silently, and takes the step that it points to.**

```
CPU0                    CPU1
x = 1 ..................> y = 2
r = y
```

- Right: a race on `y`, as with dashes, and a `?` for the arrow (rule 5). It gets both if `y = 2` starts exactly below `CPU1`.
- Got: it passes, with no `?`, and `y = 2` is CPU0's. So does `~~~~>`.

**6. A call tree's branch becomes an arrow to the other thread, if the steps are indented from their names.**

```
CPU0                    CPU1
  foo_remove()
                          count++
      |--> foo_stop()
          |--> count = 0
```

- Right: a race on `count`, as without the two `|-->`. README.md says that the branches of a call tree are ignored, and `count = 0` starts nine positions to the left of `CPU1`.
- Got: it passes. `count = 0` is CPU1's, and there's an "Arrow: CPU0 on line 4 comes before CPU1 on line 5." Only the two unknown calls have a `?`. The random trees did the same with `->`, `-->`, `+->` and `\->`.

**7. A table or aligned code above the story is taken for its line of names.**

```
Kernel   Crashes
------   -------
6.2      12

The race is:

        CPU0            CPU1
        ----            ----
        count++
                        count++
```

- Right: a race, since "you can pass a whole commit message". Failing that, a refusal, which README.md promises for a second underlined line of names.
- Got: it passes. Both writes belong to a thread called "Crashes", and "CPU0 CPU1" is a step with a `?`.

Prose that quotes `int     count;` and further down `count++;`, above the same story, is refused with "another story starts on line 9". With one space after `int`, the race is found. If the names have no underline, it's read with threads called "int" and "count;".

**8. A field of a new object is called freed, because the old object's was.**

```
CPU0                    CPU1
kfree(dev->buf)
kfree(dev)
dev = kzalloc(8)
kfree(dev->buf)
```

- Right: no finding. NOTES.md says that a freed name means a new object once it's allocated, so the second `dev->buf` isn't the first.
- Got: "Use after free: [1] CPU0 frees dev->buf, and then [2] CPU0 frees dev->buf.", and exit 1.

**9. A comparison that's wrapped before `>=` becomes an assignment.**

```
CPU0                    CPU1
if (dev->count          r = dev->count
    >= limit)
```

- Right: no finding, since both only read (rule 1). That's the answer with `<=`.
- Got: the step is printed as `if (dev->count = limit)`, with no `?`, and "Race: [1] CPU0 writes dev->count". A `>` or a `* ` that starts a wrapped line is lost too.

**10. Only a declaration's first variable is local.** With `int i = 0, ret = 0;` in both columns, there should be no finding, since each declares `ret`, and there's none with `int i = 0; int ret = 0;`. It reports a race on `ret`, with no `?`.

### For the owner to decide
Each of these follows from README.md or NOTES.md, or could fairly be meant, but could hurt a user.
- **A NULL dereference isn't a finding.** CPU0 does `lock m; kfree(p); p = NULL; unlock m`, and below that CPU1 does `lock m; p->x = 1; unlock m`. It passes with no `?`, though it's reported without the `p = NULL`.
- **A lost wakeup passes.** A `pthread_cond_signal(&c)` above the `pthread_cond_wait(&c, &m)` still ends that wait, so the story of a hang doesn't even get a "Still waiting".
- **A remark can become an arrow.** If the text of `kfree(dev->buf); <-- freed here` starts in the next column, it orders the two threads and hides their race. "freed here" gets a `?`.
- **Rows pasted from a spreadsheet can change threads.** With one tab between cells and three threads, a first cell of eight or more characters pushes CPU1's step into CPU2's column. That can hide a race, with no `?`.
- **An index is only a spelling.** `a[i] = 1` doesn't race with `a[0] = 2`, and `kfree(a[i]); i++; kfree(a[i])` is a use after free. After a space, an index is a remark, so `r = p [0]` below `kfree(p)` passes with no `?`.
- **Calls in a call tree may be read as verbs, with no `?`.** `f_op->release()` is an impossible unlock of `f_op`. A bare `write` above `vfs_write`, in both columns, is a race on `vfs_write`.
