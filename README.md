# Side by Side Thread Stories

People who investigate a crash often explain it with a *story*, which has a column for each thread and time running downward. The command `thread-stories` checks such a story. It tells you whether the threads could really run in the order that's drawn, and which accesses are unprotected.

- [Checking a story](#checking-a-story)
- [Known limits](#known-limits), which you should read before you trust a pass
- [What's proved and what's tested](#whats-proved-and-whats-tested)
- How to write [the layout](#layout), [actions](#actions), [locks](#locks), [arrows and timing](#arrows-and-timing), [objects](#objects) and [copies](#copies)

## Checking a story
Name the threads on one line, and type each thread's steps below its name, in words or as C. This story is in examples/teardown.txt:

```
CPU0                            CPU1
----                            ----
spin_lock_irqsave(&dev->lock,
                  flags);
dev->state = READY;
complete(&ready) -------------> wait_for_completion(&ready)
                                if (dev->state)
                                    dev->buf = NULL;
dev->buf->len = 0;
                                spin_lock(&dev->lock);
                                dev->users--;
spin_unlock(&dev->lock);
```

Build the command, and give it the file. With no file, it reads standard input.

    stet build -o out/thread-stories
    out/thread-stories examples/teardown.txt

It prints the story with the faulty steps numbered, and then explains them:

```
line      CPU0                                        CPU1
          ----                                        ----
   3      spin_lock_irqsave(&dev->lock, flags);
   5      dev->state = READY;
   6      complete(&ready)                            wait_for_completion(&ready)
   7                                                  if (dev->state)
   8                                              [1] dev->buf = NULL;
   9  [2] dev->buf->len = 0;
  10                                                  spin_lock(&dev->lock);
  11                                              [3] dev->users--;
  12      spin_unlock(&dev->lock);

Arrow: CPU0 on line 6 comes before CPU1 on line 6.

Impossible: [3] CPU1 can't go on yet.
  On line 10 it has to wait for lock dev->lock, which CPU0 has held since line 3.
Race: [1] CPU1 writes dev->buf, and [2] CPU0 reads dev->buf.
  Nothing orders them. CPU1 holds no lock, and CPU0 holds dev->lock.

The drawn order is impossible, with 1 race.
```

So the story has two faults. CPU1 can't reach line 11 while CPU0 still holds the lock, and nothing stops CPU1 from clearing `dev->buf` while CPU0 uses it. Being lower on the page never by itself makes one thread wait for another.

The command exits with 0 if no step is numbered, 1 if any is, 2 if the story can't be read, and 3 if output was lost.

### What it reports
| Finding | Meaning |
|-|-|
| Impossible | A thread goes on while it's still waiting for a lock, a signal or an arrow, or it releases a lock that it doesn't hold, or by the wrong kind of release. Or a try succeeds where it would have had to wait. |
| Race | Two steps touch the same object, at least one changes it, no lock protects them, and no chain of arrows, signals and locks orders them. |
| Not forced | Like a race, except that a chain does order them as drawn. But it rests on who took a lock first, or on which of several signals ended a wait, and another timing could reverse them. If that order is certain, draw an arrow. |
| Use after free | An object is used after it was freed, with or without a lock. |
| Deadlock | The story ends with threads waiting for each other's locks. |

A step that isn't fully understood is marked `?`, and only the part that was understood is checked. If text below the story was skipped, the report says from which line on, and if a step is numbered because there were too many orders to try, it ends by saying so. Neither changes the exit code.

## Known limits
Most of these get no `?`, so check that the printed table has each step whole and in the right column, and that each "Arrow:" line is one that you meant.

### A story can pass though it has a bug
| Limit | Way around it |
|-|-|
| A NULL dereference isn't a finding. After `kfree(p); p = NULL` under a lock, another thread's `p->x = 1` under that lock passes. | Leave out the `p = NULL`, to get a use after free. |
| A lost wakeup passes, since a signal ends even a `pthread_cond_wait` that begins later. | Comment out the lost signal, to see who is still waiting. |
| `p = rcu_dereference(dev->buf)` and `dev->buf = p` don't make their two names one object. Nor does `g = p`, for the other threads that read `g`. | Write `READ_ONCE` for `rcu_dereference`, and otherwise call the object by one name. |
| Putting a copy back, as in `rx->buf = p`, goes wrong if the thread used or replaced `tx->buf` in between. That can hide a use after free, or invent one. | Give the two fields different names. |
| An index is only a spelling, so `a[i]` doesn't race with `a[0]`. After a space, as in `p [0]`, it's a remark. | Spell one element one way, with no space. |
| Go's `mu.RLock()` takes a lock, but `mu.RUnlock()` isn't understood. It gets a `?`, and the lock seems to protect all that follows. | Write `unlock mu`. |
| An arrow after `//` still orders steps. | Delete it, or put it inside `/* */`. |
| A remark such as `<-- freed here` becomes an arrow if its words start in the next column. | Write `// freed here` in the step's own column. |
| If steps are indented from their thread's name, a call tree's branch such as `\|-->` can become an arrow, and give its step to the next thread. | Indent the calls without branches. |
| An arrow such as `....>` or `~~~~>` isn't understood, and can pull the step that it points to into its own column. | Draw it with dashes. |
| An empty cell that's typed as `\|\|` can move a step into the first column, or join two lines. | Put a space between the bars. |
| With one tab between cells, as from a spreadsheet, a cell of eight or more characters pushes the next step into another column. | Use bars, or line up the columns with spaces. |
| A step that starts with the letters "if", as `ifp->flags = 0;` does, swallows its neighbor if it fills its column. | Leave two or more spaces between them. |
| A table or aligned code above the story can be taken for its line of names. Then the threads are merged, or the story is refused. | Remove what's above the story. |

### A sound story can get a finding
| Limit | Way around it |
|-|-|
| Only the first variable in `int i = 0, ret = 0` is local. | Declare each separately. |
| Two threads' own `p` are one object, even if they're copies of different things. | Give each its own name. |
| After `dev` is freed and allocated again, `dev->buf` still counts as freed if the old object's was. | Give the new object another name. |
| A freed field stays freed when another thread refills it by `dev->buf = spare`. And after one thread's `head = a`, its `head` still means `a` when another thread does `head = b`. | Write `spare` or `b` in the later steps. |
| If `q = dev->buf` copies a temporary value, and the old pointer is then put back, `q` is taken for the old pointer. | Copy the temporary value by its own name. |
| `kfree(a[i]); i++; kfree(a[i])` is called a use after free. | Write `a[0]` and `a[1]`. |
| Taking an object out under a lock and then freeing it is "not forced" against an earlier use under that lock. That happens when a buffer is replaced, and when two threads each take a node off a list. | Check each order separately, with an arrow from the first unlock to the second lock. |
| A `>` or a `* ` that starts a wrapped line is lost, so `>= limit` becomes an assignment. | Wrap after the operator. |
| Calls in a call tree may be read as verbs. `f_op->release()` unlocks `f_op`, and a bare `write` writes the name below it. | Comment them out. |

## What's proved and what's tested
### Proved
The proofs are about races, and begin once the story has been read and replayed. They take as given what each thread does, which variables are local, which names are one object, lock or signal, which steps the arrows join, and the order in which the replay ran the actions. A mistake in any of those can still hide a race or report a false one. Given those, these are proved for every run that ends with a verdict:
- No race is false. Its two actions touch the same object, at least one changes it, no chain of arrows, signals and locks leads from one to the other, and any lock that they both hold is held only for reading. A chain passes through a lock only from a release to a taking, and not from one reader to another.
- No race is missed. Every such pair of actions is found, for each object that either changes.
- A race names the right steps and accesses, and exactly the locks that each holds, for reading or for writing.
- In a story with no arrows or signals, where no lock is taken for writing, every conflict between two threads is a race, wherever it is on the page. So readers alone protect and order nothing.
- The locks that an action holds are those that its thread has taken and not released, and one that the action itself takes or releases. A try that wasn't found to have succeeded takes nothing.
- An action waits only for arrows that are drawn to its step, and each arrow joins an action in the step that it leaves to one in the step that it points to.
- The order that the chains follow has every action once, and each thread's in their own order.

### Only tested
A chain only runs forward in the replay's order, and choosing that order is only tested. So it isn't proved who took a lock first, which signals came before a wait, or that an arrow's tail ran before its head. These jobs are only tested too:

| Job | How it's tested |
|-|-|
| Reading the columns and the arrows, giving each step to its thread, and choosing which of its actions an arrow joins | Random stories are retyped with tabs, bars, margins and wraps, and have to give the same steps and arrows. Adding markers, comments or a diff has to leave their findings alone. |
| Reading what each action touches, and which variables are local | Some 900 spellings of an access, and 350 declarations of a copy, each have to be understood or marked `?`. |
| Deciding what a wait is for, whether a try succeeded and which memory is private | Random stories have to keep their findings when locks are reworded as waits, or private memory is renamed. Tries are written in many ways. |
| Finding impossible steps, unforced orders, uses after free, deadlocks and waiting threads, and leaving no try waiting | A model tries every interleaving of random stories of three threads, and the command has to agree with it. A pair of steps is excused where one is stuck, or where only a copy links them and its source is replaced. |
| Following copies, and telling numbers from pointers, and so which names are one object, lock or signal | Random stories are run on a simulated heap, and have to get just its races and uses after free. Others have to keep their findings when they go through copies. |
| Printing the findings and their copies, and the exit code | Whole reports are compared, including the one above, and so are the numbers in random ones. |

Jumbled input is tried for crashes, and several test stories have 15,000 lines. The searches through other orders are bounded, and NOTES.md says what's reported beyond those bounds. The model's stories are too small to reach them, so larger ones are tested for the warning.

## Layout
### Columns
A line names two or more threads, and the steps go below it, set off by two or more spaces, tabs or `|`. Text that starts exactly at a column's margin belongs to that column.

A step may wrap onto the next line after an open bracket, an operator, a `\` or a verb. Step numbers and the branches of a call tree are ignored, and `;` separates actions.

### Text around a story
- Prose above and below is skipped, so you can pass a whole commit message or a patch.
- A story ends above the first line below its names that begins with `Fixes:`, `Signed-off-by:`, `diff --git` or `@@ -`, after any margin or indent.
- A story may be quoted in a mail, in a block comment, in lines of `//` or `#`, or in a kernel log with its timestamps. One that's quoted in a comment, steps and all, ends with that comment.
- A second underlined line of names starts another story, and is refused.

### Comments
A comment runs from `/*` to the next `*/` in the same column, and hides nothing in another column. Its lines are printed, but no action or arrow inside it counts. If no `*/` comes in that column, or another `/*` comes first, it ends with its own line, as one that begins with `//` does.

Its text is put in columns as any other is. So a line of it that starts under the next thread belongs to that thread, and a comment that's drawn between two columns may be split.

### Markers
Words between two arrows on one line that point away from them, as in `<-- preempted -->`, are a remark, however wide it is and whichever style of arrow it uses. It orders nothing, and is printed whole in the column where it begins. If the words hold an action that's understood, as in `<--- signal s --->`, they're a step with two arrows.

## Actions
| Action | In words | As code |
|-|-|-|
| Read | `read x`, `load`, `use`, `access`, `dereference`, `check`, `test` | `if (x)`, `y = x`, `p->x`, `READ_ONCE`, `atomic_read` |
| Write | `write x`, `store`, `set`, `clear`, `update`, `modify`, `increment`, `decrement`, `initialize` | `x = 1`, `x++`, `x += 2`, `WRITE_ONCE`, `atomic_set`, `atomic_inc` |
| Allocate | `alloc p`, `allocate` | `p = kmalloc(n)`, or any function whose name ends in `alloc` |
| Free | `free p`, `delete`, `destroy` | `kfree`, `kvfree`, `vfree` |
| Lock | `lock m`, `acquire`, `take lock m`, `wait for lock m` | `spin_lock`, `mutex_lock`, `pthread_mutex_lock`, `m.lock()` |
| Lock for writing | `lock m for writing`, or any lock above | `write_lock`, `down_write`, `pthread_rwlock_wrlock` |
| Lock for reading | `lock m for reading`, `rlock m` | `read_lock`, `down_read`, `pthread_rwlock_rdlock`, `m.lock_shared()` |
| Try for writing | `trylock m` | `spin_trylock`, `mutex_trylock`, `write_trylock`, `down_write_trylock`, `m.try_lock()` |
| Try for reading | `trylock m for reading` | `read_trylock`, `down_read_trylock` |
| Unlock either kind | `unlock m`, `release`, `drop lock m` | `spin_unlock`, `mutex_unlock`, `pthread_mutex_unlock`, `pthread_rwlock_unlock` |
| Unlock a write | | `write_unlock`, `up_write` |
| Unlock a read | | `read_unlock`, `up_read`, `m.unlock_shared()` |
| Signal | `signal s`, `notify`, `wake`, `complete` | `wake_up`, `complete_all`, `pthread_cond_signal` |
| Wait | `wait s`, `wait for s`, `await` | `wait_event`, `wait_for_completion`, `pthread_cond_wait(&c, &m)` |

Endings such as `_irqsave` are accepted. RCU, counting semaphores and barriers aren't understood.

### Words as calls
- A word can be written as a call with one argument, as in `free(p)`, or two if it's a write, as in `write(x, 1)`.
- With more, the step is marked `?`, the word applies only to the first, and the others are only read. So `write(fd, buf, n)` doesn't touch what `buf` points to. Nor does `write(fd, buf)`, which gets no `?`.
- `wait(cv, m)` means `cond_wait(cv, m)` if the story takes `m` as a lock.
- Allocations and functions such as `spin_lock_irqsave(&l, flags)` may have any number of arguments.

## Locks
A lock protects two accesses only if both hold it, and at least one holds it for writing. It also protects the pointer that leads to it, so `spin_lock(&dev->lock)` doesn't race with `dev = NULL` under that lock.

### Waiting for a lock
Any wait for `m` in words takes the lock, if the story locks or tries `m` and never signals it. If the thread's action just before or after takes that lock in another form, such as `lock m`, the wait is only a remark. A bare `wait for lock` is marked `?`, unless a lock or a signal is called "lock".

### Readers and writers
- Any number of readers may hold a lock together, and one reader hands nothing to another. A thread that takes a lock for reading twice needs two releases.
- A reader waits for a writer that holds the lock, and a writer waits for every holder, even itself.
- A reader may pass a waiting writer, or wait behind it. But it does wait if asking is its last action, and the writer began waiting on an earlier line and still waits at the end.
- Of several threads in the way, the report names the earliest, or in a deadlock the earliest that's part of it.

### Try-locks
A try may stand alone, or in a condition or an assignment. Return values differ among libraries, so a `!` or a comparison doesn't say whether it succeeded. These do:
1. If `succeeds` or `fails` follows the try in its step, outside a comment, that's what happened.
2. Otherwise it succeeded if its thread's next action on that lock is a release.

Any other try is marked `?` and takes nothing, so what it guards may be reported as a race until you add `succeeds`. A try never waits. One that succeeds counts as taking the lock, and one that fails is always possible and orders nothing.

### Reports from lockdep
In a call that takes or releases a lock, the name may have hyphens between letters, and may end in `#8`, `/1` or both, as in `lock(sk_lock-AF_INET)`. So `m#8` and `m#9` are two locks. `*** DEADLOCK ***` is a remark.

## Arrows and timing
### Arrows
An arrow says that one step is forced to come before another. Draw it from one column into another, as `--->` or `<---`.
- It may bend at a `+`, slope by `\` or `/`, use box-drawing characters, or have a label, as in `--- send IPI --->`.
- An end with no step beside it means the last step above the tail, or the first below the head.
- An arrow that's followed by text in its own column, as in `<-- crash`, is a remark. But a lone arrow with nothing after it, as in `x = 1 -->`, leads to the next column, however short it is.

### Timing
- The steps on one line may happen in any order, and a wrapped step may happen on any of its lines.
- A lock or a wait begins on its line, and has to be over before its thread's next action. If it can't be, that next action is the impossible one.
- A free lock is taken at once, unless another thread is trying for it too and they aren't both readers, or another is in the middle of a wrapped step that uses the lock or has an arrow to where it's taken.
- A signal isn't lost, and reaches every thread that waits for it, but a thread's second wait needs a second signal.

## Objects
Two names mean the same object if they're spelled the same, or a [copy](#copies) links them.

### Locals and private memory
Every name is shared, unless its column declares it by `local tmp` or `int tmp = …`. But `write t` races even where both columns declare `local t`, since a verb also touches what a name points to.

If every column that uses `p` declares it, allocates into it before any other use, and gives it no other value but NULL, each has its own object. Then only a use after its own free is reported.

### Freed objects
- `free p` covers `p->x`.
- A freed name is *renewed*, and means a new object, once any thread allocates it or the thread that freed it assigns to it. A copy that was made before then still points to the freed object.
- Assigning to a declared variable renews it for that thread alone. After CPU0's `local p; kfree(p); p = NULL`, CPU1's `p->x` is still a use after free.
- Locking, trying, unlocking, signaling or waiting on an object that the story frees anywhere reads it, as `complete(req->done)` does in a story with `kfree(req->done)`.
- An atomic such as `atomic_inc(p)` reads or writes such an object, and doesn't renew it.

## Copies
An assignment to a plain name is a *copy* if its whole value is a name or a field, alone or in `READ_ONCE`, as in `q = p`, `struct buf *b = dev->buf` and `p = READ_ONCE(dev->buf)`.

From that step on, in that thread, the name points to the object that it copied, until the thread gives it another value. What's done through it, such as `p->len = 0`, `kfree(p)` or `spin_lock(&p->lock)`, is done to that object, even if `dev->buf` has since been replaced, and doesn't read `dev->buf` again. A copy of a copy is followed too.

Where a finding's steps reach the object by different names, it ends with a line for each copy that links them, such as `CPU0 copied p from dev->buf on line 4.`

### What isn't a copy
Other calls, arithmetic, casts, `&` and assignments to a field aren't followed, and nor are `p = *q`, `p = a[i]`, `p = (q)` or the `p` in `p = q = r`. So `dev->buf = p` doesn't make those two one object, and gets no `?`. Retype such a story with one name to have it checked.

### Numbers and pointers
A verb such as `use p` goes through a copy only if the story shows that it's a pointer. It does if one of the names that copies link to it is anywhere freed, allocated, declared with a star, locked, signaled, or followed to a field, an index or a target.

Otherwise the copy is a number and links nothing, so after `tmp = count`, `use tmp` doesn't race with `increment count`. A pointer that only verbs use is taken for a number too, so declare it with a star. And since this goes by names, a number is taken for a pointer if its variable holds one elsewhere in the story.

### Declaring a copy
A copy may be declared with a basic type such as `int` or `double`, a `struct`, a kernel integer such as `s32` or `__le32`, a name that ends in `_t`, or a pointer to a type such as `Buf` or `std::Buf`. Other variables may be declared with it, as in `struct buf *q, *p = dev->buf`.

Where an unknown word in lower case or a template might be its type, as in `node *p = dev->buf`, the step is marked `?` and the copy isn't followed. Write `struct node *p` to have it checked.

### Copies in another timing
A copy is checked against the object that it gets as drawn, and not one that only another timing would give it. Say that CPU0 replaces `dev->buf` under a lock and then frees the old one, and CPU1 later copies `dev->buf` under that lock and uses it outside. That's no race, though it would be if CPU1 took the lock first, so draw that order too.

### One name for two locks
Say that one thread copies `q` from `a`, and another from `b`. If the story takes both `a->m` and `b->m` by those names, and no copy makes `a` and `b` one object, they're two locks, and each thread's `q->m` is the one that it copied. Otherwise one spelling stays one lock, so a race under the two `q->m` is missed. Either way, the two threads' `q->n` are one object, since they're spelled the same. Give each thread's copy its own name to keep them apart.
