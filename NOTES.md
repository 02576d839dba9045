# Notes

## Rules that must always hold
Comments in src/ cite these by number. README.md's known limits say where the program still falls short of them.

1. Two accesses are called a race only if they touch the same object, at least one changes it, and no chain of synchronization orders them. A copied number is never the same object as its source.
2. No such pair is missed, unless both hold the same lock, and at least one holds it for writing. So nothing is protected by two different locks, by a lock that both hold only for reading, or by a try that isn't known to have succeeded.
3. Being lower on the page never by itself orders the steps of two threads. Nor does a lock that both hold only for reading, unless a writer comes between.
4. A story is called impossible if, and only if, its threads couldn't run in the drawn order. The limit is a story with too many orders to try, which may be called impossible though it isn't, and whose report then says so.
5. A step or an arrow that isn't understood is pointed out, and never silently passed as safe.
6. No input crashes the command.
7. An action outside a comment is never dropped as part of one, and adding a marker or a closed comment, on lines of its own between steps, never adds or removes a finding or an arrow. The limits on adding one are a comment that's drawn between two columns, which may be split and so left open, and one with a line that ends the story.
8. No try is ever reported as waiting.
9. An order that every timing has isn't called "not forced", unless there are too many timings to try.
10. Nothing below the end of a story changes its findings, and no words there are skipped without the user being told.
11. A story gets the same findings whether a thread takes a lock by `lock m` or by `wait for lock m`.
12. Memory that two threads might share is never taken for private.
13. An object that's used after it was freed is reported, even as a lock, a signal or an atomic, and whether the use or the free goes through a copy or not.

## Other rules
These are in neither SPEC.md nor README.md.

### Columns and names
- A name has at most five words. Names that read as actions, as "write path" does, need an underline, or a word such as "thread" or "CPU" among them. Below an action in the prose, names need an underline unless each sounds like a thread, which a call doesn't.
- A column named "Time" may hold any labels.
- Below centered names, a column is found by its actions and by text that comes first on its line. Other text to the left of those may be read as part of the previous column's step.
- Tabs stop every 8 positions. Text that runs on into the next column stays in the one where it began.
- Outside brackets, a step wraps after `-`, `*` or a comparison only if it's an assignment. A `|` at the end of a line is a bar, and not an operator.
- A name may be cut after a `_`, as in `spin_` and `lock(&m)`, unless the step is already an action there, as `delete ptr_` is.

### Where a story ends, and what is refused
- Closing prose begins after a blank line, in the first column, with five or more plain words. That line runs on below the second thread's name, or its paragraph has a line that ends in a full stop. There's no action in or below it, apart from a sentence's last line, such as "release it."
- A `Fixes:`, or another line that ends a story, doesn't end it from inside a closed comment whose `/*` starts a line, if it's indented from that.
- A block comment that quotes a story ends at the first `*/` that closes no comment inside the story, or that's lined up below the quote's `/*` and to the left of the story. After a comment that's left open, the quote's `*/` has to start its line, or have code on the next that's further left than the story.
- A comment that holds the names, and no words below them, doesn't end the story.
- A `//` or a `#` is a margin if the line of names starts with it, down to the first line of text that doesn't. But in `// Thread 1    // Thread 2`, the names are comments and there's no margin.
- Input is refused if it isn't UTF-8, has no line of thread names, has no action that's understood, or starts a second story, by repeating its line of names or with another underlined one below an action.
- Steps may be above a rule too. So unless each of a second line's names sounds like a thread, its underline has to reach the last name. If it follows neither a blank line nor a colon, it also can't hold an action or be between two rules, and calls or names between bars need an underline each.

### Comments and remarks
- A line that holds only markers and closed comments is read as if it weren't there, so it doesn't cut a wrapped step or a bent arrow. A step that's wrapped around it is printed with it.
- A comment that runs on into the next column may close there, unless a gap sets that column's text off from it, or that column has a comment open.
- A `/*` in a string, or after `//`, `#` or `<--`, begins no comment. A `*/` on the same line closes a comment even after a second `/*`.
- Where text comes before the left arrow and the words lie under different threads' names, as in `use p <-- crash      post() --->`, they're two columns' steps and not a marker. A marker there would hide a step and an arrow.
- Text in brackets after an action, as in `free p (too early)` or `[1]`, is a remark. If it holds an action of its own, the step is marked `?`, unless it only gives a value, as in `read x (x == 0)`.
- A step that's only a remark after an arrow is marked `?` if it holds an action, as `<-- x = 1` does.

### Actions
- The parts of a statement happen in the order that they're written, if a comma, an arrow or the end of a condition is between them. Within a part, assignments come last, so `r = unlock(m)` writes `r` without the lock.
- `read p` and `write p` touch both `p` and what it points to. `check p`, `if (p)` and `p = NULL` touch only the pointer.
- A step in words reads its indexes, and a value in capitals that it stores or compares, as in `set X = Y`. `write r to X` could change either, and is marked `?`.
- An atomic access is treated like any other, and can race.
- An unknown function is taken to touch nothing but the fields that are read for its arguments, or what the assignment or the condition around it names.
- An assignment whose target isn't a plain name, as in `(*p)++`, is marked `?`. So are `*p++`, a read through anything but a plain name, as in `f(p)->x`, and a field or a decrement with spaces around its `->` or `--`, as in `state -> DEAD`.
- Code that ends in a spare word or symbol, as `if (x) unlock` and `x = 1 ~~~>` do, is marked `?`.

### Arrows
- An arrow's label is plain words. Several words that make an action, as in `--- free p --->`, aren't a label, and the arrow starts beside them.
- An arrow with two heads, or with no step at one end, orders nothing and is listed as not followed.
- A marker is never the end of an arrow. An arrow passes over a line that's only a comment, even one that begins with `//`, unless its end is drawn on that line.
- An arrow is inside a comment if it starts there. One that leaves another column's step, or only passes through, still counts, and so does one in a comment that isn't closed.
- A try, or a wait that's only a remark, still has to come after an arrow that points to it. Such a wait waits for it even if it's from further down.
- An arrow into a wait ends it by itself only if the story never sends that signal.
- An arrow into a condition wait ends at its wait, and one out of it leaves as soon as the lock is let go. An arrow out of any other lock or wait, even one that's only a remark, shows that the thread has got past it.

### Locks and waits
- `lock` and `unlock` with no name mean one lock, called "lock". A lone word on the next line is taken for the name, unless another `lock` or `unlock` in that column has none. The same goes for a word below a bare `wait for lock`, which takes the lock with no name if the story ever takes, tries or releases that.
- A lockdep name has no spaces in it, so `lock(a - b)` is marked `?`.
- A wait in words takes a lock for writing, unless it's `wait for lock m for reading`. Beside a reader's own taking of that lock it's a remark, unless it says `for writing`.
- `wait for lock m` and `wait for m` are two forms, so next to each other they take the lock once, at `wait for lock m`. Two waits of one form take it twice, as two of `lock m` do.
- `await(cv, m)` is the same as `wait(cv, m)`. A try counts as taking `m`, and so does taking it by a name that copies link to it.
- A writer "still waits at the end" only if somebody holds its lock then. If the lock is free, neither it nor a reader that asked after it is mentioned.

### Tries
- A `succeeds` or a `fails` that follows two tries in one step is only about the nearer one, so `trylock a; trylock b fails` says nothing of `a`.
- A try's `succeeds` or `fails` may be in a remark, as in `(fails)`, `[fails]` or `<-- fails`, but not in a marker or after `#`. A variable or a field of that name, as in `fails++`, isn't the word.
- A try that's marked `?` still shows that its thread has gone on, and reads the object that its lock is in. Any try is an action on its lock, so of two in a row, only the second is settled by a release.
- A try in a call counts even if words that aren't understood follow it, so long as it's in a condition or its outcome is given, as in `if (!mutex_trylock(&m)) goto out`. The step is marked `?`.

### Impossible steps and deadlocks
- A story is taken to be complete, so getting past a wait that nothing signals is impossible.
- An impossible step is treated as if it had happened, so later steps aren't blamed for it. Its lock still protects, and the arrow or signal that it was waiting for still orders it.
- A step that isn't understood doesn't show that a blocked thread has gone on, unless an arrow starts or ends at it.
- A thread that holds a lock both ways, after an impossible step, gives up the kind that its release names. A plain unlock gives up the write.
- Where an impossible step has left two writers holding a lock, and no reader or try is involved, the report names the latest hold in the leftmost column.
- A thread that's still blocked when the story ends is mentioned, but isn't numbered unless it's in a deadlock.
- A writer may wait for several readers, so circles of waiting threads may overlap. Those that do are one deadlock.

### Unforced orders
- Two accesses that can never overlap, but could come in either order, are numbered as "not forced".
- Any other signal of the same name counts as one that could have ended a wait, wherever it's drawn, unless no timing lets it come in time.

### Bounds on the searches
- The search of other timings stops after about a tenth of a second's work, which takes a dozen or so threads that contend for a lock, or hundreds of steps. An order that it hasn't settled is numbered as "not forced", and so is one whose later step no timing reaches.
- Where ten or so threads contend for locks on one line, or inside wrapped steps that overlap, only some of their orders are tried before the story is called impossible.

### Freed and private memory
- Using a lock or a signal inside an object, as in `spin_lock(&p->lock)` or `p->lock()`, reads that object. If it's freed while a thread is blocked there, that's a use after free.
- A freed lock or signal is the same with a `&` or without, and using it reads the pointer and all of its object. But `atomic_store(&p, q)` assigns to `p`, and so does `atomic_store(p, q)` if the story never frees what `p` points to.
- A pointer may have been given another value by `&p`, `write p`, a `realloc` of other memory, a `swap` or `for_each` macro, or a `?` step that does more than follow, pass or compare it. So its memory is then shared. `null`, `nullptr` and `0` count as NULL, which it may also hold before it's allocated.
- Only the object itself is private, and not what its fields point to. A lock or a signal in it is that thread's own too, so it protects nothing from another, unless the story assigns to that field or follows it as a pointer.

### Copies
- A declaration that starts with `const`, or with a capitalized type and a star, counts only if it makes a copy, so `Node *n = NULL` is read as a write to `*n`. So is `node *n = head`. After a declaration's first value, a variable is declared only if it has a star, and is a copy or has no value. `NULL`, `null`, `nullptr`, `true`, `false` and a bare `new` or `malloc` aren't copied.
- What shows that a name is a pointer may be in any column, even one with its own variable of that name, or in a step that's marked `?`. A try or a release counts as locking it. A wait, an atomic, `&p`, `p.x` and `p = NULL` show nothing.
- A copy keeps its object when its source, or a pointer on the way to that, is given another value. So after `old = dev->buf; dev->buf = NULL`, the two names are apart. For a race, a chain has to put that assignment after the copy and before the other access, and for an unforced order, that chain has to be forced.
- Another thread's assignment to a plain name doesn't part it from a copy, unless it allocates, since it may only be fetching the same pointer. Nor does putting a copy back, as in `p = dev->buf; dev->buf = NULL; dev->buf = p`, unless the thread has followed the field's other value in between.
- A verb that touches both a name and its target, as `write p` does, goes through a copy and doesn't end it. Nor does `&p`, or a step that isn't understood.
- A lock or a signal that's reached through a copy is the one in that object, going by the order on the page. The report spells it as the thread in question did, and an impossible step or a deadlock lists its copies too. Two locks that a thread holds at once stay two, even if other threads' copies give them one spelling.
- Signals are told apart by their other names as locks are. Where `q->m` leads to two locks, a third thread's `q->m` is neither, unless it copied one of them.
- If there are several ways to link two steps, the report gives the copies that lead furthest back, apart from any that both steps went through.
