// These tests run the real main on a simulated machine.
import server/scenarios { CommandResult, run_command, start_command }

const safe_story = "A          B\nwrite x\nsignal s   wait s\n           read x\n"

fn with_tool(scene: fn()) {
  scenarios.run(main, autostart: false, files: [("safe", safe_story), ("empty", "")], scene)
}

fn expect_report(input: Str, stdout: Str, exit_code: u8) {
  with_tool(() => {
    expect run_command("", input) == CommandResult { exit_code, stdout }
  })
}

fn expect_findings(input: Str, ending: Str) {
  with_tool(() => {
    result = run_command("", input)
    expect result.exit_code == 1 and result.stdout.ends_with(ending)
  })
}

test "a safe story exits with 0, from a file or from standard input" with scenarios {
  stdout = """
    line  A          B
          -          -
       2  write x
       3  signal s   wait s
       4             read x

    The drawn order is possible, with no races.

    """
  with_tool(() => {
    expect run_command("safe") == CommandResult { stdout }
    expect run_command(each("", "-"), input: safe_story) == CommandResult { stdout }
  })
}

test "races are numbered" with scenarios {
  input = """
    CPU0                     CPU1
    ----                     ----
    spin_lock(&dev->lock);
    if (dev->buf)            teardown()
                               dev->buf =
                                 NULL;
    dev->buf->len = 0;
    """
  stdout = """
    line      CPU0                         CPU1
              ----                         ----
       3      spin_lock(&dev->lock);
       4  [1] if (dev->buf)            ?   teardown()
       5                               [2] dev->buf = NULL;
       7  [3] dev->buf->len = 0;

    Race: [1] CPU0 reads dev->buf, and [2] CPU1 writes dev->buf.
      Nothing orders them. CPU0 holds dev->lock, and CPU1 holds no lock.
    Race: [2] CPU1 writes dev->buf, and [3] CPU0 reads dev->buf.
      Nothing orders them. CPU1 holds no lock, and CPU0 holds dev->lock.

    The drawn order is possible, with 2 races.
    That leaves out what wasn't understood in 1 step, marked ?.

    """
  expect_report(input, stdout, exit_code: 1)
}

test "impossible steps are numbered" with scenarios {
  input = """
    A              B
    lock m
                   lock m
                   wait s
                   unlock n
    signal s
                +> read y
    read z -----+
    wait t <-----> sleep
    """
  stdout = """
    line  A              B
          -              -
       2  lock m
       3                 lock m
       4             [1] wait s
       5             [2] unlock n
       6  signal s
       7             [3] read y
       8  read z
       9  wait t     ?   sleep

    Arrow: A on line 8 comes before B on line 7.
    Arrow not followed: the one on line 9 has two heads, or no step at one end.

    Impossible: [1] B can't go on yet.
      On line 3 it has to wait for lock m, which A has held since line 2.
    Impossible: [2] B releases lock n, which it doesn't hold.
    Impossible: [2] B can't go on yet.
      On line 4 it has to wait for signal s, which comes from A on line 6.
    Impossible: [3] B can't go on yet.
      On line 7 it has to wait for the arrow from A on line 8.

    Still waiting: A on line 9, for signal t, and no other thread has one left to send.

    The drawn order is impossible, with no races.
    That leaves out what wasn't understood in 1 step, marked ?.

    """
  expect_report(input, stdout, exit_code: 1)
}

test "an order that isn't forced is explained" with scenarios {
  input = "A         B\nx = 1\nlock m\nunlock m\n          lock m\n          read x"
  explanation = """
    Not forced: [1] A writes x before [2] B reads x.
      That rests on lock m passing from A on line 4 to B on line 5, and either might take it first.
    """
  with_tool(() => {
    result = run_command("", input)
    expect result.exit_code == 1 and result.stdout.contains(explanation)
  })
}

test "a use after free is explained" with scenarios {
  ending = """
    Use after free: [1] A frees p, and then [2] B reads p->n.

    The drawn order is possible, with no races and 1 use after free.

    """
  expect_findings("A             B\nkfree(p) ---> read p->n", ending)
}

test "a deadlock is explained" with scenarios {
  ending = """
    Deadlock: [1] A waits for lock n, which B has held since line 2.
    Deadlock: [2] B waits for lock m, which A has held since line 2.

    The drawn order is possible, with no races and 1 deadlock.

    """
  expect_findings("A       B\nlock m  lock n\nlock n  lock m", ending)
}

test "what can't be checked exits with 2" with scenarios {
  with_tool(() => {
    expect run_command("x")
      == CommandResult { exit_code: 2, stderr: "thread-stories: \"x\": no such file or folder\n" }
    expect run_command("empty") == CommandResult {
      exit_code: 2,
      stderr: "thread-stories: no line above the steps names two or more threads, as \"CPU0    CPU1\" would\n",
    }

    scenarios.write_file("binary", [u8(0xff)])
    expect run_command("binary")
      == CommandResult { exit_code: 2, stderr: "thread-stories: the story isn't UTF-8 text\n" }
  })
}

test "a reader that goes away ends the tool with 141" with scenarios {
  with_tool(() => {
    process = start_command("safe")
    process.close_output()
    expect process.wait_for_exit(1m) == 141
  })
}

test "a marker doesn't hide a race" with scenarios {
  input = """
    CPU0                            CPU1
    ----                            ----
    if (dev->buf)
    <-- preempted -->
                                    dev->buf = NULL;
    """
  stdout = """
    line      CPU0                    CPU1
              ----                    ----
       3  [1] if (dev->buf)
       4      <-- preempted -->
       5                          [2] dev->buf = NULL;

    Race: [1] CPU0 reads dev->buf, and [2] CPU1 writes dev->buf.
      Nothing orders them. CPU0 holds no lock, and CPU1 holds no lock.

    The drawn order is possible, with 1 race.

    """
  expect_report(input, stdout, exit_code: 1)
}

test "a marker may span the columns" with scenarios {
  input = """
    CPU0                            CPU1
                                    n = dev->len
                  <---------------- race window ---------------->
    dev->len = 0
    """
  stdout = """
    line      CPU0                                                  CPU1
              ----                                                  ----
       2                                                        [1] n = dev->len
       3      <---------------- race window ---------------->
       4  [2] dev->len = 0

    Race: [1] CPU1 reads dev->len, and [2] CPU0 writes dev->len.
      Nothing orders them. CPU1 holds no lock, and CPU0 holds no lock.

    The drawn order is possible, with 1 race.

    """
  expect_report(input, stdout, exit_code: 1)
}

test "a labeled arrow orders its steps, and a marker doesn't" with scenarios {
  input = """
    CPU0                            CPU1
    x = 1
            ------- IPI ------->
                                    r = x
    y = 1
    <=== IRQ ===>
                                    s = y
    """
  stdout = """
    line      CPU0                CPU1
              ----                ----
       2      x = 1
       4                          r = x
       5  [1] y = 1
       6      <=== IRQ ===>
       7                      [2] s = y

    Arrow: CPU0 on line 2 comes before CPU1 on line 4.

    Race: [1] CPU0 writes y, and [2] CPU1 reads y.
      Nothing orders them. CPU0 holds no lock, and CPU1 holds no lock.

    The drawn order is possible, with 1 race.

    """
  expect_report(input, stdout, exit_code: 1)
}

test "an action between two arrows is a step" with scenarios {
  input = """
    CPU0                CPU1                CPU2
                        x = 1
    read x <----------- signal s ---------> read x
    """
  stdout = """
    line  CPU0     CPU1       CPU2
          ----     ----       ----
       2           x = 1
       3  read x   signal s   read x

    Arrow: CPU1 on line 3 comes before CPU0 on line 3.
    Arrow: CPU1 on line 3 comes before CPU2 on line 3.

    The drawn order is possible, with no races.

    """
  expect_report(input, stdout, exit_code: 0)
}

test "an unlock in a comment releases nothing" with scenarios {
  input = """
    CPU0                            CPU1
    spin_lock(&q->lock);
    /* we no longer
       unlock q->lock
       at this point */
    q->len++;                       spin_lock(&q->lock);
    spin_unlock(&q->lock);
                                    q->len--;
                                    spin_unlock(&q->lock);
    """
  stdout = """
    line  CPU0                     CPU1
          ----                     ----
       2  spin_lock(&q->lock);
       3  /* we no longer
       4  unlock q->lock
       5  at this point */
       6  q->len++;                spin_lock(&q->lock);
       7  spin_unlock(&q->lock);
       8                           q->len--;
       9                           spin_unlock(&q->lock);

    The drawn order is possible, with no races.

    """
  expect_report(input, stdout, exit_code: 0)
}

test "an action after a comment counts" with scenarios {
  input = """
    CPU0                            CPU1
    x = 1; /* the old value
              is gone */ y = 2;
                                    r = y
    """
  stdout = """
    line      CPU0                          CPU1
              ----                          ----
       2      x = 1; /* the old value
       3  [1] is gone */ y = 2;
       4                                [2] r = y

    Race: [1] CPU0 writes y, and [2] CPU1 reads y.
      Nothing orders them. CPU0 holds no lock, and CPU1 holds no lock.

    The drawn order is possible, with 1 race.

    """
  expect_report(input, stdout, exit_code: 1)
}

test "a comment hides nothing in another column" with scenarios {
  input = """
    CPU0                            CPU1
                                    /* the caller will
    len = buf->len;                    free buf
                                       much later */
    n = buf->size;
    """
  stdout = """
    line  CPU0              CPU1
          ----              ----
       2                    /* the caller will
       3  len = buf->len;   free buf
       4                    much later */
       5  n = buf->size;

    The drawn order is possible, with no races.

    """
  expect_report(input, stdout, exit_code: 0)
}

test "a comment that isn't closed ends with its line" with scenarios {
  input = """
    CPU0                            CPU1
    x = 1 /* not closed
    y = 2
                                    r = y
    z = 3 /* done */
    """
  stdout = """
    line      CPU0                      CPU1
              ----                      ----
       2      x = 1 /* not closed
       3  [1] y = 2
       4                            [2] r = y
       5      z = 3 /* done */

    Race: [1] CPU0 writes y, and [2] CPU1 reads y.
      Nothing orders them. CPU0 holds no lock, and CPU1 holds no lock.

    The drawn order is possible, with 1 race.

    """
  expect_report(input, stdout, exit_code: 1)
}

test "a last step that's taken for prose is said to be skipped" with scenarios {
  input = """
    CPU0                CPU1
    reset()
    x = 1
                        if (x)

    the thread then goes to sleep.
    """
  stdout = """
    line      CPU0          CPU1
              ----          ----
       2  ?   reset()
       3  [1] x = 1
       4                [2] if (x)

    Race: [1] CPU0 writes x, and [2] CPU1 reads x.
      Nothing orders them. CPU0 holds no lock, and CPU1 holds no lock.

    The drawn order is possible, with 1 race.
    That leaves out what wasn't understood in 1 step, marked ?.
    The text from line 6 on was skipped.

    """
  expect_report(input, stdout, exit_code: 1)
}

test "a patch below a story isn't read as its steps" with scenarios {
  input = """
    foo: take the lock in foo_close()

    With the lock held, the two paths can't overlap:

      CPU0                        CPU1
      ----                        ----
      mutex_lock(&m);
      x = 1;
      mutex_unlock(&m);
                                  mutex_lock(&m);
                                  if (x)
                                  mutex_unlock(&m);

    Fix this by taking the lock in both of the paths.

    Fixes: 123456789abc ("foo: add the teardown")
    ---
     drivers/foo/foo.c | 2 ++

    diff --git a/drivers/foo/foo.c b/drivers/foo/foo.c
    --- a/drivers/foo/foo.c
    +++ b/drivers/foo/foo.c
    @@ -10,3 +10,5 @@ static void foo_close(struct foo *foo)
    +\tmutex_lock(&m);
     \tx = 1;
    +\tmutex_unlock(&m);
     \tx = 0;
    """
  stdout = """
    line  CPU0                CPU1
          ----                ----
       7  mutex_lock(&m);
       8  x = 1;
       9  mutex_unlock(&m);
      10                      mutex_lock(&m);
      11                      if (x)
      12                      mutex_unlock(&m);

    The drawn order is possible, with no races.
    The text from line 14 on was skipped.

    """
  expect_report(input, stdout, exit_code: 0)
}

test "code below a story's comment isn't read as its steps" with scenarios {
  input = """
    /*
     * CPU0                CPU1
     * lock(m);
     * x = 1;
     * unlock(m);
     *                     lock(m);
     *                     if (x)
     *                     unlock(m);
     */
    static void reset(void)
    \{
    \tx = 0; /* nobody else is running */
    }
    """
  stdout = """
    line  CPU0         CPU1
          ----         ----
       3  lock(m);
       4  x = 1;
       5  unlock(m);
       6               lock(m);
       7               if (x)
       8               unlock(m);

    The drawn order is possible, with no races.
    The text from line 10 on was skipped.

    """
  expect_report(input, stdout, exit_code: 0)
}

test "a second story with other names is refused" with scenarios {
  input = """
    CPU0                        CPU1
    ----                        ----
    x = 1;
                                if (x)

    After the patch, the two paths look like this:

    Task A                      Task B
    ------                      ------
    lock m; x = 1; unlock m
                                lock m; if (x); unlock m
    """
  stderr = "thread-stories: another story starts on line 8, so give them one at a time\n"
  with_tool(() => {
    expect run_command("", input) == CommandResult { exit_code: 2, stderr }
  })
}

test "threads that wait for each other's locks are deadlocked" with scenarios {
  input = """
    CPU0                CPU1
    lock a
                        lock b
    wait for b
                        lock a
                        wait for lock a
    """
  stdout = """
    line      CPU0             CPU1
              ----             ----
       2      lock a
       3                       lock b
       4  [1] wait for b
       5                   [2] lock a
       6                       wait for lock a

    Deadlock: [1] CPU0 waits for lock b, which CPU1 has held since line 3.
    Deadlock: [2] CPU1 waits for lock a, which CPU0 has held since line 2.

    The drawn order is possible, with no races and 1 deadlock.

    """
  expect_report(input, stdout, exit_code: 1)
}

test "a thread that waits for a lock goes on once it's released" with scenarios {
  input = """
    A            B                C
    lock m
                 lock m
                 wait for lock
                                  waits for m
    x = 1
    unlock m
                 x = 2
                 unlock m
                                  read x
                                  unlock m
    """
  stdout = """
    line  A            B               C
          -            -               -
       2  lock m
       3               lock m
       4             ? wait for lock
       5                               waits for m
       6  x = 1
       7  unlock m
       8               x = 2
       9               unlock m
      10                               read x
      11                               unlock m

    The drawn order is possible, with no races.
    That leaves out what wasn't understood in 1 step, marked ?.

    """
  expect_report(input, stdout, exit_code: 0)
}

test "two private allocations are two objects" with scenarios {
  input = """
    CPU0                              CPU1
    struct buf *p = kmalloc(n);
                                      struct buf *p = kmalloc(n);
    p->len = 1;
                                      p->len = 2;
    kfree(p);
                                      p->len = 3;
    struct job *j = kmalloc(n);
                                      struct job *j = dev->job;
    kfree(j);
                                      j->done = 1;
    """
  stdout = """
    line      CPU0                              CPU1
              ----                              ----
       2      struct buf *p = kmalloc(n);
       3                                        struct buf *p = kmalloc(n);
       4      p->len = 1;
       5                                        p->len = 2;
       6      kfree(p);
       7                                        p->len = 3;
       8  [1] struct job *j = kmalloc(n);
       9                                        struct job *j = dev->job;
      10  [2] kfree(j);
      11                                    [3] j->done = 1;

    Race: [1] CPU0 allocates j, and [3] CPU1 writes j->done.
      Nothing orders them. CPU0 holds no lock, and CPU1 holds no lock.
    Race: [2] CPU0 frees j, and [3] CPU1 writes j->done.
      Nothing orders them. CPU0 holds no lock, and CPU1 holds no lock.
    Use after free: [2] CPU0 frees j, and then [3] CPU1 writes j->done.

    The drawn order is possible, with 2 races and 1 use after free.

    """
  expect_report(input, stdout, exit_code: 1)
}

test "a search that gives up says so" with scenarios {
  set_time_limit(120s)
  var lines: List<Text> = [
    List.filled_by(23, thread => "T{thread}".pad_end(20)).join(""),
    "x = 1; signal t",
    "signal s            wait t; signal s    wait s; r = x",
  ]
  for thread in 3..23 { lines.push(" ".repeat(20 * thread) + "lock m; unlock m") }
  ending = """
    Not forced: [1] T0 writes x before [2] T2 reads x.
      That rests on signal s from T0 on line 3 reaching T2 on line 3, and it isn't the only one sent.

    The drawn order is possible, with no races and 1 unforced order.
    There were too many orders to try, so a numbered step may be sound.

    """
  expect_findings(lines.join("\n"), ending)
}

test "readers share a lock, and a writer waits for them all" with scenarios {
  input = """
    CPU0                            CPU1                            CPU2
    ----                            ----                            ----
    down_read(&inode->i_rwsem);
                                    down_read(&inode->i_rwsem);
                                                                    down_write(&inode->i_rwsem);
    a = inode->i_size;
                                    b = inode->i_size;
    up_read(&inode->i_rwsem);
                                    up_read(&inode->i_rwsem);
                                                                    inode->i_size = 0;
                                                                    up_write(&inode->i_rwsem);
    """
  stdout = """
    line  CPU0                          CPU1                          CPU2
          ----                          ----                          ----
       3  down_read(&inode->i_rwsem);
       4                                down_read(&inode->i_rwsem);
       5                                                              down_write(&inode->i_rwsem);
       6  a = inode->i_size;
       7                                b = inode->i_size;
       8  up_read(&inode->i_rwsem);
       9                                up_read(&inode->i_rwsem);
      10                                                              inode->i_size = 0;
      11                                                              up_write(&inode->i_rwsem);

    The drawn order is possible, with no races.

    """
  expect_report(input, stdout, exit_code: 0)
}

test "two readers aren't protected from each other" with scenarios {
  input = """
    CPU0                                CPU1
    ----                                ----
    read_lock(&tbl_lock);
    hits++;
    read_unlock(&tbl_lock);
                                        read_lock_bh(&tbl_lock);
                                        hits++;
                                        read_unlock_bh(&tbl_lock);
    """
  stdout = """
    line      CPU0                          CPU1
              ----                          ----
       3      read_lock(&tbl_lock);
       4  [1] hits++;
       5      read_unlock(&tbl_lock);
       6                                    read_lock_bh(&tbl_lock);
       7                                [2] hits++;
       8                                    read_unlock_bh(&tbl_lock);

    Race: [1] CPU0 writes hits, and [2] CPU1 writes hits.
      Nothing orders them. CPU0 holds tbl_lock for reading, and CPU1 holds tbl_lock for reading.

    The drawn order is possible, with 1 race.

    """
  expect_report(input, stdout, exit_code: 1)
}

test "a handover from a reader to a writer isn't forced" with scenarios {
  input = """
    CPU0                                CPU1
    ----                                ----
    old = data;
    pthread_rwlock_rdlock(&rw);
    if (open)
    pthread_rwlock_unlock(&rw);
                                        pthread_rwlock_wrlock(&rw);
                                        open = 0;
                                        pthread_rwlock_unlock(&rw);
                                        data = 0;
    """
  stdout = """
    line      CPU0                              CPU1
              ----                              ----
       3  [1] old = data;
       4      pthread_rwlock_rdlock(&rw);
       5      if (open)
       6      pthread_rwlock_unlock(&rw);
       7                                        pthread_rwlock_wrlock(&rw);
       8                                        open = 0;
       9                                        pthread_rwlock_unlock(&rw);
      10                                    [2] data = 0;

    Not forced: [1] CPU0 reads data before [2] CPU1 writes data.
      That rests on lock rw passing from CPU0 on line 6 to CPU1 on line 7, and either might take it first.

    The drawn order is possible, with no races and 1 unforced order.

    """
  expect_report(input, stdout, exit_code: 1)
}

test "a writer can't go on before its readers, and a release has to be of the right kind"
    with scenarios {
  input = """
    CPU0                    CPU1                    CPU2
    ----                    ----                    ----
    lock m for reading
                            down_read(&m);
                                                    lock m for writing
    unlock m
                                                    x = 1;
                            read x
                            up_write(&m);
                                                    unlock m
    """
  stdout = """
    line  CPU0                     CPU1                 CPU2
          ----                     ----                 ----
       3  lock m for reading
       4                           down_read(&m);
       5                                                lock m for writing
       6  unlock m
       7                                            [1] x = 1;
       8                           read x
       9                       [2] up_write(&m);
      10                                                unlock m

    Impossible: [1] CPU2 can't go on yet.
      On line 5 it has to wait for lock m, which CPU1 has held for reading since line 4.
    Impossible: [2] CPU1 releases lock m, which it holds for reading.

    The drawn order is impossible, with no races.

    """
  expect_report(input, stdout, exit_code: 1)
}

test "a reader that waits behind a writer can close a deadlock" with scenarios {
  input = """
    CPU0                                CPU1
    ----                                ----
    down_read(&mm->mmap_lock);
                                        down_write(&mm->mmap_lock);
    down_read(&mm->mmap_lock);
    """
  stdout = """
    line      CPU0                             CPU1
              ----                             ----
       3      down_read(&mm->mmap_lock);
       4                                   [1] down_write(&mm->mmap_lock);
       5  [2] down_read(&mm->mmap_lock);

    Deadlock: [2] CPU0 waits for lock mm->mmap_lock, which CPU1 has waited for since line 4.
    Deadlock: [1] CPU1 waits for lock mm->mmap_lock, which CPU0 has held for reading since line 3.

    The drawn order is possible, with no races and 1 deadlock.

    """
  expect_report(input, stdout, exit_code: 1)
}

test "a try is impossible if it would have had to wait, and unknown if no release follows"
    with scenarios {
  input = """
    CPU0                                CPU1
    ----                                ----
    spin_lock(&m);
                                        ok = spin_trylock(&m);
    spin_unlock(&m);
                                        x = 1;
                                        spin_unlock(&m);
    if (spin_trylock(&m))
        r = x;
    """
  stdout = """
    line      CPU0                        CPU1
              ----                        ----
       3      spin_lock(&m);
       4                              [1] ok = spin_trylock(&m);
       5      spin_unlock(&m);
       6                              [2] x = 1;
       7                                  spin_unlock(&m);
       8  ?   if (spin_trylock(&m))
       9  [3] r = x;

    Impossible: [1] CPU1 can't take lock m, which CPU0 has held since line 3.
    Race: [2] CPU1 writes x, and [3] CPU0 reads x.
      Nothing orders them. CPU1 holds m, and CPU0 holds no lock.

    The drawn order is impossible, with 1 race.
    That leaves out what wasn't understood in 1 step, marked ?.

    """
  expect_report(input, stdout, exit_code: 1)
}

test "a try that fails protects nothing, and one that's released has succeeded" with scenarios {
  input = """
    CPU0                                CPU1
    ----                                ----
    mutex_lock(&m);
    count++;
                                        mutex_trylock(&m) fails
                                        if (count)
    mutex_unlock(&m);
                                        if (mutex_trylock(&m)) \{
                                            count--;
                                            mutex_unlock(&m);
                                        }
    """
  stdout = """
    line      CPU0                    CPU1
              ----                    ----
       3      mutex_lock(&m);
       4  [1] count++;
       5                              mutex_trylock(&m) fails
       6                          [2] if (count)
       7      mutex_unlock(&m);
       8                              if (mutex_trylock(&m)) \{
       9                              count--;
      10                              mutex_unlock(&m);
      11                              }

    Race: [1] CPU0 writes count, and [2] CPU1 reads count.
      Nothing orders them. CPU0 holds m, and CPU1 holds no lock.

    The drawn order is possible, with 1 race.

    """
  expect_report(input, stdout, exit_code: 1)
}

test "a deadlock may be pasted from lockdep" with scenarios {
  input = """
     Possible unsafe locking scenario:

           CPU0                    CPU1
           ----                    ----
      rlock(&sb->s_type->i_mutex_key#8);
                                   lock(sk_lock-AF_INET);
                                   lock(&sb->s_type->i_mutex_key#8);
      lock(sk_lock-AF_INET);

     *** DEADLOCK ***
    """
  stdout = """
    line      CPU0                                     CPU1
              ----                                     ----
       5      rlock(&sb->s_type->i_mutex_key#8);
       6                                               lock(sk_lock-AF_INET);
       7                                           [1] lock(&sb->s_type->i_mutex_key#8);
       8  [2] lock(sk_lock-AF_INET);
      10      *** DEADLOCK ***

    Deadlock: [2] CPU0 waits for lock sk_lock-AF_INET, which CPU1 has held since line 6.
    Deadlock: [1] CPU1 waits for lock sb->s_type->i_mutex_key#8, which CPU0 has held for reading since line 5.

    The drawn order is possible, with no races and 1 deadlock.

    """
  expect_report(input, stdout, exit_code: 1)
}

test "a free through a copy races with a use of its source" with scenarios {
  input = """
    CPU0                            CPU1
    ----                            ----
    struct buf *b = dev->buf;
                                    dev->buf->len = 0;
    kfree(b);
    """
  stdout = """
    line      CPU0                            CPU1
              ----                            ----
       3      struct buf *b = dev->buf;
       4                                  [1] dev->buf->len = 0;
       5  [2] kfree(b);

    Race: [1] CPU1 writes dev->buf->len, and [2] CPU0 frees b.
      Nothing orders them. CPU1 holds no lock, and CPU0 holds no lock.
      CPU0 copied b from dev->buf on line 3.

    The drawn order is possible, with 1 race.

    """
  expect_report(input, stdout, exit_code: 1)
}

test "two threads' copies of one pointer lead to the same fields" with scenarios {
  input = """
    CPU0                            CPU1
    ----                            ----
                                    q = dev->buf
    p = READ_ONCE(dev->buf)
    p->head = 1
                                    q->tail = 2
    p->len++
                                    if (q->len)
    """
  stdout = """
    line      CPU0                          CPU1
              ----                          ----
       3                                    q = dev->buf
       4      p = READ_ONCE(dev->buf)
       5      p->head = 1
       6                                    q->tail = 2
       7  [1] p->len++
       8                                [2] if (q->len)

    Race: [1] CPU0 writes p->len, and [2] CPU1 reads q->len.
      Nothing orders them. CPU0 holds no lock, and CPU1 holds no lock.
      CPU1 copied q from dev->buf on line 3.
      CPU0 copied p from dev->buf on line 4.

    The drawn order is possible, with 1 race.

    """
  expect_report(input, stdout, exit_code: 1)
}

test "an order through a copy may be unforced" with scenarios {
  input = """
    CPU0                            CPU1
    ----                            ----
    p = dev->buf
    p->len = 1
    lock m
    unlock m
                                    lock m
                                    unlock m
                                    if (dev->buf->len)
    """
  stdout = """
    line      CPU0               CPU1
              ----               ----
       3      p = dev->buf
       4  [1] p->len = 1
       5      lock m
       6      unlock m
       7                         lock m
       8                         unlock m
       9                     [2] if (dev->buf->len)

    Not forced: [1] CPU0 writes p->len before [2] CPU1 reads dev->buf->len.
      That rests on lock m passing from CPU0 on line 6 to CPU1 on line 7, and either might take it first.
      CPU0 copied p from dev->buf on line 3.

    The drawn order is possible, with no races and 1 unforced order.

    """
  expect_report(input, stdout, exit_code: 1)
}

test "a lock protects what's done through a copy" with scenarios {
  input = """
    CPU0                            CPU1
    ----                            ----
    mutex_lock(&m)
    p = dev->buf
    p->len = 0
    mutex_unlock(&m)
                                    mutex_lock(&m)
                                    dev->buf->len++
                                    mutex_unlock(&m)
    """
  stdout = """
    line  CPU0               CPU1
          ----               ----
       3  mutex_lock(&m)
       4  p = dev->buf
       5  p->len = 0
       6  mutex_unlock(&m)
       7                     mutex_lock(&m)
       8                     dev->buf->len++
       9                     mutex_unlock(&m)

    The drawn order is possible, with no races.

    """
  expect_report(input, stdout, exit_code: 0)
}

test "a copy holds only from its step until the name's next value" with scenarios {
  input = """
    CPU0                            CPU1
    ----                            ----
    p->len = 1
    p = dev->buf
    p = dev->spare
                                    kfree(dev->buf)
    p->len = 0
    """
  stdout = """
    line  CPU0             CPU1
          ----             ----
       3  p->len = 1
       4  p = dev->buf
       5  p = dev->spare
       6                   kfree(dev->buf)
       7  p->len = 0

    The drawn order is possible, with no races.

    """
  expect_report(input, stdout, exit_code: 0)
}

test "a copy outlasts the lock that it was made under, and the free of its source" with scenarios {
  input = """
    CPU0                            CPU1
    ----                            ----
    spin_lock(&dev->lock)
    p = dev->buf
    spin_unlock(&dev->lock)
                                    spin_lock(&dev->lock)
                                    kfree(dev->buf)
                                    dev->buf = NULL
                                    spin_unlock(&dev->lock)
    p->len = 0
    """
  stdout = """
    line      CPU0                          CPU1
              ----                          ----
       3      spin_lock(&dev->lock)
       4      p = dev->buf
       5      spin_unlock(&dev->lock)
       6                                    spin_lock(&dev->lock)
       7                                [1] kfree(dev->buf)
       8                                    dev->buf = NULL
       9                                    spin_unlock(&dev->lock)
      10  [2] p->len = 0

    Race: [1] CPU1 frees dev->buf, and [2] CPU0 writes p->len.
      Nothing orders them. CPU1 holds dev->lock, and CPU0 holds no lock.
      CPU0 copied p from dev->buf on line 4.
    Use after free: [1] CPU1 frees dev->buf, and then [2] CPU0 writes p->len.
      CPU0 copied p from dev->buf on line 4.

    The drawn order is possible, with 1 race and 1 use after free.

    """
  expect_report(input, stdout, exit_code: 1)
}

test "a copy of a copy is used after a free" with scenarios {
  input = """
    CPU0                            CPU1
    ----                            ----
    p = dev->buf
    q = p
                                    kfree(dev->buf)
                                    complete(&done)
    wait_for_completion(&done)
    q->len = 0
    """
  stdout = """
    line      CPU0                             CPU1
              ----                             ----
       3      p = dev->buf
       4      q = p
       5                                   [1] kfree(dev->buf)
       6                                       complete(&done)
       7      wait_for_completion(&done)
       8  [2] q->len = 0

    Use after free: [1] CPU1 frees dev->buf, and then [2] CPU0 writes q->len.
      CPU0 copied p from dev->buf on line 3.
      CPU0 copied q from p on line 4.

    The drawn order is possible, with no races and 1 use after free.

    """
  expect_report(input, stdout, exit_code: 1)
}

test "a completion that's been freed can't be signaled" with scenarios {
  input = """
    CPU0                            CPU1
    kfree(req->done)
                                    complete(req->done)
    """
  stdout = """
    line      CPU0                   CPU1
              ----                   ----
       2  [1] kfree(req->done)
       3                         [2] complete(req->done)

    Race: [1] CPU0 frees req->done, and [2] CPU1 reads req->done.
      Nothing orders them. CPU0 holds no lock, and CPU1 holds no lock.
    Use after free: [1] CPU0 frees req->done, and then [2] CPU1 reads req->done.

    The drawn order is possible, with 1 race and 1 use after free.

    """
  expect_report(input, stdout, exit_code: 1)
}

test "an atomic uses what was freed, and doesn't renew it" with scenarios {
  input = """
    CPU0                            CPU1
                                    complete(done)
    wait_for_completion(done)
    kfree(done)
    kfree(p)
    atomic_inc(p)
    p->x = 1
    """
  stdout = """
    line      CPU0                        CPU1
              ----                        ----
       2                                  complete(done)
       3      wait_for_completion(done)
       4      kfree(done)
       5  [1] kfree(p)
       6  [2] atomic_inc(p)
       7  [3] p->x = 1

    Use after free: [1] CPU0 frees p, and then [2] CPU0 writes p.
    Use after free: [1] CPU0 frees p, and then [3] CPU0 writes p->x.

    The drawn order is possible, with no races and 2 uses after free.

    """
  expect_report(input, stdout, exit_code: 1)
}

test "two locks stay two when each thread reaches its own by one name" with scenarios {
  input = """
    CPU0                            CPU1
    struct queue *q = a
    lock q->m
    unlock q->m
                                    struct queue *q = b
                                    lock q->m
                                    unlock q->m
    lock a->m
    total++
    unlock a->m
                                    lock b->m
                                    total++
                                    unlock b->m
    """
  stdout = """
    line      CPU0                      CPU1
              ----                      ----
       2      struct queue *q = a
       3      lock q->m
       4      unlock q->m
       5                                struct queue *q = b
       6                                lock q->m
       7                                unlock q->m
       8      lock a->m
       9  [1] total++
      10      unlock a->m
      11                                lock b->m
      12                            [2] total++
      13                                unlock b->m

    Race: [1] CPU0 writes total, and [2] CPU1 writes total.
      Nothing orders them. CPU0 holds a->m, and CPU1 holds b->m.

    The drawn order is possible, with 1 race.

    """
  expect_report(input, stdout, exit_code: 1)
}

test "a copy that's declared as a double is followed" with scenarios {
  input = """
    CPU0                            CPU1
    double *p = dev->buf;
                                    kfree(dev->buf);
    p[0] = 1;
    """
  stdout = """
    line      CPU0                        CPU1
              ----                        ----
       2      double *p = dev->buf;
       3                              [1] kfree(dev->buf);
       4  [2] p[0] = 1;

    Race: [1] CPU1 frees dev->buf, and [2] CPU0 writes p[0].
      Nothing orders them. CPU1 holds no lock, and CPU0 holds no lock.
      CPU0 copied p from dev->buf on line 2.
    Use after free: [1] CPU1 frees dev->buf, and then [2] CPU0 writes p[0].
      CPU0 copied p from dev->buf on line 2.

    The drawn order is possible, with 1 race and 1 use after free.

    """
  expect_report(input, stdout, exit_code: 1)
}

test "a copied number doesn't race with its source" with scenarios {
  input = """
    CPU0                            CPU1
    lock m
    tmp = count
    unlock m
    use tmp
                                    lock m
                                    increment count
                                    unlock m
    """
  stdout = """
    line  CPU0          CPU1
          ----          ----
       2  lock m
       3  tmp = count
       4  unlock m
       5  use tmp
       6                lock m
       7                increment count
       8                unlock m

    The drawn order is possible, with no races.

    """
  expect_report(input, stdout, exit_code: 0)
}

test "a word with too many arguments is marked ?" with scenarios {
  input = """
    CPU0                            CPU1
    kfree(buf)
                                    write(fd, buf, n)
    """
  stdout = """
    line  CPU0           CPU1
          ----           ----
       2  kfree(buf)
       3               ? write(fd, buf, n)

    The drawn order is possible, with no races.
    That leaves out what wasn't understood in 1 step, marked ?.

    """
  expect_report(input, stdout, exit_code: 0)
}

test "a wait that's given a lock lets go of it" with scenarios {
  input = """
    CPU0                            CPU1
    lock(m)
    wait(cv, m)
                                    lock(m)
                                    signal(cv)
                                    unlock(m)
    unlock(m)
    """
  stdout = """
    line  CPU0          CPU1
          ----          ----
       2  lock(m)
       3  wait(cv, m)
       4                lock(m)
       5                signal(cv)
       6                unlock(m)
       7  unlock(m)

    The drawn order is possible, with no races.

    """
  expect_report(input, stdout, exit_code: 0)
}

test "an assignment renews a declared variable that was freed" with scenarios {
  input = """
    CPU0                            CPU1
    void *p = kmalloc(8)
    kfree(p)
    p = get()
    p->x = 1
    """
  stdout = """
    line    CPU0                   CPU1
            ----                   ----
       2    void *p = kmalloc(8)
       3    kfree(p)
       4  ? p = get()
       5    p->x = 1

    The drawn order is possible, with no races.
    That leaves out what wasn't understood in 1 step, marked ?.

    """
  expect_report(input, stdout, exit_code: 0)
}
