// Columns, markers, comments, the end of a story, and steps that aren't understood.
import server/scenarios { CommandResult, run_command }
import ../main { expect_report, with_tool }

test "a marker doesn't hide a race" with scenarios {
  input = """
    CPU0                            CPU1
    ----                            ----
    if (dev->buf)
    <-- preempted -->
                                    dev->buf = NULL;
    """
  stdout = """
    line      CPU0                    CPU1
              ----                    ----
       3  [1] if (dev->buf)
       4      <-- preempted -->
       5                          [2] dev->buf = NULL;

    Race: [1] CPU0 reads dev->buf, and [2] CPU1 writes dev->buf.
      Nothing orders them. CPU0 holds no lock, and CPU1 holds no lock.

    The drawn order is possible, with 1 race.

    """
  expect_report(input, stdout, exit_code: 1)
}

test "a marker may span the columns" with scenarios {
  input = """
    CPU0                            CPU1
                                    n = dev->len
                  <---------------- race window ---------------->
    dev->len = 0
    """
  stdout = """
    line      CPU0                                                  CPU1
              ----                                                  ----
       2                                                        [1] n = dev->len
       3      <---------------- race window ---------------->
       4  [2] dev->len = 0

    Race: [1] CPU1 reads dev->len, and [2] CPU0 writes dev->len.
      Nothing orders them. CPU1 holds no lock, and CPU0 holds no lock.

    The drawn order is possible, with 1 race.

    """
  expect_report(input, stdout, exit_code: 1)
}

test "a labeled arrow orders its steps, and a marker doesn't" with scenarios {
  input = """
    CPU0                            CPU1
    x = 1
            ------- IPI ------->
                                    r = x
    y = 1
    <=== IRQ ===>
                                    s = y
    """
  stdout = """
    line      CPU0                CPU1
              ----                ----
       2      x = 1
       4                          r = x
       5  [1] y = 1
       6      <=== IRQ ===>
       7                      [2] s = y

    Arrow: CPU0 on line 2 comes before CPU1 on line 4.

    Race: [1] CPU0 writes y, and [2] CPU1 reads y.
      Nothing orders them. CPU0 holds no lock, and CPU1 holds no lock.

    The drawn order is possible, with 1 race.

    """
  expect_report(input, stdout, exit_code: 1)
}

test "an action between two arrows is a step" with scenarios {
  input = """
    CPU0                CPU1                CPU2
                        x = 1
    read x <----------- signal s ---------> read x
    """
  stdout = """
    line  CPU0     CPU1       CPU2
          ----     ----       ----
       2           x = 1
       3  read x   signal s   read x

    Arrow: CPU1 on line 3 comes before CPU0 on line 3.
    Arrow: CPU1 on line 3 comes before CPU2 on line 3.

    The drawn order is possible, with no races.

    """
  expect_report(input, stdout, exit_code: 0)
}

test "an unlock in a comment releases nothing" with scenarios {
  input = """
    CPU0                            CPU1
    spin_lock(&q->lock);
    /* we no longer
       unlock q->lock
       at this point */
    q->len++;                       spin_lock(&q->lock);
    spin_unlock(&q->lock);
                                    q->len--;
                                    spin_unlock(&q->lock);
    """
  stdout = """
    line  CPU0                     CPU1
          ----                     ----
       2  spin_lock(&q->lock);
       3  /* we no longer
       4  unlock q->lock
       5  at this point */
       6  q->len++;                spin_lock(&q->lock);
       7  spin_unlock(&q->lock);
       8                           q->len--;
       9                           spin_unlock(&q->lock);

    The drawn order is possible, with no races.

    """
  expect_report(input, stdout, exit_code: 0)
}

test "an action after a comment counts" with scenarios {
  input = """
    CPU0                            CPU1
    x = 1; /* the old value
              is gone */ y = 2;
                                    r = y
    """
  stdout = """
    line      CPU0                          CPU1
              ----                          ----
       2      x = 1; /* the old value
       3  [1] is gone */ y = 2;
       4                                [2] r = y

    Race: [1] CPU0 writes y, and [2] CPU1 reads y.
      Nothing orders them. CPU0 holds no lock, and CPU1 holds no lock.

    The drawn order is possible, with 1 race.

    """
  expect_report(input, stdout, exit_code: 1)
}

test "a comment hides nothing in another column" with scenarios {
  input = """
    CPU0                            CPU1
                                    /* the caller will
    len = buf->len;                    free buf
                                       much later */
    n = buf->size;
    """
  stdout = """
    line  CPU0              CPU1
          ----              ----
       2                    /* the caller will
       3  len = buf->len;   free buf
       4                    much later */
       5  n = buf->size;

    The drawn order is possible, with no races.

    """
  expect_report(input, stdout, exit_code: 0)
}

test "a comment that isn't closed ends with its line" with scenarios {
  input = """
    CPU0                            CPU1
    x = 1 /* not closed
    y = 2
                                    r = y
    z = 3 /* done */
    """
  stdout = """
    line      CPU0                      CPU1
              ----                      ----
       2      x = 1 /* not closed
       3  [1] y = 2
       4                            [2] r = y
       5      z = 3 /* done */

    Race: [1] CPU0 writes y, and [2] CPU1 reads y.
      Nothing orders them. CPU0 holds no lock, and CPU1 holds no lock.

    The drawn order is possible, with 1 race.

    """
  expect_report(input, stdout, exit_code: 1)
}

test "a last step that's taken for prose is said to be skipped" with scenarios {
  input = """
    CPU0                CPU1
    reset()
    x = 1
                        if (x)

    the thread then goes to sleep.
    """
  stdout = """
    line      CPU0          CPU1
              ----          ----
       2  ?   reset()
       3  [1] x = 1
       4                [2] if (x)

    Race: [1] CPU0 writes x, and [2] CPU1 reads x.
      Nothing orders them. CPU0 holds no lock, and CPU1 holds no lock.

    The drawn order is possible, with 1 race.
    That leaves out what wasn't understood in 1 step, marked ?.
    The text from line 6 on was skipped.

    """
  expect_report(input, stdout, exit_code: 1)
}

test "a patch below a story isn't read as its steps" with scenarios {
  input = """
    foo: take the lock in foo_close()

    With the lock held, the two paths can't overlap:

      CPU0                        CPU1
      ----                        ----
      mutex_lock(&m);
      x = 1;
      mutex_unlock(&m);
                                  mutex_lock(&m);
                                  if (x)
                                  mutex_unlock(&m);

    Fix this by taking the lock in both of the paths.

    Fixes: 123456789abc ("foo: add the teardown")
    ---
     drivers/foo/foo.c | 2 ++

    diff --git a/drivers/foo/foo.c b/drivers/foo/foo.c
    --- a/drivers/foo/foo.c
    +++ b/drivers/foo/foo.c
    @@ -10,3 +10,5 @@ static void foo_close(struct foo *foo)
    +\tmutex_lock(&m);
     \tx = 1;
    +\tmutex_unlock(&m);
     \tx = 0;
    """
  stdout = """
    line  CPU0                CPU1
          ----                ----
       7  mutex_lock(&m);
       8  x = 1;
       9  mutex_unlock(&m);
      10                      mutex_lock(&m);
      11                      if (x)
      12                      mutex_unlock(&m);

    The drawn order is possible, with no races.
    The text from line 14 on was skipped.

    """
  expect_report(input, stdout, exit_code: 0)
}

test "code below a story's comment isn't read as its steps" with scenarios {
  input = """
    /*
     * CPU0                CPU1
     * lock(m);
     * x = 1;
     * unlock(m);
     *                     lock(m);
     *                     if (x)
     *                     unlock(m);
     */
    static void reset(void)
    \{
    \tx = 0; /* nobody else is running */
    }
    """
  stdout = """
    line  CPU0         CPU1
          ----         ----
       3  lock(m);
       4  x = 1;
       5  unlock(m);
       6               lock(m);
       7               if (x)
       8               unlock(m);

    The drawn order is possible, with no races.
    The text from line 10 on was skipped.

    """
  expect_report(input, stdout, exit_code: 0)
}

test "a word with too many arguments is marked ?" with scenarios {
  input = """
    CPU0                            CPU1
    kfree(buf)
                                    write(fd, buf, n)
    """
  stdout = """
    line  CPU0           CPU1
          ----           ----
       2  kfree(buf)
       3               ? write(fd, buf, n)

    The drawn order is possible, with no races.
    That leaves out what wasn't understood in 1 step, marked ?.

    """
  expect_report(input, stdout, exit_code: 0)
}

test "a column of times gets no ?, and two threads may have one name" with scenarios {
  input = """
    Time            worker          worker
    t0              n++
    t1                              n++
    t2              wait for done
    """
  stdout = """
    line  Time       worker #2           worker #3
          ----       ---------           ---------
       2  t0     [1] n++
       3  t1                         [2] n++
       4  t2         wait for done

    Race: [1] worker #2 writes n, and [2] worker #3 writes n.
      Nothing orders them. worker #2 holds no lock, and worker #3 holds no lock.

    Still waiting: worker #2 on line 4, for signal done, and no other thread has one left to send.

    The drawn order is possible, with 1 race.

    """
  with_tool(() => {
    scenarios.write_file("story.txt", input)
    expect run_command("story.txt") == CommandResult { exit_code: 1, stdout }
  })
}
