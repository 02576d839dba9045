// Objects and locks that are reached through copies.
import server/scenarios
import ../main { expect_report }

test "a free through a copy races with a use of its source" with scenarios {
  input = """
    CPU0                            CPU1
    ----                            ----
    struct buf *b = dev->buf;
                                    dev->buf->len = 0;
    kfree(b);
    """
  stdout = """
    line      CPU0                            CPU1
              ----                            ----
       3      struct buf *b = dev->buf;
       4                                  [1] dev->buf->len = 0;
       5  [2] kfree(b);

    Race: [1] CPU1 writes dev->buf->len, and [2] CPU0 frees b.
      Nothing orders them. CPU1 holds no lock, and CPU0 holds no lock.
      CPU0 copied b from dev->buf on line 3.

    The drawn order is possible, with 1 race.

    """
  expect_report(input, stdout, exit_code: 1)
}

test "two threads' copies of one pointer lead to the same fields" with scenarios {
  input = """
    CPU0                            CPU1
    ----                            ----
                                    q = dev->buf
    p = READ_ONCE(dev->buf)
    p->head = 1
                                    q->tail = 2
    p->len++
                                    if (q->len)
    """
  stdout = """
    line      CPU0                          CPU1
              ----                          ----
       3                                    q = dev->buf
       4      p = READ_ONCE(dev->buf)
       5      p->head = 1
       6                                    q->tail = 2
       7  [1] p->len++
       8                                [2] if (q->len)

    Race: [1] CPU0 writes p->len, and [2] CPU1 reads q->len.
      Nothing orders them. CPU0 holds no lock, and CPU1 holds no lock.
      CPU1 copied q from dev->buf on line 3.
      CPU0 copied p from dev->buf on line 4.

    The drawn order is possible, with 1 race.

    """
  expect_report(input, stdout, exit_code: 1)
}

test "an order through a copy may be unforced" with scenarios {
  input = """
    CPU0                            CPU1
    ----                            ----
    p = dev->buf
    p->len = 1
    lock m
    unlock m
                                    lock m
                                    unlock m
                                    if (dev->buf->len)
    """
  stdout = """
    line      CPU0               CPU1
              ----               ----
       3      p = dev->buf
       4  [1] p->len = 1
       5      lock m
       6      unlock m
       7                         lock m
       8                         unlock m
       9                     [2] if (dev->buf->len)

    Not forced: [1] CPU0 writes p->len before [2] CPU1 reads dev->buf->len.
      That rests on lock m passing from CPU0 on line 6 to CPU1 on line 7, and either might take it first.
      CPU0 copied p from dev->buf on line 3.

    The drawn order is possible, with no races and 1 unforced order.

    """
  expect_report(input, stdout, exit_code: 1)
}

test "a lock protects what's done through a copy" with scenarios {
  input = """
    CPU0                            CPU1
    ----                            ----
    mutex_lock(&m)
    p = dev->buf
    p->len = 0
    mutex_unlock(&m)
                                    mutex_lock(&m)
                                    dev->buf->len++
                                    mutex_unlock(&m)
    """
  stdout = """
    line  CPU0               CPU1
          ----               ----
       3  mutex_lock(&m)
       4  p = dev->buf
       5  p->len = 0
       6  mutex_unlock(&m)
       7                     mutex_lock(&m)
       8                     dev->buf->len++
       9                     mutex_unlock(&m)

    The drawn order is possible, with no races.

    """
  expect_report(input, stdout, exit_code: 0)
}

test "a copy holds only from its step until the name's next value" with scenarios {
  input = """
    CPU0                            CPU1
    ----                            ----
    p->len = 1
    p = dev->buf
    p = dev->spare
                                    kfree(dev->buf)
    p->len = 0
    """
  stdout = """
    line  CPU0             CPU1
          ----             ----
       3  p->len = 1
       4  p = dev->buf
       5  p = dev->spare
       6                   kfree(dev->buf)
       7  p->len = 0

    The drawn order is possible, with no races.

    """
  expect_report(input, stdout, exit_code: 0)
}

test "a copied number doesn't race with its source" with scenarios {
  input = """
    CPU0                            CPU1
    lock m
    tmp = count
    unlock m
    use tmp
                                    lock m
                                    increment count
                                    unlock m
    """
  stdout = """
    line  CPU0          CPU1
          ----          ----
       2  lock m
       3  tmp = count
       4  unlock m
       5  use tmp
       6                lock m
       7                increment count
       8                unlock m

    The drawn order is possible, with no races.

    """
  expect_report(input, stdout, exit_code: 0)
}

test "a copy outlasts the lock that it was made under, and the free of its source" with scenarios {
  input = """
    CPU0                            CPU1
    ----                            ----
    spin_lock(&dev->lock)
    p = dev->buf
    spin_unlock(&dev->lock)
                                    spin_lock(&dev->lock)
                                    kfree(dev->buf)
                                    dev->buf = NULL
                                    spin_unlock(&dev->lock)
    p->len = 0
    """
  stdout = """
    line      CPU0                          CPU1
              ----                          ----
       3      spin_lock(&dev->lock)
       4      p = dev->buf
       5      spin_unlock(&dev->lock)
       6                                    spin_lock(&dev->lock)
       7                                [1] kfree(dev->buf)
       8                                    dev->buf = NULL
       9                                    spin_unlock(&dev->lock)
      10  [2] p->len = 0

    Race: [1] CPU1 frees dev->buf, and [2] CPU0 writes p->len.
      Nothing orders them. CPU1 holds dev->lock, and CPU0 holds no lock.
      CPU0 copied p from dev->buf on line 4.
    Use after free: [1] CPU1 frees dev->buf, and then [2] CPU0 writes p->len.
      CPU0 copied p from dev->buf on line 4.

    The drawn order is possible, with 1 race and 1 use after free.

    """
  expect_report(input, stdout, exit_code: 1)
}

test "a copy of a copy is used after a free" with scenarios {
  input = """
    CPU0                            CPU1
    ----                            ----
    p = dev->buf
    q = p
                                    kfree(dev->buf)
                                    complete(&done)
    wait_for_completion(&done)
    q->len = 0
    """
  stdout = """
    line      CPU0                             CPU1
              ----                             ----
       3      p = dev->buf
       4      q = p
       5                                   [1] kfree(dev->buf)
       6                                       complete(&done)
       7      wait_for_completion(&done)
       8  [2] q->len = 0

    Use after free: [1] CPU1 frees dev->buf, and then [2] CPU0 writes q->len.
      CPU0 copied p from dev->buf on line 3.
      CPU0 copied q from p on line 4.

    The drawn order is possible, with no races and 1 use after free.

    """
  expect_report(input, stdout, exit_code: 1)
}

test "a copy that's declared as a double is followed" with scenarios {
  input = """
    CPU0                            CPU1
    double *p = dev->buf;
                                    kfree(dev->buf);
    p[0] = 1;
    """
  stdout = """
    line      CPU0                        CPU1
              ----                        ----
       2      double *p = dev->buf;
       3                              [1] kfree(dev->buf);
       4  [2] p[0] = 1;

    Race: [1] CPU1 frees dev->buf, and [2] CPU0 writes p[0].
      Nothing orders them. CPU1 holds no lock, and CPU0 holds no lock.
      CPU0 copied p from dev->buf on line 2.
    Use after free: [1] CPU1 frees dev->buf, and then [2] CPU0 writes p[0].
      CPU0 copied p from dev->buf on line 2.

    The drawn order is possible, with 1 race and 1 use after free.

    """
  expect_report(input, stdout, exit_code: 1)
}

test "two locks stay two when each thread reaches its own by one name" with scenarios {
  input = """
    CPU0                            CPU1
    struct queue *q = a
    lock q->m
    unlock q->m
                                    struct queue *q = b
                                    lock q->m
                                    unlock q->m
    lock a->m
    total++
    unlock a->m
                                    lock b->m
                                    total++
                                    unlock b->m
    """
  stdout = """
    line      CPU0                      CPU1
              ----                      ----
       2      struct queue *q = a
       3      lock q->m
       4      unlock q->m
       5                                struct queue *q = b
       6                                lock q->m
       7                                unlock q->m
       8      lock a->m
       9  [1] total++
      10      unlock a->m
      11                                lock b->m
      12                            [2] total++
      13                                unlock b->m

    Race: [1] CPU0 writes total, and [2] CPU1 writes total.
      Nothing orders them. CPU0 holds a->m, and CPU1 holds b->m.

    The drawn order is possible, with 1 race.

    """
  expect_report(input, stdout, exit_code: 1)
}

test "a lock that's awaited through a copy is spelled as its thread did" with scenarios {
  input = """
    CPU0                                CPU1
    lock dev->m
                                        d = dev
                                        lock d->m
                                        x++
    """
  stdout = """
    line  CPU0              CPU1
          ----              ----
       2  lock dev->m
       3                    d = dev
       4                    lock d->m
       5                [1] x++

    Impossible: [1] CPU1 can't go on yet.
      On line 4 it has to wait for lock d->m, which CPU0 has held since line 2.
      CPU1 copied d from dev on line 3.

    The drawn order is impossible, with no races.

    """
  expect_report(input, stdout, exit_code: 1)
}

test "a declared copy is followed, unless its type is in doubt" with scenarios {
  input = """
    CPU0                                CPU1
    struct buf *q, *a = dev->buf;
    std::Buf *b = a;
    node *c = dev->buf;
    complete(&go);
                                        wait_for_completion(&go);
                                        kfree(dev->buf);
                                        complete(&done);
    wait_for_completion(&done);
    b->len = 0;
    c->len = 0;
    """
  stdout = """
    line      CPU0                                CPU1
              ----                                ----
       2      struct buf *q, *a = dev->buf;
       3      std::Buf *b = a;
       4  ?   node *c = dev->buf;
       5      complete(&go);
       6                                          wait_for_completion(&go);
       7                                      [1] kfree(dev->buf);
       8                                          complete(&done);
       9      wait_for_completion(&done);
      10  [2] b->len = 0;
      11      c->len = 0;

    Use after free: [1] CPU1 frees dev->buf, and then [2] CPU0 writes b->len.
      CPU0 copied a from dev->buf on line 2.
      CPU0 copied b from a on line 3.

    The drawn order is possible, with no races and 1 use after free.
    That leaves out what wasn't understood in 1 step, marked ?.

    """
  expect_report(input, stdout, exit_code: 1)
}
