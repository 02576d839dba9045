// Private memory, and what uses or renews a freed name.
import server/scenarios
import ../main { expect_report }

test "two private allocations are two objects" with scenarios {
  input = """
    CPU0                              CPU1
    struct buf *p = kmalloc(n);
                                      struct buf *p = kmalloc(n);
    p->len = 1;
                                      p->len = 2;
    kfree(p);
                                      p->len = 3;
    struct job *j = kmalloc(n);
                                      struct job *j = dev->job;
    kfree(j);
                                      j->done = 1;
    """
  stdout = """
    line      CPU0                              CPU1
              ----                              ----
       2      struct buf *p = kmalloc(n);
       3                                        struct buf *p = kmalloc(n);
       4      p->len = 1;
       5                                        p->len = 2;
       6      kfree(p);
       7                                        p->len = 3;
       8  [1] struct job *j = kmalloc(n);
       9                                        struct job *j = dev->job;
      10  [2] kfree(j);
      11                                    [3] j->done = 1;

    Race: [1] CPU0 allocates j, and [3] CPU1 writes j->done.
      Nothing orders them. CPU0 holds no lock, and CPU1 holds no lock.
    Race: [2] CPU0 frees j, and [3] CPU1 writes j->done.
      Nothing orders them. CPU0 holds no lock, and CPU1 holds no lock.
    Use after free: [2] CPU0 frees j, and then [3] CPU1 writes j->done.

    The drawn order is possible, with 2 races and 1 use after free.

    """
  expect_report(input, stdout, exit_code: 1)
}

test "a completion that's been freed can't be signaled" with scenarios {
  input = """
    CPU0                            CPU1
    kfree(req->done)
                                    complete(req->done)
    """
  stdout = """
    line      CPU0                   CPU1
              ----                   ----
       2  [1] kfree(req->done)
       3                         [2] complete(req->done)

    Race: [1] CPU0 frees req->done, and [2] CPU1 reads req->done.
      Nothing orders them. CPU0 holds no lock, and CPU1 holds no lock.
    Use after free: [1] CPU0 frees req->done, and then [2] CPU1 reads req->done.

    The drawn order is possible, with 1 race and 1 use after free.

    """
  expect_report(input, stdout, exit_code: 1)
}

test "an atomic uses what was freed, and doesn't renew it" with scenarios {
  input = """
    CPU0                            CPU1
                                    complete(done)
    wait_for_completion(done)
    kfree(done)
    kfree(p)
    atomic_inc(p)
    p->x = 1
    """
  stdout = """
    line      CPU0                        CPU1
              ----                        ----
       2                                  complete(done)
       3      wait_for_completion(done)
       4      kfree(done)
       5  [1] kfree(p)
       6  [2] atomic_inc(p)
       7  [3] p->x = 1

    Use after free: [1] CPU0 frees p, and then [2] CPU0 writes p.
    Use after free: [1] CPU0 frees p, and then [3] CPU0 writes p->x.

    The drawn order is possible, with no races and 2 uses after free.

    """
  expect_report(input, stdout, exit_code: 1)
}

test "an assignment renews a declared variable that was freed" with scenarios {
  input = """
    CPU0                            CPU1
    void *p = kmalloc(8)
    kfree(p)
    p = get()
    p->x = 1
    """
  stdout = """
    line    CPU0                   CPU1
            ----                   ----
       2    void *p = kmalloc(8)
       3    kfree(p)
       4  ? p = get()
       5    p->x = 1

    The drawn order is possible, with no races.
    That leaves out what wasn't understood in 1 step, marked ?.

    """
  expect_report(input, stdout, exit_code: 0)
}

test "a lock in private memory protects nothing, even through a copy" with scenarios {
  input = """
    CPU0                                CPU1
    void *p = kmalloc(8)                void *p = kmalloc(8)
    lock p->m
    total++
    unlock p->m
                                        b = p
                                        lock b->m
                                        total++
                                        unlock b->m
    """
  stdout = """
    line      CPU0                       CPU1
              ----                       ----
       2      void *p = kmalloc(8)       void *p = kmalloc(8)
       3      lock p->m
       4  [1] total++
       5      unlock p->m
       6                                 b = p
       7                                 lock b->m
       8                             [2] total++
       9                                 unlock b->m

    Race: [1] CPU0 writes total, and [2] CPU1 writes total.
      Nothing orders them. CPU0 holds p->m, and CPU1 holds b->m.

    The drawn order is possible, with 1 race.

    """
  expect_report(input, stdout, exit_code: 1)
}

test "renewing a declared variable renews no other thread's name" with scenarios {
  input = """
    CPU0                                CPU1
    local p
    kfree(p)
    p = get()
    p->x = 0
    complete(&done)
                                        wait_for_completion(&done)
                                        p->y = 1
    """
  stdout = """
    line      CPU0                  CPU1
              ----                  ----
       2      local p
       3  [1] kfree(p)
       4  ?   p = get()
       5      p->x = 0
       6      complete(&done)
       7                            wait_for_completion(&done)
       8                        [2] p->y = 1

    Use after free: [1] CPU0 frees p, and then [2] CPU1 writes p->y.

    The drawn order is possible, with no races and 1 use after free.
    That leaves out what wasn't understood in 1 step, marked ?.

    """
  expect_report(input, stdout, exit_code: 1)
}

test "a freed copy stays stale for an atomic, and its replaced source doesn't" with scenarios {
  input = """
    CPU0                                CPU1
    old = dev->buf
    dev->buf = kmalloc(8)
    kfree(old)
    complete(&done)
                                        wait_for_completion(&done)
                                        dev->buf->len = 0
    atomic_inc(old)
    """
  stdout = """
    line      CPU0                    CPU1
              ----                    ----
       2      old = dev->buf
       3      dev->buf = kmalloc(8)
       4  [1] kfree(old)
       5      complete(&done)
       6                              wait_for_completion(&done)
       7                              dev->buf->len = 0
       8  [2] atomic_inc(old)

    Use after free: [1] CPU0 frees old, and then [2] CPU0 writes old.

    The drawn order is possible, with no races and 1 use after free.

    """
  expect_report(input, stdout, exit_code: 1)
}
