// Private memory, and what uses or renews a freed name.
import server/scenarios
import ../main { expect_report }

test "two private allocations are two objects" with scenarios {
  input = """
    CPU0                              CPU1
    struct buf *p = kmalloc(n);
                                      struct buf *p = kmalloc(n);
    p->len = 1;
                                      p->len = 2;
    kfree(p);
                                      p->len = 3;
    struct job *j = kmalloc(n);
                                      struct job *j = dev->job;
    kfree(j);
                                      j->done = 1;
    """
  stdout = """
    line      CPU0                              CPU1
              ----                              ----
       2      struct buf *p = kmalloc(n);
       3                                        struct buf *p = kmalloc(n);
       4      p->len = 1;
       5                                        p->len = 2;
       6      kfree(p);
       7                                        p->len = 3;
       8  [1] struct job *j = kmalloc(n);
       9                                        struct job *j = dev->job;
      10  [2] kfree(j);
      11                                    [3] j->done = 1;

    Race: [1] CPU0 allocates j, and [3] CPU1 writes j->done.
      Nothing orders them. CPU0 holds no lock, and CPU1 holds no lock.
    Race: [2] CPU0 frees j, and [3] CPU1 writes j->done.
      Nothing orders them. CPU0 holds no lock, and CPU1 holds no lock.
    Use after free: [2] CPU0 frees j, and then [3] CPU1 writes j->done.

    The drawn order is possible, with 2 races and 1 use after free.

    """
  expect_report(input, stdout, exit_code: 1)
}

test "a completion that's been freed can't be signaled" with scenarios {
  input = """
    CPU0                            CPU1
    kfree(req->done)
                                    complete(req->done)
    """
  stdout = """
    line      CPU0                   CPU1
              ----                   ----
       2  [1] kfree(req->done)
       3                         [2] complete(req->done)

    Race: [1] CPU0 frees req->done, and [2] CPU1 reads req->done.
      Nothing orders them. CPU0 holds no lock, and CPU1 holds no lock.
    Use after free: [1] CPU0 frees req->done, and then [2] CPU1 reads req->done.

    The drawn order is possible, with 1 race and 1 use after free.

    """
  expect_report(input, stdout, exit_code: 1)
}

test "an atomic uses what was freed, and doesn't renew it" with scenarios {
  input = """
    CPU0                            CPU1
                                    complete(done)
    wait_for_completion(done)
    kfree(done)
    kfree(p)
    atomic_inc(p)
    p->x = 1
    """
  stdout = """
    line      CPU0                        CPU1
              ----                        ----
       2                                  complete(done)
       3      wait_for_completion(done)
       4      kfree(done)
       5  [1] kfree(p)
       6  [2] atomic_inc(p)
       7  [3] p->x = 1

    Use after free: [1] CPU0 frees p, and then [2] CPU0 writes p.
    Use after free: [1] CPU0 frees p, and then [3] CPU0 writes p->x.

    The drawn order is possible, with no races and 2 uses after free.

    """
  expect_report(input, stdout, exit_code: 1)
}

test "an assignment renews a declared variable that was freed" with scenarios {
  input = """
    CPU0                            CPU1
    void *p = kmalloc(8)
    kfree(p)
    p = get()
    p->x = 1
    """
  stdout = """
    line    CPU0                   CPU1
            ----                   ----
       2    void *p = kmalloc(8)
       3    kfree(p)
       4  ? p = get()
       5    p->x = 1

    The drawn order is possible, with no races.
    That leaves out what wasn't understood in 1 step, marked ?.

    """
  expect_report(input, stdout, exit_code: 0)
}
