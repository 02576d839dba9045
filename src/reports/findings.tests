// Each kind of finding, as it's printed.
import server/scenarios { run_command }
import ../main { expect_findings, expect_report, with_tool }

test "races are numbered" with scenarios {
  input = """
    CPU0                     CPU1
    ----                     ----
    spin_lock(&dev->lock);
    if (dev->buf)            teardown()
                               dev->buf =
                                 NULL;
    dev->buf->len = 0;
    """
  stdout = """
    line      CPU0                         CPU1
              ----                         ----
       3      spin_lock(&dev->lock);
       4  [1] if (dev->buf)            ?   teardown()
       5                               [2] dev->buf = NULL;
       7  [3] dev->buf->len = 0;

    Race: [1] CPU0 reads dev->buf, and [2] CPU1 writes dev->buf.
      Nothing orders them. CPU0 holds dev->lock, and CPU1 holds no lock.
    Race: [2] CPU1 writes dev->buf, and [3] CPU0 reads dev->buf.
      Nothing orders them. CPU1 holds no lock, and CPU0 holds dev->lock.

    The drawn order is possible, with 2 races.
    That leaves out what wasn't understood in 1 step, marked ?.

    """
  expect_report(input, stdout, exit_code: 1)
}

test "impossible steps are numbered" with scenarios {
  input = """
    A              B
    lock m
                   lock m
                   wait s
                   unlock n
    signal s
                +> read y
    read z -----+
    wait t <-----> sleep
    """
  stdout = """
    line  A              B
          -              -
       2  lock m
       3                 lock m
       4             [1] wait s
       5             [2] unlock n
       6  signal s
       7             [3] read y
       8  read z
       9  wait t     ?   sleep

    Arrow: A on line 8 comes before B on line 7.
    Arrow not followed: the one on line 9 has two heads, or no step at one end.

    Impossible: [1] B can't go on yet.
      On line 3 it has to wait for lock m, which A has held since line 2.
    Impossible: [2] B releases lock n, which it doesn't hold.
    Impossible: [2] B can't go on yet.
      On line 4 it has to wait for signal s, which comes from A on line 6.
    Impossible: [3] B can't go on yet.
      On line 7 it has to wait for the arrow from A on line 8.

    Still waiting: A on line 9, for signal t, and no other thread has one left to send.

    The drawn order is impossible, with no races.
    That leaves out what wasn't understood in 1 step, marked ?.

    """
  expect_report(input, stdout, exit_code: 1)
}

test "an order that isn't forced is explained" with scenarios {
  input = "A         B\nx = 1\nlock m\nunlock m\n          lock m\n          read x"
  explanation = """
    Not forced: [1] A writes x before [2] B reads x.
      That rests on lock m passing from A on line 4 to B on line 5, and either might take it first.
    """
  with_tool(() => {
    result = run_command("", input)
    expect result.exit_code == 1 and result.stdout.contains(explanation)
  })
}

test "a search that gives up says so" with scenarios {
  set_time_limit(120s)
  var lines: List<Text> = [
    List.filled_by(23, thread => "T{thread}".pad_end(20)).join(""),
    "x = 1; signal t",
    "signal s            wait t; signal s    wait s; r = x",
  ]
  for thread in 3..23 { lines.push(" ".repeat(20 * thread) + "lock m; unlock m") }
  ending = """
    Not forced: [1] T0 writes x before [2] T2 reads x.
      That rests on signal s from T0 on line 3 reaching T2 on line 3, and it isn't the only one sent.

    The drawn order is possible, with no races and 1 unforced order.
    There were too many orders to try, so a numbered step may be sound.

    """
  expect_findings(lines.join("\n"), ending)
}

test "a use after free is explained" with scenarios {
  ending = """
    Use after free: [1] A frees p, and then [2] B reads p->n.

    The drawn order is possible, with no races and 1 use after free.

    """
  expect_findings("A             B\nkfree(p) ---> read p->n", ending)
}

test "a deadlock is explained" with scenarios {
  ending = """
    Deadlock: [1] A waits for lock n, which B has held since line 2.
    Deadlock: [2] B waits for lock m, which A has held since line 2.

    The drawn order is possible, with no races and 1 deadlock.

    """
  expect_findings("A       B\nlock m  lock n\nlock n  lock m", ending)
}
