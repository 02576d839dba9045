#!/bin/sh
# Runs stories that are far larger than anyone would type through the built program, $PROGRAM.
set -eu

# Checks the story in the file `story`, and compares its exit code and its verdict, with any lines
# after that.
expect_verdict() {
  code=0
  timeout 60 "$PROGRAM" story > out || code=$?
  verdict=$(sed -n '/^The drawn order/,$p' out)
  if [ "$code" != "$1" ] || [ "$verdict" != "$2" ]; then
    echo "expected $1 and '$2', but got $code and '$verdict'"
    exit 1
  fi
}

gave_up='
There were too many orders to try, so a numbered step may be sound.'

# Three threads take turns under a lock for 15,000 lines, and then A forgets it. Only B has had
# a turn since A's last, and the 3,332 other turns of B and C come first just by who got the lock.
awk 'BEGIN {
  printf "%-20s%-20s%s\n", "A", "B", "C"
  for (i = 0; i < 5000; i++) {
    indent = sprintf("%" (i % 3 * 20 + 1) "s", "")
    print indent "lock m\n" indent "p->count++\n" indent "unlock m"
  }
  print "p->count++"
}' > story
expect_verdict 1 'The drawn order is possible, with 1 race and 3,332 unforced orders.'

# Each of 300 writes races with each of the other thread's 300.
awk 'BEGIN { print "A     B"; for (i = 0; i < 300; i++) print "x++   x++" }' > story
expect_verdict 1 'The drawn order is possible, with 90,000 races.'

# Fifty pairs of threads each claim one lock on the same line. Trying every order wouldn't end.
awk 'BEGIN {
  for (i = 0; i < 100; i++) printf "%-12s", "T" i; print ""
  for (i = 0; i < 100; i++) printf "%-12s", "lock m" int(i / 2); print ""
  for (i = 0; i < 100; i++) printf "%-12s", "read x"; print ""
}' > story
expect_verdict 1 'The drawn order is impossible, with no races.'
[ "$(grep -c '^Impossible' out)" = 50 ]

# Nothing sends the signal, in whichever order 39 wrapped steps take their locks beside that wait.
awk 'BEGIN {
  for (i = 0; i < 40; i++) printf "%-20s", "T" i; print ""
  for (i = 0; i < 40; i++) printf "%-20s", (i ? "lock m" i "; read(" : "read y"); print ""
  for (i = 0; i < 40; i++) printf "%-20s", (i ? "x)" : "wait s; read y"); print ""
}' > story
expect_verdict 1 "The drawn order is impossible, with no races.$gave_up"

# The write is forced to come first, as both signals follow it. But twenty threads can take their
# turns at a lock in too many orders to try, so the search stops, and the order is pointed out.
awk 'BEGIN {
  for (i = 0; i < 23; i++) printf "%-20s", "T" i; print ""
  print "x = 1; signal t"
  printf "%-20s%-20s%s\n", "signal s", "wait t; signal s", "wait s; r = x"
  for (i = 3; i < 23; i++) printf "%" i * 20 "s%s\n", "", "lock m; unlock m"
}' > story
expect_verdict 1 "The drawn order is possible, with no races and 1 unforced order.$gave_up"

# With five of those threads, every order is tried.
cut -c 1-160 story > fewer && mv fewer story
expect_verdict 0 'The drawn order is possible, with no races.'

# A has a comment of 5,000 lines beside B's markers, and then 5,000 that are never closed. Only the
# write after the `*/` races with B's read.
awk 'BEGIN {
  printf "%-20s%s\n", "A", "B"
  printf "%-20s%s\n", "/* not", "r = x"
  for (i = 0; i < 5000; i++) printf "%-20s%s\n", "   x++ -->", "<-- preempted -->"
  print "*/ x++"
  for (i = 0; i < 5000; i++) print "/* x++"
  print "/* so */"
}' > story
expect_verdict 1 'The drawn order is possible, with 1 race.'

# Twenty threads each take two locks on one line, and then wait for a signal that never comes. The
# second lock is a neighbor's, as for the dining philosophers, or one that's further off.
for distance in 1 2 7 10; do
  awk -v distance=$distance 'BEGIN {
    for (i = 0; i < 20; i++) printf "%-60s", "T" i; print ""
    for (i = 0; i < 20; i++) {
      left = "m" i; right = "m" (i + distance) % 20
      printf "%-60s", "lock " left "; lock " right "; wait s; unlock " left "; unlock " right
    }
    print ""
  }' > story
  expect_verdict 1 "The drawn order is impossible, with no races.$gave_up"
done

# Two threads each allocate 1,500 private objects, and wait for a lock to count each one. The diff
# of 100,000 lines below them would race with both.
awk 'BEGIN {
  printf "%-40s%s\n", "A", "B"
  for (i = 0; i < 3000; i++) {
    indent = sprintf("%" (i % 2 * 40 + 1) "s", ""); p = "p" int(i / 2)
    print indent "void *" p " = kmalloc(8)\n" indent "wait for lock m\n" indent "wait for m"
    print indent p "->n = count++\n" indent "unlock m; kfree(" p ")"
  }
  print "diff --git a/foo.c b/foo.c"
  for (i = 0; i < 50000; i++) print "\tcount++; /* why\n\t */"
}' > story
expect_verdict 0 'The drawn order is possible, with no races.
The text from line 15002 on was skipped.'

# Two readers and a writer take turns for 15,000 lines, the writer by a try. Then A writes as a
# reader. That races with B's last read, and follows its 1,666 others just by the writer's turns.
awk 'BEGIN {
  printf "%-40s%-40s%s\n", "A", "B", "C"
  for (i = 0; i < 5000; i++) {
    indent = sprintf("%" (i % 3 * 40 + 1) "s", "")
    if (i % 3 < 2) print indent "down_read(&p->sem-a#8)\n" indent "r" i " = x\n" indent "up_read(&p->sem-a#8)"
    else print indent "down_write_trylock(&p->sem-a#8) succeeds\n" indent "x++\n" indent "up_write(&p->sem-a#8)"
  }
  print "rlock(&p->sem-a#8); x++"
}' > story
expect_verdict 1 'The drawn order is possible, with 1 race and 1,666 unforced orders.'

# A hundred readers take one lock on the same line, and a hundred writers wait for them. Then each
# reader asks again, behind every writer.
awk 'BEGIN {
  for (i = 0; i < 200; i++) printf "%-20s", "T" i; print ""
  for (i = 0; i < 100; i++) printf "%-20s", "rlock(m); read x"; print ""
  for (i = 0; i < 200; i++) printf "%-20s", (i < 100 ? "" : "lock(m)"); print ""
  for (i = 0; i < 100; i++) printf "%-20s", "rlock(m)"; print ""
}' > story
expect_verdict 1 'The drawn order is possible, with no races and 1 deadlock.'
[ "$(grep -c '^Deadlock' out)" = 200 ]

# Three threads take turns for 15,000 lines. Each replaces a buffer under the lock, and frees the
# old one through a copy. Only the last line uses a copy that's been freed.
awk 'BEGIN {
  printf "%-40s%-40s%s\n", "A", "B", "C"
  for (i = 0; i < 3000; i++) {
    indent = sprintf("%" (i % 3 * 40 + 1) "s", ""); p = "p" i % 3; d = "d" i % 3
    print indent d " = dev; lock " d "->m\n" indent p " = " d "->buf"
    print indent "dev->buf = kmalloc(8)\n" indent "kfree(" p ")\n" indent "unlock dev->m"
  }
  print "lock dev->m; p0->len = 0"
}' > story
expect_verdict 1 'The drawn order is possible, with no races and 1 use after free.'

# A chain of 15,000 copies links one use to a free, and each of its two findings lists them all.
awk 'BEGIN {
  printf "%-40s%s\np0 = dev->buf\n", "A", "B"
  for (i = 1; i < 15000; i++) print "p" i " = p" i - 1
  printf "%-40s%s\np14999->len = 0\n", "", "kfree(dev->buf)"
}' > story
expect_verdict 1 'The drawn order is possible, with 1 race and 1 use after free.'
[ "$(grep -c '^  A copied' out)" = 30000 ]

# Two threads each reach a lock of their own by the name q, 2,000 times in all, and free neither.
# The story names both locks, so the only race is between the writes that it ends with.
awk 'BEGIN {
  printf "%-40s%s\n", "A", "B"
  for (i = 0; i < 2000; i++) {
    indent = sprintf("%" (i % 2 * 40 + 1) "s", ""); own = (i % 2 ? "b" : "a")
    print indent "double *r, *q = " own "\n" indent "lock(q->m)\n" indent "n" i % 2 " = count"
    print indent "unlock(q->m)\n" indent "use n" i % 2 "\n" indent "lock " own "->m\n" indent "unlock " own "->m"
  }
  printf "%-40s%s\n", "lock a->m; total++", "lock b->m; total++"
}' > story
expect_verdict 1 'The drawn order is possible, with 1 race.'

# A waits for 1,500 requests, frees each through a copy, and renews that. Only the last line uses
# one that's been freed.
awk 'BEGIN {
  printf "%-40s%s\nlock(m)\n", "A", "B"
  for (i = 0; i < 1500; i++) {
    print "void *p = r" i "\natomic_inc(p)\nwait(p, m)"
    printf "%-40s%s\n%-40s%s\n%-40s%s\n", "", "lock(m)", "", "signal(r" i ")", "", "unlock(m)"
    print "kfree(p)\np = NULL\nif (p) p->n = 0"
  }
  print "atomic_inc(r0)"
}' > story
expect_verdict 1 'The drawn order is possible, with no races and 1 use after free.'
