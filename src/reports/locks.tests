// Waiting for a lock, readers and writers, tries, and lockdep's names.
import server/scenarios
import ../main { expect_report }

test "threads that wait for each other's locks are deadlocked" with scenarios {
  input = """
    CPU0                CPU1
    lock a
                        lock b
    wait for b
                        lock a
                        wait for lock a
    """
  stdout = """
    line      CPU0             CPU1
              ----             ----
       2      lock a
       3                       lock b
       4  [1] wait for b
       5                   [2] lock a
       6                       wait for lock a

    Deadlock: [1] CPU0 waits for lock b, which CPU1 has held since line 3.
    Deadlock: [2] CPU1 waits for lock a, which CPU0 has held since line 2.

    The drawn order is possible, with no races and 1 deadlock.

    """
  expect_report(input, stdout, exit_code: 1)
}

test "a thread that waits for a lock goes on once it's released" with scenarios {
  input = """
    A            B                C
    lock m
                 lock m
                 wait for lock
                                  waits for m
    x = 1
    unlock m
                 x = 2
                 unlock m
                                  read x
                                  unlock m
    """
  stdout = """
    line  A            B               C
          -            -               -
       2  lock m
       3               lock m
       4             ? wait for lock
       5                               waits for m
       6  x = 1
       7  unlock m
       8               x = 2
       9               unlock m
      10                               read x
      11                               unlock m

    The drawn order is possible, with no races.
    That leaves out what wasn't understood in 1 step, marked ?.

    """
  expect_report(input, stdout, exit_code: 0)
}

test "a wait that's given a lock lets go of it" with scenarios {
  input = """
    CPU0                            CPU1
    lock(m)
    wait(cv, m)
                                    lock(m)
                                    signal(cv)
                                    unlock(m)
    unlock(m)
    """
  stdout = """
    line  CPU0          CPU1
          ----          ----
       2  lock(m)
       3  wait(cv, m)
       4                lock(m)
       5                signal(cv)
       6                unlock(m)
       7  unlock(m)

    The drawn order is possible, with no races.

    """
  expect_report(input, stdout, exit_code: 0)
}

test "readers share a lock, and a writer waits for them all" with scenarios {
  input = """
    CPU0                            CPU1                            CPU2
    ----                            ----                            ----
    down_read(&inode->i_rwsem);
                                    down_read(&inode->i_rwsem);
                                                                    down_write(&inode->i_rwsem);
    a = inode->i_size;
                                    b = inode->i_size;
    up_read(&inode->i_rwsem);
                                    up_read(&inode->i_rwsem);
                                                                    inode->i_size = 0;
                                                                    up_write(&inode->i_rwsem);
    """
  stdout = """
    line  CPU0                          CPU1                          CPU2
          ----                          ----                          ----
       3  down_read(&inode->i_rwsem);
       4                                down_read(&inode->i_rwsem);
       5                                                              down_write(&inode->i_rwsem);
       6  a = inode->i_size;
       7                                b = inode->i_size;
       8  up_read(&inode->i_rwsem);
       9                                up_read(&inode->i_rwsem);
      10                                                              inode->i_size = 0;
      11                                                              up_write(&inode->i_rwsem);

    The drawn order is possible, with no races.

    """
  expect_report(input, stdout, exit_code: 0)
}

test "two readers aren't protected from each other" with scenarios {
  input = """
    CPU0                                CPU1
    ----                                ----
    read_lock(&tbl_lock);
    hits++;
    read_unlock(&tbl_lock);
                                        read_lock_bh(&tbl_lock);
                                        hits++;
                                        read_unlock_bh(&tbl_lock);
    """
  stdout = """
    line      CPU0                          CPU1
              ----                          ----
       3      read_lock(&tbl_lock);
       4  [1] hits++;
       5      read_unlock(&tbl_lock);
       6                                    read_lock_bh(&tbl_lock);
       7                                [2] hits++;
       8                                    read_unlock_bh(&tbl_lock);

    Race: [1] CPU0 writes hits, and [2] CPU1 writes hits.
      Nothing orders them. CPU0 holds tbl_lock for reading, and CPU1 holds tbl_lock for reading.

    The drawn order is possible, with 1 race.

    """
  expect_report(input, stdout, exit_code: 1)
}

test "a handover from a reader to a writer isn't forced" with scenarios {
  input = """
    CPU0                                CPU1
    ----                                ----
    old = data;
    pthread_rwlock_rdlock(&rw);
    if (open)
    pthread_rwlock_unlock(&rw);
                                        pthread_rwlock_wrlock(&rw);
                                        open = 0;
                                        pthread_rwlock_unlock(&rw);
                                        data = 0;
    """
  stdout = """
    line      CPU0                              CPU1
              ----                              ----
       3  [1] old = data;
       4      pthread_rwlock_rdlock(&rw);
       5      if (open)
       6      pthread_rwlock_unlock(&rw);
       7                                        pthread_rwlock_wrlock(&rw);
       8                                        open = 0;
       9                                        pthread_rwlock_unlock(&rw);
      10                                    [2] data = 0;

    Not forced: [1] CPU0 reads data before [2] CPU1 writes data.
      That rests on lock rw passing from CPU0 on line 6 to CPU1 on line 7, and either might take it first.

    The drawn order is possible, with no races and 1 unforced order.

    """
  expect_report(input, stdout, exit_code: 1)
}

test "a writer can't go on before its readers, and a release has to be of the right kind"
    with scenarios {
  input = """
    CPU0                    CPU1                    CPU2
    ----                    ----                    ----
    lock m for reading
                            down_read(&m);
                                                    lock m for writing
    unlock m
                                                    x = 1;
                            read x
                            up_write(&m);
                                                    unlock m
    """
  stdout = """
    line  CPU0                     CPU1                 CPU2
          ----                     ----                 ----
       3  lock m for reading
       4                           down_read(&m);
       5                                                lock m for writing
       6  unlock m
       7                                            [1] x = 1;
       8                           read x
       9                       [2] up_write(&m);
      10                                                unlock m

    Impossible: [1] CPU2 can't go on yet.
      On line 5 it has to wait for lock m, which CPU1 has held for reading since line 4.
    Impossible: [2] CPU1 releases lock m, which it holds for reading.

    The drawn order is impossible, with no races.

    """
  expect_report(input, stdout, exit_code: 1)
}

test "a reader that waits behind a writer can close a deadlock" with scenarios {
  input = """
    CPU0                                CPU1
    ----                                ----
    down_read(&mm->mmap_lock);
                                        down_write(&mm->mmap_lock);
    down_read(&mm->mmap_lock);
    """
  stdout = """
    line      CPU0                             CPU1
              ----                             ----
       3      down_read(&mm->mmap_lock);
       4                                   [1] down_write(&mm->mmap_lock);
       5  [2] down_read(&mm->mmap_lock);

    Deadlock: [2] CPU0 waits for lock mm->mmap_lock, which CPU1 has waited for since line 4.
    Deadlock: [1] CPU1 waits for lock mm->mmap_lock, which CPU0 has held for reading since line 3.

    The drawn order is possible, with no races and 1 deadlock.

    """
  expect_report(input, stdout, exit_code: 1)
}

test "a try is impossible if it would have had to wait, and unknown if no release follows"
    with scenarios {
  input = """
    CPU0                                CPU1
    ----                                ----
    spin_lock(&m);
                                        ok = spin_trylock(&m);
    spin_unlock(&m);
                                        x = 1;
                                        spin_unlock(&m);
    if (spin_trylock(&m))
        r = x;
    """
  stdout = """
    line      CPU0                        CPU1
              ----                        ----
       3      spin_lock(&m);
       4                              [1] ok = spin_trylock(&m);
       5      spin_unlock(&m);
       6                              [2] x = 1;
       7                                  spin_unlock(&m);
       8  ?   if (spin_trylock(&m))
       9  [3] r = x;

    Impossible: [1] CPU1 can't take lock m, which CPU0 has held since line 3.
    Race: [2] CPU1 writes x, and [3] CPU0 reads x.
      Nothing orders them. CPU1 holds m, and CPU0 holds no lock.

    The drawn order is impossible, with 1 race.
    That leaves out what wasn't understood in 1 step, marked ?.

    """
  expect_report(input, stdout, exit_code: 1)
}

test "a try that fails protects nothing, and one that's released has succeeded" with scenarios {
  input = """
    CPU0                                CPU1
    ----                                ----
    mutex_lock(&m);
    count++;
                                        mutex_trylock(&m) fails
                                        if (count)
    mutex_unlock(&m);
                                        if (mutex_trylock(&m)) \{
                                            count--;
                                            mutex_unlock(&m);
                                        }
    """
  stdout = """
    line      CPU0                    CPU1
              ----                    ----
       3      mutex_lock(&m);
       4  [1] count++;
       5                              mutex_trylock(&m) fails
       6                          [2] if (count)
       7      mutex_unlock(&m);
       8                              if (mutex_trylock(&m)) \{
       9                              count--;
      10                              mutex_unlock(&m);
      11                              }

    Race: [1] CPU0 writes count, and [2] CPU1 reads count.
      Nothing orders them. CPU0 holds m, and CPU1 holds no lock.

    The drawn order is possible, with 1 race.

    """
  expect_report(input, stdout, exit_code: 1)
}

test "a deadlock may be pasted from lockdep" with scenarios {
  input = """
     Possible unsafe locking scenario:

           CPU0                    CPU1
           ----                    ----
      rlock(&sb->s_type->i_mutex_key#8);
                                   lock(sk_lock-AF_INET);
                                   lock(&sb->s_type->i_mutex_key#8);
      lock(sk_lock-AF_INET);

     *** DEADLOCK ***
    """
  stdout = """
    line      CPU0                                     CPU1
              ----                                     ----
       5      rlock(&sb->s_type->i_mutex_key#8);
       6                                               lock(sk_lock-AF_INET);
       7                                           [1] lock(&sb->s_type->i_mutex_key#8);
       8  [2] lock(sk_lock-AF_INET);
      10      *** DEADLOCK ***

    Deadlock: [2] CPU0 waits for lock sk_lock-AF_INET, which CPU1 has held since line 6.
    Deadlock: [1] CPU1 waits for lock sb->s_type->i_mutex_key#8, which CPU0 has held for reading since line 5.

    The drawn order is possible, with no races and 1 deadlock.

    """
  expect_report(input, stdout, exit_code: 1)
}

test "a wait, a condition wait and a try may reach one lock by two names" with scenarios {
  input = """
    CPU0                                CPU1
    d = dev
    wait for lock dev->m
    wait(cv, d->m)
                                        trylock dev->m
                                        dev->ready = 1
                                        signal cv
                                        unlock dev->m
    if (d->ready)
    unlock d->m
    """
  stdout = """
    line  CPU0                   CPU1
          ----                   ----
       2  d = dev
       3  wait for lock dev->m
       4  wait(cv, d->m)
       5                         trylock dev->m
       6                         dev->ready = 1
       7                         signal cv
       8                         unlock dev->m
       9  if (d->ready)
      10  unlock d->m

    The drawn order is possible, with no races.

    """
  expect_report(input, stdout, exit_code: 0)
}
