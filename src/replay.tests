import ./drawing { draw }
import ./story

// Counts the first of the rows as line 1.
fn impossible_lines(rows: [Str]) -> List<Int> {
  threads = script.threads_of(story.parse(draw(rows)))
  run(threads).impossible.map(found => {
    id = match found {
      :too_early(event, _) => event
      :cannot_take(blocked) => blocked.event
      :not_held(event, _) | :wrong_release(event, _) => event
    }

    threads[id.thread].events[id.index].first_line - 1
  })
}

test "a thread can't go on with a lock that another holds" {
  expect impossible_lines(["lock m", "| lock m", "| read x", "| read y", "unlock m"]) == [3]
  expect impossible_lines(["lock m", "lock m", "read x"]) == [3]
}

test "a thread may block on a lock, and go on once it's released" {
  expect impossible_lines(["lock m", "| lock m", "| (sleeps)", "unlock m", "| read x"]) == []
  expect impossible_lines(["| lock m", "lock m", "read x | unlock m"]) == []
}

test "any of the threads that want a lock may get it" {
  expect impossible_lines(["lock m | lock m", each("read x", "| read x")]) == []
  expect impossible_lines(["lock m", "| lock m", "unlock m", "lock m", each("read x", "| read x")])
    == []
  expect impossible_lines(["lock m | lock m", "read x | read x"]) == [2]
}

test "the steps of one line are tried in every order" {
  expect impossible_lines(["lock m | lock m", "read x | unlock m"]) == []
  expect impossible_lines(["lock m; read x | lock m; wait s; unlock m | signal s"]) == []
  expect impossible_lines(["lock m; wait s; unlock m | lock m; signal s; unlock m"]) == []
  expect impossible_lines(["lock m; lock n; x++; unlock m | lock n; lock m; unlock n; unlock m"])
    == []
}

test "a lock has to be held to be released" {
  expect impossible_lines(["lock m", "| unlock m"]) == [2]
}

test "a wait ends only after its signal" {
  expect impossible_lines(["wait s", "| signal s", "read x"]) == []
  expect impossible_lines(["| signal s", "wait s | | wait s", "read x | | read x"]) == []
  expect impossible_lines(["wait s", "read x", "| signal s"]) == [2]
  expect impossible_lines(["| signal s", "wait s", "wait s", "read x"]) == [4]
}

test "a condition wait lets go of its lock, and needs it back" {
  start = ["lock m", "cond_wait(c, m)", "| lock m", "| cond_signal(c)"]
  expect impossible_lines(start[..] + ["| unlock m", "read x"]) == []
  expect impossible_lines(start[..] + ["read x", "| unlock m"]) == [5]
}

test "a wrapped step may take place on any of its lines" {
  expect impossible_lines(["wait s", "x = f(a,", "b) | signal s"]) == []
  expect impossible_lines(["wait s", "| signal(", "read x | s)"]) == []
}

test "a wrapped step may have its turn at a lock before it's due" {
  expect impossible_lines(["lock m; unlock( | lock m; read x", "m)"]) == []
  expect impossible_lines([
    "lock m; signal t; wait s; unlock( | lock m; read x | wait t; signal(",
    "m) | | s)",
  ]) == []
}

test "wrapping a line's steps doesn't change which goes first" {
  orders = [["lock m; unlock m | signal s"][..], ["lock m; unlock( | signal(", "m) | s)"]].map(
    rows => { run(script.threads_of(story.parse(draw(rows)))).order }
  )

  expect orders[0] == orders[1]
}

test "a lock needn't be taken at once while a wrapped step is releasing it" {
  expect impossible_lines(["lock m", "unlock( | lock m", "m) | | lock m", "| | read x"]) == []
  expect impossible_lines(["lock m", "unlock(m) | lock m", "| | lock m", "| | read x"]) == [4]
}

test "nor while a wrapped step may have let a rival try for it" {
  expect impossible_lines(["lock m <--- | lock n; x++; read( | lock m", "| y)", "| lock m; x++"])
    == []
}

test "a thread that's only held up by an impossible step isn't blamed" {
  expect impossible_lines(["wait s | wait t", "read x | signal s"]).size == 1
}
