import ./drawing { draw }
import ./story

// Whether a story's "write x" is forced to come before its "read x".
fn is_forced(rows: [Str], effort: Int = usual_effort) -> Bool {
  parsed = story.parse(draw(rows))
  threads = script.threads_of(parsed)
  [write, read] = ["write x", "read x"].map(text => {
    at = parsed.steps.find_where(step => step.text == text) else panic("the story lacks a step")
    thread = parsed.steps[at].thread
    index =
      threads[thread].events.find_where(event => event.step == at) else panic("it's an action")
    EventId { thread, index }
  }) else panic("there are two")

  var search = Timings(threads, effort)
  search.judge(write, read) is :forced
}

const relay: List<Text> = [
  "write x", "signal s", "| wait s", "| read x", "| signal t", "| | wait t", "| | signal s",
]

test "a signal that can only come after a wait can't end it" {
  expect is_forced(relay.map(row => row[..]))
}

test "an order is forced if every signal that could end the wait comes after it" {
  start = ["write x", "signal t", "signal s"]
  end = ["| | signal s", "| wait s", "| read x"]
  expect is_forced(start[..] + ["| | wait t"] + end)
  expect not is_forced(start[..] + end)
}

test "a thread can't take a lock first if it would then be stuck" {
  holder = ["lock m", "signal s", "write x", "unlock m"]
  expect is_forced(holder[..] + ["| lock m", "| wait s", "| unlock m", "| read x"])
  expect not is_forced(holder[..] + ["| lock m", "| unlock m", "| read x", "| wait s"])
}

test "accesses that can't overlap may still come in either order" {
  expect not is_forced([
    "lock m; signal s", "| wait s", "| write x", "| signal t", "wait t; unlock m", "| | lock m",
    "| | read x",
  ])
}

test "a step that no timing reaches isn't passed as forced" {
  expect not is_forced(["write x", "signal s", "| wait s", "| wait never", "| read x"])
}

test "nor is an order whose search is cut short" {
  expect not is_forced(relay.map(row => row[..]), effort: 0)
}
