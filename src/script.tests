import ./progress

fn threads(text: Str) -> List<Thread> { threads_of(story.parse(text)) }

test "a thread holds a lock from taking it until it lets go" {
  holds = threads("A  B\nlock m\nlock n\nunlock m")[0].holds
  (m, n) = (Subject.shared("m"), Subject.shared("n"))
  expect holds.map(held => held.map(hold => copy hold.lock.subject)) == [[], [m], [m, n], [n]]
}

test "a remark is an event only at the end of an arrow" {
  both = threads("A          B\nread x\nsleeps\nposts ---> wakes")
  expect both.map(thread => thread.events.size) == [2, 1]
  expect both[1].events[0].after == [EventId { thread: 0, index: 1 }]
}

test "a lock is in the way until it's released, and a wait until it's signaled" {
  all = threads("A         B       C\nlock m    lock m  wait s\nunlock m\nsignal s")
  var state = progress.start(all)
  expect state.obstacle(1) is none
  state.advance(0)
  expect state.obstacle(1)
    == :held(Lock { subject: :shared("m"), mode: :writing }, EventId { thread: 0, index: 0 })
  state.advance(0)
  expect state.obstacle(1) is none
  expect state.obstacle(2) == :unsignaled(:shared("s"), EventId { thread: 0, index: 2 })
  state.advance(0)
  expect state.obstacle(2) is none
}
