// Runs the threads a line at a time, to see whether they can keep to the drawn order.
//
// The events on one line may run in any order. A thread that has to wait for a lock takes it as
// late as it can, since the drawing doesn't show when it stopped waiting.
import ./progress { Obstacle, Progress }
import ./script { EventId, Thread }
import ./vocabulary { Lock, Subject }

pub data Blocked { event: EventId, obstacle: Obstacle }

pub type Impossible =
  | too_early(event: EventId, blocked: Blocked)  // Its thread is still blocked.
  | cannot_take(Blocked)                         // a try that would have had to wait
  | not_held(event: EventId, lock: Subject)
  | wrong_release(event: EventId, held: Lock)

pub data Replay {
  order: List<EventId> = [],  // every event, once
  impossible: List<Impossible> = [],
  // In each, every thread waits for all the others, directly or not.
  deadlocks: List<List<Blocked>> = [],
  waiting: List<Blocked> = [],  // the other threads that are blocked when the story ends
  gave_up: Bool = false,        // set if a step is called impossible with some orders still untried
}

// Whether another thread both takes and releases the lock on this line. One that keeps the lock
// has to be the last to take it, so there's no need to try letting it go first.
fn is_wanted(state: Progress, lock: Lock, asker: Size, line: Size) -> Bool {
  for number, thread in state.threads {
    if number == asker { continue }
    var takes = false
    for event in thread.events[state.cursors[number]..] {
      if event.first_line > line { break }
      if event.lock() is some(theirs) and theirs.excludes(lock) { takes = true }
      if takes and event.action.sync is some(:unlock(subject, _)) and subject == lock.subject {
        return true
      }
    }
  }

  false
}

// Returns how many events a thread can run so as to take its lock and be in nobody's way, because
// nobody else wants the lock or the thread runs straight on to release it.
fn harmless_run(state: Progress, thread: Size, line: Size) -> Size? {
  var trial = Progress { threads: state.threads, cursors: state.cursors }
  while trial.is_due(thread, line) and trial.can_move(thread, line) {
    trial.advance(thread)
    holds = state.threads[thread].holds[trial.cursors[thread]]
    is_in_the_way = holds.any(hold => {
      hold.since >= state.cursors[thread] and is_wanted(state, hold.lock, thread, line)
    })

    if not is_in_the_way { return trial.moves.size }
  }

  none
}

// Returns a thread and a number of its events to run, which will never have to be taken back. A
// wait goes after the line's signals, so that the order of the columns doesn't decide which of them
// it has seen.
fn free_move(state: Progress, line: Size) -> (Size, Size)? {
  var waiter: Size? = none
  for thread in 0..state.threads.size {
    event = state.next(thread) else continue
    if not state.can_move(thread, line) { continue }
    if event.lock() is none {
      if not event.can_block() { return (thread, 1) }
      waiter = waiter else thread
    } else if harmless_run(state, thread, line) is some(count) {
      return (thread, count)
    }
  }

  (try waiter, 1)
}

fn run_freely(edit state: Progress, line: Size) {
  while free_move(state, line) is some((thread, count)) {
    for _ in 0..count { state.advance(thread) }
  }
}

// The threads that could take a lock now, and have a use for it on this line. The most urgent is
// last.
fn contenders(state: Progress, line: Size) -> List<Size> {
  var found = List<Size>()
  for thread in reverse 0..state.threads.size {
    goes_on = state.sign_of_life(thread) is some(id) and state.event(id).first_line <= line
    if goes_on and state.can_move(thread, line) { found.push(thread) }
  }

  found.sorted_by(thread => state.is_due(thread, line))
}

// Ten or so threads that take locks side by side may have more orders than this.
const most_detours = 5000

// Searches for an order of the line's events that leaves no thread behind. If it finds none, it
// returns the attempt that got furthest, which has no move left, and whether it gave up.
fn best_attempt(take start: Progress, line: Size) -> (Progress, Bool) {
  var best: Progress? = none, untried: List<Progress> = [start], seen = Set<List<Size>>()
  while (best is none or seen.size < most_detours) and untried.pop() is some(popped) {
    var state = popped
    run_freely(edit state, line)
    if state.first_thread(thread => state.is_due(thread, line)) is none { return (state, false) }
    if not seen.add(state.cursors) { continue }
    movers = contenders(state, line)
    for thread in movers {
      var branch = state
      branch.advance(thread)
      untried.push(branch)
    }

    if movers.is_empty() and state.moves.size > (best?.moves.size else -1) { best = state }
  }

  (best else panic("every attempt comes to an end"), not untried.is_empty())
}

// Follows who waits for whom, to the thread at the root of the trouble or to one on a cycle.
pub fn root_cause(first: Size, stuck_on: fn(Size) -> Obstacle?) -> Size {
  var thread = first, seen = Set<Size>()
  while seen.add(thread) {
    awaited = stuck_on(thread)?.awaited() else break
    if stuck_on(awaited) is none { break }
    thread = awaited
  }

  thread
}

// An impossible step is noted and then run anyway, so that one mistake is reported once.
fn Replay.finish_line(edit self, take start: Progress, line: Size) -> Progress {
  var state = start
  loop {
    (attempt, gave_up) = best_attempt(state, line)
    state = attempt
    if gave_up { @gave_up = true }
    first = state.first_thread(thread => state.is_due(thread, line)) else return state
    thread = root_cause(first, t => if state.is_due(t, line) { state.obstacle(t) } else { none })
    obstacle = state.obstacle(thread) else panic("the furthest attempt has no move left")
    event = state.sign_of_life(thread) else panic("a thread that's due has more to do")
    blocked = Blocked { event: state.next_id(thread), obstacle }
    is_refused = obstacle is :held(_, _) and state.event(blocked.event).action.is_try()
    @impossible.push(if is_refused { :cannot_take(blocked) } else { :too_early(event, blocked) })
    state.advance(thread)
  }
}

// Whether a thread's part in a lock depends on how soon a step that runs on below this line is
// done. That's its own step that takes or releases the lock, or one with an arrow to where it takes
// it.
fn depends_on_wrap(state: Progress, thread: Size, lock: Subject, line: Size) -> Bool {
  events = state.threads[thread].events
  begun = events[..events.partition_point(event => event.first_line <= line)]
  unfinished = begun[begun.partition_point(event => event.last_line <= line)..]
  if unfinished.any(
    event => event.action.sync is some(:lock(Lock { subject, .. }) | :unlock(subject, _))
      and subject == lock
  ) {
    return true
  }

  next = begun.get(state.cursors[thread]) else return false
  next.lock()?.subject == lock
    and next.after.any(tail => state.event(tail).first_line <= line < state.event(tail).last_line)
}

// A lock that's free is taken on its own line, unless another thread is trying for it too, or a
// wrapped step leaves that open. So a reader may pass a waiting writer, but needn't.
fn take_uncontested_locks(edit state: Progress, line: Size) {
  for thread in 0..state.threads.size {
    event = state.next(thread) else continue
    lock = event.lock() else continue
    if event.last_line != line or event.action.continues_call or not state.can_move(thread, line) {
      continue
    }

    rival = state.first_thread(other => {
      is_trying = state.wanted(other) is some(theirs)
        and theirs.excludes(lock)
        and state.event(state.next_id(other)).first_line <= line
      (other != thread and is_trying) or depends_on_wrap(state, other, lock.subject, line)
    })

    if rival is none { state.advance(thread) }
  }
}

type SearchResult = kept(Progress) | impossible | gave_up

// Searches for an order that keeps to all of these lines. A wrapped step may have to take its locks
// on an earlier line than it's due, which finishing one line at a time would miss.
fn keep_to_lines(take start: Progress, lines: [Size]) -> SearchResult {
  // Each state to try has its line, and how many of the moves lead up to its own.
  var untried: List<(Size, Size, Progress)> = [(0, 0, start)], moves = List<EventId>()
  var seen = Set<(Size, List<Size>)>()
  while seen.size < lines.size + most_detours and untried.pop() is some((at, shared, popped)) {
    var state = popped
    moves.truncate(shared)
    line = lines.get(at) else return :kept(Progress { ..state, moves: moves + state.moves })
    run_freely(edit state, line)
    moves.append(replace(edit state.moves, []))
    if not seen.add((at, state.cursors)) { continue }
    for thread in contenders(state, line) {
      var branch = state
      branch.advance(thread)
      untried.push((at, moves.size, branch))
    }

    if state.first_thread(thread => state.is_due(thread, line)) is none {
      take_uncontested_locks(edit state, line)
      untried.push((at + 1, moves.size, state))
    }
  }

  if untried.is_empty() { :impossible } else { :gave_up }
}

fn Replay.finish_band(edit self, take start: Progress, lines: [Size]) -> Progress {
  var state = start, attempt = Replay {}
  for line in lines {
    state = attempt.finish_line(state, line)
    take_uncontested_locks(edit state, line)
    attempt.order.append(replace(edit state.moves, []))
  }

  if lines.size > 1 and not attempt.impossible.is_empty() {
    match keep_to_lines(start, lines) {
      :kept(kept) => {
        state = kept
        attempt = Replay { order: replace(edit state.moves, []) }
      }
      :impossible => {}
      :gave_up => attempt.gave_up = true
    }
  }

  if attempt.gave_up { @gave_up = true }
  @order.append(attempt.order)
  @impossible.append(attempt.impossible)
  state
}

// Groups the lines on which steps end, so that no wrapped step reaches into another group. Nothing
// is due on any other line, and leaving those out keeps a wrap from deciding who goes first.
fn bands(threads: [Thread]) -> List<List<Size>> {
  spans =
    threads.flat_map(thread => thread.events.map(event => (event.first_line, event.last_line)))
  var found = List<Set<Size>>(), end = -1
  for (first_line, last_line) in spans.sorted() {
    if first_line > end { found.push(Set()) }
    _ = found[found.size - 1].add(last_line)
    end = max(end, last_line)
  }

  found.map(lines => lines.keys().sorted())
}

fn faulty_unlocks(threads: [Thread]) -> List<Impossible> {
  var found = List<Impossible>()
  for number, thread in threads {
    for index, event in thread.events {
      some(:unlock(subject, kind)) = event.action.sync else continue
      id = EventId { thread: number, index }
      match thread.released(index) {
        none => found.push(:not_held(id, subject))
        some(hold) => if kind is some(mode) and mode != hold.lock.mode {
          found.push(:wrong_release(id, hold.lock))
        }
      }
    }
  }

  found
}

// What keeps each thread from its lock when the story ends, earliest first. By then, asking for it
// is the thread's last action, so a reader waits behind the writers that asked on an earlier line.
fn lock_obstacles(state: Progress) -> List<List<Obstacle>> {
  var obstacles = List.filled_by(state.threads.size, thread => state.holds_in_way(thread))
  var writers = List<EventId>()
  for thread, own in obstacles {
    if not own.is_empty() and state.wanted(thread)?.mode == :writing {
      writers.push(state.next_id(thread))
    }
  }

  for thread, edit own in obstacles {
    some(Lock { subject, mode: :reading }) = state.wanted(thread) else continue
    for writer in writers {
      asked = state.event(writer)
      if asked.lock()?.subject == subject
          and asked.first_line < state.event(state.next_id(thread)).first_line {
        own.push(:behind(subject, writer))
      }
    }

    own.sort_by(
      obstacle => obstacle.source().map(id => state.event(id).step) else panic("a lock has a taker")
    )
  }

  obstacles
}

// The threads that one waits for, directly or through others. Each is followed as far as it leads
// before the next, so a circle is listed in its order.
fn awaited_from(awaited: [List<Size>], first: Size) -> Set<Size> {
  var found = Set<Size>(), untried = awaited[first].reversed()
  while untried.pop() is some(thread) {
    if found.add(thread) { untried.append(awaited[thread].reversed()) }
  }

  found
}

// A writer may wait for several readers, so circles may overlap. Those that do are one deadlock.
fn Replay.note_blocked_threads(edit self, state: Progress) {
  obstacles = lock_obstacles(state)
  awaited = obstacles.map(own => own.filter_map(obstacle => obstacle.awaited()))
  reach = List.filled_by(awaited.size, thread => awaited_from(awaited, thread))
  for thread in 0..state.threads.size {
    circle = reach[thread].keys().filter(other => reach[other].has(thread))
    if circle.is_empty() {
      obstacle = obstacles[thread].first() else state.missing_cause(thread) else continue
      @waiting.push(Blocked { event: state.next_id(thread), obstacle })
    } else if circle.min() == thread {
      // Each of its threads finds the same deadlock.
      @deadlocks.push(([thread] + circle.filter(other => other != thread)).map(member => {
        at = awaited[member].find_where(other => circle.has(other)) else panic("it's on a circle")
        Blocked { event: state.next_id(member), obstacle: obstacles[member][at] }
      }))
    }
  }
}

pub fn run(threads: [Thread]) -> Replay {
  var replay = Replay { impossible: faulty_unlocks(threads) }, state = progress.start(threads)
  for lines in bands(threads) { state = replay.finish_band(state, lines) }
  replay.note_blocked_threads(state)

  // A lock or a wait that never ends still touches the object that it's part of.
  for thread in 0..threads.size {
    while state.next(thread) is not none { state.advance(thread) }
  }

  replay.order.append(state.moves)
  replay
}
