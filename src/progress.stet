// How far each thread has got, and what stands in the way of its next event.
import ./rules { has_events_to }
import ./script { Event, EventId, Thread }
import ./vocabulary { Lock, Subject }

pub type Obstacle =
  | held(lock: Lock, taken: EventId)
  | behind(lock: Subject, writer: EventId)       // a reader's, once the story has ended
  | unsignaled(signal: Subject, next: EventId?)  // `next` is the first signal that's still to come.
  | arrow(tail: EventId)

// The other thread's event that an obstacle is about.
pub fn Obstacle.source(self) -> EventId? {
  match self {
    :held(_, id) | :behind(_, id) | :arrow(id) => id
    :unsignaled(_, next) => next
  }
}

// The thread that has to move before the obstacle can clear.
pub fn Obstacle.awaited(self) -> Size? { @source()?.thread }

pub data Progress {
  threads: [Thread],
  cursors: List<Size>,        // the index of each thread's next event
  moves: List<EventId> = [],  // the events that have run, since these were last taken out
}

pub fn start(threads: [Thread]) -> Progress {
  Progress { threads, cursors: List.filled(threads.size, 0) }
}

pub fn Progress.event(self, id: EventId) -> read Event { @threads[id.thread].events[id.index] }

pub fn Progress.next(self, thread: Size) -> read Event? {
  @threads[thread].events.get(@cursors[thread])
}

pub fn Progress.next_id(self, thread: Size) -> EventId {
  EventId { thread, index: @cursors[thread] }
}

pub fn Progress.advance(edit self, thread: Size) {
  require @cursors[thread] < @threads[thread].events.size
  claim @cursors == (old @cursors).with_item_at(thread, (old @cursors)[thread] + 1)
  claim if has_events_to(old @cursors, old @moves) { has_events_to(@cursors, @moves) }

  @moves.push(@next_id(thread))
  @cursors[thread] += 1
}

pub fn Progress.first_thread(self, passes: fn(Size) -> Bool) -> Size? {
  for thread in 0..@threads.size {
    if passes(thread) { return thread }
  }

  none
}

fn Progress.is_plain_lock(self, id: EventId) -> Bool {
  @event(id).lock()?.mode == :writing and not @event(id).action.is_try()
}

// The holds that keep a thread from the lock that it wants, earliest first.
pub fn Progress.holds_in_way(self, waiter: Size) -> List<Obstacle> {
  wanted = @wanted(waiter) else return []
  var found = List<(Lock, EventId)>()
  for number, thread in @threads {
    for hold in thread.holds[@cursors[number]] {
      if hold.lock.excludes(wanted) {
        found.push((hold.lock, EventId { thread: number, index: hold.since }))
      }
    }
  }

  // Several writers hold a lock only after an impossible step. If no reader or try is involved,
  // the one that counts is the latest hold in the leftmost column.
  if found.first() is some((_, first))
      and @is_plain_lock(@next_id(waiter))
      and found.all(((_, taken)) => @is_plain_lock(taken)) {
    found = found.filter(((_, taken)) => taken.thread == first.thread).last_items(1)
  }

  found
    .sorted_by(((_, taken)) => @event(taken).step)
    .map(((lock, taken)) => Obstacle.held(lock, taken))
}

fn Progress.missing_signal(self, waiter: Size, signal: Subject, needed: Size) -> Obstacle? {
  var sent = 0, to_come = List<EventId>()
  for number, thread in @threads {
    senders = thread.senders(signal)
    count = senders.partition_point(sender => sender < @cursors[number])
    sent += count
    if number != waiter and senders.get(count) is some(index) {
      to_come.push(EventId { thread: number, index })
    }
  }

  if sent >= needed { return none }
  :unsignaled(signal, to_come.min_by(id => @event(id).first_line))
}

// What the thread's next event has to come after, apart from another thread's unlock.
pub fn Progress.missing_cause(self, thread: Size) -> Obstacle? {
  event = try @next(thread)
  if event.after.first_where(tail => tail.index >= @cursors[tail.thread]) is some(tail) {
    return :arrow(tail)
  }

  some(:wait(signal)) = event.action.sync else return none
  @missing_signal(thread, signal, event.signals_needed)
}

// The lock that a thread takes next, unless it has an arrow to wait for first.
pub fn Progress.wanted(self, thread: Size) -> read Lock? {
  if @missing_cause(thread) is not none { return none }
  @next(thread)?.lock()
}

pub fn Progress.obstacle(self, thread: Size) -> Obstacle? {
  @missing_cause(thread) else @holds_in_way(thread).first()
}

// Whether there's an obstacle. The searches ask this often, and needn't know which.
pub fn Progress.is_blocked(self, thread: Size) -> Bool {
  if @missing_cause(thread) is not none { return true }
  wanted = @next(thread)?.lock() else return false
  any number, other in @threads {
    other.holds[@cursors[number]].any(hold => hold.lock.excludes(wanted))
  }
}

// The first event that shows the thread running again: its next one, or if that can block, the one
// after that call. A wait that's only a remark shows nothing.
pub fn Progress.sign_of_life(self, thread: Size) -> EventId? {
  events = @threads[thread].events
  var index = @cursors[thread]
  while index < events.size and events[index].action.form is :remark { index += 1 }
  if (try events.get(index)).can_block() {
    index += 1
    while events.get(index) is some(event)
        and (event.action.continues_call or event.action.form is :remark) {
      index += 1
    }
  }

  if index < events.size { EventId { thread, index } } else { none }
}

// Whether the drawing needs the thread's next event to be over by the end of this line.
pub fn Progress.is_due(self, thread: Size, line: Size) -> Bool {
  @sign_of_life(thread) is some(id) and @event(id).last_line <= line
}

pub fn Progress.can_move(self, thread: Size, line: Size) -> Bool {
  @next(thread) is some(event) and event.first_line <= line and not @is_blocked(thread)
}
