// The rules in NOTES.md, as the claims state them. Nothing here is run.
import ./access { Access }
import ./order { Order, is_chained }
import ./script { Event, EventId, Thread, holds_during, releases, times_held }
import ./vocabulary { Lock, Subject, Sync }

pub spec fn is_event(threads: [Thread], id: EventId) -> Bool {
  id.thread < threads.size and id.index < threads[id.thread].events.size
}

// Whether a list has each thread's events up to its cursor, once each and in the thread's order.
pub spec fn has_events_to(cursors: [Size], events: [EventId]) -> Bool {
  (every id in events { id.thread < cursors.size and id.index < cursors[id.thread] })
    and (every thread, cursor in cursors {
      every index in 0..cursor {
        any id in events { id.thread == thread and id.index == index }
      }
    })
    and every later, id in events {
      every earlier in 0..later {
        if events[earlier].thread == id.thread { events[earlier].index < id.index }
      }
    }
}

pub spec fn has_all_events(threads: [Thread], events: [EventId]) -> Bool {
  has_events_to(threads.map(thread => thread.events.size), events)
}

pub spec fn sync_of(threads: [Thread], id: EventId) -> Sync? {
  if is_event(threads, id) { threads[id.thread].events[id.index].action.sync } else { none }
}

// What an event touches, apart from the variables that its thread declares.
pub spec fn accesses_of(threads: [Thread], id: EventId) -> List<Access> {
  opaque  // The proofs about races are quicker if they don't look inside.

  if not is_event(threads, id) { return [] }
  thread = threads[id.thread]
  thread.events[id.index].action.accesses.filter(
    access => not thread.locals.has(access.place.block.name)
  )
}

pub spec fn step_of(threads: [Thread], id: EventId) -> Int {
  if is_event(threads, id) { threads[id.thread].events[id.index].step } else { -1 }
}

pub spec fn holds(threads: [Thread], id: EventId, lock: Lock) -> Bool {
  is_event(threads, id) and holds_during(threads[id.thread].events, lock, id.index)
}

pub spec fn has_arrow(threads: [Thread], tail: EventId, head: EventId) -> Bool {
  is_event(threads, head) and threads[head.thread].events[head.index].after.has(tail)
}

pub spec fn gives_up(threads: [Thread], id: EventId, lock: Lock) -> Bool {
  is_event(threads, id) and releases(threads[id.thread].events, lock, id.index)
}

// An arrow, a signal and a wait for it, or the release of a lock that's held and the taking of it,
// unless both are readers. Where the two are on the page has no say.
pub spec fn synchronizes(threads: [Thread], first: EventId, second: EventId) -> Bool {
  has_arrow(threads, first, second) or match sync_of(threads, first) {
    some(:signal(signal)) => sync_of(threads, second) == :wait(signal)
    some(:unlock(subject, _)) => sync_of(threads, second) is some(:lock(taken))
      and taken.subject == subject
      and (gives_up(threads, first, Lock { subject, mode: :writing })
        or (taken.mode is :writing and gives_up(threads, first, Lock { subject, mode: :reading })))
    else => false
  }
}

// Whether a chain of synchronization leads from one event to another, if they run in this order.
pub spec fn is_ordered(threads: [Thread], events: [EventId], from: Int, to: Int) -> Bool {
  decreases to

  if not (0 <= from <= to < events.size) { return false }
  from == to or any last in from..to {
    (events[last].thread == events[to].thread or synchronizes(threads, events[last], events[to]))
      and is_ordered(threads, events, from, last)
  }
}

pub spec fn is_order_of(threads: [Thread], events: [EventId], order: Order) -> Bool {
  order.nodes.size == events.size and every from in 0..events.size {
    every to in 0..events.size {
      is_chained(order.nodes, from, to) == is_ordered(threads, events, from, to)
    }
  }
}

// Two events that have neither a chain between them nor a lock that both hold, one for writing.
pub spec fn are_unprotected(threads: [Thread], events: [EventId], first: Int, second: Int) -> Bool {
  0 <= first < second < events.size
    and not is_ordered(threads, events, first, second)
    and every mine: Lock {
      every theirs: Lock {
        if holds(threads, events[first], mine)
            and holds(threads, events[second], theirs)
            and mine.subject == theirs.subject {
          mine.mode is :reading and theirs.mode is :reading
        }
      }
    }
}

// Whether a story has no arrow or signal, and nobody takes a lock for writing. It may have readers,
// releases, waits, and tries that aren't known to have succeeded.
pub spec fn has_no_synchronization(threads: [Thread]) -> Bool {
  every thread in threads {
    every event in thread.events {
      event.after.is_empty()
        and event.action.sync is not some(:signal(_) | :lock(Lock { mode: :writing, .. }))
    }
  }
}

proof fn nobody_writes(threads: [Thread], thread: Int, lock: Lock, end: Int) {
  require has_no_synchronization(threads) and 0 <= thread < threads.size
  claim if lock.mode is :writing { times_held(threads[thread].events, lock, end) == 0 }
  decreases end

  if end > 0 { nobody_writes(threads, thread, lock, end - 1) }
}

proof fn only_reads(threads: [Thread], id: EventId) {
  require has_no_synchronization(threads)
  claim every lock: Lock {
    if holds(threads, id, lock) or gives_up(threads, id, lock) { lock.mode is :reading }
  } by {
    if is_event(threads, id) { nobody_writes(threads, id.thread, lock, id.index) }
  }
}

proof fn chains_stay_in_thread(threads: [Thread], events: [EventId], from: Int, to: Int) {
  require has_no_synchronization(threads)
  claim if is_ordered(threads, events, from, to) { events[from].thread == events[to].thread }
  decreases to

  if not (0 <= from < to < events.size) { return }
  prove every last in from..to {
    if is_ordered(threads, events, from, last) { events[from].thread == events[last].thread }
  } by {
    chains_stay_in_thread(threads, events, from, last)
  }

  prove every last in from..to { not synchronizes(threads, events[last], events[to]) } by {
    only_reads(threads, events[last])
  }
}

pub proof fn page_protects_nothing(threads: [Thread], events: [EventId]) {
  require has_no_synchronization(threads)
  claim every second in 0..events.size {
    every first in 0..second {
      if events[first].thread != events[second].thread {
        are_unprotected(threads, events, first, second)
      }
    }
  } by {
    chains_stay_in_thread(threads, events, first, second)
    only_reads(threads, events[first])
  }
}
