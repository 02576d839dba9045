// What each thread does, as a list of events. Nothing here depends on how the threads interleave.
import ./story { Step, Story }
import ./vocabulary { Action }

pub data EventId { thread: Size, index: Size }

// An action, which takes place somewhere within its step's lines. A lock or a wait only has to
// begin there.
pub data Event {
  step: Size,
  first_line: Size,
  last_line: Size,
  action: Action,
  after: List<EventId> = [],  // the tails of the arrows that point to it
  signals_needed: Size = 0,   // A thread's second wait for a name needs a second signal.
}

// A lock, and the index of the event that took it.
pub data Hold { lock: Text, since: Size }

pub data Thread {
  events: List<Event> = [],
  holds: List<List<Hold>> = [[]],          // before each event, and after the last
  signals: Map<Text, List<Size>> = Map(),  // the events that send each signal
}

pub fn Event.can_block(self) -> Bool { @action.sync is some(:lock(_) | :wait(_)) }

pub fn Event.lock(self) -> Str? {
  if @action.sync is some(:lock(name)) { name } else { none }
}

pub fn Thread.hold(self, lock: Str, before: Size) -> Hold? {
  @holds[before].last_where(hold => hold.lock == lock)
}

// The events that send a signal, in order.
pub fn Thread.senders(self, signal: Str) -> [Size] {
  if @signals.get(signal) is some(indexes) { indexes } else { [] }
}

pub fn Thread.sent_before(self, signal: Str, index: Size) -> Size {
  @senders(signal).partition_point(sender => sender < index)
}

fn Thread.add(edit self, step_index: Size, step: Step, action: Action) {
  index = @events.size
  var holds = copy @holds[index]
  match action.sync {
    some(:lock(lock)) => holds.push(Hold { lock, since: index })
    some(:unlock(lock)) => if holds.find_last_where(hold => hold.lock == lock) is some(at) {
      _ = holds.remove(at)
    }
    some(:signal(signal)) => @signals.get_or_insert(signal, []).push(index)
    some(:wait(_)) | none => {}
  }

  @holds.push(holds)
  @events.push(Event {
    step: step_index,
    first_line: step.first_line,
    last_line: step.last_line,
    action,
  })
}

// A step that isn't understood may be only a remark, such as "(blocks)", so it's no event unless an
// arrow needs one. An arrow that leaves a lock or a wait shows that the thread has got past it.
fn actions_of(step: Step, is_tail: Bool, is_head: Bool) -> List<Action> {
  actions = step.meaning.actions
  needs_one_more = match actions.last() {
    none => is_tail or is_head
    some(last) => is_tail and last.sync is some(:lock(_) | :wait(_)) and not last.continues_call
  }

  if needs_one_more { actions + [Action {}] } else { actions }
}

// A condition wait is in the middle of its call. An arrow enters at that wait, and leaves from the
// unlock before it.
fn head_offset(actions: [Action]) -> Size {
  actions.find_where(action => action.continues_call) else 0
}

fn tail_offset(actions: [Action]) -> Size {
  actions.find_last_where(action => not action.continues_call)
    else panic("a call has a first action")
}

fn count_needed_signals(edit threads: List<Thread>) {
  sent = Set.of(threads.flat_map(thread => thread.signals.keys()))
  for edit thread in threads {
    var waits = Map<Text, Size>()
    for edit event in thread.events {
      some(:wait(signal)) = event.action.sync else continue
      waits.get_or_insert(signal, 0) += 1

      // An arrow stands in for a signal that the story never names.
      if sent.has(signal) or event.after.is_empty() { event.signals_needed = waits[signal] }
    }
  }
}

pub fn threads_of(story: Story) -> List<Thread> {
  var locals = Set<(Size, Text)>()
  for step in story.steps {
    locals.extend(step.meaning.locals.map(name => (step.thread, name)))
  }

  tails = Set.of(story.arrows.map(arrow => arrow.tail))
  heads = Set.of(story.arrows.map(arrow => arrow.head))

  var threads = List.filled(story.threads.size, Thread {})
  var entries = Map<Size, EventId>(), exits = Map<Size, EventId>()
  for at, step in story.steps {
    actions = actions_of(step, tails.has(at), heads.has(at))
    if actions.is_empty() { continue }
    first = threads[step.thread].events.size
    entries[at] = EventId { thread: step.thread, index: first + head_offset(actions) }
    exits[at] = EventId { thread: step.thread, index: first + tail_offset(actions) }
    for action in actions {
      accesses = action.accesses.filter(access => not locals.has((step.thread, access.place.block)))
      threads[step.thread].add(at, step, Action { ..action, accesses })
    }
  }

  for arrow in story.arrows {
    head = entries[arrow.head]
    threads[head.thread].events[head.index].after.push(exits[arrow.tail])
  }

  count_needed_signals(edit threads)
  threads
}
