// What each thread does, as a list of events. Nothing here depends on how the threads interleave.
import ./access { Access }
import ./story { Arrow, Step, Story }
import ./vocabulary { Action, Lock, Mode, Subject }

pub data EventId { thread: Size, index: Size }

// An action, which takes place somewhere within its step's lines. A lock or a wait only has to
// begin there.
pub data Event {
  step: Size,
  first_line: Size,
  last_line: Size,
  action: Action,
  after: List<EventId> = [],  // the tails of the arrows that point to it
  signals_needed: Size = 0,   // A thread's second wait for a subject needs a second signal.
}

// A lock, and the index of the event that took it.
pub data Hold { lock: Lock, since: Size }

// How many times a thread has taken a lock in one mode without releasing it, before the event at
// `end`. The wrong kind of release still releases, if the thread has no hold of the right kind.
pub spec fn times_held(events: [Event], lock: Lock, end: Int) -> Int {
  claim result >= 0
  decreases end

  if not (0 < end <= events.size) { return 0 }
  before = times_held(events, lock, end - 1)
  match events[end - 1].action.sync {
    some(:lock(taken)) if taken == lock => before + 1
    some(:unlock(subject, kind)) if subject == lock.subject => {
      meant = Lock { subject, mode: kind else :writing }
      if meant == lock or times_held(events, meant, end - 1) == 0 {
        max(before - 1, 0)
      } else {
        before
      }
    }
    else => before
  }
}

spec fn lists_holds(events: [Event], end: Int, held: [Hold]) -> Bool {
  every lock: Lock {
    held.count(hold => hold.lock == lock) == times_held(events, lock, end)
  }
}

pub type Thread {
  pub readonly events: List<Event>,
  pub readonly holds: List<List<Hold>>,  // before each event, and after the last
  pub readonly locals: Set<Text>,        // the variables that it declares, anywhere in its column
  signals: Map<Subject, List<Size>>,     // the events that send each signal
}
  claim @holds.size == @events.size + 1
  claim every end, held in @holds { lists_holds(@events, end, held) }

// Which of a thread's holds an unlock gives up.
fn released_at(held: [Hold], subject: Subject, kind: Mode?) -> Size? {
  held.find_last_where(
    hold => hold.lock.subject == subject and hold.lock.mode == (kind else :writing)
  ) else held.find_last_where(hold => hold.lock.subject == subject)
}

fn holds_after(events: [Event], index: Size, before: [Hold]) -> List<Hold> {
  proved require index < events.size and lists_holds(events, index, before)
  claim lists_holds(events, index + 1, result)

  var held = copy before
  match events[index].action.sync {
    some(:lock(lock)) => held.push(Hold { lock, since: index })
    some(:unlock(subject, kind)) => if released_at(held, subject, kind) is some(at) {
      _ = held.remove(at)
    }
    some(:attempt(_) | :signal(_) | :wait(_)) | none => {}
  }

  held
}

pub fn Thread.new(take events: List<Event>, take locals: Set<Text>) -> Thread {
  claim result.events == events

  var holds: List<List<Hold>> = [[]], signals = Map<Subject, List<Size>>()
  for index, event in events {
    holds.push(holds_after(events, index, holds[index]))
    if event.action.sync is some(:signal(signal)) { signals.get_or_insert(signal, []).push(index) }
  }

  Thread { events, holds, locals, signals }
}

pub fn Thread.is_local(self, access: Access) -> Bool { @locals.has(access.place.block.name) }

pub fn Event.can_block(self) -> Bool {
  @action.sync is some(:lock(_) | :wait(_)) and not @action.is_try()
}

pub fn Event.lock(self) -> read Lock? {
  if @action.sync is some(:lock(lock)) { lock } else { none }
}

pub spec fn releases(events: [Event], lock: Lock, index: Int) -> Bool {
  times_held(events, lock, index + 1) < times_held(events, lock, index)
}

// The hold that an event gives up.
pub fn Thread.released(self, index: Size) -> Hold? {
  claim every lock: Lock { (result?.lock == lock) == releases(@events, lock, index) }

  some(:unlock(subject, kind)) = @events[index].action.sync else return none
  @holds[index][try released_at(@holds[index], subject, kind)]
}

// A lock protects the accesses of the events that take it and release it, too.
pub spec fn holds_during(events: [Event], lock: Lock, index: Int) -> Bool {
  times_held(events, lock, index) > 0 or times_held(events, lock, index + 1) > 0
}

fn add_locks(edit locks: List<Lock>, held: [Hold]) {
  claim every lock: Lock {
    locks.has(lock) == ((old locks).has(lock) or held.count(hold => hold.lock == lock) > 0)
  }

  for hold in held { locks.push_unique(hold.lock) }
}

pub fn Thread.locks_during(self, index: Size) -> List<Lock> {
  claim every lock: Lock { result.has(lock) == holds_during(@events, lock, index) }

  var locks = List<Lock>()
  add_locks(edit locks, @holds[index])
  add_locks(edit locks, @holds[index + 1])
  locks
}

// The events that send a signal, in order.
pub fn Thread.senders(self, signal: Subject) -> [Size] {
  if @signals.get(signal) is some(indexes) { indexes } else { [] }
}

pub fn Thread.sent_before(self, signal: Subject, index: Size) -> Size {
  @senders(signal).partition_point(sender => sender < index)
}

// A step that isn't understood may be only a remark, such as "(blocks)", so it's no event unless an
// arrow needs one. Nor is a wait that's known to be a remark. An arrow that leaves a lock or a wait
// shows that the thread has got past it.
fn actions_of(step: Step, is_tail: Bool, is_head: Bool) -> List<Action> {
  actions = step.meaning.actions.filter(action => action.form is not :remark)
  if actions.is_empty() and is_head and not is_tail and step.meaning.actions.first() is some(wait) {
    return [wait]
  }

  needs_one_more = match actions.last() {
    none => is_tail or is_head
    some(last) => is_tail and last.sync is some(:lock(_) | :wait(_)) and not last.continues_call
  }

  if needs_one_more { actions + [Action {}] } else { actions }
}

// A condition wait is in the middle of its call. An arrow enters at that wait, and leaves from the
// unlock before it.
fn head_offset(actions: [Action]) -> Size {
  actions.find_where(action => action.continues_call) else 0
}

fn tail_offset(actions: [Action]) -> Size {
  actions.find_last_where(action => not action.continues_call)
    else panic("a call has a first action")
}

// The events of each thread.
type Scripts = List<List<Event>>

spec fn is_at_step(scripts: [List<Event>], id: EventId, step: Int) -> Bool {
  id.thread < scripts.size
    and id.index < scripts[id.thread].size
    and scripts[id.thread][id.index].step == step
}

// Whether an event waits only for arrows that are drawn to its step.
spec fn has_drawn_arrows(scripts: [List<Event>], arrows: [Arrow], event: Event) -> Bool {
  every tail in event.after {
    any arrow in arrows {
      arrow.head == event.step and is_at_step(scripts, tail, arrow.tail)
    }
  }
}

spec fn follows_arrow(scripts: [List<Event>], arrow: Arrow) -> Bool {
  any events in scripts {
    any event in events {
      event.step == arrow.head and any tail in event.after { is_at_step(scripts, tail, arrow.tail) }
    }
  }
}

// Whether the events wait for all of these arrows, and for no others.
pub spec fn has_just_arrows(scripts: [List<Event>], arrows: [Arrow]) -> Bool {
  (every arrow in arrows { follows_arrow(scripts, arrow) }) and every events in scripts {
    every event in events { has_drawn_arrows(scripts, arrows, event) }
  }
}

fn count_needed_signals(edit events: List<Event>, sent: Set<Subject>) {
  claim events.size == (old events).size
  claim every at, event in events {
    event.step == (old events)[at].step and event.after == (old events)[at].after
  }

  var waits = Map<Subject, Size>()
  for edit event in events {
    some(:wait(signal)) = event.action.sync else continue
    waits.get_or_insert(signal, 0) += 1

    // An arrow stands in for a signal that the story never names.
    if sent.has(signal) or event.after.is_empty() { event.signals_needed = waits[signal] }
  }
}

fn sent_signals(scripts: [List<Event>]) -> Set<Subject> {
  var sent = Set<Subject>()
  for events in scripts {
    for event in events {
      if event.action.sync is some(:signal(signal)) { _ = sent.add(signal) }
    }
  }

  sent
}

// The events at which arrows enter and leave a step.
data Doors { entry: EventId, exit: EventId }

spec fn are_doors(scripts: [List<Event>], doors: Map<Size, Doors>) -> Bool {
  every step, own in doors {
    is_at_step(scripts, own.entry, step) and is_at_step(scripts, own.exit, step)
  }
}

fn events_of(at: Size, step: Step, actions: [Action]) -> List<Event> {
  claim result.size == actions.size
  claim every event in result { event.step == at and event.after.is_empty() }

  actions.map(action => Event {
    step: at,
    first_line: step.first_line,
    last_line: step.last_line,
    action,
  })
}

fn unlinked_scripts(story: Story) -> (Scripts, Map<Size, Doors>) {
  claim has_just_arrows(result.0, []) and are_doors(result.0, result.1)

  tails = Set.of(story.arrows.map(arrow => arrow.tail))
  heads = Set.of(story.arrows.map(arrow => arrow.head))

  var scripts = List.filled(story.threads.size, List<Event>()), doors = Map<Size, Doors>()
  for at, step in story.steps {
    invariant are_doors(scripts, doors)

    actions = actions_of(step, tails.has(at), heads.has(at))
    if actions.is_empty() { continue }
    first = scripts[step.thread].size
    scripts[step.thread].append(events_of(at, step, actions))
    doors[at] = Doors {
      entry: EventId { thread: step.thread, index: first + head_offset(actions) },
      exit: EventId { thread: step.thread, index: first + tail_offset(actions) },
    }
  }

  (scripts, doors)
}

spec fn has_same_steps(a: [List<Event>], b: [List<Event>]) -> Bool {
  a.size == b.size and every thread, events in a {
    events.size == b[thread].size and every at, event in events { event.step == b[thread][at].step }
  }
}

fn add_arrow(edit scripts: Scripts, doors: Map<Size, Doors>, arrows: [Arrow], at: Size) {
  proved require at < arrows.size
    and are_doors(scripts, doors)
    and has_just_arrows(scripts, arrows[..at])
  claim are_doors(scripts, doors) and has_just_arrows(scripts, arrows[..at + 1])

  arrow = arrows[at]
  head = doors[arrow.head].entry
  scripts[head.thread][head.index].after.push(doors[arrow.tail].exit)
  prove has_same_steps(scripts, old scripts)
  prove follows_arrow(scripts, arrow)
}

pub fn threads_of(story: Story) -> List<Thread> {
  claim has_just_arrows(result.map(thread => thread.events), story.arrows)

  (unlinked, doors) = unlinked_scripts(story)
  var scripts = unlinked
  for at in 0..story.arrows.size {
    // The events wait for just the arrows that have been added so far.
    invariant are_doors(scripts, doors) and has_just_arrows(scripts, story.arrows[..at])

    add_arrow(edit scripts, doors, story.arrows, at)
  }

  sent = sent_signals(scripts)
  for edit events in scripts { count_needed_signals(edit events, sent) }

  prove has_just_arrows(scripts, story.arrows)
  var locals = scripts.map(_ => Set<Text>())
  for step in story.steps { locals[step.thread].extend(step.meaning.locals) }
  List.filled_by(scripts.size, thread => Thread(scripts[thread], locals[thread]))
}
