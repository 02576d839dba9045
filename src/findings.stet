// Checks a story, and says what's wrong with it in terms of its steps.
import ./access { Access }
import ./lifetimes
import ./links { Cause, Orders }
import ./races { Footprint, Pair }
import ./replay { Blocked, Impossible }
import ./script { Event, EventId, Thread }
import ./story { Story }
import ./timings { Timings }

// Every number here is a position in the story's steps.
pub data Touch { step: Size, access: Access, locks: List<Text> }

pub type Blocker =
  | held(lock: Text, taken: Size)
  | unsignaled(signal: Text, next: Size?)
  | arrow(tail: Size)

pub data Stall { step: Size, blocker: Blocker }

// A link between two threads that a different timing would undo.
pub data Handover { from: Size, to: Size, cause: Cause }

pub type Finding =
  | too_early(step: Size, stall: Stall)
  | not_held(step: Size, lock: Text)
  | race(first: Touch, second: Touch)
  | not_forced(first: Touch, second: Touch, handover: Handover)
  | use_after_free(free: Touch, use: Touch)
  | deadlock(List<Stall>)

pub data Verdict { findings: List<Finding>, waiting: List<Stall> }

// The steps that get a number.
pub fn Finding.steps(self) -> List<Size> {
  match self {
    :too_early(step, _) | :not_held(step, _) => [step]
    :race(first, second) | :not_forced(first, second, _) => [first.step, second.step]
    :use_after_free(free, use) => [free.step, use.step]
    :deadlock(stalls) => stalls.map(stall => stall.step)
  }
}

pub fn Finding.is_impossible(self) -> Bool { self is :too_early(_, _) | :not_held(_, _) }

type Checker { threads: [Thread], orders: Orders, footprints: List<Footprint> }

fn Checker.event(self, id: EventId) -> read Event { @threads[id.thread].events[id.index] }

fn Checker.step_at(self, position: Size) -> Size { @event(@orders.events[position]).step }

fn Checker.touch(self, position: Size, access: Access) -> Touch {
  Touch { step: @step_at(position), access, locks: @footprints[position].locks }
}

fn Checker.stall(self, blocked: Blocked) -> Stall {
  blocker: Blocker = match blocked.obstacle {
    :held(lock, taken) => :held(lock, @event(taken).step)
    :unsignaled(signal, next) => :unsignaled(signal, next.map(id => @event(id).step))
    :arrow(tail) => :arrow(@event(tail).step)
  }

  Stall { step: @event(blocked.event).step, blocker }
}

fn Checker.impossible(self, found: Impossible) -> Finding {
  match found {
    :too_early(id, blocked) => :too_early(@event(id).step, @stall(blocked))
    :not_held(id, lock) => :not_held(@event(id).step, lock)
  }
}

// Returns one conflict for each object that either event changes.
fn Checker.conflicts(self, pair: Pair) -> List<(Touch, Touch)> {
  var by_name = Map<Text, (Touch, Touch)>()
  for first in @footprints[pair.first].accesses {
    for second in @footprints[pair.second].accesses {
      if not first.conflicts_with(second) { continue }
      changed = if first.kind is :read { second.name } else { first.name }
      by_name[changed] = (@touch(pair.first, first), @touch(pair.second, second))
    }
  }

  by_name.values()
}

fn Checker.races(self) -> List<Finding> {
  var found = List<Finding>()
  for pair in races.find(@footprints, @orders.drawn) {
    for (first, second) in @conflicts(pair) {
      found.push(if first.step < second.step { :race(first, second) } else { :race(second, first) })
    }
  }

  found
}

// The forced links settle most of these, and only what they leave open needs a search.
fn Checker.is_forced(self, edit search: Timings, from: Size, to: Size) -> Bool {
  @orders.forced.leads(from, to) or search.forces(@orders.events[from], @orders.events[to])
}

// Returns a link on a chain between the two that some timing undoes, or else one that it might.
fn Checker.handover(self, edit search: Timings, pair: Pair) -> Handover {
  var doubtful: Handover? = none
  for link in @orders.links {
    is_on_chain =
      @orders.drawn.leads(pair.first, link.from) and @orders.drawn.leads(link.to, pair.second)
    if not is_on_chain or @orders.forced.leads(link.from, link.to) { continue }
    doubtful = Handover { from: @step_at(link.from), to: @step_at(link.to), cause: link.cause }
    if not @is_forced(edit search, link.from, link.to) { break }
  }

  doubtful else panic("a chain that isn't forced has a link that isn't")
}

fn Checker.unforced_orders(self) -> List<Finding> {
  var found = List<Finding>(), search = Timings(@threads)
  for pair in races.find(@footprints, @orders.forced) {
    if not @orders.drawn.leads(pair.first, pair.second) { continue }
    if @is_forced(edit search, pair.first, pair.second) { continue }
    handover = @handover(edit search, pair)
    for (first, second) in @conflicts(pair) { found.push(:not_forced(first, second, handover)) }
  }

  found
}

// The first line on which each event can be over. A lock or a wait lasts until what it waits for,
// and one that's still blocked lasts beyond the story.
fn Checker.earliest_lines(self, stuck: [Blocked]) -> List<Int> {
  var lines = List<Int>(), by_thread = @threads.map(_ => 0)
  for at, id in @orders.events {
    edit line = by_thread[id.thread]
    line = max(line, @event(id).first_line)
    for source in @orders.drawn.nodes[at].sources { line = max(line, lines[source]) }
    if stuck.any(blocked => blocked.event == id) { line = Int.max_value() }
    lines.push(line)
  }

  lines
}

fn Checker.stale_uses(self, stuck: [Blocked]) -> List<Finding> {
  lines = @earliest_lines(stuck)
  threads = @orders.events.map(id => id.thread)
  uses = lifetimes.stale_uses(@footprints, threads, (earlier, later) => {
    @orders.drawn.leads(earlier, later) or @event(@orders.events[earlier]).last_line < lines[later]
  })

  uses.map(stale => {
    free = @touch(stale.free.at, stale.free.access)
    Finding.use_after_free(free, @touch(stale.use.at, stale.use.access))
  })
}

fn footprint(thread: Thread, index: Size) -> Footprint {
  Footprint { accesses: thread.events[index].action.accesses, locks: thread.locks_during(index) }
}

pub fn check(story: Story) -> Verdict {
  threads = script.threads_of(story)
  replayed = replay.run(threads)
  orders = links.orders(threads, links.untangled(threads, replayed.order))
  footprints = orders.events.map(id => footprint(threads[id.thread], id.index))
  checker = Checker { threads, orders, footprints }

  // A step with several actions may lead to the same finding more than once.
  var found = Set.of(replayed.impossible.map(impossible => checker.impossible(impossible)))
  found.extend(checker.races())
  found.extend(checker.unforced_orders())
  found.extend(checker.stale_uses(replayed.waiting + replayed.deadlocks.join([])))
  for cycle in replayed.deadlocks {
    _ = found.add(:deadlock(cycle.map(blocked => checker.stall(blocked))))
  }

  Verdict {
    findings: found.keys().sorted_by(finding => (not finding.is_impossible(), finding.steps())),
    waiting: replayed.waiting.map(blocked => checker.stall(blocked)),
  }
}
