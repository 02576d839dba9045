// Checks a story, and says what's wrong with it in terms of its steps.
import ./access { Access, changed_name, conflicts, is_conflict }
import ./copies { Copy, History }
import ./lifetimes
import ./links { Cause, Orders }
import ./objects { Objects }
import ./races { Footprint, Pair }
import ./replay { Blocked, Impossible, Replay }
import ./rules {
  accesses_of, are_unprotected, has_all_events, has_no_synchronization, page_protects_nothing,
  holds, is_event, is_order_of, step_of,
}
import ./script { Event, EventId, Thread }
import ./story { Story }
import ./timings { Answer, Timings }
import ./vocabulary { Lock, Subject }

// Every number here is a position in the story's steps.
pub data Touch {
  step: Size,
  access: Access,
  locks: List<Lock>,
  copies: List<Copy>,  // those that link it to its finding's other access
}

pub type Blocker =
  | held(lock: Lock, taken: Size)
  | behind(lock: Subject, writer: Size)
  | unsignaled(signal: Subject, next: Size?)
  | arrow(tail: Size)

// The copies link its lock or its signal to the other step's, if they're spelled differently.
pub data Stall { step: Size, blocker: Blocker, copies: List<Copy> }

// A link between two threads that a different timing would undo.
pub data Handover { from: Size, to: Size, cause: Cause }

pub type Finding =
  | too_early(step: Size, stall: Stall)
  | cannot_take(Stall)
  | not_held(step: Size, lock: Subject)
  | wrong_release(step: Size, held: Lock)
  | race(first: Touch, second: Touch)
  | not_forced(first: Touch, second: Touch, handover: Handover)
  | use_after_free(free: Touch, use: Touch)
  | deadlock(List<Stall>)

pub data Verdict {
  findings: List<Finding>,
  waiting: List<Stall>,
  gave_up: Bool = false,  // set if a step is numbered because a search reached its bound
}

// The steps that get a number.
pub fn Finding.steps(self) -> List<Size> {
  match self {
    :too_early(step, _) | :not_held(step, _) | :wrong_release(step, _) => [step]
    :cannot_take(stall) => [stall.step]
    :race(first, second) | :not_forced(first, second, _) => [first.step, second.step]
    :use_after_free(free, use) => [free.step, use.step]
    :deadlock(stalls) => stalls.map(stall => stall.step)
  }
}

// The copies that link its steps.
pub fn Finding.copies(self) -> List<Copy> {
  match self {
    :too_early(_, stall) | :cannot_take(stall) => stall.copies
    :not_held(_, _) | :wrong_release(_, _) => []
    :race(first, _) | :not_forced(first, _, _) | :use_after_free(first, _) => first.copies
    :deadlock(stalls) => Set.of(stalls.flat_map(stall => stall.copies)).keys()
  }
}

pub fn Finding.is_impossible(self) -> Bool {
  self is :too_early(_, _) | :cannot_take(_) | :not_held(_, _) | :wrong_release(_, _)
}

// Whether a touch gives an event's step, one of its accesses, and just the locks that it holds.
spec fn describes(threads: [Thread], id: EventId, touch: Touch) -> Bool {
  touch.step == step_of(threads, id)
    and accesses_of(threads, id).has(touch.access)
    and every lock: Lock { touch.locks.has(lock) == holds(threads, id, lock) }
}

// Whether two touches are conflicting accesses of the events at two positions.
spec fn describes_conflict(
  threads: [Thread],
  events: [EventId],
  objects: Objects,
  pair: Pair,
  a: Touch,
  b: Touch,
) -> Bool {
  is_conflict(a.access, b.access, objects.aliases(pair.first, pair.second))
    and describes(threads, events[pair.first], a)
    and describes(threads, events[pair.second], b)
}

// Rule 1, for one finding.
spec fn is_no_false_race(
  threads: [Thread],
  events: [EventId],
  objects: Objects,
  finding: Finding,
) -> Bool {
  :race(a, b) = finding else return true
  any second in 0..events.size {
    any first in 0..second {
      are_unprotected(threads, events, first, second)
        and (describes_conflict(threads, events, objects, Pair { first, second }, a, b)
          or describes_conflict(threads, events, objects, Pair { first, second }, b, a))
    }
  }
}

spec fn has_race(findings: [Finding], step: Int, other_step: Int, name: Str) -> Bool {
  any finding in findings {
    finding is :race(a, b)
      and ((a.step == step and b.step == other_step) or (b.step == step and a.step == other_step))
      and (a.access.name == name or b.access.name == name)
  }
}

// Whether there's a race for each object that two events conflict over.
spec fn has_races_of(
  threads: [Thread],
  events: [EventId],
  objects: Objects,
  pair: Pair,
  findings: [Finding],
) -> Bool {
  (first, second) = (events[pair.first], events[pair.second])
  every x in accesses_of(threads, first) {
    every y in accesses_of(threads, second) {
      if is_conflict(x, y, objects.aliases(pair.first, pair.second)) {
        has_race(findings, step_of(threads, first), step_of(threads, second), changed_name(x, y))
      }
    }
  }
}

// Rule 2.
spec fn misses_no_race(
  threads: [Thread],
  events: [EventId],
  objects: Objects,
  findings: [Finding],
) -> Bool {
  every second in 0..events.size {
    every first in 0..second {
      if are_unprotected(threads, events, first, second) {
        has_races_of(threads, events, objects, Pair { first, second }, findings)
      }
    }
  }
}

spec fn is_footprint_of(threads: [Thread], id: EventId, footprint: Footprint) -> Bool {
  is_event(threads, id)
    and footprint.accesses == accesses_of(threads, id)
    and every lock: Lock { footprint.locks.has(lock) == holds(threads, id, lock) }
}

type Checker { threads: [Thread], orders: Orders, footprints: List<Footprint>, objects: Objects }
  claim is_order_of(@threads, @orders.events, @orders.drawn)
  claim @footprints.size == @orders.events.size
  claim every at, id in @orders.events { is_footprint_of(@threads, id, @footprints[at]) }

fn Checker.event(self, id: EventId) -> read Event { @threads[id.thread].events[id.index] }

fn Checker.step_at(self, position: Size) -> Size { @event(@orders.events[position]).step }

fn Checker.touch(self, position: Size, access: Access, copies: [Copy]) -> Touch {
  claim result.access == access
  claim if @footprints[position].accesses.has(access) {
    describes(@threads, @orders.events[position], result)
  }

  Touch { step: @step_at(position), access, locks: @footprints[position].locks, copies }
}

fn Checker.position(self, id: EventId) -> Size {
  @orders.events.find(id) else panic("the order has every event")
}

fn Checker.copies_to_obstacle(self, blocked: Blocked) -> List<Copy> {
  (:held(_, other) | :behind(_, other) | :unsignaled(_, some(other))) =
    blocked.obstacle else return []
  if @event(blocked.event).action.subject_name == @event(other).action.subject_name { return [] }
  @objects.subject_copies(@position(blocked.event), @position(other))
}

fn Checker.stall(self, blocked: Blocked) -> Stall {
  blocker: Blocker = match blocked.obstacle {
    :held(lock, taken) => :held(lock, @event(taken).step)
    :behind(lock, writer) => :behind(lock, @event(writer).step)
    :unsignaled(signal, next) => :unsignaled(signal, next.map(id => @event(id).step))
    :arrow(tail) => :arrow(@event(tail).step)
  }

  Stall { step: @event(blocked.event).step, blocker, copies: @copies_to_obstacle(blocked) }
}

fn Checker.impossible(self, found: Impossible) -> Finding {
  claim result is not :race(_, _)

  match found {
    :too_early(id, blocked) => :too_early(@event(id).step, @stall(blocked))
    :cannot_take(blocked) => :cannot_take(@stall(blocked))
    :not_held(id, lock) => :not_held(@event(id).step, lock)
    :wrong_release(id, held) => :wrong_release(@event(id).step, held)
  }
}

fn Checker.conflicts(self, objects: Objects, pair: Pair) -> List<(Touch, Touch)> {
  (first, second) = (@footprints[pair.first], @footprints[pair.second])
  conflicts(first.accesses, second.accesses, objects.aliases(pair.first, pair.second))
    .map(((x, y)) => {
      copies = objects.copies(pair.first, x, pair.second, y)
      (@touch(pair.first, x, copies), @touch(pair.second, y, copies))
    })
}

fn Checker.races_of(self, pair: Pair) -> List<Finding> {
  proved require are_unprotected(@threads, @orders.events, pair.first, pair.second)
  claim every finding in result {
    is_no_false_race(@threads, @orders.events, @objects, finding)
  }

  claim has_races_of(@threads, @orders.events, @objects, pair, result)

  @conflicts(@objects, pair)
    .map(((a, b)) => if a.step < b.step { Finding.race(a, b) } else { Finding.race(b, a) })
}

fn Checker.races(self) -> List<Finding> {
  claim every finding in result {
    is_no_false_race(@threads, @orders.events, @objects, finding)
  }

  claim misses_no_race(@threads, @orders.events, @objects, result)

  pairs = races.find(@footprints, @objects, @orders.drawn)

  var found = List<Finding>()
  for at, pair in pairs {
    invariant every done in pairs[..at] {
      has_races_of(@threads, @orders.events, @objects, done, found)
    }

    found.append(@races_of(pair))
  }

  found
}

// The forced links settle most of these, and only what they leave open needs a search.
fn Checker.judge(self, edit search: Timings, from: Size, to: Size) -> Answer {
  if @orders.forced.leads(from, to) { return :forced }
  search.judge(@orders.events[from], @orders.events[to])
}

// Returns a link on a chain between the two that some timing undoes, or else one that it might.
fn Checker.handover(self, edit search: Timings, pair: Pair) -> Handover {
  var doubtful: Handover? = none
  for link in @orders.links {
    is_on_chain =
      @orders.drawn.leads(pair.first, link.from) and @orders.drawn.leads(link.to, pair.second)
    if not is_on_chain or @orders.forced.leads(link.from, link.to) { continue }
    doubtful = Handover { from: @step_at(link.from), to: @step_at(link.to), cause: link.cause }
    if @judge(edit search, link.from, link.to) is not :forced { break }
  }

  doubtful else panic("a chain that isn't forced has a link that isn't")
}

// An order that the search gave up on is pointed out too. Also returns whether there's one. The
// objects are those of any timing, in which a copy may be made before its source is replaced.
fn Checker.unforced_orders(self, objects: Objects) -> (List<Finding>, Bool) {
  claim every finding in result.0 { finding is :not_forced(_, _, _) }

  var found = List<Finding>(), search = Timings(@threads), gave_up = false
  for pair in races.find(@footprints, objects, @orders.forced) {
    if not @orders.drawn.leads(pair.first, pair.second) { continue }
    answer = @judge(edit search, pair.first, pair.second)
    if answer is :forced { continue }
    if answer is :gave_up { gave_up = true }
    handover = @handover(edit search, pair)
    for (first, second) in @conflicts(objects, pair) {
      found.push(:not_forced(first, second, handover))
    }
  }

  (found, gave_up)
}

// The first line on which each event can be over. A lock or a wait lasts until what it waits for,
// and one that's still blocked lasts beyond the story.
fn Checker.earliest_lines(self, stuck: [Blocked]) -> List<Int> {
  var lines = List<Int>(), by_thread = @threads.map(_ => 0)
  for at, id in @orders.events {
    edit line = by_thread[id.thread]
    line = max(line, @event(id).first_line)
    for source in @orders.drawn.nodes[at].sources { line = max(line, lines[source]) }
    if stuck.any(blocked => blocked.event == id) { line = Int.max_value() }
    lines.push(line)
  }

  lines
}

fn Checker.stale_uses(self, objects: Objects, stuck: [Blocked]) -> List<Finding> {
  claim every finding in result { finding is :use_after_free(_, _) }

  lines = @earliest_lines(stuck)
  uses = lifetimes.stale_uses(@threads, @orders.events, objects, (earlier, later) => {
    @orders.drawn.leads(earlier, later) or @event(@orders.events[earlier]).last_line < lines[later]
  })

  uses.map(stale => {
    free = @touch(stale.free.at, stale.free.access, stale.copies)
    Finding.use_after_free(free, @touch(stale.use.at, stale.use.access, stale.copies))
  })
}

fn footprint(threads: [Thread], id: EventId) -> Footprint {
  claim is_footprint_of(threads, id, result)

  thread = threads[id.thread]

  // The race search goes through these lists many times, and was slower on those from `filter`.
  var accesses = copy thread.events[id.index].action.accesses
  accesses.retain(access => not thread.is_local(access))
  Footprint { accesses, locks: thread.locks_during(id.index) }
}

// A step with several actions may lead to the same finding more than once.
fn arranged(found: [Finding]) -> List<Finding> {
  claim every finding in result { found.has(finding) }
  claim every finding in found { result.has(finding) }

  Set.of(found).keys().sorted_by(finding => (not finding.is_impossible(), finding.steps()))
}

fn Checker.verdict(self, replayed: Replay, history: History) -> Verdict {
  claim every finding in result.findings {
    is_no_false_race(@threads, @orders.events, @objects, finding)
  }

  claim misses_no_race(@threads, @orders.events, @objects, result.findings)

  (unforced, gave_up) = @unforced_orders(Objects(history, @orders.forced))
  var found = replayed.impossible.map(impossible => @impossible(impossible))
  found.append(@races())
  found.append(unforced)
  found.append(
    @stale_uses(Objects(history, order: none), replayed.waiting + replayed.deadlocks.join([]))
  )
  for cycle in replayed.deadlocks { found.push(:deadlock(cycle.map(blocked => @stall(blocked)))) }
  Verdict {
    findings: arranged(found),
    waiting: replayed.waiting.map(blocked => @stall(blocked)),
    gave_up: gave_up or replayed.gave_up,
  }
}

pub fn check(story: Story) -> Verdict {
  spec scripts = script.threads_of(story)
  spec events = links.untangled(scripts, replay.run(scripts).order)
  spec known =
    Objects(objects.history_of(story, scripts, events), links.orders(scripts, events).drawn)
  claim has_all_events(scripts, events)
  claim every finding in result.findings { is_no_false_race(scripts, events, known, finding) }
  claim misses_no_race(scripts, events, known, result.findings)

  // With no arrow, signal or writer's lock, every conflict is a race, wherever it is on the page.
  // So readers never protect or order each other, and nor does a try that may have failed.
  claim if has_no_synchronization(scripts) {
    every second in 0..events.size {
      every first in 0..second {
        if events[first].thread != events[second].thread {
          has_races_of(scripts, events, known, Pair { first, second }, result.findings)
        }
      }
    }
  } by {
    page_protects_nothing(scripts, events)
  }

  threads = script.threads_of(story)
  replayed = replay.run(threads)
  orders = links.orders(threads, links.untangled(threads, replayed.order))
  footprints = orders.events.map(id => footprint(threads, id))
  history = objects.history_of(story, threads, orders.events)
  Checker { threads, orders, footprints, objects: Objects(history, orders.drawn) }.verdict(
    replayed, history,
  )
}
