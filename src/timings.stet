// Searches the timings that a story's threads allow, whatever order is drawn, for one in which an
// event gets ahead of another.
import ./progress { Progress }
import ./script { EventId, Thread }

// There may be far too many timings to try, so a story gets about a tenth of a second's work.
const usual_effort = 10_000_000

// How many events each thread has run.
type Cursors = List<Size>

fn has_run(cursors: [Size], id: EventId) -> Bool { id.index < cursors[id.thread] }

pub type Timings {
  threads: [Thread],
  effort_left: Int,
  reached: List<Cursors> = [],
  // how far each thread can get at most, while one event is held back
  limits: Map<EventId, Cursors> = Map(),
}

pub fn Timings.new(threads: [Thread], effort: Int = usual_effort) -> Timings {
  Timings { threads, effort_left: effort }
}

fn Timings.can_move(edit self, state: Progress, thread: Size, held_back: EventId?) -> Bool {
  @effort_left -= @threads.size
  state.next(thread) is not none
    and state.next_id(thread) != held_back
    and not state.is_blocked(thread)
}

// Only taking a lock can get in another thread's way, so nothing is lost by running the rest first.
fn Timings.run_up_to_locks(edit self, edit state: Progress, held_back: EventId?) {
  loop {
    for thread in 0..@threads.size {
      while state.next(thread)?.lock() is none and @can_move(state, thread, held_back) {
        state.advance(thread)
      }
    }

    if replace(edit state.moves, []).is_empty() { return }
  }
}

type Reachability = reached | unreachable(limits: Cursors) | gave_up

fn Timings.search(edit self, goal: EventId, held_back: EventId?) -> Reachability {
  var untried: List<Progress> = [progress.start(@threads)], seen = Set<Cursors>()
  var limits: Cursors = List.filled(@threads.size, 0)
  while untried.pop() is some(popped) {
    if @effort_left <= 0 { return :gave_up }
    var state = popped
    @run_up_to_locks(edit state, held_back)
    if has_run(state.cursors, goal) {
      // The further the goal's thread goes, the more later questions this timing answers.
      while @can_move(state, goal.thread, held_back) { state.advance(goal.thread) }
      @reached.push(state.cursors)
      return :reached
    }

    if not seen.add(state.cursors) { continue }
    for thread, edit limit in limits { limit = max(limit, state.cursors[thread]) }

    // The goal's own thread is added last, and so is tried first.
    for turn in 1..=@threads.size {
      thread = (goal.thread + turn) % @threads.size
      if not @can_move(state, thread, held_back) { continue }
      var branch = state
      branch.advance(thread)
      untried.push(branch)
    }
  }

  :unreachable(limits)
}

// An order is forced if some timing runs its second event, and each that does has run the first by
// then.
pub type Answer = forced | not_forced | gave_up

pub fn Timings.judge(edit self, first: EventId, second: EventId) -> Answer {
  if @limits.get(first) is some(limits) {
    if has_run(limits, second) { return :not_forced }
  } else if @reached.any(cursors => has_run(cursors, second) and not has_run(cursors, first)) {
    return :not_forced
  } else {
    match @search(second, held_back: first) {
      :reached => return :not_forced
      :unreachable(limits) => @limits[first] = limits
      :gave_up => return :gave_up
    }
  }

  if @reached.any(cursors => has_run(cursors, second)) { return :forced }
  match @search(second, held_back: none) {
    :reached => :forced
    :unreachable(_) => :not_forced
    :gave_up => :gave_up
  }
}
