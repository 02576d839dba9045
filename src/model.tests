// A model of a small story, which is judged by trying every interleaving. It's written from the
// rules in README.md and NOTES.md, and shares no code with the checker.

pub type Sync = lock(Text) | unlock(Text) | signal(Text) | wait(Text)

pub type Way = to_read | to_write

pub type Effect = reads | writes | allocates | frees

// An object is spelled as a path, so `*p.a` is the field `a` of what `p` points to.
pub data Touch { path: Text, effect: Effect }

// Several moves of one thread on one row make one step.
pub data Move {
  thread: Size,
  row: Size,
  text: Text,
  sync: Sync? = none,
  way: Way? = none,      // for a lock, or an unlock that releases only one kind
  is_try: Bool = false,  // for a lock. A try that fails has no sync at all.
  touches: List<Touch> = [],
  copied: Text? = none,      // for a copy, the path of the object that its source points to
  follows_x: Bool = false,   // set if it shows that `x` is a pointer
  is_wrapped: Bool = false,  // set if its step runs on into the next row
}

pub fn Move.last_row(self) -> Size {
  if @is_wrapped { @row + 1 } else { @row }
}

// A condition wait is an unlock, and then a wait and a lock that have no text of their own.
fn Move.is_implied(self) -> Bool { @text.is_empty() }

// A step, as its row and its thread.
pub type Spot = (Size, Size)

pub fn Move.spot(self) -> Spot { (@row, @thread) }

// An arrow between the steps of two neighboring threads.
pub data Arrow { tail: Spot, head: Spot }

pub data Model {
  moves: List<Move> = [],
  arrows: List<Arrow> = [],
  owners: List<Size> = [],  // the threads that declare a `y` of their own
}

// Which moves have finished.
pub type State = List<Bool>

pub const thread_count = 3

pub fn Model.row_count(self) -> Size { @moves.map(move => move.last_row() + 1).max() else 0 }

pub fn Model.positions(self) -> List<Size> { List.filled_by(@moves.size, at => Size(at)) }

pub fn Model.step(self, spot: Spot) -> List<Size> {
  @positions().filter(at => @moves[at].spot() == spot)
}

// The move that an arrow holds back. It enters a condition wait at the wait.
fn Model.head(self, arrow: Arrow) -> Size {
  step = @step(arrow.head)
  step.first_where(at => @moves[at].is_implied()) else step[0]
}

// The move that an arrow waits for. It leaves a condition wait as soon as the lock is let go.
fn Model.tail(self, arrow: Arrow) -> Size {
  @step(arrow.tail).last_where(at => not @moves[at].is_implied()) else panic("a step has text")
}

fn Model.count_done(self, done: State, sync: Sync, thread: Size? = none) -> Int {
  var count = 0
  for at, move in @moves {
    if done[at] and move.sync == sync and (thread is none or thread == move.thread) { count += 1 }
  }

  count
}

// With no thread, says whether any holds the lock.
pub fn Model.holds(self, done: State, lock: Str, thread: Size? = none) -> Bool {
  @count_done(done, :lock(lock), thread) > @count_done(done, :unlock(lock), thread)
}

// How a thread holds a lock, if it does. No timing lets it hold one both ways.
pub fn Model.way_held(self, done: State, lock: Str, thread: Size) -> Way? {
  if not @holds(done, lock, thread) { return none }
  var way: Way? = none
  for at, move in @moves {
    if done[at] and move.thread == thread and move.sync == :lock(lock) { way = move.way }
  }

  way
}

// Whether a thread holds the lock that a move takes, and they aren't both readers.
fn Model.keeps_out(self, done: State, thread: Size, move: Move) -> Bool {
  move.sync is some(:lock(name))
    and @way_held(done, name, thread) is some(way)
    and (way is :to_write or move.way == :to_write)
}

// Whether a move is the next of its thread.
fn Model.is_next(self, done: State, at: Size) -> Bool {
  if done[at] { return false }
  previous = @moves[..at].find_last_where(move => move.thread == @moves[at].thread) else return true
  done[previous]
}

fn Model.arrows_into(self, at: Size) -> List<Arrow> {
  @arrows.filter(arrow => arrow.head == @moves[at].spot() and @head(arrow) == at)
}

fn Model.has_begun(self, done: State, at: Size) -> Bool {
  @is_next(done, at) and @arrows_into(at).all(arrow => done[@tail(arrow)])
}

fn Model.can_finish(self, done: State, at: Size) -> Bool {
  if not @has_begun(done, at) { return false }
  move = @moves[at]
  match move.sync {
    some(:lock(_)) => every thread in 0..thread_count { not @keeps_out(done, thread, move) }
    some(:unlock(name)) =>
      @way_held(done, name, move.thread) is some(way) and (move.way is none or move.way == way)
    some(:wait(name)) => @count_done(done, :signal(name))
        > @count_done(done, :wait(name), move.thread)
      or (not @arrows_into(at).is_empty() and @moves.all(other => other.sync != :signal(name)))
    some(:signal(_)) | none => true
  }
}

// One timing, as far as it has got. Only `p` is ever freed.
pub data Run {
  done: State,
  frees: List<Size> = [],          // the moves that have freed what `p` means now
  stale: List<(Size, Size)> = [],  // each free, with a move that has used the object since
}

fn Model.after(self, take run: Run, at: Size) -> Run {
  move = @moves[at]
  var next = run
  next.done[at] = true
  if move.touches.any(touch => touch.path.starts_with("*p") and touch.effect is not :allocates) {
    next.stale = (next.stale + next.frees.map(free => (free, at))).sorted()
  }

  is_freer = next.frees.first() is some(free) and @moves[free].thread == move.thread
  for touch in move.touches {
    if touch.effect is :frees { next.frees.push(at) }
    if touch.effect is :allocates or (is_freer and touch == Touch { path: "p", effect: :writes }) {
      next.frees.clear()
    }
  }

  next
}

// Every way to carry on from these, by moves on this row or above it.
fn Model.reachable(self, starts: [Run], row: Int) -> List<Run> {
  var seen = Set.of(starts), untried = copy starts
  while untried.pop() is some(run) {
    for at, move in @moves {
      if move.row > row or not @can_finish(run.done, at) { continue }
      next = @after(run, at)
      if seen.add(next) { untried.push(next) }
    }
  }

  seen.keys()
}

// Whether a step that runs on below a row uses a lock, or has an arrow to a thread that's after it.
fn Model.awaits_wrapped_step(self, done: State, row: Size, lock: Str) -> Bool {
  takers = @positions()
    .filter(at => @moves[at].sync == :lock(lock) and @moves[at].row <= row and @is_next(done, at))
  @positions().any(at => {
    move = @moves[at]
    is_tail = @arrows.any(arrow => @tail(arrow) == at and takers.has(@head(arrow)))
    move.row <= row < move.last_row()
      and (is_tail or move.sync == :lock(lock) or move.sync == :unlock(lock))
  })
}

// Whether a move may be left unfinished when its step's last row is over.
fn Model.may_linger(self, done: State, at: Size) -> Bool {
  move = @moves[at]
  if move.is_implied() { return true }
  if move.is_try { return false }
  if not @is_next(done, at) or @arrows.any(arrow => @tail(arrow) == at) { return false }
  has_rival = @positions().any(other => {
    other != at
      and @moves[other].sync == move.sync
      and @moves[other].row <= move.last_row()
      and @has_begun(done, other)
      and (move.way == :to_write or @moves[other].way == :to_write)
  })

  match move.sync {
    some(:wait(_)) => true
    some(:lock(name)) =>
      has_rival or not @can_finish(done, at) or @awaits_wrapped_step(done, move.last_row(), name)
    some(:unlock(_) | :signal(_)) | none => false
  }
}

// Whether one move asks to read a lock that the other began waiting to write on an earlier row.
fn Model.is_behind(self, reader: Size, writer: Size) -> Bool {
  (mine, theirs) = (@moves[reader], @moves[writer])
  mine.sync is some(:lock(_))
    and mine.sync == theirs.sync
    and mine.way == :to_read
    and theirs.way == :to_write
    and theirs.row < mine.row
}

// The readers that never get their lock, as they're behind a writer that no timing lets in.
fn Model.queued(self, runs: [Run]) -> List<Size> {
  pending = @positions().filter(at => runs.any(run => @has_begun(run.done, at)))
  hopeless = pending.filter(at => runs.all(run => not run.done[at]))
  pending.filter(reader => hopeless.any(writer => @is_behind(reader, writer)))
}

// The timings that keep to the drawn order, each of which goes on until no thread can move.
pub fn Model.endings(self) -> List<Run> {
  var runs: List<Run> = [Run { done: List.filled(@moves.size, false) }]
  for row in 0..@row_count() {
    runs = @reachable(runs, row).filter(run => {
      @positions()
        .all(at => @moves[at].last_row() != row or run.done[at] or @may_linger(run.done, at))
    })
  }

  queued = @queued(runs)
  runs.filter(run => @positions()
    .all(at => if queued.has(at) { not run.done[at] } else { not @can_finish(run.done, at) }))
}

// The locks and waits that a timing never gets past.
pub fn Model.stuck(self, ending: Run) -> List<Size> {
  @positions().filter(at => @is_next(ending.done, at))
}

// Each free, with a move that uses the object afterward. One that's stuck is still using it.
pub fn Model.stale_uses(self, ending: Run) -> List<(Size, Size)> {
  ending.stale + @stuck(ending).flat_map(at => @after(ending, at).stale)
}

// The stuck moves that wait for a lock, whose holder waits for another, and so on in a circle.
pub fn Model.deadlocked(self, ending: Run) -> List<Size> {
  stuck = @stuck(ending)
  stuck.filter(first => {
    var waiters: List<Size> = [first]
    for _ in 0..thread_count {
      waiters = stuck.filter(at => waiters.any(waiter => @is_held_up_by(ending, waiter, at)))
      if waiters.has(first) { return true }
    }

    false
  })
}

fn Model.is_held_up_by(self, ending: Run, waiter: Size, holder: Size) -> Bool {
  @keeps_out(ending.done, @moves[holder].thread, @moves[waiter]) or @is_behind(waiter, holder)
}

// Every state that some timing reaches, whatever is drawn.
pub fn Model.states(self) -> List<State> {
  untouched = Model { ..self, moves: @moves.map(move => Move { ..move, touches: [] }) }
  start = Run { done: List.filled(@moves.size, false) }
  untouched.reachable([start], @row_count()).map(run => run.done)
}

// Two steps, and the variable that they meet through, which is this if they use different ones.
pub const by_copy = "~"

pub type Clash = (Spot, Spot, Text)

// Every variable's name is one letter.
pub fn clash(a: Spot, b: Spot, object: Str) -> Clash {
  (min(a, b), max(a, b), object.trim_prefix("*")[..1])
}

fn Model.shared_touches(self, move: Move) -> List<Touch> {
  move.touches.filter(touch => not (touch.path == "y" and @owners.has(move.thread)))
}

// `write p` may leave the pointer as it is.
fn Move.assigns(self, path: Str) -> Bool {
  @touches.has(Touch { path, effect: :allocates })
    or (@touches.any(touch => touch.effect is not :reads and touch.path == path)
      and @touches.all(touch => touch.path != "*{path}"))
}

// Every path by which a move's thread knows an object. Only `x` and `y` are ever copies. Each
// copy is to or from `x`, so all of them are numbers unless that's shown to be a pointer.
fn Model.known_as(self, at: Size, path: Str) -> List<Text> {
  if path is not "*x" | "*y" or not @moves.any(move => move.follows_x) { return [path] }
  last = @moves[..at].find_last_where(
    move => move.thread == @moves[at].thread and move.assigns(path[1..])
  ) else return [path]
  copied = @moves[last].copied else return [path]
  [copy path] + @known_as(last, copied)
}

// Whether a story assigns to a pointer that it copies, or to one on the way to that.
pub fn Model.replaces_source(self) -> Bool {
  @moves.any(
    move => move.copied is not none and move.touches.any(source => {
      source.effect is :reads and @moves.any(other => other.assigns(source.path))
    })
  )
}

// The objects that two moves both touch, and that at least one of them changes.
fn Model.conflicts(self, first: Size, second: Size) -> List<Clash> {
  (a, b) = (@moves[first], @moves[second])
  var found = List<Clash>()
  for mine in @shared_touches(a) {
    for theirs in @shared_touches(b) {
      is_same = mine.path.starts_with(theirs.path) or theirs.path.starts_with(mine.path)
      only_reads = mine.effect is :reads and theirs.effect is :reads
      if only_reads or a.thread == b.thread { continue }
      if is_same {
        found.push(clash(a.spot(), b.spot(), mine.path))
      } else if @known_as(first, mine.path).any(path => @known_as(second, theirs.path).has(path)) {
        found.push(clash(a.spot(), b.spot(), by_copy))
      }
    }
  }

  found
}

// The conflicting accesses that can happen at the same instant. Those of the `stuck` moves count
// from when they begin.
pub fn Model.clashes(self, states: [State], stuck: [Size]) -> Set<Clash> {
  var pairs = Set<(Size, Size)>()
  for done in states {
    ready =
      @positions().filter(at => @can_finish(done, at) or (stuck.has(at) and @is_next(done, at)))
    for a in ready { pairs.extend(ready.map(b => (a, b))) }
  }

  Set.of(pairs.keys().flat_map(((a, b)) => @conflicts(a, b)))
}

// For each move, the moves that some timing lets it get ahead of. One that never finishes has none.
pub fn Model.overtaken(self, states: [State]) -> List<Set<Size>> {
  var found = @moves.map(_ => Set<Size>())
  for done in states {
    pending = @positions().filter(at => not done[at])
    for at in pending.filter(at => @can_finish(done, at)) { found[at].extend(pending) }
  }

  found
}

fn Model.way_during(self, at: Size, lock: Str) -> Way? {
  [at, at + 1]
    .filter_map(end => @way_held(@positions().map(move => move < end), lock, @moves[at].thread))
    .first()
}

fn Model.protects(self, lock: Str, a: Size, b: Size) -> Bool {
  (@way_during(a, lock), @way_during(b, lock)) is (some(:to_write), some(_))
    | (some(_), some(:to_write))
}

// The conflicting accesses that no lock protects, and whose moves pass a test.
pub fn Model.unprotected(self, passes: fn(Size, Size) -> Bool) -> Set<Clash> {
  locks = @moves.filter_map(move => if move.sync is some(:lock(name)) { copy name } else { none })
  var found = Set<Clash>()
  for a in @positions() {
    for b in 0..a {
      conflicts = @conflicts(a, b)
      if conflicts.is_empty() or not passes(a, b) { continue }
      if not locks.any(lock => @protects(lock, a, b)) { found.extend(conflicts) }
    }
  }

  found
}
