// Compares the checker with a model that tries every interleaving of a small story. The model is
// written from the rules in README.md, and shares no code with the checker.
import random
import ./findings
import ./story

type Op = read(Text) | write(Text) | lock(Text) | unlock(Text) | signal(Text) | wait(Text)

// Several moves of one thread on one row make one step.
data Move { thread: Size, row: Size, op: Op }

// An arrow between the steps of two neighboring threads on a row.
data Arrow { row: Size, from: Size, to: Size }

data Model { moves: List<Move> = [], arrows: List<Arrow> = [] }

// Which moves have finished.
type State = List<Bool>

const thread_count = 3

fn Op.text(self) -> Text {
  match self {
    :read(name) => "read {name}"
    :write(name) => "write {name}"
    :lock(name) => "lock {name}"
    :unlock(name) => "unlock {name}"
    :signal(name) => "signal {name}"
    :wait(name) => "wait {name}"
  }
}

fn Model.row_count(self) -> Size { @moves.map(move => move.row + 1).max() else 0 }

fn Model.positions(self) -> List<Size> { List.filled_by(@moves.size, at => Size(at)) }

fn Model.step(self, thread: Size, row: Size) -> List<Size> {
  @positions().filter(at => @moves[at].thread == thread and @moves[at].row == row)
}

fn Model.text(self, is_mirrored: Bool) -> Text {
  width = 20 + 10 * @moves.size
  threads: List<Size> = if is_mirrored { [2, 1, 0] } else { [0, 1, 2] }
  var text = threads.map(thread => "T{thread}".pad_end(width)).join("")
  for row in 0..@row_count() {
    text += "\n"
    for at, thread in threads {
      step = @step(thread, row).map(move => @moves[move].op.text()).join("; ")
      right = threads.get(at + 1)
      text += if @arrows.any(
        arrow => arrow.row == row and arrow.from == thread and right == arrow.to
      ) {
        "{step} ".pad_end(width - 2, '-') + "> "
      } else if @arrows.any(
        arrow => arrow.row == row and arrow.to == thread and right == arrow.from
      ) {
        "{step} <".pad_end(width - 1, '-') + " "
      } else {
        step.pad_end(width)
      }
    }
  }

  text
}

fn Model.count_done(self, done: State, op: Op, thread: Size? = none) -> Int {
  var count = 0
  for at, move in @moves {
    if done[at] and move.op == op and (thread is none or thread == move.thread) { count += 1 }
  }

  count
}

// Whether a move is the next of its thread.
fn Model.is_next(self, done: State, at: Size) -> Bool {
  for earlier in 0..at {
    if @moves[earlier].thread == @moves[at].thread and not done[earlier] { return false }
  }

  not done[at]
}

fn Model.can_finish(self, done: State, at: Size) -> Bool {
  if not @is_next(done, at) { return false }
  move = @moves[at]
  tails = @arrows.filter(arrow => @step(arrow.to, arrow.row)[0] == at)
  if not tails.all(arrow => @step(arrow.from, arrow.row).all(tail => done[tail])) { return false }
  match move.op {
    :lock(name) => @count_done(done, move.op) == @count_done(done, :unlock(name))
    :wait(name) => @count_done(done, :signal(name)) > @count_done(done, move.op, move.thread)
      or (not tails.is_empty() and @moves.all(other => other.op != :signal(name)))
    :read(_) | :write(_) | :unlock(_) | :signal(_) => true
  }
}

// Every state that can be reached from these, by moves on this row or above it.
fn Model.reachable(self, starts: [State], row: Int) -> List<State> {
  var seen = Set.of(starts), untried = copy starts
  while untried.pop() is some(done) {
    for at, move in @moves {
      if move.row > row or not @can_finish(done, at) { continue }
      var next = done
      next[at] = true
      if seen.add(next) { untried.push(next) }
    }
  }

  seen.keys()
}

// Whether a move may be left unfinished when its own row is over.
fn Model.may_linger(self, done: State, at: Size) -> Bool {
  move = @moves[at]
  if not @is_next(done, at) { return false }
  if @arrows.any(arrow => arrow.row == move.row and arrow.from == move.thread) { return false }
  has_rival = @positions().any(other => {
    other != at
      and @moves[other].op == move.op
      and @moves[other].row <= move.row
      and @can_finish(done, other)
  })

  move.op is :wait(_) or (move.op is :lock(_) and (has_rival or not @can_finish(done, at)))
}

fn Model.is_possible(self) -> Bool {
  var states: List<State> = [List.filled(@moves.size, false)]
  for row in 0..@row_count() {
    states = @reachable(states, row).filter(done => {
      @positions().all(at => @moves[at].row != row or done[at] or @may_linger(done, at))
    })
  }

  not states.is_empty()
}

// Two steps, each as its row and thread, and the object that they share.
type Clash = ((Size, Size), (Size, Size), Text)

fn clash(a: (Size, Size), b: (Size, Size), name: Str) -> Clash { (min(a, b), max(a, b), name) }

// The conflicting accesses that some timing lets happen at the same instant, whatever is drawn.
fn Model.clashes(self) -> Set<Clash> {
  var found = Set<Clash>()
  for done in @reachable([List.filled(@moves.size, false)], @row_count()) {
    ready = @positions().filter(at => @can_finish(done, at)).map(at => @moves[at])
    for a in ready {
      for b in ready {
        if a.thread != b.thread and a.op is :write(name) and (b.op == a.op or b.op == :read(name)) {
          _ = found.add(clash((a.row, a.thread), (b.row, b.thread), name))
        }
      }
    }
  }

  found
}

// Adds a move, and perhaps an arrow. A thread releases only the locks that it has asked for.
fn Model.grown(self, edit rng: random.Rng, crowding: Int) -> Model {
  thread: Size = rng.below(thread_count)
  row = if @moves.is_empty() or rng.below(4) >= crowding { @row_count() } else { @row_count() - 1 }
  is_first = rng.below(3) > 0
  (object, lock, signal) = if is_first { ("x", "m", "s") } else { ("y", "n", "t") }
  all = List.filled(@moves.size, true)
  holds = @count_done(all, :lock(lock), thread) > @count_done(all, :unlock(lock), thread)
  op: Op = match rng.below(9) {
    0 => :read(object)
    1 | 2 => :write(object)
    3 | 4 => :signal(signal)
    5 => :wait(signal)
    else => if holds { :unlock(lock) } else { :lock(lock) }
  }

  var grown = Model { ..self, moves: @moves + [Move { thread, row, op }] }
  neighbor = if thread == 1 { 2 * rng.below(2) } else { 1 }
  is_joined = @arrows.any(arrow => arrow.row == row and arrow.from + arrow.to == thread + neighbor)
  if rng.below(4) == 0 and not is_joined and not @step(neighbor, row).is_empty() {
    (from, to) = if rng.below(2) == 0 { (thread, neighbor) } else { (neighbor, thread) }
    grown.arrows.push(Arrow { row, from, to })
  }

  grown
}

fn is_judged_possible(text: Str) -> Bool {
  not findings.check(story.parse(text)).findings.any(finding => finding.is_impossible())
}

test "the checker agrees with trying every interleaving" (seed: u64, is_mirrored: Bool) {
  set_time_limit(120s)
  var rng = random.new(seed), model = Model {}
  crowding = rng.below(4)

  // An impossible move is checked and then dropped, so that the story can grow long.
  for _ in 0..18 {
    grown = model.grown(edit rng, crowding)
    is_possible = grown.is_possible()
    expect is_judged_possible(grown.text(is_mirrored)) == is_possible
    if is_possible { model = grown }
  }

  parsed = story.parse(model.text(is_mirrored))
  places: List<(Size, Size)> = parsed.steps.map(step => {
    (step.first_line - 2, if is_mirrored { 2 - step.thread } else { step.thread })
  })

  var races = Set<Clash>(), unforced = Set<Clash>()
  for finding in findings.check(parsed).findings {
    if finding is :race(a, b) {
      _ = races.add(clash(places[a.step], places[b.step], a.access.name))
    }

    if finding is :not_forced(a, b, _) {
      _ = unforced.add(clash(places[a.step], places[b.step], a.access.name))
    }
  }

  // Each race can really happen, and nothing that can happen goes without a number.
  clashes = model.clashes()
  expect races.difference(clashes).keys() == []
  expect clashes.difference(races.union(unforced)).keys() == []
}
