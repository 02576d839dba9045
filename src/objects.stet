// Tells when copies make two names lead to the same object.
import ./access { Access }
import ./copies { Copy, Reach, Trace, Turn }
import ./script { EventId, Thread }
import ./story { Story }
import ./vocabulary { Action }

// It's empty if nothing is done through a copy.
pub type Objects { trace: Trace }

pub fn Objects.new(take trace: Trace) -> Objects { Objects { trace } }

// A script leaves out the accesses to locals, so this goes back to the steps for its actions.
pub fn trace_of(story: Story, threads: [Thread], events: [EventId]) -> Trace {
  if not copies.has_any(story.steps) { return Trace {} }
  var unused = story.steps.map(
    step => step.meaning.actions.filter(action => action.form is not :remark).reversed()
  )
  var turns = List<Turn>()
  for id in events {
    step = threads[id.thread].events[id.index].step

    // An event that's only there for an arrow has no action in its step.
    turns.push(Turn { step, action: unused[step].pop() else Action {} })
  }

  trace = copies.traced(story.steps, turns)
  is_used = trace.reaches.any(own => own.any(reach => trace.fetches[reach.fetch].has_copy))
  if is_used { trace } else { Trace {} }
}

// A private object is only its own thread's, but what its fields point to may be shared.
fn Objects.is_same_variable(self, a: Size, b: Size, is_for_field: Bool) -> Bool {
  (mine, theirs) = (@trace.fetches[a], @trace.fetches[b])
  mine.parent is none
    and mine.label == theirs.label
    and (mine.thread == theirs.thread or is_for_field or not @trace.private.has(mine.label))
}

// If two fetches give the same pointer, returns the fetches of one variable that they both go back
// to. Where there's a choice, those are the furthest back.
fn Objects.meeting(self, a: Size, b: Size) -> (Size, Size)? {
  var found: (Size, Size)? = none, mine = a, others = b, is_for_field = false
  loop {
    var theirs = others
    loop {
      if @is_same_variable(mine, theirs, is_for_field) { found = (mine, theirs) }
      theirs = @trace.source(theirs) else break
    }

    if @trace.source(mine) is some(source) {
      mine = source
      continue
    }

    // Neither is a copy now, so they can only be one field of the same object.
    (x, y) = (@trace.fetches[mine], @trace.fetches[theirs])
    if x.label != y.label { return found }
    (some(my_parent), some(their_parent)) = (x.parent, y.parent) else return found
    (mine, others, is_for_field) = (my_parent, their_parent, true)
  }
}

fn Objects.reaches(self, turn: Size) -> [Reach] {
  if @trace.reaches.is_empty() { [] } else { @trace.reaches[turn] }
}

fn Objects.has_copy(self, reach: Reach) -> Bool { @trace.fetches[reach.fetch].has_copy }

fn Objects.are_linked(self, x: Reach, y: Reach) -> Bool {
  (@has_copy(x) or @has_copy(y))
    and x.access.place.block != y.access.place.block
    and x.access.place.has_fields_of(y.access.place)
    and @meeting(x.fetch, y.fetch) is not none
}

// The accesses of two turns that touch the same object by different names.
pub fn Objects.aliases(self, first: Size, second: Size) -> List<(Access, Access)> {
  var found = List<(Access, Access)>()
  for x in @reaches(first) {
    for y in @reaches(second) {
      if @are_linked(x, y) { found.push((x.access, y.access)) }
    }
  }

  found
}

// A copy that both went through doesn't link them.
fn Objects.copies_linking(self, a: Size, b: Size) -> List<Copy> {
  origins = @meeting(a, b) else panic("they give the same pointer")
  mine = Set.of(@trace.copies_between(a, origins.0))
  theirs = Set.of(@trace.copies_between(b, origins.1))
  mine.difference(theirs).union(theirs.difference(mine)).map(at => @trace.copies[at])
}

// The copies by which two turns' accesses touch the same object, if their names differ.
pub fn Objects.copies(self, first: Size, a: Access, second: Size, b: Access) -> List<Copy> {
  for x in @reaches(first) {
    for y in @reaches(second) {
      if x.access == a and y.access == b and @are_linked(x, y) {
        return @copies_linking(x.fetch, y.fetch)
      }
    }
  }

  []
}
