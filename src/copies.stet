// Traces where each pointer that a thread follows came from. None of this depends on other threads.
import ./access { Access, spelled }
import ./story { Step }
import ./vocabulary { Action }

// An action, and the position of its step.
pub data Turn { step: Size, action: Action }

// In `name = source`, the source is read by `fetch`.
pub data Copy { step: Size, fetch: Size, name: Text, source: Text }

// One read of a pointer. So `dev->buf->len` takes a fetch of `dev`, and then one of `->buf`.
pub data Fetch {
  turn: Size,
  thread: Size,
  label: Text,
  parent: Size?,   // for a field, the fetch of the pointer to its object
  copied: Size?,   // for a variable, the copy that it holds
  has_copy: Bool,  // set if it or a parent holds one
}

// An access to what a pointer points to.
pub data Reach { access: Access, fetch: Size }

pub data Trace {
  fetches: List<Fetch> = [],
  copies: List<Copy> = [],
  reaches: List<List<Reach>> = [],  // for each turn
  private: Set<Text> = Set(),       // the variables that point to each thread's own memory
}

// Splits a pointer's name where it follows another pointer.
fn labels(name: Str) -> List<Str> {
  path = name.trim_start_chars("*")
  var found = List<Str>(), start = 0, depth = 0
  for at, byte in path.bytes {
    if depth == 0 and (byte == '[' or (byte == '-' and path[at..].starts_with("->"))) {
      found.push(path[start..at])
      start = at
    }

    if byte == '[' { depth += 1 }
    if byte == ']' { depth -= 1 }
  }

  found.push(path[start..])
  for _ in path.size..name.size { found.push("*") }
  found
}

expect labels("*a.b->c[p->n].d->e") == ["a.b", "->c", "[p->n].d", "->e", "*"]

// The pointer that an access goes through last.
fn pointer_of(access: Access) -> Str? { spelled(access.place.block).strip_prefix("*") }

// Whether the access at a position stores a value. A verb that also touches the target, as in
// `write p`, may leave the pointer as it is.
fn is_assignment(accesses: [Access], at: Size) -> Bool {
  access = accesses[at]
  access.kind is :write
    and pointer_of(access) != access.name
    and not (accesses.get(at + 1) is some(next)
      and next.kind is :write
      and next.name == access.name
      and pointer_of(next) == access.name)
}

type Tracer {
  trace: Trace = Trace {},
  held: Map<(Size, Text), Size> = Map(),  // the copy that each thread's variables hold by now
  step: Size = 0,
  thread: Size = 0,
}

fn Tracer.fetch(edit self, pointer: Str) -> Size {
  var last: Size? = none, has_copy = false
  for label in labels(pointer) {
    copied = if last is none { @held.get((@thread, copy label)) } else { none }
    if copied is not none { has_copy = true }
    @trace.fetches.push(Fetch {
      turn: @trace.reaches.size,
      thread: @thread,
      label,
      parent: last,
      copied,
      has_copy,
    })

    last = @trace.fetches.size - 1
  }

  last else panic("a name has a label")
}

fn Tracer.assign(edit self, name: Str, source: Str?) {
  if source is some(copied) {
    fetch = @fetch(copied)
    @held[(@thread, copy name)] = @trace.copies.size
    @trace.copies.push(Copy { step: @step, fetch, name, source: copied })
  } else {
    _ = @held.swap_remove((@thread, copy name))
  }
}

fn Tracer.run(edit self, action: Action) {
  var reaches = List<Reach>()
  for at, access in action.accesses {
    if is_assignment(action.accesses, at) {
      @assign(
        access.name,
        action.assignments.first_where(assignment => assignment.at == at)?.source,
      )
    }

    pointer = pointer_of(access) else continue
    if access.kind is :allocate and pointer == access.name { @assign(pointer, none) }
    if access.place.block != "*{pointer}" { _ = @trace.private.add(pointer) }
    reaches.push(Reach { access, fetch: @fetch(pointer) })
  }

  @trace.reaches.push(reaches)
}

pub fn has_any(steps: [Step]) -> Bool {
  steps.any(step => step.meaning.actions.any(action => not action.assignments.is_empty()))
}

// Each thread's turns have to be in their own order.
pub fn traced(steps: [Step], turns: [Turn]) -> Trace {
  var tracer = Tracer {}
  for turn in turns {
    (tracer.step, tracer.thread) = (turn.step, steps[turn.step].thread)
    tracer.run(turn.action)
  }

  tracer.trace
}

// The fetch that a variable was copied from.
pub fn Trace.source(self, fetch: Size) -> Size? { @copies[try @fetches[fetch].copied].fetch }

// The copies that lead back from one fetch to another.
pub fn Trace.copies_between(self, fetch: Size, origin: Size) -> List<Size> {
  var found = List<Size>(), at = fetch
  while at != origin {
    if @fetches[at].copied is some(copied) { found.push(copied) }
    at = @source(at) else @fetches[at].parent else panic("the fetch leads back to its origin")
  }

  found
}
