// Records where each pointer that a thread follows came from. None of it depends on other threads.
import ./access { Access }
import ./story { Step }
import ./turns { ActionId, Turn, action_at }
import ./vocabulary { Action, Assignment }

// In `name = source`, the source is read by `fetch`.
pub data Copy { step: Size, fetch: Size, name: Text, source: Text }

// One read of a pointer. So `dev->buf->len` takes a fetch of `dev`, and then one of `->buf`.
pub data Fetch {
  turn: Size,
  thread: Size,
  label: Text,
  parent: Size?,   // for a field, the fetch of the pointer to its object
  copied: Size?,   // for a variable, the copy that it holds
  has_copy: Bool,  // set if it or a parent holds one
}

// An access to what a pointer points to.
pub data Reach { access: Access, fetch: Size }

// A variable or a field is given another value. Its label and parent are like a fetch's.
pub data Change {
  turn: Size,
  thread: Size,
  label: Text,
  parent: Size?,
  next_fetch: Size,  // the first that comes after it
  is_allocation: Bool,
  has_copy: Bool,  // set if it makes a copy, or goes through one
}

// What a story's turns do with pointers.
pub data History {
  fetches: List<Fetch> = [],
  changes: List<Change> = [],
  copies: List<Copy> = [],
  reaches: List<List<Reach>> = [],  // for each turn
  subjects: List<Size?> = [],       // for each turn, the fetch of its lock or signal
  locals: Set<(Size, Text)> = Set(),
  private: Set<Text> = Set(),  // the variables that point to each thread's own memory
}

// Splits a pointer's name where it follows another pointer.
pub fn labels(name: Str) -> List<Str> {
  path = name.trim_start_chars("*")
  var found = List<Str>(), start = 0, depth = 0
  for at, byte in path.bytes {
    if depth == 0 and (byte == '[' or (byte == '-' and path[at..].starts_with("->"))) {
      found.push(path[start..at])
      start = at
    }

    if byte == '[' { depth += 1 }
    if byte == ']' { depth -= 1 }
  }

  found.push(path[start..])
  for _ in path.size..name.size { found.push("*") }
  found
}

expect labels("*a.b->c[p->n].d->e") == ["a.b", "->c", "[p->n].d", "->e", "*"]

// Whether the access at a position stores a value. A verb that also touches the target, as in
// `write p`, may leave the pointer as it is.
fn is_assignment(accesses: [Access], at: Size) -> Bool {
  access = accesses[at]
  access.kind is :write
    and not access.is_to_target()
    and not (accesses.get(at + 1) is some(next)
      and next.kind is :write
      and next.name == access.name
      and next.is_to_target())
}

type Recorder {
  history: History = History {},
  held: Map<(Size, Text), Size> = Map(),  // the copy that each thread's variables hold by now
  step: Size = 0,
  thread: Size = 0,
}

// Fetches each pointer on a path, and returns the last.
fn Recorder.walk(edit self, path: [Str]) -> Size? {
  var last: Size? = none, has_copy = false
  for label in path {
    copied = if last is none { @held.get((@thread, copy label)) } else { none }
    if copied is not none { has_copy = true }
    @history.fetches.push(Fetch {
      turn: @history.reaches.size,
      thread: @thread,
      label,
      parent: last,
      copied,
      has_copy,
    })

    last = @history.fetches.size - 1
  }

  last
}

fn Recorder.fetch(edit self, pointer: Str) -> Size {
  @walk(labels(pointer)) else panic("a name has a label")
}

fn Recorder.change(edit self, name: Str, is_allocation: Bool = false, is_copy: Bool = false) {
  path = labels(name)
  parent = @walk(path[..path.size - 1])
  @history.changes.push(Change {
    turn: @history.reaches.size,
    thread: @thread,
    label: path[path.size - 1],
    parent,
    next_fetch: @history.fetches.size,
    is_allocation,
    has_copy: is_copy or (parent is some(object) and @history.fetches[object].has_copy),
  })

  _ = @held.swap_remove((@thread, copy name))
}

fn Recorder.make_copy(edit self, name: Str, source: Str) {
  fetch = @fetch(source)
  @change(name, is_copy: true)
  @held[(@thread, copy name)] = @history.copies.size
  @history.copies.push(Copy { step: @step, fetch, name, source })
}

// The fetch of a field that a variable holds a copy of, however many copies are between.
fn Recorder.fetch_of(self, field: Str, variable: Str) -> Size? {
  var made = try @held.get((@thread, copy variable))
  while @history.copies[made].source != field {
    made = try @history.fetches[@history.copies[made].fetch].copied
  }

  @history.copies[made].fetch
}

// Storing a copy where it came from undoes its thread's changes since, such as clearing it. If
// the thread has used the value in between, they have to stay, and this returns false.
fn Recorder.put_back(edit self, origin: Size) -> Bool {
  Fetch { thread, label, .. } = copy @history.fetches[origin]
  start = @history.changes.partition_point(change => change.next_fetch <= origin)
  first = @history.changes[start..].first_where(
    change => change.thread == thread and change.label == label
  ) else return true
  if @history.fetches[first.next_fetch..].any(
    fetch => fetch.thread == thread and fetch.label == label
  ) {
    return false
  }

  var later = @history.changes.split_off(start)
  later.retain(change => change.thread != thread or change.label != label)
  @history.changes.append(later)
  true
}

fn Recorder.assign(edit self, name: Str, value: Assignment?) {
  if value is some(Assignment { source, is_copy, .. }) {
    if is_copy { return @make_copy(name, source) }
    if @fetch_of(name, source) is some(origin) and @put_back(origin) { return }
  }

  @change(name)
}

fn Recorder.run(edit self, action: Action) {
  subject: Size? = if action.sync is none { none } else { @fetch(action.subject_name) }
  @history.subjects.push(subject)

  var reaches = List<Reach>(), allocated = Set<Text>()
  for at, access in action.accesses {
    if is_assignment(action.accesses, at) and not allocated.swap_remove(access.name) {
      @assign(access.name, action.assignments.first_where(assignment => assignment.at == at))
    }

    pointer = access.pointer() else continue

    if access.kind is :allocate and access.is_to_target() {
      @change(pointer, is_allocation: true)

      // `p = kmalloc(n)` has a write still to come, which is part of the same change.
      if action.accesses[at - 1].kind is not :allocate { _ = allocated.add(pointer) }
    }

    // Two threads' variables of one name lead to one object, unless each owns its memory.
    if access.place.block.owner is not none { _ = @history.private.add(pointer) }
    reaches.push(Reach { access, fetch: @fetch(pointer) })
  }

  @history.reaches.push(reaches)
}

pub fn has_any(steps: [Step]) -> Bool {
  steps.any(
    step => step.meaning.actions.any(
      action => action.assignments.any(assignment => assignment.is_copy)
    )
  )
}

// Each thread's turns have to be in their own order.
pub fn history_of(steps: [Step], turns: [Turn]) -> History {
  var recorder = Recorder {}
  for step in steps {
    recorder.history.locals.extend(step.meaning.locals.map(name => (step.thread, name)))
  }

  for turn in turns {
    (recorder.step, recorder.thread) = (turn.step, steps[turn.step].thread)
    recorder.run(turn.action)
  }

  recorder.history
}

// The history of a story's actions, if each is what `adjusted` makes of it.
pub fn history_on_page(steps: [Step], ids: [ActionId], adjusted: fn(Action) -> Action) -> History {
  history_of(steps, ids.map(id => Turn { step: id.step, action: adjusted(action_at(steps, id)) }))
}

pub fn History.is_subject_copied(self, turn: Size) -> Bool {
  @subjects[turn] is some(subject) and @fetches[subject].has_copy
}

// Whether a change is to what a thread means by that name, and not to a local of either thread.
pub fn History.is_seen_by(self, change: Change, thread: Size) -> Bool {
  variable = change.label.cut('.').0
  change.thread == thread
    or not (@locals.has((thread, copy variable)) or @locals.has((change.thread, copy variable)))
}

// The fetch that a variable was copied from.
pub fn History.source(self, fetch: Size) -> Size? { @copies[try @fetches[fetch].copied].fetch }

// The copies that lead back from one fetch to another.
pub fn History.copies_between(self, fetch: Size, origin: Size) -> List<Size> {
  var found = List<Size>(), at = fetch
  while at != origin {
    if @fetches[at].copied is some(copied) { found.push(copied) }
    at = @source(at) else @fetches[at].parent else panic("the fetch leads back to its origin")
  }

  found
}
