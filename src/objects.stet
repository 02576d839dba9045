// Tells when copies make two names lead to the same object.
import ./access { Access }
import ./copies { Change, Copy, History, Reach }
import ./order { Order }
import ./script { EventId, Thread }
import ./story { Story }
import ./turns { Turn }

pub type Objects {
  pub readonly history: History,  // It's empty if no copy can matter.
  order: Order?,  // which turns come before which. With none, they run as they're listed.

  // For each fetch, the first change of each series that replaces the pointer which it got.
  replacements: List<List<Size>>,
}

// Changes that differ only in when they happen, and in which object their field is in.
data Series { label: Text, thread: Size, is_allocation: Bool, has_copy: Bool }

// The fetches that a series hasn't replaced yet, and how many of its label's it has looked at.
data Backlog { open: List<Size> = [], seen: Size = 0 }

pub fn Objects.new(history: History, order: Order?) -> Objects {
  var objects = Objects { history, order, replacements: history.fetches.map(_ => List<Size>()) }
  var by_label = Map<Text, List<Size>>(), backlogs = Map<Series, Backlog>()
  for at, fetch in history.fetches { by_label.get_or_insert(fetch.label, []).push(at) }
  for at, change in history.changes {
    fetches = by_label.get(change.label) else continue
    series = Series {
      label: change.label,
      thread: change.thread,
      is_allocation: change.is_allocation,
      has_copy: change.has_copy,
    }

    edit backlog = backlogs.get_or_insert(series, Backlog {})
    end = fetches.partition_point(fetch => fetch < change.next_fetch)
    backlog.open.extend(fetches[backlog.seen..end])
    backlog.seen = end
    for fetch in replace(edit backlog.open, []) {
      if objects.replaces(change, fetch) {
        objects.replacements[fetch].push(at)
      } else {
        backlog.open.push(fetch)
      }
    }
  }

  objects
}

fn Objects.leads(self, first: Size, second: Size) -> Bool {
  if @order is some(chains) { chains.leads(first, second) } else { first <= second }
}

// Takes an earlier fetch with the change's label. Another thread's assignment to a plain name may
// only be fetching its own copy of the same pointer.
fn Objects.replaces(self, change: Change, at: Size) -> Bool {
  fetch = @history.fetches[at]
  if not @leads(fetch.turn, change.turn) { return false }
  if (fetch.parent, change.parent) is (some(mine), some(theirs)) {
    return @meeting(mine, theirs, _ => true) is not none
  }

  change.thread == fetch.thread or change.is_allocation or change.label.has('.')
}

// Whether a pointer is replaced between two fetches of it, by a change that counts.
fn Objects.are_parted(self, a: Size, b: Size, counts: fn(Change) -> Bool) -> Bool {
  later = @history.fetches[max(a, b)]
  @replacements[min(a, b)].any(at => {
    change = @history.changes[at]
    change.next_fetch <= max(a, b)
      and @leads(change.turn, later.turn)
      and @history.is_seen_by(change, later.thread)
      and counts(change)
  })
}

// The history of the events, in the order that they run.
pub fn history_of(story: Story, threads: [Thread], events: [EventId]) -> History {
  if not copies.has_any(story.steps) { return History {} }
  turns = events.map(id => {
    event = threads[id.thread].events[id.index]
    Turn { step: event.step, action: event.action }
  })

  history = copies.history_of(story.steps, turns)

  // A copy that nothing goes through may still renew a freed name.
  is_used = history.reaches.any(
    own => own.any(reach => history.fetches[reach.fetch].has_copy or reach.access.kind is :free)
  ) or any turn in 0..turns.size { history.is_subject_copied(turn) }
  if is_used { history } else { History {} }
}

fn Objects.is_same_variable(self, a: Size, b: Size, is_inside: Bool) -> Bool {
  (mine, theirs) = (@history.fetches[a], @history.fetches[b])
  mine.parent is none
    and mine.label == theirs.label
    and (mine.thread == theirs.thread or not (is_inside and @history.private.has(mine.label)))
}

// If two fetches give the same pointer, returns the fetches of one variable that they both go back
// to. Where there's a choice, those are the furthest back. A private object is only its own
// thread's, but what its fields point to may be shared. `own_labels` is 1 where the last label
// means the field itself, as a lock's does.
fn Objects.meeting(
  self,
  a: Size,
  b: Size,
  counts: fn(Change) -> Bool,
  own_labels: Size = 0,
) -> (Size, Size)? {
  var found: (Size, Size)? = none, mine = a, others = b, depth = 0
  loop {
    var theirs = others
    loop {
      if @is_same_variable(mine, theirs, is_inside: depth <= own_labels)
          and not @are_parted(mine, theirs, counts) {
        found = (mine, theirs)
      }

      theirs = @history.source(theirs) else break
    }

    if @history.source(mine) is some(source) {
      mine = source
      continue
    }

    // Neither is a copy now, so they can only be one field of the same object.
    (x, y) = (@history.fetches[mine], @history.fetches[theirs])
    if x.label != y.label or @are_parted(mine, theirs, counts) { return found }
    (some(my_parent), some(their_parent)) = (x.parent, y.parent) else return found
    (mine, others, depth) = (my_parent, their_parent, depth + 1)
  }
}

pub fn Objects.reaches(self, turn: Size) -> [Reach] {
  if @history.reaches.is_empty() { [] } else { @history.reaches[turn] }
}

fn Objects.has_copy(self, reach: Reach) -> Bool { @history.fetches[reach.fetch].has_copy }

fn Objects.are_linked(self, x: Reach, y: Reach) -> Bool {
  (@has_copy(x) or @has_copy(y))
    and x.access.place.block != y.access.place.block
    and x.access.place.has_fields_of(y.access.place)
    and @meeting(x.fetch, y.fetch, _ => true) is not none
}

// Whether copies would lead two accesses to one object, if no pointer were replaced in between.
pub fn Objects.are_ever_linked(self, x: Reach, y: Reach) -> Bool {
  (@has_copy(x) or @has_copy(y)) and @meeting(x.fetch, y.fetch, _ => false) is not none
}

// The accesses of two turns that touch the same object by different names.
pub fn Objects.aliases(self, first: Size, second: Size) -> List<(Access, Access)> {
  var found = List<(Access, Access)>()
  for x in @reaches(first) {
    for y in @reaches(second) {
      if @are_linked(x, y) { found.push((x.access, y.access)) }
    }
  }

  found
}

// The copies that lead from two fetches to their meeting, if they have one. A copy that both went
// through doesn't link them.
fn Objects.copies_linking(self, a: Size, b: Size, meeting: (Size, Size)?) -> List<Copy> {
  origins = meeting else return []
  mine = Set.of(@history.copies_between(a, origins.0))
  theirs = Set.of(@history.copies_between(b, origins.1))

  // They're sorted so that a finding is the same whichever of its steps ran first.
  mine.difference(theirs)
    .union(theirs.difference(mine))
    .keys()
    .sorted()
    .map(at => @history.copies[at])
}

// The copies by which two turns' accesses touch the same object, if their names differ.
pub fn Objects.copies(self, first: Size, a: Access, second: Size, b: Access) -> List<Copy> {
  for x in @reaches(first) {
    for y in @reaches(second) {
      if x.access == a and y.access == b and @are_linked(x, y) {
        return @copies_linking(x.fetch, y.fetch, @meeting(x.fetch, y.fetch, _ => true))
      }
    }
  }

  []
}

// Once an object is freed, only an allocation or the thread that freed it can replace it.
fn Objects.is_trusted(self, change: Change, free: Reach) -> Bool {
  change.next_fetch <= free.fetch
    or change.is_allocation
    or change.thread == @history.fetches[free.fetch].thread
}

// The copies by which a later access touches what was freed. It's empty if none make it do so.
pub fn Objects.copies_to_freed(self, free: Reach, use: Reach) -> List<Copy> {
  if not @has_copy(free) and not @has_copy(use) { return [] }
  meeting = @meeting(free.fetch, use.fetch, change => @is_trusted(change, free))
  @copies_linking(free.fetch, use.fetch, meeting)
}

// Takes a free and a later access that are spelled the same. Returns whether copies show that the
// name, or a pointer on the way to it, has been given another value in between.
pub fn Objects.is_renewed(self, free: Reach, use: Reach) -> Bool {
  freed = @history.fetches[free.fetch]
  var mine = free.fetch, theirs = use.fetch
  loop {
    is_parted = @are_parted(mine, theirs, change => {
      @is_trusted(change, free)
        and (change.has_copy or (freed.has_copy and change.label == freed.label))
    })

    if is_parted { return true }
    mine = @history.fetches[mine].parent else return false
    theirs = @history.fetches[theirs].parent else panic("they're spelled the same")
  }
}

// Takes two turns that use a lock or a signal.
fn Objects.subjects(self, first: Size, second: Size) -> (Size, Size) {
  (some(a), some(b)) =
    (@history.subjects[first], @history.subjects[second]) else panic("they have subjects")
  (a, b)
}

// A field's value has no say in which lock or signal it is, unless that value was copied.
fn Objects.subject_meeting(self, a: Size, b: Size) -> (Size, Size)? {
  (mine, theirs) = (@history.fetches[a], @history.fetches[b])
  is_one_field = mine.parent is not none and mine.label == theirs.label
  @meeting(a, b, change => not (is_one_field and change.label == mine.label), own_labels: 1)
}

pub fn Objects.have_same_subject(self, first: Size, second: Size) -> Bool {
  (a, b) = @subjects(first, second)
  @subject_meeting(a, b) is not none
}

// Whether two turns' locks or signals go back to one origin. Those that don't may still be the
// same, by way of a variable that both threads spell alike.
pub fn Objects.have_same_origin(self, first: Size, second: Size) -> Bool {
  (a, b) = @subjects(first, second)
  (mine, theirs) = @subject_meeting(a, b) else return false
  @history.source(mine) is none and @history.source(theirs) is none
}

// The copies by which two turns use the same lock or signal.
pub fn Objects.subject_copies(self, first: Size, second: Size) -> List<Copy> {
  // The only copy may have been in a wait that turned out to be a remark.
  if @history.subjects.is_empty() { return [] }
  (a, b) = @subjects(first, second)
  @copies_linking(a, b, @subject_meeting(a, b))
}
