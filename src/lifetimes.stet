// Finds the uses of memory that's already been freed. A lock doesn't make one of these safe.
//
// A use reaches a freed object by the name that it was freed by, or through copies. The name leads
// there until it's renewed, which is when it comes to mean another object.
import ./access { Access, Block, target_of }
import ./copies { Copy, Reach }
import ./objects { Objects }
import ./script { EventId, Thread }

// An access, with the position and the thread of its event.
pub data TimedAccess { at: Size, thread: Size, access: Access }

pub data StaleUse { free: TimedAccess, use: TimedAccess, copies: List<Copy> = [] }

type Renewal = for_every_thread | for_its_thread

// For whom an access renews the name that it's to. Another thread's assignment may only be fetching
// its own copy of the old pointer, so only the thread that freed it is trusted. Assigning to a
// local does nothing for other threads, whose pointers still lead to the freed object.
fn renewal(access: Access, is_by_freer: Bool, is_local: Bool) -> Renewal? {
  if access.kind is :allocate { return :for_every_thread }
  is_assignment = access.kind is :write and not access.is_to_target()
  if not (is_assignment and is_by_freer) { return none }
  if is_local { :for_its_thread } else { :for_every_thread }
}

// The blocks that an access's name may point to. Only a local can point to private memory.
fn targets(access: Access, thread: Size, is_local: Bool) -> List<Block> {
  if access.is_to_target() { return [access.place.block] }
  shared = target_of(access.name)
  if is_local { [shared, target_of(access.name, owner: thread)] } else { [shared] }
}

// A name that hasn't been renewed for every thread.
type FreedName {
  frees: List<TimedAccess> = [],  // It may be freed twice, and a use may be only beside the first.
  renewed_at: Map<Size, Size> = Map(),  // when each thread last renewed it for itself
}

// The frees whose object a thread may still reach by this name.
fn FreedName.seen_by(self, thread: Size) -> [TimedAccess] {
  start = @renewed_at.get(thread) else return @frees
  @frees[@frees.partition_point(free => free.at < start)..]
}

// What's been freed so far.
type Frees {
  objects: read Objects,
  by_name: Map<Block, FreedName> = Map(),
  all: List<Reach> = [],  // These stay, since a copy outlasts its source's renewal.
}

fn Frees.renew(edit self, target: Block, by: TimedAccess, is_local: Bool) {
  edit name = @by_name.get(target) else return
  is_by_freer = name.seen_by(by.thread).first()?.thread == by.thread
  match renewal(by.access, is_by_freer, is_local) {
    some(:for_every_thread) => _ = @by_name.swap_remove(target)
    some(:for_its_thread) => name.renewed_at[by.thread] = by.at
    none => {}
  }
}

// Copies can renew a name with no access to it, as `d->buf = b` does `dev->buf` after `d = dev`.
// That depends on how the free and the use each got their pointer, so it can't be noted in advance.
fn Frees.are_parted_by_copies(self, free: TimedAccess, use: TimedAccess) -> Bool {
  freed =
    @objects.reaches(free.at).first_where(reach => reach.access == free.access) else return false
  @objects.reaches(use.at)
    .all(reach => reach.access != use.access or @objects.is_renewed(freed, reach))
}

fn Frees.stale_by_name(self, use: TimedAccess, follows: fn(Size, Size) -> Bool) -> StaleUse? {
  name = try @by_name.get(use.access.place.block)
  first = try name.seen_by(use.thread)
    .first_where(free => follows(free.at, use.at) and not @are_parted_by_copies(free, use))
  StaleUse { free: first, use }
}

// Returns the first of the frees whose object a copy leads an access to.
fn Frees.stale_by_copy(self, use: TimedAccess, follows: fn(Size, Size) -> Bool) -> StaleUse? {
  for reach in @objects.reaches(use.at).filter(reach => reach.access == use.access) {
    for freed in @all {
      fetch = @objects.history.fetches[freed.fetch]
      if not follows(fetch.turn, use.at) { continue }
      copies = @objects.copies_to_freed(freed, reach)
      if copies.is_empty() { continue }
      free = TimedAccess { at: fetch.turn, thread: fetch.thread, access: freed.access }
      is_same_name = free.access.place.block == use.access.place.block
      return StaleUse { free, use, copies: if is_same_name { [] } else { copies } }
    }
  }

  none
}

// Returns the earliest free of what an access touches.
fn Frees.stale_use(self, use: TimedAccess, follows: fn(Size, Size) -> Bool) -> StaleUse? {
  if use.access.kind is :allocate or use.access.pointer() is none { return none }
  candidates = [@stale_by_name(use, follows), @stale_by_copy(use, follows)]
  candidates.filter_map(stale => stale).min_by(stale => stale.free.at)
}

fn Frees.add(edit self, free: TimedAccess) {
  @by_name.get_or_insert(free.access.place.block, FreedName {}).frees.push(free)
}

// Takes the events in the order that they run. `follows` says whether the story really puts one
// after another, and doesn't only have them side by side.
pub fn stale_uses(
  threads: [Thread],
  events: [EventId],
  objects: Objects,
  follows: fn(Size, Size) -> Bool,
) -> List<StaleUse> {
  var frees = Frees { objects }, found = List<StaleUse>()
  for at, id in events {
    thread = threads[id.thread]
    accesses = thread.events[id.index].action.accesses.map(access => TimedAccess {
      at,
      thread: id.thread,
      access,
    })

    var used = Map<Block, StaleUse>()
    for use in accesses {
      if frees.stale_use(use, follows) is some(stale) { used[use.access.place.block] = stale }
    }

    frees.all.extend(objects.reaches(at).filter(reach => reach.access.kind is :free))
    for timed in accesses {
      if timed.access.kind is :free { frees.add(timed) }
      if timed.access.kind is :read | :free { continue }
      is_local = thread.is_local(timed.access)
      for target in targets(timed.access, id.thread, is_local) {
        // An event that uses the freed object, as `write p` does, doesn't renew its name.
        if not used.has(target) { frees.renew(target, timed, is_local) }
      }
    }

    found.append(used.values())
  }

  found
}
