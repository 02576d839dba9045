// Finds the uses of memory that's already been freed. A lock doesn't make one of these safe.
import ./access { Access, Block, target_of }
import ./copies { Copy, Reach }
import ./objects { Objects }
import ./races { Footprint }

// An access, and the position of its event.
pub data TimedAccess { at: Size, access: Access }

pub data StaleUse { free: TimedAccess, use: TimedAccess, copies: List<Copy> = [] }

// Whether a name means a new object after this access. Another thread's assignment may only be
// fetching its own copy of the old pointer, so only the thread that freed it is trusted.
fn renews(access: Access, free: TimedAccess, is_same_thread: Bool) -> Bool {
  is_assignment = access.kind is :write and access.place.block != free.access.place.block
  access.name == free.access.name
    and (access.kind is :allocate or (is_assignment and is_same_thread))
}

// The frees of each block. An object may be freed twice, and a use may be only beside the first.
type Frees {
  by_block: Map<Block, List<TimedAccess>> = Map(),
  renewed_at: Map<(Size, Block), Size> = Map(),  // when a thread last renewed its local for a block
}

// Renewing a local does nothing for other threads, whose pointers still lead to the freed object.
fn Frees.seen_by(self, thread: Size, block: Block) -> [TimedAccess] {
  frees = @by_block.get(block) else return []
  start = @renewed_at.get((thread, copy block)) else return frees
  frees[frees.partition_point(free => free.at < start)..]
}

// The block that an access's name points to.
fn target_block(access: Access) -> Block {
  if access.pointer() == access.name { access.place.block } else { target_of(access.name) }
}

// Takes a free and a use that are spelled the same.
fn is_renewed_by_copy(objects: Objects, free: TimedAccess, use: TimedAccess) -> Bool {
  freed =
    objects.reaches(free.at).first_where(reach => reach.access == free.access) else return false
  objects.reaches(use.at)
    .all(reach => reach.access != use.access or objects.is_renewed(freed, reach))
}

fn stale_by_name(
  objects: Objects,
  frees: [TimedAccess],
  use: TimedAccess,
  follows: fn(Size, Size) -> Bool,
) -> StaleUse? {
  first = try frees.first_where(
    free => follows(free.at, use.at) and not is_renewed_by_copy(objects, free, use)
  )
  StaleUse { free: first, use }
}

// Returns the first of the frees whose object a copy leads an access to.
fn stale_by_copy(
  objects: Objects,
  frees: [(Size, Reach)],
  use: TimedAccess,
  follows: fn(Size, Size) -> Bool,
) -> StaleUse? {
  for reach in objects.reaches(use.at).filter(reach => reach.access == use.access) {
    for (at, free) in frees {
      if not follows(at, use.at) { continue }
      copies = objects.copies_to_freed(free, reach)
      if copies.is_empty() { continue }
      is_same_name = free.access.place.block == use.access.place.block
      return StaleUse {
        free: TimedAccess { at, access: free.access },
        use,
        copies: if is_same_name { [] } else { copies },
      }
    }
  }

  none
}

// Takes the events in the order that they run. `follows` says whether the story really puts one
// after another, and doesn't only have them side by side.
pub fn stale_uses(
  footprints: [Footprint],
  threads: [Size],
  local_writes: [List<Text>],
  objects: Objects,
  follows: fn(Size, Size) -> Bool,
) -> List<StaleUse> {
  var freed = Frees {}, found = List<StaleUse>()
  var all_frees = List<(Size, Reach)>()  // These stay, since a copy outlasts its source's renewal.
  for at, footprint in footprints {
    var used = Map<Block, StaleUse>()
    for access in footprint.accesses {
      if access.kind is :allocate { continue }
      use = TimedAccess { at, access }
      candidates = [
        stale_by_name(objects, freed.seen_by(threads[at], access.place.block), use, follows),
        stale_by_copy(objects, all_frees, use, follows),
      ]
      if candidates.filter_map(stale => stale).min_by(stale => stale.free.at) is some(first) {
        used[access.place.block] = first
      }
    }

    for reach in objects.reaches(at) {
      if reach.access.kind is :free { all_frees.push((at, reach)) }
    }

    for name in local_writes[at] {
      for target in [target_of(name), target_of(name, owner: threads[at])] {
        freer = threads[freed.seen_by(threads[at], target).first()?.at else continue]
        if freer == threads[at] and not used.has(target) { freed.renewed_at[(freer, target)] = at }
      }
    }

    for access in footprint.accesses {
      target = target_block(access)
      if access.kind is :free {
        freed.by_block.get_or_insert(target, []).push(TimedAccess { at, access })
      } else if freed.by_block.get(target)?.first() is some(free) and not used.has(target) {
        if renews(access, free, threads[free.at] == threads[at]) {
          _ = freed.by_block.swap_remove(target)
        }
      }
    }

    found.append(used.values())
  }

  found
}
