// Finds the uses of memory that's already been freed. A lock doesn't make one of these safe.
import ./access { Access, spelled }
import ./races { Footprint }

// An access, and the position of its event.
pub data Use { at: Size, access: Access }

pub data StaleUse { free: Use, use: Use }

// Whether a name means a new object after this access. Another thread's assignment may only be
// fetching its own copy of the old pointer, so only the thread that freed it is trusted.
fn renews(access: Access, free: Use, is_same_thread: Bool) -> Bool {
  access.name == free.access.name
    and (access.kind is :allocate or (access.kind is :write and is_same_thread))
}

// The block that an access's name points to.
fn target_block(access: Access) -> Text {
  block = "*{access.name}"
  if spelled(access.place.block) == block { access.place.block } else { block }
}

// Takes the events in the order that they run. `follows` says whether the story really puts one
// after another, and doesn't only have them side by side.
pub fn stale_uses(
  footprints: [Footprint],
  threads: [Size],
  follows: fn(Size, Size) -> Bool,
) -> List<StaleUse> {
  // An object may be freed twice, and a use may be only beside the first of those.
  var freed = Map<Text, List<Use>>(), found = List<StaleUse>()
  for at, footprint in footprints {
    var used = Map<Text, StaleUse>()
    for access in footprint.accesses {
      frees = freed.get(access.place.block) else continue
      if access.kind is not :allocate
          and frees.first_where(free => follows(free.at, at)) is some(free) {
        used[access.place.block] = StaleUse { free, use: Use { at, access } }
      }
    }

    for access in footprint.accesses {
      target = target_block(access)
      if access.kind is :free {
        freed.get_or_insert(target, []).push(Use { at, access })
      } else if freed.get(target)?.first() is some(free) and not used.has(target) {
        if renews(access, free, threads[free.at] == threads[at]) { _ = freed.swap_remove(target) }
      }
    }

    found.append(used.values())
  }

  found
}
