// The rule for races.
import ./access { Access, is_conflict }
import ./objects { Objects }
import ./order { Order, is_chained }
import ./vocabulary { Lock }

// What an event touches, apart from locals, and the locks that its thread holds meanwhile.
pub data Footprint { accesses: List<Access>, locks: List<Lock> = [] }

// Two events, by their positions in an Order.
pub data Pair { first: Size, second: Size }

spec fn changes_what_is_shared(a: Footprint, b: Footprint, aliases: [(Access, Access)]) -> Bool {
  any x in a.accesses {
    any y in b.accesses { is_conflict(x, y, aliases) }
  }
}

pub spec fn is_race(
  footprints: [Footprint],
  objects: Objects,
  order: Order,
  first: Int,
  second: Int,
) -> Bool {
  0 <= first < second < footprints.size
    and changes_what_is_shared(
      footprints[first],
      footprints[second],
      objects.aliases(first, second),
    )
    and not is_chained(order.nodes, first, second)
    and not is_chained(order.nodes, second, first)
    and every mine in footprints[first].locks {
      every theirs in footprints[second].locks { not mine.excludes(theirs) }
    }
}

fn Footprint.conflicts_with(self, other: Footprint, aliases: [(Access, Access)]) -> Bool {
  claim result == changes_what_is_shared(self, other, aliases)

  @accesses.any(mine => other.accesses.any(theirs => mine.conflicts_with(theirs, aliases)))
}

fn Footprint.locks_out(self, other: Footprint) -> Bool {
  @locks.any(mine => other.locks.any(theirs => mine.excludes(theirs)))
}

// Returns the pairs of events that conflict, with neither a chain nor a lock to protect them.
pub fn find(footprints: [Footprint], objects: Objects, order: Order) -> List<Pair> {
  require footprints.size == order.nodes.size
  claim every pair in result { is_race(footprints, objects, order, pair.first, pair.second) }
  claim every second in 0..footprints.size {
    every first in 0..second {
      if is_race(footprints, objects, order, first, second) { result.has(Pair { first, second }) }
    }
  }

  // A thread is never blamed for racing with itself.
  claim every pair in result {
    order.nodes[pair.first].thread != order.nodes[pair.second].thread
  }

  var races = List<Pair>()
  for at in 0..footprints.size { races.append(races_with(footprints, objects, order, at)) }

  races
}

// Returns the races between one event and those before it.
fn races_with(footprints: [Footprint], objects: Objects, order: Order, second: Size) -> List<Pair> {
  require second < footprints.size == order.nodes.size
  claim every pair in result { is_race(footprints, objects, order, pair.first, pair.second) }
  claim every first in 0..second {
    if is_race(footprints, objects, order, first, second) { result.has(Pair { first, second }) }
  }

  theirs = footprints[second]
  if theirs.accesses.is_empty() { return [] }
  var races = List<Pair>()
  for first in 0..second {
    if order.leads(first, second) { continue }
    mine = footprints[first]
    if mine.accesses.is_empty() or mine.locks_out(theirs) { continue }
    if mine.conflicts_with(theirs, objects.aliases(first, second)) {
      races.push(Pair { first, second })
    }
  }

  races
}
