import ./access { Block, Kind, Place }
import ./copies { History }
import ./order { Node }

fn touch(kind: Kind, block: Str, fields: List<Text> = [], locks: List<Text> = []) -> Footprint {
  Footprint {
    accesses: [Access { kind, place: Place { block: Block { name: block }, fields }, name: block }],
    locks: locks.map(name => Lock { subject: :shared(name), mode: :writing }),
  }
}

// Whether two events of different threads race.
fn do_race(first: Footprint, second: Footprint, sources: List<Size> = []) -> Bool {
  order = Order([Node { thread: 0, sources: [] }, Node { thread: 1, sources }])
  not find([first, second], Objects(History {}, none), order).is_empty()
}

test "one of the two has to change the object" {
  expect not do_race(touch(:read, "x"), touch(:read, "x"))
  expect do_race(touch(:read, "x"), touch(each(Kind.write, Kind.free, Kind.allocate), "x"))
}

test "an object contains its fields, which are apart from each other" {
  expect do_race(touch(:free, "*p"), touch(:read, "*p", ["a"]))
  expect not do_race(touch(:write, "*p", ["a"]), touch(:write, "*p", ["b"]))
  expect not do_race(touch(:write, "x"), touch(:write, "y"))
}

test "a lock protects only if both hold it" {
  expect not do_race(touch(:write, "x", locks: ["m", "n"]), touch(:write, "x", locks: ["n"]))
  expect do_race(touch(:write, "x", locks: ["m"]), touch(:write, "x", locks: ["n"]))
}

test "a link protects" {
  expect not do_race(touch(:write, "x"), touch(:write, "x"), sources: [0])
}
