// What a step does to memory, and when two such accesses conflict.

pub table Kind | verb: Str {
  read         | "reads"
  write        | "writes"
  allocate     | "allocates"
  free         | "frees"
}

// An object. The block is a variable, such as `p`, or what a pointer points to, such as `*p`. The
// fields lead to a part of it, so `p->a.b` is the block `*p` with the fields `a` and `b`.
pub data Place { block: Text, fields: List<Text> = [] }

// The name is the object as the story spells it.
pub data Access { kind: Kind, place: Place, name: Text }

// Two places are the same object if one of them contains the other.
pub spec fn is_same_object(a: Place, b: Place) -> Bool {
  a.block == b.block
    and every depth in 0..min(a.fields.size, b.fields.size) { a.fields[depth] == b.fields[depth] }
}

pub fn Place.overlaps(self, other: Place) -> Bool {
  claim result == is_same_object(self, other)

  @block == other.block and (@fields.starts_with(other.fields) or other.fields.starts_with(@fields))
}

pub fn Access.conflicts_with(self, other: Access) -> Bool {
  (@kind is not :read or other.kind is not :read) and @place.overlaps(other.place)
}
