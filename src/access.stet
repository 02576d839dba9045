// What a step does to memory, and when two such accesses conflict.

pub table Kind | verb: Str {
  read         | "reads"
  write        | "writes"
  allocate     | "allocates"
  free         | "frees"
}

// A variable, such as `p`, or what a pointer points to, such as `*p`. Private memory has a thread
// as its owner, which tells it from other threads' blocks of the same name.
pub data Block { name: Text, owner: Size? = none }

// What a pointer points to.
pub fn target_of(pointer: Str, owner: Size? = none) -> Block { Block { name: "*{pointer}", owner } }

// An object. The fields lead to a part of the block, so `p->a.b` is the block `*p` with the fields
// `a` and `b`.
pub data Place { block: Block, fields: List<Text> = [] }

// The name is the object as the story spells it.
pub data Access {
  kind: Kind,
  place: Place,
  name: Text,
  is_operand: Bool = false,  // set for an atomic's with no `&`, until `operands` has settled it
}

// The pointer that an access goes through last.
pub fn Access.pointer(self) -> Str? { @place.block.name.strip_prefix("*") }

// Whether an access is to what its name points to, as `kfree(p)` is, and not to the named place.
pub fn Access.is_to_target(self) -> Bool { @pointer() == @name }

// Two places are the same object if one of them contains the other.
pub spec fn is_same_object(a: Place, b: Place) -> Bool {
  a.block == b.block
    and every depth in 0..min(a.fields.size, b.fields.size) { a.fields[depth] == b.fields[depth] }
}

// Whether one of the two would contain the other, if they were in the same block.
pub fn Place.has_fields_of(self, other: Place) -> Bool {
  @fields.starts_with(other.fields) or other.fields.starts_with(@fields)
}

pub inline fn Place.overlaps(self, other: Place) -> Bool {
  claim result == is_same_object(self, other)

  @block == other.block and @has_fields_of(other)
}

// The aliases are the pairs of accesses that touch the same object by different names.
pub spec fn is_conflict(a: Access, b: Access, aliases: [(Access, Access)]) -> Bool {
  (is_same_object(a.place, b.place) or aliases.has((a, b)))
    and not (a.kind is :read and b.kind is :read)
}

pub inline fn Access.conflicts_with(self, other: Access, aliases: [(Access, Access)]) -> Bool {
  claim result == is_conflict(self, other, aliases)

  (@kind is not :read or other.kind is not :read)
    and (@place.overlaps(other.place) or aliases.any(((a, b)) => a == self and b == other))
}

pub spec fn changed_name(x: Access, y: Access) -> Str {
  if x.kind is :read { y.name } else { x.name }
}

// Returns one conflict for each object that either side changes.
pub fn conflicts(
  mine: [Access],
  theirs: [Access],
  aliases: [(Access, Access)],
) -> List<(Access, Access)> {
  claim every (x, y) in result { mine.has(x) and theirs.has(y) and is_conflict(x, y, aliases) }
  claim every x in mine {
    every y in theirs {
      if is_conflict(x, y, aliases) {
        any (a, b) in result { changed_name(a, b) == changed_name(x, y) }
      }
    }
  }

  var by_name = Map<Text, (Access, Access)>()
  for i, x in mine {
    for j, y in theirs {
      invariant every name, (a, b) in by_name {
        mine.has(a) and theirs.has(b) and is_conflict(a, b, aliases) and changed_name(a, b) == name
      }

      invariant every a in mine[..i] {
        every b in theirs {
          if is_conflict(a, b, aliases) { by_name.has(changed_name(a, b)) }
        }
      }

      invariant every b in theirs[..j] {
        if is_conflict(x, b, aliases) { by_name.has(changed_name(x, b)) }
      }

      if x.conflicts_with(y, aliases) {
        by_name[if x.kind is :read { y.name } else { x.name }] = (x, y)
      }
    }
  }

  by_name.values()
}
