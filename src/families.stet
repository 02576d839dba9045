// Groups the names that copies link, in any thread and anywhere in a story. After `d = dev` and
// `t = d->n`, one family has `d` and `dev`, and another has `t`, `d->n` and `dev->n`.
import ./copies
import ./story { Step }

// A family is known by the position of its leader, which has all of its fields.
data Member { leader: Size, fields: Map<Text, Size> = Map() }

// The first member is no name. Its fields are the variables.
pub type Families { members: List<Member> }

pub fn Families.new(steps: [Step]) -> Families {
  var families = Families { members: [Member { leader: 0 }] }
  for step in steps {
    for action in step.meaning.actions {
      for made in action.assignments.filter(assignment => assignment.is_copy) {
        mine = families.family(action.accesses[made.at].name)
        theirs = families.family(made.source)
        families.join(mine, theirs)
      }
    }
  }

  families
}

fn Families.leader(edit self, member: Size) -> Size {
  var at = member
  while @members[at].leader != at {
    @members[at].leader = @members[@members[at].leader].leader
    at = @members[at].leader
  }

  at
}

// The same field of two linked names is linked too.
fn Families.join(edit self, first: Size, second: Size) {
  var pending: List<(Size, Size)> = [(first, second)]
  while pending.pop() is some((a, b)) {
    (kept, merged) = (@leader(a), @leader(b))
    if kept == merged { continue }
    @members[merged].leader = kept
    for label, field in replace(edit @members[merged].fields, Map()) {
      pending.push((@members[kept].fields.get_or_insert(label, field), field))
    }
  }
}

// A name that no copy links gets a family of its own.
pub fn Families.family(edit self, name: Str) -> Size {
  var at: Size = 0
  for label in copies.labels(name) {
    unused = @members.size
    field = copy @members[at].fields.get_or_insert(label, unused)
    if field == unused { @members.push(Member { leader: unused }) }
    at = @leader(field)
  }

  at
}
