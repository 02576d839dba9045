// Decides what a lock, a signal or an atomic touches. In `complete(done)` and `atomic_inc(n)`, the
// name may be the thing itself. It's known to be a pointer if the story frees its object.
import ./access { Access, Place }
import ./copies { Reach, Trace, Turn }
import ./objects { Objects }
import ./reference
import ./story { Step }
import ./tokens
import ./vocabulary { Action, Assignment }

// An action that goes through each of its operands that's a pointer, to what that points to.
fn followed(action: Action, is_pointer: fn(Str) -> Bool) -> Action {
  var accesses = List<Access>(), assignments = List<Assignment>()
  if action.sync is some(sync) and is_pointer(sync.name()) {
    subject = reference.parse(tokens.split(sync.name()), 0) else panic("it was read as a name")
    accesses = subject.access_target(:read)
  }

  for at, access in action.accesses {
    plain = Access { ..access, is_operand: false }
    if access.is_operand and is_pointer(access.name) {
      accesses.push(Access { ..plain, kind: :read })
      accesses.push(Access { ..plain, place: Place { block: "*{access.name}" } })
    } else {
      if action.assignments.first_where(assignment => assignment.at == at) is some(assignment) {
        assignments.push(Assignment { ..assignment, at: accesses.size })
      }

      accesses.push(plain)
    }
  }

  Action { ..action, accesses, assignments }
}

// What a story frees. The objects' turns are its actions, in the order on the page.
type Freed { names: Set<Text> = Set(), objects: Objects, frees: List<Reach> = [] }

fn Freed.new(steps: [Step]) -> Freed {
  var names = Set<Text>(), turns = List<Turn>()
  for step in steps {
    for action in step.meaning.actions {
      names.extend(action.accesses.filter(access => access.kind is :free).map(free => free.name))
    }
  }

  if names.is_empty() or not copies.has_any(steps) {
    return Freed { names, objects: Objects(Trace {}, order: none) }
  }

  // Any operand may turn out to be a pointer, so all of them are traced.
  for at, step in steps {
    for action in step.meaning.actions {
      turns.push(Turn { step: at, action: followed(action, _ => true) })
    }
  }

  trace = copies.traced(steps, turns)
  frees = trace.reaches.flat_map(own => own.filter(reach => reach.access.kind is :free))
  Freed { names, objects: Objects(trace, order: none), frees }
}

fn Freed.has(self, turn: Size, name: Str) -> Bool {
  @names.has(name) or @objects.reaches(turn).any(reach => {
    reach.access.place.block == "*{name}"
      and @frees.any(free => @objects.are_ever_linked(free, reach))
  })
}

// Returns the operands that turned out to be pointers.
pub fn resolve(edit steps: List<Step>) -> Set<Text> {
  freed = Freed(steps)
  var pointers = Set<Text>(), turn = 0
  for edit step in steps {
    for edit action in step.meaning.actions {
      action = followed(action, name => {
        is_freed = freed.has(turn, name)
        if is_freed { _ = pointers.add(name) }
        is_freed
      })

      turn += 1
    }
  }

  pointers
}
