// Decides what each operand touches. An operand is the name that's given to an action on a lock, a
// signal or an atomic, as `done` is in `complete(done)` and `n` is in `atomic_inc(n)`. It may name
// the thing itself or a pointer to it, and is taken for a pointer if the story frees its object.
import ./access { Access, Place, target_of }
import ./copies { History, Reach }
import ./families { Families }
import ./objects { Objects }
import ./reference
import ./story { Step }
import ./tokens
import ./turns { ActionId, action_at }
import ./vocabulary { Action, Assignment }

// An action that goes through each of its operands that's a pointer, to what that points to.
fn followed(action: Action, is_pointer: fn(Str) -> Bool) -> Action {
  var accesses = List<Access>(), assignments = List<Assignment>()
  if action.sync is not none and is_pointer(action.subject_name) {
    named =
      reference.parse(tokens.split(action.subject_name), 0) else panic("it was read as a name")
    accesses = named.access_target(:read)
  }

  for at, access in action.accesses {
    plain = Access { ..access, is_operand: false }
    if access.is_operand and is_pointer(access.name) {
      accesses.push(Access { ..plain, kind: :read })
      accesses.push(Access { ..plain, place: Place { block: target_of(access.name) } })
    } else {
      if action.assignments.first_where(assignment => assignment.at == at) is some(assignment) {
        assignments.push(Assignment { ..assignment, at: accesses.size })
      }

      accesses.push(plain)
    }
  }

  Action { ..action, accesses, assignments }
}

fn operands(action: Action) -> List<Text> {
  var names = action.accesses.filter(access => access.is_operand).map(access => copy access.name)
  if action.sync is not none { names.push(action.subject_name) }
  names
}

// The operands that aren't freed by name, but that copies somewhere link to a name that is.
fn relatives(steps: [Step], freed: Set<Text>) -> Set<Text> {
  var linked = Families(steps), freed_families = Set<Size>(), found = Set<Text>()
  for name in freed { _ = freed_families.add(linked.family(name)) }
  for step in steps {
    for name in step.meaning.actions.flat_map(action => operands(action)) {
      if not freed.has(name) and freed_families.has(linked.family(name)) { _ = found.add(name) }
    }
  }

  found
}

// What a story frees. A variable may be reused, so only its history tells whether a relative leads
// to a freed object. Its turns are the story's actions, in the order on the page.
type Freed { names: Set<Text>, relatives: Set<Text>, objects: Objects, frees: List<Reach> }

fn Freed.new(steps: [Step], ids: [ActionId]) -> Freed {
  var names = Set<Text>()
  for id in ids {
    for access in action_at(steps, id).accesses {
      if access.kind is :free { _ = names.add(access.name) }
    }
  }

  related = relatives(steps, names)
  history = if related.is_empty() {
    History {}
  } else {
    copies.history_on_page(steps, ids, action => {
      followed(action, name => names.has(name) or related.has(name))
    })
  }

  frees = history.reaches.flat_map(own => own.filter(reach => reach.access.kind is :free))
  Freed { names, relatives: related, objects: Objects(history, order: none), frees }
}

fn Freed.has(self, turn: Size, name: Str) -> Bool {
  if not @relatives.has(name) { return @names.has(name) }
  @objects.reaches(turn).any(reach => {
    reach.access.pointer() == name and @frees.any(free => @objects.are_ever_linked(free, reach))
  })
}

// Returns the operands that turned out to be pointers.
pub fn resolve(edit steps: List<Step>) -> Set<Text> {
  ids = turns.in_page_order(steps)
  freed = Freed(steps, ids)
  var pointers = Set<Text>()
  for turn, id in ids {
    edit action = action_at(edit steps, id)
    action = followed(action, name => {
      is_freed = freed.has(turn, name)
      if is_freed { _ = pointers.add(name) }
      is_freed
    })
  }

  pointers
}
