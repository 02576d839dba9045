// Tells a copy of a number from a copy of a pointer. Only a pointer's links two names.
import ./copies
import ./families { Families }
import ./meaning
import ./pointers
import ./story { Step }

// The names that a step shows to be pointers. A verb doesn't, as in `use p`, and nor does a wait,
// which may be for a flag.
fn shown_pointers(step: Step) -> List<Text> {
  var names = meaning.statements(step.code).flat_map(statement => pointers.spelled_out(statement))
  for action in step.meaning.actions {
    if action.sync is some(sync) and sync is not :wait(_) { names.push(action.subject_name) }
    for access in action.accesses {
      pointer = access.pointer() else continue
      if not access.is_to_target() or access.kind is :allocate | :free { names.push(pointer) }
    }
  }

  names
}

// Leaves each copy of a number as an ordinary write.
pub fn unlink(edit steps: List<Step>) {
  if not copies.has_any(steps) { return }
  var linked = Families(steps), shown = Set<Size>()
  for name in steps.flat_map(step => shown_pointers(step)) { _ = shown.add(linked.family(name)) }
  for edit step in steps {
    for edit action in step.meaning.actions {
      action.assignments.retain(made => not made.is_copy or shown.has(linked.family(made.source)))
    }
  }
}
