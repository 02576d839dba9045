// Settles the parts of a step's meaning that depend on the rest of its story. `meaning` reads each
// step alone, and these passes then rewrite what it found.
import ./numbers
import ./operands
import ./ownership
import ./story { Step }
import ./subjects
import ./tries
import ./waits

// The order matters. Each pass says what it needs from the others, and what's final after it.
pub fn settle(edit steps: List<Step>) {
  // This reads a step afresh, which would undo any pass before it. It settles `Step.code` and
  // `Meaning.locals`.
  waits.find_condition_waits(edit steps)

  // This needs each step's code and actions, for signs of a pointer. It settles which assignments
  // are copies, and `operands` and `subjects` follow only those.
  numbers.unlink(edit steps)

  // This settles which accesses there are, and clears every `Access.is_operand`.
  freed_operands = operands.resolve(edit steps)

  // This needs all of the accesses, and to know which atomics leave their pointer alone. It
  // settles `Access.place`.
  ownership.separate(edit steps, freed_operands)

  // This needs to know which memory is private, so as to keep the locks in it apart. It settles
  // which lock or signal each action is about, and the other three compare them.
  subjects.unify(edit steps)

  // This settles whether a wait in words is for a lock or a signal, and drops a bare one that's
  // for neither.
  waits.find_locks(edit steps)

  // This needs those locks, since a wait may be a thread's next action on one that it has tried.
  // It settles `Action.outcome` and `Meaning.is_complete`.
  tries.resolve(edit steps)

  // This needs every taking of a lock, since a wait may be a remark on a try that succeeded. It
  // empties each remark, and so settles `Action.sync` and `Action.form`.
  waits.find_remarks(edit steps)
}
