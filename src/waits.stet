// Decides what each wait in words is for, which depends on the rest of the story.
import ./story { Step }
import ./vocabulary { Action, Form, Sync }

// A wait is for a lock if the story has one of that name, and no such signal.
fn find_locks(edit steps: List<Step>) {
  var syncs = Set<Sync>()
  for step in steps {
    syncs.extend(step.meaning.actions.filter_map(action => action.sync))
  }

  // A bare "wait for lock" may be all that takes the lock with no name.
  if syncs.has(:unlock("lock")) { _ = syncs.add(:lock("lock")) }
  for edit step in steps {
    for edit action in step.meaning.actions {
      if action.form is not :wait_for_name { continue }
      some(:wait(name)) = action.sync else panic("it's written as a wait")
      if syncs.has(:signal(name)) {
        action.form = :direct  // It's an ordinary wait for a signal.
      } else if syncs.has(:lock(name)) {
        action.sync = :lock(name)
      }
    }

    count = step.meaning.actions.size
    step.meaning.actions.retain(action => not is_bare(action))
    if step.meaning.actions.size < count { step.meaning.is_complete = false }
  }
}

fn is_bare(action: Action) -> Bool {
  action.form is :wait_for_name and action.sync == :wait("lock")
}

// An action, and where to find it.
data Entry { step: Size, index: Size, sync: Sync?, form: Form }

// Of a thread's actions in a row that take one lock, only those in the plainest form count.
fn find_remarks(edit steps: List<Step>) {
  var by_thread = Map<Size, List<Entry>>()
  for at, step in steps {
    for index, action in step.meaning.actions {
      entry = Entry { step: at, index, sync: action.sync, form: action.form }
      by_thread.get_or_insert(step.thread, []).push(entry)
    }
  }

  for _, entries in by_thread {
    for run in entries.chunks_by(entry => entry.sync) {
      if run[0].sync is not some(:lock(_)) { continue }
      plainest = run.map(entry => Int(entry.form)).min()
      for entry in run.filter(entry => Int(entry.form) != plainest) {
        steps[entry.step].meaning.actions[entry.index] = Action { form: :remark }
      }
    }
  }
}

pub fn resolve(edit steps: List<Step>) {
  find_locks(edit steps)
  find_remarks(edit steps)
}
