// Decides whether each try took its lock. Its return value has no say, as libraries differ on that.
import ./story { Step }
import ./vocabulary { Subject }

// Unless its step says otherwise, a try succeeded if its thread's next action on that lock is a
// release.
pub fn resolve(edit steps: List<Step>) {
  var releases_next = Map<(Size, Subject), Bool>()
  for edit step in reverse steps {
    for edit action in reverse step.meaning.actions {
      sync = action.sync else continue
      if not sync.uses_lock() { continue }
      key = (step.thread, copy sync.subject())
      if action.sync is some(:attempt(lock)) and action.outcome is none {
        if releases_next.get(key) == true {
          action.sync = :lock(lock)
          action.outcome = :succeeds
        } else {
          step.meaning.is_complete = false
        }
      }

      releases_next[key] = action.sync is some(:unlock(_, _))
    }
  }
}
