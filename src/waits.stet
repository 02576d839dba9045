// Decides what each wait in words is for, which depends on the rest of the story.
import ./families { Families }
import ./meaning
import ./story { Step }
import ./tokens { arguments, closing_bracket, token_at }
import ./tries
import ./turns { ActionId, action_at }
import ./vocabulary { Action, Form, Lock, Subject, unnamed_lock }

// Puts `cond_wait` in place of the word in each `wait(cv, m)` whose `m` is a lock.
fn with_condition_waits(code: Str, is_lock: fn(Str) -> Bool) -> Text {
  step = meaning.without_labels(code)
  lexed = tokens.read(step)
  var reworded = copy step
  for at, token in reverse lexed.tokens {
    is_call = vocabulary.called_word(token) is some(:wait)
      and token_at(lexed.tokens, at - 1) is not "." | "->"
      and token_at(lexed.tokens, at + 1) == "("
    if not is_call or arguments(lexed.tokens, at + 1).size != 2 { continue }
    close = closing_bracket(lexed.tokens, at + 1) else continue
    (start, open) = (lexed.starts[at], lexed.starts[at + 1])
    call = meaning.of("cond_wait{step[open..=lexed.starts[close]]}")
    if call.actions is [first, ..]
        and first.sync is some(:unlock(_, _))
        and is_lock(first.subject_name) {
      reworded = "{reworded[..start]}cond_wait{reworded[open..]}"
    }
  }

  code[..code.size - step.size] + reworded
}

// `wait(cv, m)` is a condition wait if the story takes `m` as a lock, by any name that copies link
// to it. Until then, it's a call with too many arguments.
pub fn find_condition_waits(edit steps: List<Step>) {
  var linked = Families(steps), locks = Set<Size>()
  for step in steps {
    for action in step.meaning.actions {
      if action.sync is some(:lock(_) | :attempt(_)) {
        _ = locks.add(linked.family(action.subject_name))
      }
    }
  }

  for edit step in steps {
    if step.meaning.is_complete { continue }
    code = with_condition_waits(step.code, name => locks.has(linked.family(name)))
    if code != step.code { (step.meaning, step.code) = (meaning.of(code), code) }
  }
}

// A wait is for a lock if the story has one of that name, and no such signal.
pub fn find_locks(edit steps: List<Step>) {
  var locks = Set<Subject>(), signals = Set<Subject>()
  for step in steps {
    for action in step.meaning.actions {
      match action.sync {
        some(:lock(lock) | :attempt(lock)) => _ = locks.add(lock.subject)
        // A bare "wait for lock" may be all that takes the lock with no name.
        some(:unlock(subject, _)) if subject == unnamed_lock => _ = locks.add(subject)
        some(:signal(subject)) => _ = signals.add(subject)
        else => {}
      }
    }
  }

  for edit step in steps {
    for edit action in step.meaning.actions {
      if action.form is not :wait_for_name { continue }
      some(:wait(subject)) = action.sync else panic("it's written as a wait")
      if signals.has(subject) {
        action.form = :direct  // It's an ordinary wait for a signal.
      } else if locks.has(subject) {
        action.sync = :lock(Lock { subject, mode: :writing })
      }
    }

    count = step.meaning.actions.size
    step.meaning.actions.retain(action => not is_bare(action))
    if step.meaning.actions.size < count { step.meaning.is_complete = false }
  }
}

fn is_bare(action: Action) -> Bool {
  action.form is :wait_for_name and action.sync == :wait(unnamed_lock)
}

// An action, and the lock that it takes, if any.
data Entry { id: ActionId, lock: Lock?, form: Form }

// Of a thread's actions in a row that take one lock, only those in the plainest form count. But
// a wait that asks for the lock in another mode is no remark on them.
pub fn find_remarks(edit steps: List<Step>) {
  var by_thread = Map<Size, List<Entry>>()
  for id in turns.in_page_order(steps) {
    action = action_at(steps, id)
    lock: Lock? = if action.sync is some(:lock(taken)) { taken } else { none }
    by_thread.get_or_insert(steps[id.step].thread, []).push(Entry { id, lock, form: action.form })
  }

  for _, entries in by_thread {
    for run in entries.chunks_by(entry => entry.lock?.subject) {
      if run[0].lock is none { continue }
      plainest = run.map(entry => Int(entry.form)).min()
      taken = Set.of(run.filter(entry => Int(entry.form) == plainest).map(entry => entry.lock))
      for entry in run.filter(entry => Int(entry.form) != plainest) {
        if entry.form is :wait_in_mode and not taken.has(entry.lock) { continue }
        action_at(edit steps, entry.id) = Action { form: :remark }
      }
    }
  }
}
