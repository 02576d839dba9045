// The verbs that a story may use, and what each of them does.
import ./access { Access }
import ./reference { Reference }

pub type Sync = lock(Text) | unlock(Text) | signal(Text) | wait(Text)

// One thing that a thread does. Its accesses come after a lock or a wait has ended, and before an
// unlock or a signal.
pub data Action { accesses: List<Access> = [], sync: Sync? = none }

pub type Verb = read | write | allocate | free | lock | unlock | signal | wait

table plain_verb(word: Str) -> Verb? {
  "read" or "load" or "use" or "check" or "test" or "access" or "dereference" => :read
  "write" or "store" or "set" or "clear" or "update" or "modify" => :write
  "increment" or "decrement" or "initialize"   => :write
  "alloc" or "allocate"                        => :allocate
  "free" or "delete" or "destroy"              => :free
  "lock" or "acquire"                          => :lock
  "unlock" or "release"                        => :unlock
  "signal" or "notify" or "wake" or "complete" => :signal
  "wait" or "await"                            => :wait
  else                                         => none
}

// Accepts any case, and the third person, as in "Reads" or "modifies".
pub fn verb(word: Str) -> Verb? {
  lower = word.lower_ascii()
  if lower.strip_suffix("ies") is some(stem) { return plain_verb("{stem}y") }
  plain_verb(lower) else plain_verb(lower.trim_suffix("s")) else plain_verb(lower.trim_suffix("es"))
}

// A lock or a signal that's part of an object can't be used without touching that object.
fn synchronize(sync: Sync, subject: Reference) -> Action {
  Action { accesses: if subject.is_behind_pointer() { subject.access(:read) } else { [] }, sync }
}

pub fn Verb.applied_to(self, subject: Reference) -> Action {
  match self {
    :read => Action { accesses: subject.access_both(:read) }
    :write => Action { accesses: subject.access_both(:write) }
    :allocate => Action { accesses: subject.access_both(:allocate) }
    :free => Action { accesses: subject.access_target(:free) }
    :lock => synchronize(:lock(subject.name), subject)
    :unlock => synchronize(:unlock(subject.name), subject)
    :signal => synchronize(:signal(subject.name), subject)
    :wait => synchronize(:wait(subject.name), subject)
  }
}

// A story with just one lock needn't name it.
pub fn Verb.alone(self) -> Action? {
  match self {
    :lock => Action { sync: :lock("lock") }
    :unlock => Action { sync: :unlock("lock") }
    :read | :write | :allocate | :free | :signal | :wait => none
  }
}
