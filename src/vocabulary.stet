// The verbs that a story may use, and what each of them does.
import ./access { Access }
import ./reference { Reference }

pub type Mode = reading | writing

// Which lock or signal an action uses. Each is read as shared, and the passes may find otherwise.
pub type Subject =
  | shared(name: Text)                 // every thread means the same one by this name
  | private(name: Text, thread: Size)  // it's in that thread's private memory
  | linked(group: Size)                // copies lead to it by several names

// A story with just one lock needn't name it.
const default_lock_name = "lock"
pub const unnamed_lock = Subject.shared(default_lock_name)

// A lock, as one thread takes or holds it.
pub data Lock { subject: Subject, mode: Mode }

// Whether two threads can't hold these at once.
pub fn Lock.excludes(self, other: Lock) -> Bool {
  @subject == other.subject and (@mode is :writing or other.mode is :writing)
}

pub type Sync =
  | lock(Lock)
  | attempt(Lock)           // a try that isn't known to have succeeded, and so takes nothing
  | unlock(Subject, Mode?)  // With no mode, it releases either kind.
  | signal(Subject)
  | wait(Subject)

pub fn Sync.uses_lock(self) -> Bool { self is :lock(_) | :attempt(_) | :unlock(_, _) }

pub fn Sync.subject(self) -> edit Subject {
  match edit self {
    :lock(lock) | :attempt(lock) => lock.subject
    :unlock(subject, _) | :signal(subject) | :wait(subject) => subject
  }
}

// How an action is written, from the plainest way of taking a lock to the vaguest.
pub type Form =
  | direct
  | wait_in_mode   // "wait for lock m for reading"
  | wait_for_lock  // "wait for lock m"
  | wait_for_name  // "wait for m", which may be a lock or a signal
  | remark         // a wait for a lock that the action beside it takes

// What became of a try.
pub type Outcome = succeeds | fails

// The write at a position in an action's accesses, whose whole value is the name or field `source`.
// It's a copy if it's to a plain name.
pub data Assignment { at: Size, source: Text, is_copy: Bool }

// One thing that a thread does. Its accesses come after a lock or a wait has ended, and before an
// unlock or a signal.
pub data Action {
  accesses: List<Access> = [],
  assignments: List<Assignment> = [],
  sync: Sync? = none,
  subject_name: Text = "",       // its lock or signal as it's written, which no pass changes
  continues_call: Bool = false,  // set if the action before it is part of the same call
  form: Form = :direct,
  outcome: Outcome? = none,  // for a try, once it's known
}

pub fn Action.is_try(self) -> Bool { @outcome is not none or @sync is some(:attempt(_)) }

// `inspect` and `assign` read and write only the named place, and never what it points to.
pub type Verb =
  | read
  | inspect
  | write
  | assign
  | allocate
  | free
  | lock(Mode)
  | try_lock(Mode, Outcome?)
  | unlock(Mode?)
  | signal
  | wait

table plain_verb(word: Str) -> Verb? {
  "read" or "load" or "use" or "access" or "dereference" => :read
  "check" or "test"                            => :inspect
  "write" or "store" or "set" or "clear" or "update" or "modify" => :write
  "increment" or "decrement" or "initialize"   => :write
  "alloc" or "allocate"                        => :allocate
  "free" or "delete" or "destroy"              => :free
  "lock" or "acquire"                          => :lock(:writing)
  "rlock"                                      => :lock(:reading)
  "trylock"                                    => :try_lock(:writing, none)
  "unlock" or "release"                        => :unlock(none)
  "signal" or "notify" or "wake" or "complete" => :signal
  "wait" or "await"                            => :wait
  else                                         => none
}

// The module `outcomes` puts what became of a try after its name, as in "trylock fails".
fn with_outcome(verb: Verb?, word: Str) -> Verb? {
  some(:try_lock(mode, _)) = verb else return none
  :try_lock(mode, Outcome.from_name(word))
}

// Accepts any case, and the third person, as in "Reads" or "modifies".
pub fn verb(word: Str) -> Verb? {
  if word.cut(' ') is (name, some(outcome)) { return with_outcome(verb(name), outcome) }
  lower = word.lower_ascii()
  if lower.strip_suffix("ies") is some(stem) { return plain_verb("{stem}y") }
  plain_verb(lower) else plain_verb(lower.trim_suffix("s")) else plain_verb(lower.trim_suffix("es"))
}

table plain_function(name: Str) -> Verb? {
  "read_once" or "atomic_read" or "atomic_load" or "rcu_dereference" => :inspect
  "write_once" or "atomic_set" or "atomic_store" or "rcu_assign_pointer" => :assign
  "atomic_inc" or "atomic_dec"            => :assign
  "kfree" or "kvfree" or "vfree" or "kfree_skb" => :free
  "spin_lock" or "mutex_lock"             => :lock(:writing)
  "write_lock" or "down_write" or "rwlock_wrlock" => :lock(:writing)
  "read_lock" or "down_read" or "rwlock_rdlock" or "lock_shared" => :lock(:reading)
  "try_lock" or "spin_trylock" or "mutex_trylock" => :try_lock(:writing, none)
  "write_trylock" or "down_write_trylock" => :try_lock(:writing, none)
  "read_trylock" or "down_read_trylock"   => :try_lock(:reading, none)
  "spin_unlock" or "mutex_unlock" or "rwlock_unlock" => :unlock(none)
  "write_unlock" or "up_write"            => :unlock(:writing)
  "read_unlock" or "up_read" or "unlock_shared" => :unlock(:reading)
  "wake_up" or "wake_up_all" or "complete_all" or "cond_signal" or "cond_broadcast" => :signal
  "wait_event" or "wait_for_completion" or "cond_wait" => :wait
  else                                    => none
}

// These don't change what a function does here. Each is removed once, in this order.
const variant_suffixes: List<Text> = [
  "_nested", "_interruptible", "_killable", "_irqsave", "_irqrestore", "_irq", "_bh",
]

// The verb for a call, which may be one of the usual C functions or any of the words.
pub fn function(name: Str) -> Verb? {
  if name.cut(' ') is (called, some(outcome)) { return with_outcome(function(called), outcome) }
  lower = name.lower_ascii()
  var stem = lower.trim_prefix("raw_").trim_prefix("pthread_")
  for suffix in variant_suffixes { stem = stem.trim_suffix(suffix) }
  plain_function(stem) else plain_verb(lower)
}

// The verb for a call of one of the words, and not of a C function.
pub fn called_word(name: Str) -> Verb? { plain_verb(name.cut(' ').0.lower_ascii()) }

// How many arguments a call is understood with. There's no limit for an allocation or a C function,
// whose later arguments are sizes, flags or conditions.
pub fn max_arguments(name: Str) -> Size? {
  match try called_word(name) {
    :allocate => none
    :write => 2
    else => 1
  }
}

// Takes a function that's in the vocabulary.
pub fn is_atomic(name: Str) -> Bool { name.lower_ascii().contains("atomic_") }

pub fn is_allocator(name: Str) -> Bool { name.ends_with("alloc") or name is "allocate" | "new" }

// A lock or a signal that's part of an object can't be used without touching that object.
fn synchronize(sync: Sync, named: Reference) -> Action {
  accesses = if named.is_behind_pointer() { named.access(:read) } else { [] }
  Action { accesses, sync, subject_name: named.name }
}

fn tried(lock: Lock, outcome: Outcome?) -> Sync {
  if outcome == :succeeds { :lock(lock) } else { :attempt(lock) }
}

fn lock_of(named: Reference, mode: Mode) -> Lock { Lock { subject: :shared(named.name), mode } }

pub fn Verb.applied_to(self, named: Reference) -> Action {
  match self {
    :read => Action { accesses: named.access_both(:read) }
    :inspect => Action { accesses: named.access(:read) }
    :assign => Action { accesses: named.access(:write) }
    :write => Action { accesses: named.access_both(:write) }
    :allocate => Action { accesses: named.access_both(:allocate) }
    :free => Action { accesses: named.access_target(:free) }
    :lock(mode) => synchronize(:lock(lock_of(named, mode)), named)
    :try_lock(mode, outcome) => Action {
      ..synchronize(tried(lock_of(named, mode), outcome), named),
      outcome,
    }
    :unlock(mode) => synchronize(:unlock(:shared(named.name), mode), named)
    :signal => synchronize(:signal(:shared(named.name)), named)
    :wait => synchronize(:wait(:shared(named.name)), named)
  }
}

// An action on the lock with no name. But `release()` may be any function.
pub fn unnamed(word: Str) -> Action? {
  if verb(word) is not none and not word.lower_ascii().contains("lock") { return none }
  found = try (function(word) else verb(word))
  if found is not :lock(_) | :try_lock(_, _) | :unlock(_) { return none }
  found.applied_to(reference.parse([default_lock_name], 0) else panic("a name is a reference"))
}

// A wait on a condition variable gives up its lock, and takes it back afterward.
pub fn condition_wait(condition: Reference, lock: Reference) -> List<Action> {
  [
    Verb.unlock(none).applied_to(lock),
    Action { ..Verb.wait.applied_to(condition), continues_call: true },
    Action { ..Verb.lock(:writing).applied_to(lock), continues_call: true },
  ]
}

pub data Meaning {
  actions: List<Action> = [],
  locals: List<Text> = [],   // the variables that it declares to be its thread's own
  is_complete: Bool = true,  // false if some of the text wasn't understood
}
