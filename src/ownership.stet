// Gives each thread its own object, where all that use a pointer allocate into their own.
import ./access { Access, Block, Place, target_of }
import ./meaning
import ./pointers
import ./story { Step }
import ./vocabulary { Action, Lock }

// Returns the pointers whose memory is private to each of several threads.
fn private_pointers(steps: [Step], freed_operands: Set<Text>) -> Set<Text> {
  var declarers = Map<Text, Set<Size>>()
  for step in steps {
    for name in step.meaning.locals { _ = declarers.get_or_insert(name, Set()).add(step.thread) }
  }

  declarers.retain((_, threads) => threads.size > 1)
  if declarers.is_empty() { return Set() }

  var shared = Set<Text>(), has_allocated = Map<(Text, Size), Bool>()
  for step in steps {
    if meaning.skips_action(step.code) {
      shared.extend(declarers.keys().filter(name => step.code.contains(name)))
    }

    for statement in meaning.statements(step.code) {
      for name in pointers.variables(statement) {
        threads = declarers.get(name) else continue
        for effect in pointers.effects(statement, name, is_freed: freed_operands.has(name)) {
          edit is_own = has_allocated.get_or_insert((name, step.thread), false)
          if effect is :allocates { is_own = true }
          is_safe = effect is :clears or (is_own and effect is not :replaces)
          if not is_safe or not threads.has(step.thread) { _ = shared.add(name) }
        }
      }
    }
  }

  for (name, _), is_own in has_allocated {
    if not is_own { _ = shared.add(name) }
  }

  Set.of(declarers.keys()).difference(shared)
}

type Memory {
  pointers: Set<Text>,
  written: Set<Place> = Set(),  // the parts of it that are assigned to
  blocks: Set<Block> = Set(),   // every block that the story touches
}

fn Memory.has(self, access: Access) -> Bool {
  access.pointer() is some(pointer) and @pointers.has(pointer)
}

// Whether an action's lock or signal is in private memory. A field that's assigned to or followed
// may only point to one that's shared.
fn Memory.has_subject(self, accesses: [Access], name: Str) -> Bool {
  if @pointers.has(name) { return true }
  subject = accesses.first_where(access => access.name == name) else return false
  @has(subject)
    and not @blocks.has(target_of(name))
    and not @written.any(place => place.overlaps(subject.place))
}

fn Memory.give_to(self, thread: Size, edit action: Action) {
  if edit action.sync is some(sync) and @has_subject(action.accesses, action.subject_name) {
    sync.subject() = :private(action.subject_name, thread)
  }

  for edit access in action.accesses {
    if @has(access) { access.place.block.owner = thread }
  }
}

pub fn separate(edit steps: List<Step>, freed_operands: Set<Text>) {
  var memory = Memory { pointers: private_pointers(steps, freed_operands) }
  if memory.pointers.is_empty() { return }
  for step in steps {
    for access in step.meaning.actions.flat_map(action => action.accesses) {
      _ = memory.blocks.add(access.place.block)
      if access.kind is :write and memory.has(access) { _ = memory.written.add(access.place) }
    }
  }

  for edit step in steps {
    for edit action in step.meaning.actions { memory.give_to(step.thread, edit action) }
  }
}
