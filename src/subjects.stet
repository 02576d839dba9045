// Gives one name to a lock or a signal that copies lead to by several. The replay needs those
// names, so this goes by the order on the page.
import ./access { spelled }
import ./copies { Turn }
import ./objects { Objects }
import ./story { Step }
import ./vocabulary { Sync }

// An action on a lock or a signal, and where to find it.
data Mention { turn: Size, step: Size, index: Size, thread: Size, sync: Sync }

// Each mention's group is known by the position of one of its members.
type Grouping {
  objects: Objects,
  mentions: List<Mention>,
  leaders: List<Size>,
  nested: List<(Size, Size)> = [],  // two different locks that a thread holds at once
}

fn Grouping.group(self, mention: Size) -> Size {
  var at = mention
  while @leaders[at] != at { at = @leaders[at] }
  at
}

fn Grouping.join(edit self, a: Size, b: Size) {
  (mine, theirs) = (@group(a), @group(b))
  @leaders[max(mine, theirs)] = min(mine, theirs)
}

fn Grouping.are_same(self, a: Size, b: Size) -> Bool {
  @objects.have_same_subject(@mentions[a].turn, @mentions[b].turn)
}

// Joins a release to its hold, and any other mention to the last that's spelled the same, unless
// that name has been pointed elsewhere since. Returns those others.
fn Grouping.join_by_name(edit self) -> List<Size> {
  var latest = Map<Text, Size>(), holds = Map<Size, List<Size>>(), others = List<Size>()
  for at in 0..@mentions.size {
    mention = copy @mentions[at]
    name = mention.sync.name()
    edit held = holds.get_or_insert(mention.thread, [])
    if mention.sync is :unlock(_, _) {
      if (held.find_last_where(hold => @are_same(hold, at))
            else held.find_last_where(hold => @mentions[hold].sync.name() == name))
          is some(found) {
        @join(held.remove(found), at)
        continue
      }
    } else if mention.sync is not :signal(_) {
      held.retain(hold => @mentions[hold].sync is :lock(_) or @mentions[hold].sync.name() != name)
      for hold in held {
        if @mentions[hold].sync is :lock(_) and not @are_same(hold, at) { @nested.push((hold, at)) }
      }

      held.push(at)
    }

    if latest.get(name) is some(last) and @are_same(last, at) { @join(last, at) }
    latest[name] = at
    others.push(at)
  }

  others
}

// Where two threads' `p` are copies of `a` and of `b`, each `p->m` is both `a->m` and `b->m`. That
// mustn't make a thread that takes those two wait for itself.
fn Grouping.are_nested(self, a: Size, b: Size) -> Bool {
  groups = [@group(a), @group(b)]
  @nested.any(((outer, inner)) => {
    [@group(outer), @group(inner)] == groups or [@group(inner), @group(outer)] == groups
  })
}

fn Grouping.join_by_copies(edit self, mentions: [Size]) {
  for a in mentions {
    if not @objects.trace.is_subject_copied(@mentions[a].turn) { continue }
    for b in mentions {
      if @group(a) != @group(b) and @are_same(a, b) and not @are_nested(a, b) { @join(a, b) }
    }
  }
}

pub fn unify(edit steps: List<Step>) {
  if not copies.has_any(steps) { return }
  var turns = List<Turn>(), mentions = List<Mention>()
  for at, step in steps {
    for index, action in step.meaning.actions {
      if action.sync is some(sync) {
        mentions.push(Mention { turn: turns.size, step: at, index, thread: step.thread, sync })
      }

      turns.push(Turn { step: at, action })
    }
  }

  trace = copies.traced(steps, turns)
  if not mentions.any(mention => trace.is_subject_copied(mention.turn)) { return }
  leaders = List.filled_by(mentions.size, at => Size(at))
  var grouping = Grouping { objects: Objects(trace, order: none), mentions, leaders }
  grouping.join_by_copies(grouping.join_by_name())

  // A group with one spelling keeps it, and so matches any other with the same.
  var mixed = Set<Size>()
  for at, mention in mentions {
    group = grouping.group(at)
    if mention.sync.name() != mentions[group].sync.name() { _ = mixed.add(group) }
  }

  for at, mention in mentions {
    group = grouping.group(at)
    if not mixed.has(group) { continue }
    edit action = steps[mention.step].meaning.actions[mention.index]
    action.spelling = spelled(mention.sync.name())
    action.sync = mention.sync.renamed("{spelled(mentions[group].sync.name())}\tcopy {group}")
  }
}
