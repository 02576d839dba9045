// Finds the subjects that copies lead to by several names. An action's subject is the lock or the
// signal that it uses, so after `d = dev`, `lock d->m` and `lock dev->m` have the same one. The
// replay needs to know the subjects, so this goes by the order on the page.
import ./copies
import ./objects { Objects }
import ./story { Step }
import ./turns { action_at }
import ./vocabulary { Subject, Sync }

// An action on a lock or a signal.
data Mention { turn: Size, thread: Size, sync: Sync }

// Each mention's group is known by the position of one of its members.
type Grouping {
  objects: Objects,
  mentions: List<Mention>,
  leaders: List<Size>,
  nested: List<(Size, Size)> = [],  // two different locks that a thread holds at once
}

fn Grouping.group(self, mention: Size) -> Size {
  var at = mention
  while @leaders[at] != at { at = @leaders[at] }
  at
}

fn Grouping.join(edit self, a: Size, b: Size) {
  (mine, theirs) = (@group(a), @group(b))
  @leaders[max(mine, theirs)] = min(mine, theirs)
}

fn Grouping.are_same(self, a: Size, b: Size) -> Bool {
  @objects.have_same_subject(@mentions[a].turn, @mentions[b].turn)
}

fn Grouping.have_same_origin(self, a: Size, b: Size) -> Bool {
  @objects.have_same_origin(@mentions[a].turn, @mentions[b].turn)
}

fn Grouping.is_copied(self, mention: Size) -> Bool {
  @objects.history.is_subject_copied(@mentions[mention].turn)
}

// Names are compared as subjects, so that those in private memory differ from thread to thread.
fn Grouping.name(self, mention: Size) -> read Subject { @mentions[mention].sync.subject() }

// Joins a release to its hold, and any other mention to the last that's spelled the same, if they
// have one origin. Returns those others.
fn Grouping.join_by_name(edit self) -> List<Size> {
  var latest = Map<(Subject, Bool), Size>(), holds = Map<Size, List<Size>>(), others = List<Size>()
  for at in 0..@mentions.size {
    mention = copy @mentions[at]
    name = mention.sync.subject()
    edit held = holds.get_or_insert(mention.thread, [])
    if mention.sync is :unlock(_, _) {
      if (held.find_last_where(hold => @are_same(hold, at))
            else held.find_last_where(hold => @mentions[hold].sync.subject() == name))
          is some(found) {
        @join(held.remove(found), at)
        continue
      }
    } else if mention.sync is not :signal(_) {
      held.retain(
        hold => @mentions[hold].sync is :lock(_) or @mentions[hold].sync.subject() != name
      )
      for hold in held {
        if @mentions[hold].sync is :lock(_) and not @are_same(hold, at) { @nested.push((hold, at)) }
      }

      held.push(at)
    }

    key = (copy name, @is_copied(at))
    if latest.get(key) is some(last) and @have_same_origin(last, at) { @join(last, at) }
    latest[key] = at
    others.push(at)
  }

  others
}

// Joining two groups mustn't make a thread that holds both of their locks wait for itself.
fn Grouping.are_nested(self, a: Size, b: Size) -> Bool {
  groups = [@group(a), @group(b)]
  @nested.any(((outer, inner)) => {
    [@group(outer), @group(inner)] == groups or [@group(inner), @group(outer)] == groups
  })
}

// Joins the mentions that have one origin. Returns those that only a variable's spelling links to
// some other, as it does two threads' `q->m` after `q = a` and `q = b`.
fn Grouping.join_by_origin(edit self, mentions: [Size]) -> List<Size> {
  var is_alike = @mentions.map(_ => false)
  for a in mentions {
    if not @is_copied(a) { continue }
    for b in mentions {
      if @group(a) == @group(b) or not @are_same(a, b) { continue }
      if not @have_same_origin(a, b) {
        (is_alike[a], is_alike[b]) = (true, true)
      } else if not @are_nested(a, b) {
        @join(a, b)
      }
    }
  }

  mentions.filter(at => is_alike[at])
}

// Whether one group's mentions have a name that doesn't lead to another group's lock.
fn Grouping.has_own_name(self, mine: [Size], theirs: [Size]) -> Bool {
  var shared = Set.of(theirs.map(at => copy @name(at)))
  for a in mine {
    if not shared.has(@name(a)) and theirs.any(b => @are_same(a, b)) { _ = shared.add(@name(a)) }
  }

  mine.any(at => not shared.has(@name(at)))
}

// Whether a group and those that are spelled like it hold two locks, each with a name of its own.
fn Grouping.has_two_locks(self, mine: [Size], others: [List<Size>]) -> Bool {
  named = others.filter(other => @has_own_name(other, mine))
  any at, a in named {
    @has_own_name(mine, a) or named[..at].any(b => @has_own_name(a, b) and @has_own_name(b, a))
  }
}

// One spelling is one lock, unless the story tells those that it leads to apart by other names.
fn Grouping.join_by_spelling(edit self, mentions: [Size], alike: [Size]) {
  for _, own in alike.group_by(at => @group(at)) {
    group = @group(own[0])
    var others = Set<Size>()
    for b in alike {
      other = @group(b)
      if other != group and not others.has(other) and own.any(a => @are_same(a, b)) {
        _ = others.add(other)
      }
    }

    if others.is_empty() { continue }
    members = mentions.group_by(at => @group(at))
    if @has_two_locks(members[group], others.keys().map(other => members[other])) { continue }
    for other in others {
      if not @are_nested(group, other) { @join(group, other) }
    }
  }
}

pub fn unify(edit steps: List<Step>) {
  if not copies.has_any(steps) { return }
  ids = turns.in_page_order(steps)
  var mentions = List<Mention>()
  for turn, id in ids {
    sync = action_at(steps, id).sync else continue
    mentions.push(Mention { turn, thread: steps[id.step].thread, sync })
  }

  history = copies.history_on_page(steps, ids, action => action)
  if not mentions.any(mention => history.is_subject_copied(mention.turn)) { return }
  leaders = List.filled_by(mentions.size, at => Size(at))
  var grouping = Grouping { objects: Objects(history, order: none), mentions, leaders }
  unmatched = grouping.join_by_name()
  grouping.join_by_spelling(unmatched, alike: grouping.join_by_origin(unmatched))

  // A group with one spelling keeps it, and so matches any other with the same.
  var mixed = Set<Size>()
  for at, mention in mentions {
    group = grouping.group(at)
    if mention.sync.subject() != mentions[group].sync.subject() { _ = mixed.add(group) }
  }

  for at, mention in mentions {
    group = grouping.group(at)
    if not mixed.has(group) { continue }
    edit action = action_at(edit steps, ids[mention.turn])
    edit sync = action.sync else panic("a mention has a subject")
    sync.subject() = :linked(group)
  }
}
