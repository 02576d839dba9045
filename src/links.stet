// Finds the synchronization between threads, and which of it would hold under any timing.
import ./order { Node, Order, is_chained }
import ./progress
import ./replay
import ./rules {
  gives_up, has_all_events, has_arrow, has_events_to, is_order_of, is_ordered, sync_of,
  synchronizes,
}
import ./script { EventId, Thread }
import ./vocabulary { Lock, Subject, Sync }

pub type Cause = arrow | signal(Subject) | lock(subject: Subject, taken: Size)

// Events are given by their positions in `Orders.events`.
pub data Link { from: Size, to: Size, cause: Cause, is_forced: Bool }

pub data Orders {
  events: List<EventId>,
  links: List<Link>,
  drawn: Order,   // by every link
  forced: Order,  // by the forced links alone
}

// Moves each impossible event down below the arrow or the signal that it has to follow, so that
// this chain still orders it. The order of a possible story stays as it is.
pub fn untangled(threads: [Thread], order: [EventId]) -> List<EventId> {
  claim has_all_events(threads, result)

  rank = positions(order)
  var state = progress.start(threads)
  loop {
    invariant every t, cursor in state.cursors { cursor <= threads[t].events.size }
    invariant has_events_to(state.cursors, state.moves)

    unfinished =
      List.filled_by(threads.size, thread => thread).filter(t => state.next(t) is not none)
    first = unfinished.first() else return state.moves
    ready = unfinished.filter(thread => state.missing_cause(thread) is none)
    state.advance(
      ready.min_by(thread => rank[state.next_id(thread)])
        else replay.root_cause(first, thread => state.missing_cause(thread))
    )
  }
}

fn positions(order: [EventId]) -> Map<EventId, Size> {
  var found = Map<EventId, Size>()
  for at, id in order { found[id] = at }
  found
}

// What an event passes on to other threads: a signal, or a lock in the mode that it held it.
spec fn offer(threads: [Thread], id: EventId) -> Sync? {
  match sync_of(threads, id) {
    some(:signal(_)) => sync_of(threads, id)
    some(:unlock(subject, _)) if gives_up(threads, id, Lock { subject, mode: :writing }) =>
      :unlock(subject, :writing)
    some(:unlock(subject, _)) if gives_up(threads, id, Lock { subject, mode: :reading }) =>
      :unlock(subject, :reading)
    else => none
  }
}

// Walks through the events in order, and links each to those that have run.
type Linker {
  threads: [Thread],
  events: [EventId],
  position: Map<EventId, Size> = Map(),
  offers: Map<(Size, Sync), List<Size>> = Map(),  // by thread, where it has made each so far
}

spec fn Linker.has_seen(self, end: Int) -> Bool {
  0 <= end <= @events.size
    and (every id, at in @position { at < end and @events[at] == id })
    and (every at in 0..end { @position.get(@events[at]) is some(latest) and at <= latest })
    and (every key, made in @offers {
      every at in made {
        at < end and @events[at].thread == key.0 and offer(@threads, @events[at]) == key.1
      }
    })
    and (every at in 0..end {
      if offer(@threads, @events[at]) is some(sync) {
        @offers.get((@events[at].thread, sync)) is some(made)
          and made.last() is some(latest)
          and at <= latest
      }
    })
}

fn Linker.note(edit self, at: Size) {
  proved require @has_seen(at)
  claim @has_seen(at + 1) and identical(@threads, old @threads) and @events == old @events

  id = @events[at]
  thread = @threads[id.thread]
  @position[id] = at
  sync = thread.events[id.index].action.sync else return
  if sync is :signal(_) {
    @offers.get_or_insert((id.thread, sync), []).push(at)
  } else if thread.released(id.index) is some(hold) {
    @offers.get_or_insert((id.thread, :unlock(hold.lock.subject, hold.lock.mode)), []).push(at)
  }
}

// Each of these links into `to` stands for synchronization that the story has.
spec fn are_real(threads: [Thread], events: [EventId], to: Int, links: [Link]) -> Bool {
  every link in links {
    link.to == to
      and link.from < to < events.size
      and synchronizes(threads, events[link.from], events[to])
  }
}

// A link from a later event of the same thread will do for one from `from`.
spec fn covers(events: [EventId], links: [Link], from: Int) -> Bool {
  any link in links {
    0 <= from <= link.from < events.size and events[link.from].thread == events[from].thread
  }
}

fn Linker.arrow_links(self, to: Size) -> List<Link> {
  proved require @has_seen(to)
  claim are_real(@threads, @events, to, result)
  claim every from in 0..to {
    if has_arrow(@threads, @events[from], @events[to]) { covers(@events, result, from) }
  }

  id = @events[to]
  var links = List<Link>()
  for tail in @threads[id.thread].events[id.index].after {
    // Only an arrow that closes a cycle can still point backward.
    if @position.get(tail) is some(from) {
      links.push(Link { from, to, cause: :arrow, is_forced: true })
    }
  }

  links
}

// As drawn, a wait follows every signal before it. But it's forced to follow only the signals that
// it couldn't do without, even if every other thread sent all of its own first.
fn Linker.signal_links(self, to: Size, signal: Subject, sender: Size, spare: Int) -> List<Link> {
  proved require @has_seen(to)
    and to < @events.size
    and sync_of(@threads, @events[to]) == :wait(signal)
  claim are_real(@threads, @events, to, result)
  claim every from in 0..to {
    if @events[from].thread == sender and offer(@threads, @events[from]) == :signal(signal) {
      covers(@events, result, from)
    }
  }

  sent = @offers.get((sender, :signal(signal))) else return []
  essential = min(@threads[sender].senders(signal).size - spare, sent.size)
  var links = List<Link>()
  if essential > 0 {
    links.push(Link { from: sent[essential - 1], to, cause: :signal(signal), is_forced: true })
  }

  if essential < sent.size {
    links.push(Link { from: sent[sent.size - 1], to, cause: :signal(signal), is_forced: false })
  }

  links
}

// How many more signals a wait could get than it needs.
fn Linker.spare_signals(self, wait: EventId, signal: Subject) -> Int {
  own = @threads[wait.thread]
  @threads.sum(thread => thread.senders(signal).size)
    - own.senders(signal).size
    + own.sent_before(signal, wait.index)
    - own.events[wait.index].signals_needed
}

// One reader hands nothing to another.
fn Linker.lock_links(self, to: Size, lock: Lock, holder: Size) -> List<Link> {
  proved require @has_seen(to)
    and to < @events.size
    and sync_of(@threads, @events[to]) == :lock(lock)
  claim are_real(@threads, @events, to, result)
  claim every from in 0..to {
    if @events[from].thread == holder
        and offer(@threads, @events[from]) is some(:unlock(subject, mode))
        and subject == lock.subject
        and (mode == :writing or lock.mode is :writing) {
      covers(@events, result, from)
    }
  }

  as_writer = @offers.get((holder, :unlock(lock.subject, :writing)))?.last()
  as_reader = @offers.get((holder, :unlock(lock.subject, :reading)))?.last()
  is_from_reader = lock.mode is :writing and (as_reader else -1) > (as_writer else -1)
  from = (if is_from_reader { as_reader } else { as_writer }) else return []
  hold = @threads[holder].released(@events[from].index)
    else panic("only a lock that's held is passed on")
  taken = @position[EventId { thread: holder, index: hold.since }]
  [Link { from, to, cause: :lock(lock.subject, taken), is_forced: false }]
}

spec fn are_all_links(threads: [Thread], events: [EventId], to: Int, links: [Link]) -> Bool {
  are_real(threads, events, to, links) and every from in 0..to {
    if to < events.size
        and events[from].thread != events[to].thread
        and synchronizes(threads, events[from], events[to]) {
      covers(events, links, from)
    }
  }
}

fn Linker.links_into(self, to: Size) -> List<Link> {
  proved require @has_seen(to)
  claim are_all_links(@threads, @events, to, result)

  id = @events[to]
  sync = @threads[id.thread].events[id.index].action.sync
  spare = if sync is some(:wait(signal)) { @spare_signals(id, signal) } else { 0 }
  var links = @arrow_links(to)
  for other in 0..@threads.size {
    invariant are_real(@threads, @events, to, links)
    invariant every from in 0..to {
      if has_arrow(@threads, @events[from], id)
          or (@events[from].thread < other
            and @events[from].thread != id.thread
            and synchronizes(@threads, @events[from], id)) {
        covers(@events, links, from)
      }
    }

    if other == id.thread { continue }
    if sync is some(:wait(signal)) { links.append(@signal_links(to, signal, other, spare)) }
    if sync is some(:lock(lock)) { links.append(@lock_links(to, lock, other)) }
  }

  links
}

// Returns the links into each event.
fn links_of(threads: [Thread], events: [EventId]) -> List<List<Link>> {
  claim result.size == events.size
  claim every to, links in result { are_all_links(threads, events, to, links) }

  var linker = Linker { threads, events }, found = List<List<Link>>()
  for to in 0..events.size {
    found.push(linker.links_into(to))
    linker.note(to)
  }

  found
}

spec fn are_nodes_of(threads: [Thread], events: [EventId], nodes: [Node]) -> Bool {
  nodes.size == events.size and every to, node in nodes {
    node.thread == events[to].thread
      and (every source in node.sources {
        source < to and synchronizes(threads, events[source], events[to])
      })
      and every from in 0..to {
        if events[from].thread != node.thread and synchronizes(threads, events[from], events[to]) {
          any source in node.sources {
            from <= source < to and events[source].thread == events[from].thread
          }
        }
      }
  }
}

proof fn chains_agree(threads: [Thread], events: [EventId], nodes: [Node], from: Int, to: Int) {
  require are_nodes_of(threads, events, nodes)
  claim is_chained(nodes, from, to) == is_ordered(threads, events, from, to)
  decreases to

  if not (0 <= from < to < nodes.size) { return }
  prove every last in from..to {
    is_chained(nodes, from, last) == is_ordered(threads, events, from, last)
  } by {
    chains_agree(threads, events, nodes, from, last)
  }
}

fn drawn_order(threads: [Thread], events: [EventId], links: [List<Link>]) -> Order {
  proved require links.size == events.size
  proved require every to, into in links { are_all_links(threads, events, to, into) }
  claim is_order_of(threads, events, result)

  nodes = List.filled_by(events.size, to => Node {
    thread: events[to].thread,
    sources: links[to].map(link => link.from),
  })

  prove are_nodes_of(threads, events, nodes)
  prove every from in 0..events.size {
    every to in 0..events.size {
      is_chained(nodes, from, to) == is_ordered(threads, events, from, to)
    }
  } by {
    chains_agree(threads, events, nodes, from, to)
  }

  Order(nodes)
}

fn order_by(events: [EventId], links: [Link]) -> Order {
  var nodes = events.map(id => Node { thread: id.thread, sources: [] })
  for link in links { nodes[link.to].sources.push(link.from) }
  Order(nodes)
}

// A thread is forced to wait for a lock if the holder is forced to have taken it by then. Each
// such link may show that there's another.
fn forced_order(events: [EventId], edit links: List<Link>) -> Order {
  loop {
    forced = order_by(events, links.filter(link => link.is_forced))
    var is_settled = true
    for edit link in links {
      if not link.is_forced and link.cause is :lock(_, taken) and forced.leads(taken, link.to) {
        link.is_forced = true
        if not forced.leads(link.from, link.to) { is_settled = false }
      }
    }

    if is_settled { return forced }
  }
}

// Takes the events in the order that they run.
pub fn orders(threads: [Thread], take events: List<EventId>) -> Orders {
  claim result.events == events and is_order_of(threads, events, result.drawn)

  by_event = links_of(threads, events)
  drawn = drawn_order(threads, events, by_event)
  var links = by_event.join([])
  forced = forced_order(events, edit links)
  Orders { drawn, forced, events, links }
}
