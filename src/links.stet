// Finds the synchronization between threads, and which of it would hold under any timing.
import ./order { Node, Order }
import ./progress { Progress }
import ./replay
import ./script { EventId, Thread }

pub type Cause = arrow | signal(Text) | lock(name: Text, taken: Size)

// Events are given by their positions in `Orders.events`.
pub data Link { from: Size, to: Size, cause: Cause, is_forced: Bool }

pub data Orders {
  events: List<EventId>,
  links: List<Link>,
  drawn: Order,   // by every link
  forced: Order,  // by the forced links alone
}

// Moves each impossible event down below the arrow or the signal that it has to follow, so that
// this chain still orders it. The order of a possible story stays as it is.
fn untangled(threads: [Thread], order: [EventId]) -> List<EventId> {
  rank = positions(order)
  var state = progress.start(threads)
  loop {
    unfinished =
      List.filled_by(threads.size, thread => thread).filter(t => state.next(t) is not none)
    first = unfinished.first() else return state.moves
    ready = unfinished.filter(thread => state.missing_cause(thread) is none)
    state.advance(
      ready.min_by(thread => rank[state.next_id(thread)])
        else replay.root_cause(first, thread => state.missing_cause(thread))
    )
  }
}

fn positions(order: [EventId]) -> Map<EventId, Size> {
  var found = Map<EventId, Size>()
  for at, id in order { found[id] = at }
  found
}

// Walks through the events in order, and links each to those that have run.
type Linker {
  state: Progress,
  position: Map<EventId, Size>,
  // by lock and thread, when it was last taken and released
  releases: Map<(Text, Size), (Size, Size)> = Map(),
  links: List<Link> = [],
}

fn Linker.link(edit self, from: EventId, to: EventId, cause: Cause, is_forced: Bool) {
  @links.push(Link { from: @position[from], to: @position[to], cause, is_forced })
}

// As drawn, a wait follows every signal before it. But it's forced to follow only the signals that
// it couldn't do without, even if every other thread sent all of its own first.
fn Linker.link_wait(edit self, wait: EventId, signal: Str, needed: Size) {
  threads = @state.threads
  own = threads[wait.thread]
  available = threads.sum(thread => thread.senders(signal).size)
    - own.senders(signal).size
    + own.sent_before(signal, wait.index)
  for number, thread in threads {
    sent = thread.sent_before(signal, @state.cursors[number])
    if number == wait.thread or sent == 0 { continue }
    senders = thread.senders(signal)
    essential = min(needed - (available - senders.size), sent)
    if essential > 0 {
      @link(EventId { thread: number, index: senders[essential - 1] }, wait, :signal(signal), true)
    }

    if essential < sent {
      @link(EventId { thread: number, index: senders[sent - 1] }, wait, :signal(signal), false)
    }
  }
}

fn Linker.link_lock(edit self, id: EventId, lock: Str) {
  for thread in 0..@state.threads.size {
    if thread != id.thread and @releases.get((lock, thread)) is some((taken, released)) {
      @links.push(Link {
        from: released,
        to: @position[id],
        cause: :lock(lock, taken),
        is_forced: false,
      })
    }
  }
}

fn Linker.run(edit self, id: EventId) {
  thread = @state.threads[id.thread]
  event = thread.events[id.index]
  for tail in event.after {
    // Only an arrow that closes a cycle can still point backward.
    if @position[tail] < @position[id] { @link(tail, id, :arrow, true) }
  }

  match event.action.sync {
    some(:wait(signal)) => @link_wait(id, signal, event.signals_needed)
    some(:lock(lock)) => @link_lock(id, lock)
    some(:unlock(lock)) => if thread.hold(lock, id.index) is some(hold) {
      taken = @position[EventId { thread: id.thread, index: hold.since }]
      @releases[(lock, id.thread)] = (taken, @position[id])
    }
    some(:signal(_)) | none => {}
  }

  @state.advance(id.thread)
}

fn order_by(events: [EventId], links: [Link]) -> Order {
  var nodes = events.map(id => Node { thread: id.thread, sources: [] })
  for link in links { nodes[link.to].sources.push(link.from) }
  Order(nodes)
}

// A thread is forced to wait for a lock if the holder is forced to have taken it by then. Each
// such link may show that there's another.
fn forced_order(events: [EventId], edit links: List<Link>) -> Order {
  loop {
    forced = order_by(events, links.filter(link => link.is_forced))
    var is_settled = true
    for edit link in links {
      if not link.is_forced and link.cause is :lock(_, taken) and forced.leads(taken, link.to) {
        link.is_forced = true
        if not forced.leads(link.from, link.to) { is_settled = false }
      }
    }

    if is_settled { return forced }
  }
}

pub fn orders(threads: [Thread], replayed: [EventId]) -> Orders {
  events = untangled(threads, replayed)
  var linker = Linker { state: progress.start(threads), position: positions(events) }
  for id in events { linker.run(id) }
  var links = linker.links
  forced = forced_order(events, edit links)
  Orders { drawn: order_by(events, links), forced, events, links }
}
