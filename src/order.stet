// Works out which events come before which, from their threads and the links between threads.

// An event. Its sources are the earlier events that synchronization links it to.
pub data Node { thread: Size, sources: List<Size> }

spec fn is_linked(nodes: [Node], from: Int, to: Int) -> Bool {
  0 <= from < to < nodes.size
    and (nodes[from].thread == nodes[to].thread
      or any source in nodes[to].sources { source == from })
}

// Whether a chain leads from one event to another, along threads and links.
pub spec fn is_chained(nodes: [Node], from: Int, to: Int) -> Bool {
  decreases to

  if not (0 <= from <= to < nodes.size) { return false }
  from == to
    or any last in from..to { is_linked(nodes, last, to) and is_chained(nodes, from, last) }
}

pub fn links_go_forward(nodes: [Node]) -> Bool {
  every at, node in nodes { node.sources.all(source => source < at) }
}

// Whether `latest` is the last event of `thread` that leads to the event `to`.
spec fn is_latest(nodes: [Node], thread: Int, to: Int, latest: Int) -> Bool {
  every from in 0..nodes.size {
    if nodes[from].thread == thread { (from <= latest) == is_chained(nodes, from, to) }
  }
}

// For each event, returns the last event of `thread` that leads to it, or -1 if none does.
fn latest_events(nodes: [Node], thread: Size) -> List<Int> {
  require links_go_forward(nodes)
  claim result.size == nodes.size
  claim every to in 0..nodes.size { is_latest(nodes, thread, to, result[to]) }

  var latest = List<Int>()
  for at in 0..nodes.size {
    invariant latest.size == at

    latest.push(latest_event(nodes, thread, latest))
  }

  latest
}

fn latest_event(nodes: [Node], thread: Size, earlier: [Int]) -> Int {
  proved require links_go_forward(nodes) and earlier.size < nodes.size
  proved require every to in 0..earlier.size { is_latest(nodes, thread, to, earlier[to]) }
  claim is_latest(nodes, thread, earlier.size, result)

  at = earlier.size
  node = nodes[at]
  if node.thread == thread { return at }

  previous = nodes[..at].find_last_where(other => other.thread == node.thread)
  sources = if previous is some(event) { node.sources + [event] } else { node.sources }
  latest = sources.map(source => earlier[source]).max() else -1

  // Every chain to this event passes through one of these sources.
  prove every from in 0..nodes.size {
    is_chained(nodes, from, at)
      == (from == at or any source in sources { is_chained(nodes, from, source) })
  }

  latest
}

// Vector clocks, stored a thread at a time.
pub type Order { pub readonly nodes: List<Node>, latest: List<List<Int>> }
  claim every node in @nodes { node.thread < @latest.size }
  claim every thread, events in @latest {
    events.size == @nodes.size
      and every to in 0..@nodes.size { is_latest(@nodes, thread, to, events[to]) }
  }

pub fn Order.new(nodes: [Node]) -> Order {
  require links_go_forward(nodes)
  claim result.nodes == nodes

  thread_count = nodes.map(node => node.thread + 1).max() else 0
  Order { nodes, latest: List.filled_by(thread_count, thread => latest_events(nodes, thread)) }
}

// An event leads to itself.
pub fn Order.leads(self, from: Size, to: Size) -> Bool {
  require from < @nodes.size and to < @nodes.size
  claim result == is_chained(@nodes, from, to)

  from <= @latest[@nodes[from].thread][to]
}

// However far down the page an event is, no other thread comes before it until a link has
// entered its own thread.
pub proof fn page_orders_nothing(nodes: [Node], from: Size, to: Size) {
  require from < nodes.size and to < nodes.size
  require every at in 0..=to {
    if nodes[at].thread == nodes[to].thread { nodes[at].sources.is_empty() }
  }

  claim if is_chained(nodes, from, to) { nodes[from].thread == nodes[to].thread }
  decreases to

  prove every last in 0..to {
    if nodes[last].thread == nodes[to].thread and is_chained(nodes, from, last) {
      nodes[from].thread == nodes[to].thread
    }
  } by {
    page_orders_nothing(nodes, from, last)
  }
}
