// Makes random models, and draws them as stories.
import random
import ./model { Arrow, Effect, Model, Move, Spot, Sync, Touch, Way, thread_count }

// Each statement, the objects that it reads, what else it does, and to which.
const statements: List<(Text, Text, Effect, Text)> = [
  ("read x", "x *x", :writes, ""),
  ("write x", "", :writes, "x *x"),
  ("if (*x)", "x *x", :writes, ""),
  ("x++", "", :writes, "x"),
  ("y = x", "x", :writes, "y"),
  ("check y", "y", :writes, ""),
  ("write y", "", :writes, "y *y"),
  ("if (p)", "p", :writes, ""),
  ("use p", "p *p", :writes, ""),
  ("x = p->a", "p *p.a", :writes, "x"),
  ("p->a = 1", "p", :writes, "*p.a"),
  ("p->a.c++", "p", :writes, "*p.a.c"),
  ("p->b = 1", "p", :writes, "*p.b"),
  ("p = NULL", "", :writes, "p"),
  ("p = kmalloc(8)", "", :allocates, "p *p"),
  ("kfree(p)", "p", :frees, "*p"),
  ("free p", "p", :frees, "*p"),
]

// What one story is made of. With few statements, its threads often touch the same object.
pub type Recipe {
  statements: List<Size>,
  crowding: Int,
  wraps: Bool,
  hoards: Bool,
  has_readers: Bool,
  has_tries: Bool,
  prefix: Text,
}

// In half of the stories `p` is freed, and in some it has a lock and a signal inside it. Some use
// a copy of `x`, as a number or as a pointer.
pub fn any_recipe(edit rng: random.Rng) -> Recipe {
  var chosen: List<Size> = List.filled_by(2 + rng.below(4), _ => rng.below(statements.size))
  if rng.below(2) == 0 { chosen.push(statements.size - 1) }
  if rng.below(3) == 0 {
    read = ["read x", "if (*x)"][rng.below(2)]
    chosen.extend(
      ["y = x", "y = x", "write y", "write y", read].filter_map(
        text => statements.find_where(row => row.0 == text)
      )
    )
  }

  Recipe {
    statements: chosen,
    crowding: rng.below(4),
    wraps: rng.below(3) == 0,
    hoards: rng.below(3) == 0,
    has_readers: rng.below(2) == 0,
    has_tries: rng.below(3) == 0,
    prefix: if rng.below(3) == 0 { "p->" } else { "" },
  }
}

pub fn empty_model(edit rng: random.Rng) -> Model {
  var owners = List<Size>()
  for thread in 0..thread_count {
    if rng.below(3) == 0 { owners.push(thread) }
  }

  Model { owners }
}

fn touches(paths: Str, effect: Effect) -> List<Touch> {
  paths.words().map(path => Touch { path, effect })
}

fn statement(thread: Size, row: Size, choice: Size) -> Move {
  (text, read, effect, changed) = statements[choice]
  copied: Text? = match text {
    "y = x" => "*x"
    "x = p->a" => "**p.a"
    else => none
  }

  all = touches(read, :reads) + touches(changed, effect)
  Move { thread, row, text, touches: all, copied, follows_x: text == "if (*x)" }
}

fn synchronization(thread: Size, row: Size, sync: Sync) -> Move {
  (verb, name) = match sync {
    :lock(name) => ("lock", name)
    :unlock(name) => ("unlock", name)
    :signal(name) => ("signal", name)
    :wait(name) => ("wait", name)
  }

  read = if name.strip_prefix("p->") is some(field) { "p *p.{field}" } else { "" }
  way: Way? = if sync is :lock(_) { :to_write } else { none }
  Move { thread, row, text: "{verb} {name}", sync, way, touches: touches(read, :reads) }
}

fn any_lock(edit rng: random.Rng, recipe: Recipe, thread: Size, row: Size, name: Str) -> Move {
  plain = synchronization(thread, row, :lock(name))
  if recipe.has_tries and rng.below(2) == 0 {
    (way, text): (Way, Text) = if recipe.has_readers and rng.below(2) == 0 {
      (:to_read, "if (!read_trylock(&{name}))")
    } else {
      (:to_write, "trylock {name}")
    }

    if rng.below(3) == 0 {
      return Move { ..plain, text: "{text} fails", sync: none, way: none }
    }

    return Move { ..plain, text: "{text} succeeds", way, is_try: true }
  }

  if not recipe.has_readers { return plain }
  match rng.below(6) {
    0 | 1 => Move { ..plain, text: "lock {name} for reading", way: :to_read }
    2 | 3 => Move { ..plain, text: "down_read(&{name})", way: :to_read }
    4 => Move { ..plain, text: "write_lock(&{name})" }
    else => plain
  }
}

// Now and then it's of the wrong kind.
fn any_unlock(edit rng: random.Rng, plain: Move, name: Str, held: Way?) -> Move {
  if rng.below(2) == 0 { return plain }
  if (held == :to_read) != (rng.below(16) == 0) {
    Move { ..plain, text: "read_unlock(&{name})", way: :to_read }
  } else {
    Move { ..plain, text: "write_unlock(&{name})", way: :to_write }
  }
}

fn condition_wait(thread: Size, row: Size, signal: Str, lock: Str) -> List<Move> {
  [
    Move { ..synchronization(thread, row, :unlock(lock)), text: "cond_wait({signal}, {lock})" },
    Move { ..synchronization(thread, row, :wait(signal)), text: "" },
    Move { ..synchronization(thread, row, :lock(lock)), text: "" },
  ]
}

fn any_action(
  model: Model,
  edit rng: random.Rng,
  recipe: Recipe,
  thread: Size,
  row: Size,
) -> List<Move> {
  (lock, signal): (Text, Text) = if rng.below(3) > 0 {
    ("m", "s")
  } else {
    ("{recipe.prefix}n", "{recipe.prefix}t")
  }

  // Threads that grab three locks and seldom let go often end in a deadlock.
  if recipe.hoards and rng.below(3) == 0 {
    all = model.moves.map(_ => true)
    wanted = ["m", "n", "o"].filter(name => not model.holds(all, name, thread))
    free = wanted.filter(name => not model.holds(all, name))
    if (rng.choice(free) else rng.choice(wanted)) is some(name) {
      return [any_lock(edit rng, recipe, thread, row, name)]
    }
  }

  // Now and then a thread takes a lock that it has, or releases one that it hasn't.
  held = model.way_held(model.moves.map(_ => true), lock, thread)
  releases = (held is not none) != (rng.below(if held == :to_read { 4 } else { 16 }) == 0)
  sync: Sync = match rng.below(9) {
    0..=2 => return [statement(thread, row, recipe.statements[rng.below(recipe.statements.size)])]
    3 | 4 => :signal(signal)
    5 => :wait(signal)
    6 if releases => return condition_wait(thread, row, signal, lock)
    else => if releases {
      :unlock(lock)
    } else {
      return [any_lock(edit rng, recipe, thread, row, lock)]
    }
  }

  plain = synchronization(thread, row, sync)
  [
    if recipe.has_readers and sync is :unlock(_) {
      any_unlock(edit rng, plain, lock, held)
    } else {
      plain
    },
  ]
}

// An arrow runs in the gutter between its two columns, and needs that to itself on its ends' rows.
pub fn gutter(arrow: Arrow) -> Size { min(arrow.tail.1, arrow.head.1) }

fn rows(arrow: Arrow) -> List<Size> { [arrow.tail.0, arrow.head.0] }

// Joins a step to one of a neighbor's last few. The arrow may point up the page.
fn any_arrow(model: Model, edit rng: random.Rng, spot: Spot) -> Arrow? {
  neighbor = if spot.1 == 1 { 2 * rng.below(2) } else { 1 }
  recent = model.moves.filter(move => move.thread == neighbor)
  other = (try rng.choice(recent.last_items(2))).spot()
  arrow = if rng.below(2) == 0 {
    Arrow { tail: spot, head: other }
  } else {
    Arrow { tail: other, head: spot }
  }

  is_crowded = model.arrows.any(drawn => {
    gutter(drawn) == gutter(arrow) and rows(drawn).any(row => rows(arrow).has(row))
  })

  if is_crowded { none } else { arrow }
}

// Adds an action, and perhaps an arrow.
pub fn grown(model: Model, edit rng: random.Rng, recipe: Recipe) -> Model {
  thread: Size = rng.below(thread_count)
  height = model.moves.map(move => move.row + 1).max() else 0
  var row = if height == 0 or rng.below(4) >= recipe.crowding { height } else { height - 1 }
  var is_wrapped = recipe.wraps and rng.below(2) == 0
  if model.moves.last_where(move => move.thread == thread) is some(last)
      and last.last_row() >= row {
    if last.row == row or rng.below(2) == 0 {
      (row, is_wrapped) = (last.row, last.is_wrapped)
    } else {
      row += 1
    }
  }

  var next = model
  for move in any_action(model, edit rng, recipe, thread, row) {
    next.moves.push(Move { ..move, is_wrapped })
  }

  if rng.below(4) == 0 and any_arrow(model, edit rng, (row, thread)) is some(arrow) {
    next.arrows.push(arrow)
  }

  next
}

// Draws the arrows that pass to the right of one column, on one row. Each bends in its own lane,
// and they may cross.
pub fn gutter_text(arrows: [Arrow], row: Size, left_thread: Size) -> Text {
  var cells = List.filled(3 * arrows.size + 8, " ")
  for number, arrow in arrows {
    lane = 3 * number + 4
    if min(arrow.tail.0, arrow.head.0) < row < max(arrow.tail.0, arrow.head.0) { cells[lane] = "|" }
    for end in [arrow.tail, arrow.head].filter(end => end.0 == row) {
      is_left = end.1 == left_thread
      (from, to) = if is_left { (1, lane) } else { (lane, cells.size - 2) }
      for x in from..=to { cells[x] = "-" }
      if arrow.tail.0 != arrow.head.0 { cells[lane] = "+" }
      if end == arrow.head and is_left { cells[from] = "<" }
      if end == arrow.head and not is_left { cells[to] = ">" }
    }
  }

  cells.join("")
}

// The line of a model's first row. The names and the declarations are above it.
pub const first_line = 3

pub fn step_text(model: Model, spot: Spot) -> Text {
  texts = model.step(spot).map(at => copy model.moves[at].text)
  texts.filter(text => not text.is_empty()).join("; ")
}

// A wrapped step ends with a declaration that's cut in two, which adds no action to it.
fn cell_text(model: Model, row: Size, thread: Size) -> Text {
  move = model.moves.first_where(
    move => move.thread == thread and move.row <= row <= move.last_row()
  ) else return ""
  if move.row < row { return "sed" }
  step_text(model, move.spot()) + if move.is_wrapped { "; local unu\\" } else { "" }
}

pub fn text(model: Model, is_mirrored: Bool) -> Text {
  threads: List<Size> = if is_mirrored { [2, 1, 0] } else { [0, 1, 2] }
  var lines: List<Text> = List.filled(model.row_count() + 2, "")
  for at, thread in threads {
    right = threads.get(at + 1)
    arrows =
      model.arrows.filter(arrow => right is some(other) and gutter(arrow) == min(thread, other))
    steps = List.filled_by(model.row_count(), row => cell_text(model, row, thread))
    width = max(steps.map(step => step.size).max() else 0, 16)
    full_width = width + gutter_text(arrows, 0, thread).size
    lines[0] += "T{thread}".pad_end(full_width)
    lines[1] += (if model.owners.has(thread) { "local y; if (z)" } else { "if (z)" }).pad_end(
      full_width
    )
    for row, step in steps {
      lines[row + 2] += step.pad_end(width) + gutter_text(arrows, row, thread)
    }
  }

  lines.join("\n")
}
