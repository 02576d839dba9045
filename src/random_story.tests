// Makes random models, and draws them as stories.
import random
import ./model { Arrow, Model, Move, Sync, Touch, thread_count }

// Each statement, the objects that it reads, and those that it changes.
const statements: List<(Text, Text, Text)> = [
  ("read x", "x *x", ""),
  ("write x", "", "x *x"),
  ("x++", "", "x"),
  ("y = x", "x", "y"),
  ("check y", "y", ""),
  ("write y", "", "y *y"),
  ("if (p)", "p", ""),
  ("use p", "p *p", ""),
  ("x = p->a", "p *p.a", "x"),
  ("p->a = 1", "p", "*p.a"),
  ("p->a.c++", "p", "*p.a.c"),
  ("p->b = 1", "p", "*p.b"),
  ("p = NULL", "", "p"),
  ("p = kmalloc(8)", "", "p *p"),
  ("kfree(p)", "p", "*p"),
  ("free p", "p", "*p"),
]

// What one story is made of. With few statements, its threads often touch the same object.
pub type Recipe { statements: List<Size>, crowding: Int }

pub fn any_recipe(edit rng: random.Rng) -> Recipe {
  Recipe {
    statements: List.filled_by(2 + rng.below(5), _ => rng.below(statements.size)),
    crowding: rng.below(4),
  }
}

pub fn empty_model(edit rng: random.Rng) -> Model {
  var owners = List<Size>()
  for thread in 0..thread_count {
    if rng.below(3) == 0 { owners.push(thread) }
  }

  Model { owners }
}

fn statement(thread: Size, row: Size, choice: Size) -> Move {
  (text, read, changed) = statements[choice]
  touches = read.words().map(path => Touch { path })
    + changed.words().map(path => Touch { path, changes: true })
  Move { thread, row, text, touches }
}

fn synchronization(thread: Size, row: Size, sync: Sync) -> Move {
  text = match sync {
    :lock(name) => "lock {name}"
    :unlock(name) => "unlock {name}"
    :signal(name) => "signal {name}"
    :wait(name) => "wait {name}"
  }

  Move { thread, row, text, sync }
}

fn any_move(model: Model, edit rng: random.Rng, recipe: Recipe, thread: Size, row: Size) -> Move {
  (lock, signal) = if rng.below(3) > 0 { ("m", "s") } else { ("n", "t") }

  // Now and then a thread takes a lock that it has, or releases one that it hasn't.
  releases = model.holds(model.moves.map(_ => true), lock, thread) != (rng.below(16) == 0)
  synchronization(thread, row, match rng.below(9) {
    0..=2 => return statement(thread, row, recipe.statements[rng.below(recipe.statements.size)])
    3 | 4 => :signal(signal)
    5 => :wait(signal)
    else => if releases { :unlock(lock) } else { :lock(lock) }
  })
}

// Adds a move, and perhaps an arrow.
pub fn grown(model: Model, edit rng: random.Rng, recipe: Recipe) -> Model {
  thread: Size = rng.below(thread_count)
  rows = model.row_count()
  row = if rows == 0 or rng.below(4) >= recipe.crowding { rows } else { rows - 1 }
  var next = model
  next.moves.push(any_move(model, edit rng, recipe, thread, row))
  neighbor = if thread == 1 { 2 * rng.below(2) } else { 1 }
  is_joined =
    model.arrows.any(arrow => arrow.row == row and arrow.from + arrow.to == thread + neighbor)
  if rng.below(4) == 0 and not is_joined and not model.step(neighbor, row).is_empty() {
    (from, to) = if rng.below(2) == 0 { (thread, neighbor) } else { (neighbor, thread) }
    next.arrows.push(Arrow { row, from, to })
  }

  next
}

// The line of a model's first row. The names and the declarations are above it.
pub const first_line = 3

pub fn text(model: Model, is_mirrored: Bool) -> Text {
  width = 24 + model.moves.sum(move => move.text.size + 2)
  threads: List<Size> = if is_mirrored { [2, 1, 0] } else { [0, 1, 2] }
  var drawn = threads.map(thread => "T{thread}".pad_end(width)).join("") + "\n"
  for thread in threads {
    drawn += (if model.owners.has(thread) { "local y; if (z)" } else { "if (z)" }).pad_end(width)
  }

  for row in 0..model.row_count() {
    drawn += "\n"
    arrows = model.arrows.filter(arrow => arrow.row == row)
    for at, thread in threads {
      step = model.step(thread, row).map(move => copy model.moves[move].text).join("; ")
      right = threads.get(at + 1)
      drawn += if arrows.any(arrow => arrow.from == thread and right == arrow.to) {
        "{step} ".pad_end(width - 2, '-') + "> "
      } else if arrows.any(arrow => arrow.to == thread and right == arrow.from) {
        "{step} <".pad_end(width - 1, '-') + " "
      } else {
        step.pad_end(width)
      }
    }
  }

  drawn
}
