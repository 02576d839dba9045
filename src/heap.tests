// Rule 13. Random stories are run on a real heap, which shares no code with the checker.
import random
import ./chance { pick }
import ./drawing { draw, show }
import ./findings { Finding }
import ./layout
import ./model { Arrow, Model }
import ./random_story
import ./story

// A variable, or a field of the object with some number.
type Cell = (Text, Size?)

// Threads take turns by signals, so there's only one timing. Rows count from 0.
type Machine {
  rows: List<Text> = [],
  thread: Size = 0,
  cells: Map<Cell, Size> = Map(),
  frees: List<List<(Size, Size)>> = [],  // for each object, the rows and threads that freed it
  stale: Set<(Size, Size)> = Set(),      // an object's first free, and a row that uses it later
}

fn Machine.add_row(edit self, thread: Size, text: Str) { @rows.push("| ".repeat(thread) + text) }

fn Machine.switch_to(edit self, thread: Size) {
  if thread == @thread { return }
  signal = "s{@rows.size}"
  @add_row(@thread, "signal {signal}")
  @add_row(thread, "wait {signal}")
  @thread = thread
}

fn Machine.new_object(edit self) -> Size {
  @frees.push([])
  @frees.size - 1
}

fn Machine.touch(edit self, object: Size) {
  if @frees[object].first() is some((row, _)) { _ = @stale.add((row, @rows.size)) }
}

fn Machine.cell(edit self, name: Str) -> Cell {
  (pointer, some(field)) = name.cut_text("->") else return (name, none)
  object = @load(pointer)
  @touch(object)
  (field, object)
}

// Until it's assigned to, each pointer has an object of its own.
fn Machine.load(edit self, name: Str) -> Size {
  cell = @cell(name)
  if not @cells.has(cell) { @cells[cell] = @new_object() }
  @cells[cell]
}

// Each thread has its own variables, so that only `d` is matched by its spelling.
fn any_variable(edit rng: random.Rng, thread: Size) -> Text { "{["a", "b"][rng.below(2)]}{thread}" }

fn any_pointer(edit rng: random.Rng, thread: Size) -> Text {
  if rng.below(3) == 0 { "d->{["f", "g"][rng.below(2)]}" } else { any_variable(edit rng, thread) }
}

// Ways to use the object that P points to. None of them waits for another thread.
const uses: List<Text> = [
  "P->len++",
  "r = atomic_read(P) + 1",
  "mutex_lock(P); mutex_unlock(P)",
  "trylock P fails",
  "complete(P)",
]

// On an object that's never freed, an atomic that writes is taken to write the name.
const uses_of_freed: List<Text> = uses + ["atomic_inc(P)", "atomic_set(P, 0)"]

fn any_use(edit rng: random.Rng, choices: [Text], pointer: Str) -> Text {
  pick(edit rng, choices).replace("P", pointer)
}

fn Machine.step(edit self, edit rng: random.Rng) {
  pointer = any_pointer(edit rng, @thread)
  place = if rng.below(4) == 0 { "{any_variable(edit rng, @thread)}->next" } else { pointer }
  text = match rng.below(8) {
    0..=3 => {
      name = any_variable(edit rng, @thread)
      @cells[(name, none)] = @load(place)
      "{name} = {place}"
    }
    4 => {
      // After a free, only its own thread is trusted to assign.
      is_trusted = @frees[@load(place)].all(((_, thread)) => thread == @thread)
      cell = @cell(place)
      @cells[cell] = @new_object()
      "{place} = {if is_trusted and rng.below(2) == 0 { "get()" } else { "kmalloc(8)" }}"
    }
    5 => {
      object = @load(pointer)
      if rng.below(3) == 0 {
        @touch(object)
        @add_row(@thread, any_use(edit rng, uses_of_freed, pointer))
      }

      @touch(object)
      @frees[object].push((@rows.size, @thread))
      "kfree({pointer})"
    }
    else => {
      object = @load(pointer)
      @touch(object)
      any_use(edit rng, if @frees[object].is_empty() { uses } else { uses_of_freed }, pointer)
    }
  }

  @add_row(@thread, text)
}

fn any_machine(edit rng: random.Rng) -> Machine {
  var machine = Machine {}
  machine.add_row(0, "if (d)")
  for thread in 0..3 {
    machine.switch_to(thread)
    if rng.below(2) == 0 { machine.add_row(thread, "local a{thread}, b{thread}") }
  }

  for _ in 0..rng.below(40) {
    if rng.below(3) == 0 { machine.switch_to(rng.below(3)) }
    machine.step(edit rng)
  }

  machine
}

// The rows of the findings of one kind.
fn Machine.finding_rows(self, is_wanted: fn(Finding) -> Bool) -> Set<(Size, Size)> {
  text = draw(@rows.map(row => row[..]))
  show(text)
  parsed = story.parse(text)
  Set.of(findings.check(parsed).findings.filter(is_wanted).map(finding => {
    rows = finding.steps().map(step => Size(parsed.steps[step].first_line - 2))
    (rows[0], rows[1])
  }))
}

test "the uses after free are just those that happen on a heap" (seed: u64) {
  var rng = random.new(seed)
  machine = any_machine(edit rng)
  expect machine.finding_rows(_ => true) == machine.stale
}

test "writes that nothing orders race just if a heap has them in one object" (seed: u64) {
  var rng = random.new(seed)
  var machine = any_machine(edit rng), writes = List<(Size, Size)>()
  machine.add_row(machine.thread, "signal go")
  for thread in 0..3 {
    pointer = any_pointer(edit rng, thread)
    writes.push((machine.rows.size, machine.load(pointer)))
    machine.add_row(
      thread,
      "{if thread == machine.thread { "" } else { "wait go; " }}{pointer}->len++",
    )
  }

  var expected = Set<(Size, Size)>()
  for (first, mine) in writes {
    for (second, theirs) in writes {
      if first < second and mine == theirs { _ = expected.add((first, second)) }
    }
  }

  expect machine.finding_rows(finding => finding is :race(_, _) | :not_forced(_, _, _)) == expected
}

fn without_copies(explanations: Str) -> List<Text> {
  explanations.lines().filter(line => not line.contains(" copied ")).map(line => copy line)
}

test "a story gets the same findings when its threads go through copies" (seed: u64) {
  var rng = random.new(seed)
  drawn = layout.any_model(edit rng)
  style = layout.Style { ..layout.any_style(edit rng), wraps: false }
  names = layout.own_names.map(name => if rng.below(4) == 0 { "p" } else { copy name })

  // Nothing may assign to `p`, as that would only be assigning to the copy.
  steps = layout.steps_of(drawn).map(row => row.map(step => step.replace("p = ", "z = ")))
  opening = layout.own_names.map(name => "struct buf *{name} = READ_ONCE(p)")
  renamed = steps.map(row => layout.with_names(row, names))
  expected = without_copies(style.explained(seed, opening, steps, drawn.arrows))
  actual = without_copies(style.explained(seed, opening, renamed, drawn.arrows))
  expect actual.map(line => layout.without_own_names(line)) == expected
}

// The findings of a model whose lock `m`, or else whose signal `s`, has another name.
fn findings_when_named(drawn: Model, is_lock: Bool, name: Str) -> Set<(Text, List<Size>)> {
  mentions: List<Text> = if is_lock { [" m", "&m"] } else { ["signal s", "wait s", "(s"] }
  var renamed = drawn
  for edit move in renamed.moves {
    for mention in mentions {
      move.text = move.text.replace(mention, mention[..mention.size - 1] + name)
    }
  }

  text = random_story.text(renamed, is_mirrored: false)
  show(text)
  Set.of(findings.check(story.parse(text)).findings.map(finding => {
    kind = match finding {
      :race(_, _) => "race"
      :not_forced(_, _, _) => "not forced"
      :use_after_free(_, _) => "freed"
      else => "stalled"
    }

    (copy kind, finding.steps())
  }))
}

test "a lock or a signal `p` reads what `*p` does if it's freed, and otherwise nothing" (
  seed: u64,
  is_lock: Bool,
) {
  var rng = random.new(seed)
  drawn = layout.any_model(edit rng)
  is_freed = drawn.moves.any(move => move.touches.any(touch => touch.effect is :frees))
  expect findings_when_named(drawn, is_lock, "p")
    == findings_when_named(drawn, is_lock, if is_freed { "*p" } else { "other" })
}
