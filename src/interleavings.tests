// Compares the checker with the model, on random stories.
import random
import ./drawing { show }
import ./findings { Stall, Touch, Verdict }
import ./model { Arrow, Clash, Model, Spot, by_copy, clash }
import ./random_story
import ./story

// What the checker makes of a model's story.
data Judged { spots: List<Spot>, arrows: Set<Arrow>, verdict: Verdict }

fn judge(model: Model, is_mirrored: Bool) -> Judged {
  text = random_story.text(model, is_mirrored)
  show(text)
  parsed = story.parse(text)
  spots: List<Spot> = parsed.steps.map(step => {
    row = max(step.first_line - random_story.first_line, 0)
    (row, if is_mirrored { 2 - step.thread } else { step.thread })
  })

  arrows = parsed.arrows.map(arrow => Arrow { tail: spots[arrow.tail], head: spots[arrow.head] })
  Judged { spots, arrows: Set.of(arrows), verdict: findings.check(parsed) }
}

fn Judged.clash(self, a: Touch, b: Touch) -> Clash {
  clash(@spots[a.step], @spots[b.step], if a.copies.is_empty() { a.access.name } else { by_copy })
}

fn Judged.stalled(self, stalls: [Stall]) -> Set<Spot> {
  Set.of(stalls.map(stall => @spots[stall.step]))
}

fn spots(model: Model, moves: [Size]) -> Set<Spot> {
  Set.of(moves.map(at => model.moves[at].spot()))
}

// The model doesn't know which object a copy has once its source is replaced. The one in
// heap.tests does.
fn certain(model: Model, clashes: Set<Clash>) -> Set<Clash> {
  Set.of(clashes.keys().filter(found => found.2 != by_copy or not model.replaces_source()))
}

// An impossible action is shown to `inspect` and then dropped, so that the story can grow long.
fn possible_model(seed: u64, inspect: fn(Model, Bool)) -> Model {
  var rng = random.new(seed)
  recipe = random_story.any_recipe(edit rng)
  var possible = random_story.empty_model(edit rng)
  for _ in 0..18 + rng.below(12) {
    grown = random_story.grown(possible, edit rng, recipe)
    is_possible = not grown.endings().is_empty()
    inspect(grown, is_possible)
    if is_possible { possible = grown }
  }

  possible
}

fn any_possible_model(seed: u64) -> Model {
  possible_model(seed, (_, _) => {})
}

test "a story is impossible just if no timing keeps to it" (seed: u64, is_mirrored: Bool) {
  set_time_limit(120s)
  _ = possible_model(seed, (model, is_possible) => {
    judged = judge(model, is_mirrored)
    expect judged.arrows == Set.of(model.arrows)
    expect judged.verdict.findings.any(finding => finding.is_impossible()) == not is_possible
  })
}

test "each race can happen, and nothing that can happen goes without a number" (
  seed: u64,
  is_mirrored: Bool,
) {
  set_time_limit(120s)
  model = any_possible_model(seed)
  judged = judge(model, is_mirrored)
  var races = Set<Clash>(), unforced = Set<Clash>()
  for finding in judged.verdict.findings {
    if finding is :race(a, b) { _ = races.add(judged.clash(a, b)) }
    if finding is :not_forced(a, b, _) { _ = unforced.add(judged.clash(a, b)) }
  }

  states = model.states()
  stuck = model.endings().flat_map(ending => model.stuck(ending))
  expect races.difference(model.clashes(states, stuck)).keys() == []
  expect certain(model, model.clashes(states, stuck: [])).difference(races.union(unforced)).keys()
    == []
}

test "two accesses are numbered just if either could come first" (seed: u64, is_mirrored: Bool) {
  set_time_limit(120s)
  model = any_possible_model(seed)
  judged = judge(model, is_mirrored)
  reported = Set.of(judged.verdict.findings.filter_map(finding => {
    if finding is :race(a, b) | :not_forced(a, b, _) { judged.clash(a, b) } else { none }
  }))

  overtaken = model.overtaken(model.states())
  unforced = model.unprotected((a, b) => overtaken[a].has(b) and overtaken[b].has(a))
  expect certain(model, unforced).difference(reported).keys() == []

  // A move that's stuck in every timing has no order to compare.
  stuck = model.unprotected((a, b) => overtaken[a].is_empty() or overtaken[b].is_empty())

  // One that's stuck as drawn is using its lock or its signal from when it begins.
  blocked = model.endings().flat_map(ending => model.stuck(ending))
  states = model.states()
  while_blocked = model.clashes(states, blocked).difference(model.clashes(states, stuck: []))
  expect reported.difference(unforced.union(stuck).union(while_blocked)).keys() == []
}

test "the handover that an unforced order rests on can be undone" (seed: u64, is_mirrored: Bool) {
  set_time_limit(120s)
  model = any_possible_model(seed)
  judged = judge(model, is_mirrored)
  overtaken = model.overtaken(model.states())
  for finding in judged.verdict.findings {
    :not_forced(_, second, handover) = finding else continue
    if model.step(judged.spots[second.step]).any(at => overtaken[at].is_empty()) { continue }
    givers = model.step(judged.spots[handover.from])
    expect model.step(judged.spots[handover.to])
      .any(at => givers.any(giver => overtaken[at].has(giver)))
  }
}

test "each use after free can happen as drawn, and one that has to is found" (
  seed: u64,
  is_mirrored: Bool,
) {
  set_time_limit(120s)
  model = any_possible_model(seed)
  judged = judge(model, is_mirrored)
  reported = judged.verdict.findings.filter_map(finding => {
    :use_after_free(free, use) = finding else return none
    (judged.spots[free.step], judged.spots[use.step])
  })

  timings = model.endings().map(ending => model.stale_uses(ending))
  possible = timings.flat_map(stale => {
    stale.map(((free, use)) => (model.moves[free].spot(), model.moves[use].spot()))
  })

  expect reported.filter(pair => not possible.has(pair)) == []
  certain = model.positions().filter(at => timings.all(stale => stale.any(((_, use)) => use == at)))
  expect spots(model, certain).difference(Set.of(reported.map(((_, use)) => use))).keys() == []
}

test "the threads that are deadlocked or still waiting are those that no timing frees" (
  seed: u64,
  is_mirrored: Bool,
) {
  set_time_limit(120s)
  model = any_possible_model(seed)
  judged = judge(model, is_mirrored)
  deadlocked = judged.stalled(judged.verdict.findings.flat_map(finding => {
    if finding is :deadlock(stalls) { stalls } else { [] }
  }))

  endings = model.endings()
  for ending in endings { expect deadlocked == spots(model, model.deadlocked(ending)) }
  stuck = model.positions().filter(at => endings.all(ending => model.stuck(ending).has(at)))
  expect judged.stalled(judged.verdict.waiting) == spots(model, stuck).difference(deadlocked)
}
