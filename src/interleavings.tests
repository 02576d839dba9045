// Compares the checker with the model, on random stories.
import random
import ./findings { Touch }
import ./model { Arrow, Clash, Model, Spot, clash }
import ./random_story
import ./story { Story }

// The story is printed, so that `stet test -v` shows it if the test fails.
fn read(model: Model, is_mirrored: Bool) -> Story {
  text = random_story.text(model, is_mirrored)
  for line in text.lines() { Console.print(line.trim_end()) }
  story.parse(text)
}

fn is_judged_possible(parsed: Story) -> Bool {
  not findings.check(parsed).findings.any(finding => finding.is_impossible())
}

fn spot_of(parsed: Story, step: Size, is_mirrored: Bool) -> Spot {
  column = parsed.steps[step].thread
  (
    parsed.steps[step].first_line - random_story.first_line,
    if is_mirrored { 2 - column } else { column },
  )
}

fn clash_of(parsed: Story, a: Touch, b: Touch, is_mirrored: Bool) -> Clash {
  clash(spot_of(parsed, a.step, is_mirrored), spot_of(parsed, b.step, is_mirrored), a.access.name)
}

test "the checker agrees with trying every interleaving" (seed: u64, is_mirrored: Bool) {
  set_time_limit(120s)
  var rng = random.new(seed)
  recipe = random_story.any_recipe(edit rng)
  var possible = random_story.empty_model(edit rng)

  // An impossible move is checked and then dropped, so that the story can grow long.
  for _ in 0..18 {
    grown = random_story.grown(possible, edit rng, recipe)
    is_possible = grown.is_possible()
    expect is_judged_possible(read(grown, is_mirrored)) == is_possible
    if is_possible { possible = grown }
  }

  parsed = read(possible, is_mirrored)
  arrows = parsed.arrows.map(arrow => Arrow {
    tail: spot_of(parsed, arrow.tail, is_mirrored),
    head: spot_of(parsed, arrow.head, is_mirrored),
  })

  expect Set.of(arrows) == Set.of(possible.arrows)

  var races = Set<Clash>(), unforced = Set<Clash>()
  for finding in findings.check(parsed).findings {
    if finding is :race(a, b) { _ = races.add(clash_of(parsed, a, b, is_mirrored)) }
    if finding is :not_forced(a, b, _) { _ = unforced.add(clash_of(parsed, a, b, is_mirrored)) }
  }

  // Each race can really happen, and nothing that can happen goes without a number.
  clashes = possible.clashes()
  expect races.difference(clashes).keys() == []
  expect clashes.difference(races.union(unforced)).keys() == []
}
