// Compares the checker with the model, on random stories.
import random
import ./findings { Touch }
import ./model { Clash, Spot, clash }
import ./random_story
import ./story { Story }

fn is_judged_possible(text: Str) -> Bool {
  not findings.check(story.parse(text)).findings.any(finding => finding.is_impossible())
}

fn spot_of(parsed: Story, step: Size, is_mirrored: Bool) -> Spot {
  column = parsed.steps[step].thread
  (
    parsed.steps[step].first_line - random_story.first_line,
    if is_mirrored { 2 - column } else { column },
  )
}

fn clash_of(parsed: Story, a: Touch, b: Touch, is_mirrored: Bool) -> Clash {
  clash(spot_of(parsed, a.step, is_mirrored), spot_of(parsed, b.step, is_mirrored), a.access.name)
}

test "the checker agrees with trying every interleaving" (seed: u64, is_mirrored: Bool) {
  set_time_limit(120s)
  var rng = random.new(seed)
  recipe = random_story.any_recipe(edit rng)
  var possible = random_story.empty_model(edit rng)

  // An impossible move is checked and then dropped, so that the story can grow long.
  for _ in 0..18 {
    grown = random_story.grown(possible, edit rng, recipe)
    is_possible = grown.is_possible()
    expect is_judged_possible(random_story.text(grown, is_mirrored)) == is_possible
    if is_possible { possible = grown }
  }

  parsed = story.parse(random_story.text(possible, is_mirrored))
  var races = Set<Clash>(), unforced = Set<Clash>()
  for finding in findings.check(parsed).findings {
    if finding is :race(a, b) { _ = races.add(clash_of(parsed, a, b, is_mirrored)) }
    if finding is :not_forced(a, b, _) { _ = unforced.add(clash_of(parsed, a, b, is_mirrored)) }
  }

  // Each race can really happen, and nothing that can happen goes without a number.
  clashes = possible.clashes()
  expect races.difference(clashes).keys() == []
  expect clashes.difference(races.union(unforced)).keys() == []
}
