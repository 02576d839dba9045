import random
import ./findings

const headers: List<Text> = [
  "A       B       C", "| A | B |", "A\tB", "  A  |    B  C", "A|B|C", "A   B |",
]

// The scraps are separated by a ¦.
const scraps: Text =
  "\n¦\n¦\n¦\n¦ ¦ ¦    ¦\t¦|¦|¦+¦-¦--¦-->¦<--¦->¦<¦>¦→¦v¦^¦\\¦/¦.¦(¦)¦[¦]¦*¦&¦=¦;¦,¦++¦"
    + "//¦/*¦*/¦\"¦x¦p¦1¦数¦\u{301}¦\u{1b}¦if ¦int ¦local ¦to ¦write ¦read x¦lock m¦unlock m¦lock¦"
    + "wait s¦signal s¦kfree(p)¦cond_wait(s, m)¦cond_wait(¦malloc("

test "a jumble of scraps is refused or reported, and can't control the terminal" (seed: u64) {
  var rng = random.new(seed)
  var input = headers[rng.below(headers.size)] + "\n"
  choices = scraps.split_text("¦")
  for _ in 0..rng.below(120) { input += choices[rng.below(choices.size)] }
  parsed = story.parse(input) catch _ { return }
  printed = text(parsed, findings.check(parsed))
  expect printed.chars.all(c => c == '\n' or not c.is_unsafe_to_print())
  expect parsed.steps.all(step => printed.contains(step.text))
}
