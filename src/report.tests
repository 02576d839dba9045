import random
import ./findings
import ./layout

const headers: List<Text> = [
  "A       B       C", "| A | B |", "A\tB", "  A  |    B  C", "A|B|C", "A   B |",
]

// The scraps are separated by a ¦.
const scraps: Text =
  "\n¦\n¦\n¦\n¦ ¦ ¦    ¦\t¦|¦|¦+¦-¦--¦-->¦<--¦->¦<¦>¦→¦v¦^¦\\¦/¦.¦(¦)¦[¦]¦*¦&¦=¦;¦,¦++¦"
    + "//¦/*¦*/¦\"¦x¦p¦1¦数¦\u{301}¦\u{1b}¦if ¦int ¦local ¦to ¦write ¦read x¦lock m¦unlock m¦lock¦"
    + "wait s¦signal s¦kfree(p)¦cond_wait(s, m)¦cond_wait(¦malloc(¦"
    + "rlock(m)¦up_read(m)¦trylock m¦trylock¦ for reading¦ fails¦ succeeds¦"
    + "p = x¦x = p->m¦x->m = p¦p->m¦READ_ONCE(¦Node *¦"
    + "double *¦node *¦std::¦:¦, *¦atomic_inc(p)¦atomic_set(¦lock p¦wait(s, m)¦wait(¦free("

test "a jumble of scraps is refused or reported, and can't control the terminal" (seed: u64) {
  var rng = random.new(seed)
  var input = headers[rng.below(headers.size)] + "\n"
  choices = scraps.split_text("¦")
  for _ in 0..rng.below(120) { input += choices[rng.below(choices.size)] }
  parsed = story.parse(input) catch _ { return }
  printed = text(parsed, findings.check(parsed))
  expect printed.chars.all(c => c == '\n' or not c.is_unsafe_to_print())
  expect parsed.steps.all(step => printed.contains(step.text))
}

fn heading(finding: Finding) -> Str {
  match finding {
    :too_early(_, _) | :cannot_take(_) | :not_held(_, _) | :wrong_release(_, _) => "Impossible:"
    :race(_, _) => "Race:"
    :not_forced(_, _, _) => "Not forced:"
    :use_after_free(_, _) => "Use after free:"
    :deadlock(_) => "Deadlock:"
  }
}

test "each finding is explained, by the numbers that its own steps have in the table" (seed: u64) {
  var rng = random.new(seed)
  model = layout.any_model(edit rng)
  style = layout.any_style(edit rng)
  parsed = story.parse(style.text(edit rng, layout.steps_of(model), model.arrows))
  verdict = findings.check(parsed)
  (table, some(below)) = text(parsed, verdict).cut_text("\n\n") else panic("a report has a summary")

  numbered = Set.of(verdict.findings.flat_map(finding => finding.steps())).keys().sorted()
  expect table.count("[") == numbered.size
  for at, number in numbered {
    step = parsed.steps[number]
    line =
      try table.lines().first_where(line => line.trim_start().starts_with("{step.first_line} "))
    expect (try line.cut_text("[{at + 1}]").1).trim_start().starts_with(step.text)
  }

  // A deadlock has a line for each of its threads.
  var explanations = below.lines().filter(line => line.has('['))
  for finding in verdict.findings {
    count = if finding is :deadlock(stalls) { stalls.size } else { 1 }
    own = explanations[..count].join("\n")
    explanations.remove_range(0, count)
    expect own.starts_with(heading(finding)) and own.count("[") == finding.steps().size
    for step in finding.steps() {
      expect own.contains("[{(try numbered.find(step)) + 1}] CPU{parsed.steps[step].thread} ")
    }
  }

  expect explanations == [] and not below.contains("too many orders")
  expect below.contains("order is impossible") == below.contains("Impossible:")
  races = below.count("Race:")
  expect below.contains(if races == 0 { "with no races" } else { "with {races} race" })
}
