// Gives the words between each pair of arrows, with a ! if they hold an action.
fn found(line: Str) -> List<Text> {
  top = header.at_row([grid.row_of("A                   B                   C")], 0)
  find(top, grid.row_of(line)).map(flanked => {
    flanked.words.join(" ") + if flanked.has_action() { "!" } else { "" }
  })
}

test "the arrows may be of any style and length" {
  line = each(
    "<-- a b -->",
    "<--a b-->",
    "<- a b ->",
    "<->  <-a b->",
    "<= a b =>",
    "<=== a b ===>",
    "← a b →",
    "◀──── a b ────▶",
    "<<--- a b --->>",
    "<--------------   a     b   -->",
    "<------+--- a | b ---|--->",
    "x = 1 <- a b -> y = 2",
    "use p <-- crash     <-- a b -->",
  )
  expect found(line) == ["a b"]
}

test "a line may have several markers, and a marker may have short arrows in it" {
  expect found("<-- a -->           <-- b -->") == ["a", "b"]
  expect found("<-- state a -> b <- c -->") == ["state a -> b <- c"]
}

test "operators, single arrows and the arrows of two steps have no words between them" {
  line = each(
    "a <--> b",
    "a <--  --> b",
    "--- IPI --->",
    "<--- IPI ---",
    "--> a <--",
    "if (a <= b) => crash",
    "if (x <-1 && p->n)",
    "  <= b) -> crash",
    "use p <-- p->n is stale",
    "use p <-- crash     -> kfree(p)",
    "use p <-- crash     +--> y = 1",
    "use p <-- crash     post() -----------> y = 1",
  )
  expect found(line) == []
}

test "an action is found among the words" {
  expect found(each("<--- signal s --->", "<--signal   s-->", "<--| signal s |-->"))
    == ["signal s!"]
  expect found("<-- woken           signal s -->") == ["woken signal s!"]
  expect found("<--IPI-- signal s --IPI-->") == ["IPI-- signal s --IPI!"]
  expect found("<-- n-- -->") == ["n--!"]
  expect found("<-- asleep -- briefly -->") == ["asleep -- briefly"]
}
