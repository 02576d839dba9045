// Gives the words between each pair of arrows, with a ! if they hold an action.
fn flanked_words(line: Str) -> List<Text> {
  top = header.at_row([grid.row_of("A                   B                   C")], 0)
  find(top, grid.row_of(line)).map(flanked => {
    flanked.words.join(" ") + if flanked.has_action() { "!" } else { "" }
  })
}

test "the arrows may be of any style and length" {
  line = each(
    "<-- a b -->",
    "<--a b-->",
    "<- a b ->",
    "<->  <-a b->",
    "<= a b =>",
    "<=== a b ===>",
    "← a b →",
    "◀──── a b ────▶",
    "<<--- a b --->>",
    "<--------------   a     b   -->",
    "<------+--- a | b ---|--->",
    "x = 1 <- a b -> y = 2",
    "use p <-- crash     <-- a b -->",
  )
  expect flanked_words(line) == ["a b"]
}

test "a line may have several markers, and a marker may have short arrows in it" {
  expect flanked_words("<-- a -->           <-- b -->") == ["a", "b"]
  expect flanked_words("<-- state a -> b <- c -->") == ["state a -> b <- c"]
}

test "operators, single arrows and the arrows of two steps have no words between them" {
  line = each(
    "a <--> b",
    "a <--  --> b",
    "--- IPI --->",
    "<--- IPI ---",
    "--> a <--",
    "if (a <= b) => crash",
    "if (x <-1 && p->n)",
    "  <= b) -> crash",
    "use p <-- p->n is stale",
    "use p <-- crash     -> kfree(p)",
    "use p <-- crash     +--> y = 1",
    "use p <-- crash     post() -----------> y = 1",
  )
  expect flanked_words(line) == []
}

test "an action is found among the words" {
  expect flanked_words(each("<--- signal s --->", "<--signal   s-->", "<--| signal s |-->"))
    == ["signal s!"]
  expect flanked_words("<-- woken           signal s -->") == ["woken signal s!"]
  expect flanked_words("<--IPI-- signal s --IPI-->") == ["IPI-- signal s --IPI!"]
  expect flanked_words("<-- n-- -->") == ["n--!"]
  expect flanked_words("<-- asleep -- briefly -->") == ["asleep -- briefly"]
}
