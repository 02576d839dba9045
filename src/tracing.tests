// Gives each arrow's tail and head, as row:position.
fn traced(text: Str) -> List<Text> {
  arrows(text.lines().map(grid.row_of)).map(found => {
    shaft = if found.has_two_heads { "<>" } else { ">" }
    "{found.tail.at.y}:{found.tail.at.x} {shaft} {found.head.at.y}:{found.head.at.x}"
  })
}

test "straight arrows" {
  expect traced(
    each("a -------> b", "a ===|===> b", "a ───┼───▶ b", "a --IPI--> b", "a -- x --> b")
  ) == ["0:2 > 0:9"]
  expect traced("a <-- b -> c → d") == ["0:4 > 0:2", "0:8 > 0:9", "0:13 > 0:13"]
  expect traced("a <--> b") == ["0:4 <> 0:2", "0:3 <> 0:5"]
}

test "operators and rules aren't arrows" {
  expect traced(
    each("p->q", "->close()", "a <= b", "a => b", "x <-1", "f() ->", "---+---", "v = 1")
  ) == []
}

test "corners" {
  expect traced(
    each("a --+\n    |\n    +--> b", "a --.\n    |\n    '--> b", "a ──┐\n    │\n    └──> b")
  ) == ["0:2 > 2:7"]
  expect traced("    +--> b\n    |\na --+") == ["2:2 > 0:7"]
  expect traced("a\n|\n+--> b") == ["1:0 > 2:3"]
  expect traced("a --+\n    v\n    b") == ["0:2 > 1:4"]
}

test "an arrow may run along the bar between two columns" {
  expect traced("    |\na --+\n    |\n    +--> b\n    |") == ["1:2 > 3:7"]
}

test "slopes" {
  expect traced("a --\n    \\\n     --> b") == ["0:2 > 2:7"]
  expect traced("      /-- b\n     /\na <--") == ["0:8 > 2:2"]
}

test "arrows may cross" {
  expect traced("a --+\nc --|----> d\n    +--> b") == ["1:2 > 1:9", "0:2 > 2:7"]
}

test "an arrow may be crossed right after it bends" {
  expect traced("a --+\nc ------> d\n    |\n    +--> b") == ["1:2 > 1:8", "0:2 > 3:7"]
}

test "a loop ends" { expect traced("+--+--> b\n|  |\n+--+").size == 1 }
