// Gives each arrow's tail and head, as row:position.
fn traced(text: Str) -> List<Text> {
  arrows(text.lines().map(grid.row_of)).map(found => {
    shaft = if found.has_two_heads { "<>" } else { ">" }
    "{found.tail.at.y}:{found.tail.at.x} {shaft} {found.head.at.y}:{found.head.at.x}"
  })
}

test "straight arrows" {
  expect traced(
    each("a -------> b", "a ===|===> b", "a ───┼───▶ b", "a --IPI--> b", "a -- x --> b")
  ) == ["0:2 > 0:9"]
  expect traced("a <-- b -> c → d") == ["0:4 > 0:2", "0:8 > 0:9", "0:13 > 0:13"]
  expect traced("a <--> b") == ["0:4 <> 0:2", "0:3 <> 0:5"]
}

test "operators and rules aren't arrows" {
  expect traced(
    each("p->q", "->close()", "a <= b", "a => b", "x <-1", "f() ->", "---+---", "v = 1")
  ) == []
}

test "corners" {
  expect traced(
    each("a --+\n    |\n    +--> b", "a --.\n    |\n    '--> b", "a ──┐\n    │\n    └──> b")
  ) == ["0:2 > 2:7"]
  expect traced("    +--> b\n    |\na --+") == ["2:2 > 0:7"]
  expect traced("a\n|\n+--> b") == ["1:0 > 2:3"]
  expect traced("a --+\n    v\n    b") == ["0:2 > 1:4"]
}

test "an arrow may run along the bar between two columns" {
  expect traced("    |\na --+\n    |\n    +--> b\n    |") == ["1:2 > 3:7"]
}

test "slopes" {
  expect traced("a --\n    \\\n     --> b") == ["0:2 > 2:7"]
  expect traced("      /-- b\n     /\na <--") == ["0:8 > 2:2"]
}

test "arrows may cross" {
  expect traced("a --+\nc --|----> d\n    +--> b") == ["1:2 > 1:9", "0:2 > 2:7"]
}

test "an arrow may be crossed right after it bends" {
  expect traced("a --+\nc ------> d\n    |\n    +--> b") == ["1:2 > 1:8", "0:2 > 3:7"]
}

test "a loop ends" { expect traced("+--+--> b\n|  |\n+--+").size == 1 }

test "a label of any length leaves an arrow's ends where they are" {
  label = each("IPI", "send IPI", "is woken by irq 7", "唤醒 it")
  shaft = "-".repeat(each(2, 3, 9))
  line = "{shaft} {label} {shaft}"
  plain = "-".repeat(grid.row_of(line).size)
  template = each("a L> b", "a <L b", "a --+\n    +L> b")
  expect traced(template.replace("L", line)) == traced(template.replace("L", plain))
}

test "an action isn't a label" {
  expect traced(each("a --- free p ---> b", "n-- if empty ---> b")) == ["0:13 > 0:16"]
}

// Each has a level and an upright stroke, and then the four corners.
const pens: List<Text> = ["─│┐└┌┘", "━┃┓┗┏┛", "─│╮╰╭╯", "═║╗╚╔╝"]

test "each kind of box-drawing line makes the same arrows" {
  pen = pens[each(0..pens.size)].char_list()
  plain = each("a ----> b", "a --1\n    |\n    2--> b", "    3-- b\n    |\na <-4")
  var drawn = copy plain, corners = copy plain
  for at, mark in ["-", "|", "1", "2", "3", "4"] {
    drawn = drawn.replace(mark, "{pen[at]}")
    if at >= 2 { corners = corners.replace(mark, "+") }
  }

  expect traced(drawn) == traced(corners) and traced(drawn).size == 1
}
