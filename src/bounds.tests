// A sound story is only numbered if a search gave up, and the report says so just then.
import ./drawing { printed }

const warning = "There were too many orders to try, so a numbered step may be sound.\n"

// Takes each thread's steps, which start on one line.
fn report_of(columns: [List<Text>], below: Str = "") -> Text {
  names = List.filled_by(columns.size, thread => "T{thread}".pad_end(64)).join("")
  rows = List.filled_by(2, y => columns.map(steps => (steps.get(y) else "").pad_end(64)).join(""))
  printed("{names}\n{rows.join("\n")}\n{below}")
}

// Both signals follow the write.
fn relay(bystanders: Size) -> List<List<Text>> {
  start: List<List<Text>> = [["x = 1; signal t; signal s"], ["wait t; signal s"], ["wait s; r = x"]]
  start + List.filled_by(bystanders, _ => ["", "lock m; unlock m"])
}

// The second thread has to get `m` first, and pairs of others contend for their locks meanwhile.
fn standoff(pairs: Size) -> List<List<Text>> {
  start: List<List<Text>> = [
    ["lock m; wait s; unlock m"],
    ["lock m; signal u; wait v; signal s; unlock m"],
    ["wait u; signal v"],
  ]
  start + List.filled_by(2 * pairs, at => ["lock n{at / 2}; wait s; unlock n{at / 2}"])
}

// The first thread has to have its turn at `m` a line before it's due, and the others needn't.
fn early_turn(bystanders: Size) -> List<List<Text>> {
  others: List<List<Text>> = List.filled_by(bystanders, at => ["lock n{at}; read(", "x)"])
  others + [["lock m; unlock(", "m)"], ["lock m; read y"]]
}

test "a sound story is passed, until it's so large that the report warns of its numbers" {
  set_time_limit(120s)
  size: Size = each(0, 1, 3, 20)
  output = report_of(match each("relay", "standoff", "early turn") {
    "relay" => relay(size)
    "standoff" => standoff(size)
    else => early_turn(size)
  })

  expect output.has('[') == (size == 20)
  expect output.ends_with(warning) == (size == 20)
}

test "the warning comes last" {
  expect report_of(relay(20), below: "foo()\nFixes: 123")
    .ends_with("marked ?.\nThe text from line 5 on was skipped.\n{warning}")
}

test "a fault that's certain gets no warning, however many threads there are" {
  fault: List<List<Text>> = each(
    [["x = 1"], ["r = x"]],
    [["unlock n"]],
    [["wait s; x = 1"]],
    [["x = 1; lock n; unlock n"], ["", "lock n; unlock n; r = x"]],
  )
  output = report_of(fault + List.filled_by(20, _ => ["lock m; unlock m"]))
  expect output.has('[') and not output.contains(warning)
}
