// Rules 2 and 3 for readers, and what else sets a lock's readers apart from its writers.
import ./drawing { explained, safe }

test "a lock protects two accesses only if one of them holds it for writing" {
  (first, second) = (each("rlock", "lock"), each("rlock", "lock"))
  found = explained(["{first}(m); x++; unlock m", "| {second}(m); x++; unlock m"])
  expect found.contains("Race:") == (first == "rlock" and second == "rlock")
  expect found.contains("Race:") or found == safe
}

test "a handover needs a writer at one end" {
  (first, second) = (each("rlock", "lock"), each("rlock", "lock"))
  found = explained(["x++; {first}(m); unlock m", "| {second}(m); unlock m; x++"])
  expect found.starts_with(
    if first == "rlock" and second == "rlock" { "Race:" } else { "Not forced:" }
  )
}

test "a writer that comes between two readers orders them, as drawn" {
  expect explained(["rlock(m); x++; unlock m", "| | lock m; unlock m", "| rlock(m); x++; unlock m"])
    .starts_with("Not forced:")
}

test "a reader follows a thread's last turn as a writer, and not its later one as a reader" {
  turns = "x++; lock m; unlock m; y++; rlock(m); unlock m"
  expect explained([turns, "| rlock(m); unlock m; x++"]).starts_with("Not forced:")
  expect explained([turns, "| rlock(m); unlock m; y++"]).starts_with("Race:")
}

test "a reader waits for a writer, and a writer for every reader" {
  expect explained(["lock m", "| rlock(m)"])
    .starts_with("Still waiting: B on line 3, for lock m, which A has held since line 2.")
  expect explained(["| rlock(m)", "rlock(m)", "| | lock m"])
    .contains("which B has held for reading since line 2.")
  expect explained(["| rlock(m)", "rlock(m)", "| | lock m", "| unlock m"])
    .contains("which A has held for reading since line 3.")
  expect explained(["rlock(m) | rlock(m)", "| | lock m; x++"]).starts_with("Impossible:")
}

test "a lock that's read twice needs two releases" {
  twice = ["rlock(m)", "rlock(m)", "unlock m"]
  expect explained(twice[..] + ["| lock m; x++"]).contains("held for reading since line 2.")
  expect explained(twice[..] + ["unlock m", "| lock m; x++"]) == safe
}

test "a thread waits even for itself, unless it only reads" {
  expect explained(["rlock(m)", "lock m"])
    .starts_with("Deadlock: [1] A waits for lock m, which A has held for reading since line 2.")
  expect explained(["lock m", "rlock(m)"])
    .starts_with("Deadlock: [1] A waits for lock m, which A has held since line 2.")
}

test "a wait beside a reader's lock is only a remark" {
  expect explained(["rlock(m)", "| rlock(m)", each("| wait for m", "| wait for lock m"), "| x++"])
    == safe
}

test "a wait that asks for the other mode isn't" {
  expect explained(["rlock(m)", "wait for lock m for reading", "unlock m", "| lock m; x++"]) == safe
  expect explained(["rlock(m)", "wait for lock m for writing"]).starts_with("Deadlock:")
}

test "of two writers that both hold a lock, the leftmost is named" {
  expect explained(["| lock m", "lock m; x++", "| | lock m"])
    .contains("Still waiting: C on line 4, for lock m, which A has held since line 3.")
}

test "the wrong kind of release is impossible, and still releases" {
  (steps, mode) =
    each(("down_read(&m); up_write(&m)", "reading"), ("lock m; up_read(&m)", "writing"))
  expect explained([steps, "| lock m; x++"]) == """
    Impossible: [1] A releases lock m, which it holds for {mode}.

    The drawn order is impossible, with no races.
    """
}

test "a thread that has gone on to hold a lock both ways may release either first" {
  releases = each("up_read(&m); up_write(&m)", "up_write(&m); up_read(&m)", "unlock m; up_read(&m)")
  expect explained(["rlock(m); lock m; x++", releases, "| lock m; y++"]).count("Impossible:") == 1
}

test "a deadlock names the earliest reader that's part of it" {
  expect explained(["rlock(m)", "| rlock(m)", "| | lock n; lock m", "| lock n"]) == """
    Deadlock: [2] B waits for lock n, which C has held since line 4.
    Deadlock: [1] C waits for lock m, which B has held for reading since line 3.

    The drawn order is possible, with no races and 1 deadlock.
    """
}

test "circles that overlap are one deadlock" {
  expect explained(["| | rlock(m)", "| rlock(m)", "lock n; lock m", "| lock n | lock n"]) == """
    Deadlock: [1] A waits for lock m, which C has held for reading since line 2.
    Deadlock: [3] C waits for lock n, which A has held since line 4.
    Deadlock: [2] B waits for lock n, which A has held since line 4.

    The drawn order is possible, with no races and 1 deadlock.
    """
  expect explained(["rlock(m) | rlock(m)", "lock m | lock m"]).ends_with("and 1 deadlock.")
}

test "a reader may pass a waiting writer, or wait behind it" {
  start = ["rlock(m)", "| lock m", "| | rlock(m)"]
  expect explained(start[..] + ["| | read x; unlock m", "unlock m", "| x++"]) == safe
  expect explained(start[..] + ["unlock m", "| x++; unlock m", "| | read x"]) == safe
}

test "a reader whose last action is to ask waits behind a writer that still waits" {
  expect explained(["rlock(m)", "| lock m", "| | rlock(m)"]) == """
    Still waiting: B on line 3, for lock m, which A has held for reading since line 2.
    Still waiting: C on line 4, for lock m, which B has waited for since line 3.

    The drawn order is possible, with no races.
    """
}

test "it doesn't if it goes on, if the writer asked no earlier, or if the writer needn't wait" {
  rows = each(
    ["| lock m", "rlock(m)", "read x"],
    ["rlock(m) | lock m"],
    ["rlock(m)", "| lock m"],
    ["| lock m", "| | rlock(m)", "unlock m"],
    ["| lock n; lock n", "rlock(m)"],
  )
  expect not explained(["rlock(m)"][..] + rows).contains("waited for")
}

test "of a writer that holds a lock and one that waits, the earlier is named" {
  expect explained(["lock m", "| lock m", "| | rlock(m)"])
    .contains("C on line 4, for lock m, which A has held since line 2.")
  expect explained(["lock m", "| lock m", "unlock m; lock m; x++", "| | rlock(m)"])
    .contains("C on line 5, for lock m, which B has waited for since line 3.")
}
