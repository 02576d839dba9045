fn names(text: Str) -> List<Text>? {
  header = try find(text.lines().map(grid.row_of))
  header.names.map(name => name.text)
}

test "names are separated by spaces, tabs or bars" {
  expect names(each("CPU 0  CPU 1", "CPU 0\tCPU 1", "| CPU 0 | CPU 1 |", " *   CPU 0   CPU 1"))
    == ["CPU 0", "CPU 1"]
}

test "prose above the header is skipped" {
  expect names("Fix a race.  It goes\n\nreader  writer") == ["reader", "writer"]
  expect names("It goes like this:  see\n\nA   B\nread x") == ["A", "B"]
  expect names("x = 0\n\nopen()  close()\n------  -------") == ["open()", "close()"]
}

test "a line of steps isn't mistaken for the header" {
  expect names("lock m   read x\nfoo()   bar()") is none
  expect names("reader  writer\nread x\nfoo()   bar()\n-----") == ["reader", "writer"]
  expect names(each("", "only one")) is none
}

test "a line of remarks among the steps isn't mistaken for the header" {
  remarks =
    each("/* thread 1 */  /* thread 2 */", "/* task a  task b */", "<-- core -->  <-- core -->")
  expect names("reader  writer\nfoo()\n{remarks}\nread x") == ["reader", "writer"]
}

test "the names may be written as comments" {
  expect names("It goes like this:  see\n\n/* CPU0 */  /* CPU1 */\nread x")
    == ["/* CPU0 */", "/* CPU1 */"]
}

test "a name may begin with a verb" {
  expect names("Main thread  Signal handler\nx = 1") == ["Main thread", "Signal handler"]
  expect names("write path  read path\n----  ----") == ["write path", "read path"]
}

test "a line of calls or a commit's field isn't taken for the header" {
  expect names("x = 1\nprocess_input()  task_exit()") is none
  expect names("Author:   Ann Lee\n\nreader  writer\nx = 1") == ["reader", "writer"]
}
