fn names(text: Str) -> List<Text>? {
  header = try find(text.lines().map(grid.row_of))
  header.names.map(name => name.text)
}

test "names are separated by spaces, tabs or bars" {
  expect names(each("CPU 0  CPU 1", "CPU 0\tCPU 1", "| CPU 0 | CPU 1 |", " *   CPU 0   CPU 1"))
    == ["CPU 0", "CPU 1"]
}

test "prose above the header is skipped" {
  expect names("Fix a race.  It goes\n\nreader  writer") == ["reader", "writer"]
  expect names("It goes like this:  see\n\nA   B\nread x") == ["A", "B"]
  expect names("x = 0\n\nopen()  close()\n------  -------") == ["open()", "close()"]
}

test "a line of steps isn't mistaken for the header" {
  expect names("lock m   read x\nfoo()   bar()") is none
  expect names("reader  writer\nread x\nfoo()   bar()\n-----") == ["reader", "writer"]
  expect names(each("", "only one")) is none
}

test "a line of remarks among the steps isn't mistaken for the header" {
  remarks =
    each("/* thread 1 */  /* thread 2 */", "/* task a  task b */", "<-- core -->  <-- core -->")
  expect names("reader  writer\nfoo()\n{remarks}\nread x") == ["reader", "writer"]
}

test "the names may be written as comments" {
  expect names("It goes like this:  see\n\n/* CPU0 */  /* CPU1 */\nread x")
    == ["/* CPU0 */", "/* CPU1 */"]
}

test "a name may begin with a verb" {
  expect names("Main thread  Signal handler\nx = 1") == ["Main thread", "Signal handler"]
  expect names("write path  read path\n----  ----") == ["write path", "read path"]
}

test "a line of calls or a commit's field isn't taken for the header" {
  expect names("x = 1\nprocess_input()  task_exit()") is none
  expect names("Author:   Ann Lee\n\nreader  writer\nx = 1") == ["reader", "writer"]
}

const preambles: List<Text> = [
  "",
  "The race is:\n",
  "commit 1234\nAuthor:     Ann Lee\nDate:   2024-01-01\n\n",
  "It starts with\n\nx = 0\n\n",
]

const titles: List<Text> = [
  "CPU0|CPU1",
  "reader|writer",
  "open()|close()",
  "cpu_up()|cpu_down()",
  "CPU0(reader)|CPU1(writer)",
  "Main thread|Signal handler",
  "write path|read path",
  "Lock holder|Waiter",
  "Task 1:|Task 2:",
  "a name that's far too long to be one|B",
]

const bodies: List<Text> = [
  "x = 1",
  "x = 1\nprocess_input()  task_exit()",
  "x = 1\n\ncpu_idle()  core_init(a)\nlock m  read x",
  "x = 1\nlock m  wake thread",
  "x = 1\n\nlock m  read x\nfoo()  bar()",
]

test "a story's own line of names is its header, or else it's refused" {
  (preamble, title) = (preambles[each(0..preambles.size)], titles[each(0..titles.size)])
  rule = each("", "----  ----\n")
  body = bodies[each(0..bodies.size)]
  found = names("{preamble}{title.replace("|", "   ")}\n{rule}{body}")?.join("|")
  is_plain = (rule != "" or title.contains("CPU")) and not title.contains("too long")
  expect found == title or (found is none and not is_plain)
}
