// These tests run the real main on a simulated machine. They cover its input and its exit codes,
// and those in reports/ cover what it prints, a topic to a file.
import server/scenarios { CommandResult, run_command, start_command }

const safe_story = "A          B\nwrite x\nsignal s   wait s\n           read x\n"

pub fn with_tool(scene: fn()) {
  scenarios.run(main, autostart: false, files: [("safe", safe_story), ("empty", "")], scene)
}

pub fn expect_report(input: Str, stdout: Str, exit_code: u8) {
  with_tool(() => {
    expect run_command("", input) == CommandResult { exit_code, stdout }
  })
}

pub fn expect_findings(input: Str, ending: Str) {
  with_tool(() => {
    result = run_command("", input)
    expect result.exit_code == 1 and result.stdout.ends_with(ending)
  })
}

test "a safe story exits with 0, from a file or from standard input" with scenarios {
  stdout = """
    line  A          B
          -          -
       2  write x
       3  signal s   wait s
       4             read x

    The drawn order is possible, with no races.

    """
  with_tool(() => {
    expect run_command("safe") == CommandResult { stdout }
    expect run_command(each("", "-"), input: safe_story) == CommandResult { stdout }
  })
}

const readme: Str = embed "../README.md"
const example: Str = embed "../examples/teardown.txt"

test "the example in README.md runs as shown" with scenarios {
  [_, input, _, stdout, ..] = readme.split_text("```\n") else panic("it shows a story and a report")
  expect input == example
  expect_report(input, stdout, exit_code: 1)
}

test "what can't be checked exits with 2" with scenarios {
  with_tool(() => {
    expect run_command("x")
      == CommandResult { exit_code: 2, stderr: "thread-stories: \"x\": no such file or folder\n" }
    expect run_command("empty") == CommandResult {
      exit_code: 2,
      stderr: "thread-stories: no line above the steps names two or more threads, as \"CPU0    CPU1\" would\n",
    }

    scenarios.write_file("binary", [u8(0xff)])
    expect run_command("binary")
      == CommandResult { exit_code: 2, stderr: "thread-stories: the story isn't UTF-8 text\n" }
  })
}

test "a second story with other names is refused" with scenarios {
  input = """
    CPU0                        CPU1
    ----                        ----
    x = 1;
                                if (x)

    After the patch, the two paths look like this:

    Task A                      Task B
    ------                      ------
    lock m; x = 1; unlock m
                                lock m; if (x); unlock m
    """
  stderr = "thread-stories: another story starts on line 8, so give them one at a time\n"
  with_tool(() => {
    expect run_command("", input) == CommandResult { exit_code: 2, stderr }
  })
}

test "a reader that goes away ends the tool with 141" with scenarios {
  with_tool(() => {
    process = start_command("safe")
    process.close_output()
    expect process.wait_for_exit(1m) == 141
  })
}

test "a story with no action that's understood is refused" with scenarios {
  input = """
    CPU0                CPU1
    foo_open()          foo_close()
    """
  stderr = "thread-stories: none of the steps is a read, a write, a free, a lock or a signal\n"
  with_tool(() => {
    expect run_command("", input) == CommandResult { exit_code: 2, stderr }
  })
}
