// Lists each step's thread, line and text.
fn steps(text: Str) -> List<Text> {
  story = parse(text)
  story.steps.map(step => "{story.threads[step.thread]}{step.first_line} {step.text}")
}

test "columns may be set off by spaces, tabs or bars" {
  text = each(
    "A         B\n--        --\nlock m\nread x    write y\n          free p",
    "A\t\tB\n\nlock m\nread x\t\twrite y\n\t\tfree p",
    "A       | B\n--------+---\nlock m  |\nread x  | write y\n        | free p",
    "A         B\n        |\nlock m  |\nread x  | write y\n        | free p",
    "| A | B |\n|---|---|\n| lock m | |\n| read x | write y |\n| | free p |",
    "A      │B\r\n───────┼───\r\nlock m │\r\nread x │write y\r\n       │free p\r\n",
  )
  expect steps(text) == ["A3 lock m", "A4 read x", "B4 write y", "B5 free p"]
}

test "names may be centered over their columns" {
  text = """
         A                    B
    lock m
                        x = 1
      read y            free p
    """
  expect steps(text) == ["A2 lock m", "B3 x = 1", "A4 read y", "B4 free p"]
}

test "nested calls stay in their column" {
  text = """
    A                   B
    f()
        g()
            h()
                x = 1
                        read x
    """
  expect steps(text) == ["A2 f()", "A3 g()", "A4 h()", "A5 x = 1", "B6 read x"]
}

test "an argument that's lined up below its bracket stays in its column" {
  text = """
      A                           B
    spin_lock_irqsave(&dev->lock,
                      flags);
                                read x
    """
  expect steps(text) == ["A2 spin_lock_irqsave(&dev->lock, flags);", "B4 read x"]
}

test "one deep indent doesn't move a column that's flush with its name" {
  text = """
    A                   B
    read x              read y
                 x = 1
                       y = 1
    """
  expect steps(text) == ["A2 read x", "B2 read y", "A3 x = 1", "B4 y = 1"]
}

test "a long step may run into the next column, or right up to it" {
  text = """
    A       B
    p->a = p->b + 1
    x = 10; y = 2
    write y read x
    """
  expect steps(text) == ["A2 p->a = p->b + 1", "A3 x = 10;", "B3 y = 2", "A4 write y", "B4 read x"]
}

test "wrapped steps are joined in each column" {
  text = """
    A                  B
    wait for           x = f(a, // first
      done                   b)
    read y
    """
  expect steps(text) == ["A2 wait for done", "B2 x = f(a, // first b)", "A4 read y"]
  expect parse(text).steps[1].meaning.actions[0].accesses.map(access => access.name)
    == ["a", "b", "x"]
}

test "a wrapped step shows where the column of a centered name begins" {
  expect steps("     A             B\nread x       wait for\n                    s")
    == ["A2 read x", "B2 wait for s"]
  start = each("if (", "cond_wait(s,", "read p->", "rea\\")
  expect parse("     A             B\nread x       {start}\n             m").steps[1].thread == 1
}

test "an operator isn't a bar between columns" {
  expect steps("A           | B\nx = a | b   | y |= 1") == ["A2 x = a | b", "B2 y |= 1"]
}

test "wide characters take two positions" {
  expect steps("A            B\nread 数据数  write x") == ["A2 read 数据数", "B2 write x"]
}

test "prose around the story is left out" {
  text = "Fix a race.\n\nA   B\nread x\n\nSo make close() take the lock first.\n\nFixes: 123"
  expect steps(text) == ["A4 read x"]
}

test "closing prose doesn't take a step with it" {
  sentence = "then the worker goes to sleep"
  ending = each("{" ".repeat(32)}{sentence}", "{sentence}\nwait for\n  s", "{sentence} | x = 1")
  expect steps("A                               B\nread x\n\n{ending}")[1].contains(sentence)
  expect steps("A   B\nread x\n\n{sentence}\n____\n$ ./run \\") == ["A2 read x"]
}

test "a story may be quoted in a mail or a comment" {
  margin = each("> ", "> > ", " * ")
  text = ["A       B", "", "read x", "        *p = 1"].map(line => margin + line).join("\n")
  expect steps(text) == ["A3 read x", "B4 *p = 1"]
}

test "a column of times has nothing to understand" {
  expect parse("Time  A       B\nt0    read x").steps.all(step => step.meaning.is_complete)
}

test "threads with one name are told apart" {
  expect parse("worker:  worker:\nread x").threads == ["worker #1", "worker #2"]
}

test "what can't be read" {
  expect parse(each("", "read x   write x")) fails :no_header
  expect parse("A   B\nfoo()  bar()") fails :no_actions
  expect parse("A   B\nread x\n\nA    B\nread y") fails :second_header(4)
}

fn links(text: Str) -> List<Text> {
  story = parse(text)
  story.arrows.map(arrow => "{story.steps[arrow.tail].text} > {story.steps[arrow.head].text}")
}

test "an arrow joins the steps beside it, or else the last above its tail and the first below its head" {
  text = each(
    "A            B\nwrite x ---> read x",
    "A            B\nwrite x ->   read x",
    "A        |   B\nwrite x -|-> read x",
    "A        |   B\nwrite x  |-> read x",
    "A            B\nwrite x -->\n             read x\n             read y",
    "A            B\nread y\nwrite x\n   ------------>\n             read x",
    "A            B\nread x <---- write x",
    "A            B\n             write x\n     <-----\nread x",
    "A        B        C\nwrite x -------->\n         read y   read x",
    "A            B\nwrite x --+\nread y    |  read z\n          +> read x",
    "A            B\n          +> read x\nwrite x --+",
    "A            B\nwrite x ------+\n              v\n             read x",
  )
  expect links(text) == ["write x > read x"]
}

test "an arrow within a column is a remark" {
  text = """
    A                      B
    close()                read x <-- stale
      -> kfree(p)          work()
    use p <-- crash          +--> y = 1
    read y --> 0
    """
  story = parse(text)
  expect story.arrows == [] and story.unfollowed_lines == []
  expect story.steps.map(step => step.meaning.actions.size) == [0, 1, 1, 0, 1, 1, 1]
}

test "an arrow with two heads, or with nothing at one end, isn't followed" {
  story = parse("A            B\nwrite x <--> read x\nwrite y --->")
  expect story.arrows == [] and story.unfollowed_lines == [2, 3]
  expect story.steps.map(step => step.text) == ["write x", "read x", "write y"]
}

test "a marker is printed whole in the column where it begins, and hides no step beside it" {
  text = """
    A                        B
    x = 1 <-- preempted -->  r = x
    <-- woken --> y = 1
          <----- race window -----> r = y
                             <- IRQ ->
    1. <-- a --> x = 2 <-- b --> r = z
    """
  expect steps(text) == [
    "A2 x = 1 <-- preempted -->",
    "B2 r = x",
    "A3 <-- woken --> y = 1",
    "A4 <----- race window ----->",
    "B4 r = y",
    "B5 <- IRQ ->",
    "A6 1. <-- a --> x = 2 <-- b -->",
    "B6 r = z",
  ]

  story = parse(text)
  expect story.arrows == [] and story.unfollowed_lines == []
  expect story.steps.all(step => step.meaning.is_complete)
  expect story.steps.map(step => step.meaning.actions.size) == [1, 1, 1, 0, 1, 0, 1, 1]
}

test "a marker may be in a table whose bars don't line up" {
  expect steps("| A | B |\n| x = 1 | <-- a --> |\n|        | <-- b --> |\n| <-- c --> | |")
    == ["A2 x = 1", "B2 <-- a -->", "B3 <-- b -->", "A4 <-- c -->"]
}

test "an action between two arrows counts, even if an arrow stays in its column" {
  story = parse("A                   B\n<-- x = 1 -->\n                    <-- r = x -->")
  expect story.steps.map(step => step.meaning.actions.size) == [1, 1]
  expect story.arrows == [Arrow { tail: 0, head: 1 }]
}

// Lists each access by its thread and name, with a ? for a step that wasn't understood.
fn touched(text: Str) -> List<Text> {
  story = parse(text)
  story.steps.flat_map(step => {
    accesses = step.meaning.actions.flat_map(action => action.accesses)
    names = accesses.map(access => "{story.threads[step.thread]} {access.name}")
    if step.meaning.is_complete { names } else { names + ["?"] }
  })
}

test "a comment's lines stay in its column, wherever they're lined up" {
  text = each(
    """
      A                               B
      spin_lock(&lock);       /* we will
                                 z = 1; later */ x = 1
                                      y = 1
      """,
    """
      A                               B
                                    /* we will
      x = 1                            z = 1
                                       later */
                                      y = 1
      """,
    """
            A                         B
                              /* we will
      x = 1                      z = 1 */
                                      y = 1
      """,
    """
      A                               B
      x = 1 /* we will
                                z = 1; */
                                      y = 1
      """,
    """
            A                         B
                                /* f(a,
                                     z = 1
      x = 1                      */
                                      y = 1
      """,
    "A\tB\n\t/*\nx = 1\t * z = 1\n\t *\n\t */\n\ty = 1",
    "| A | B |\n| x = 1 | /* we will |\n| | z = 1 */ y = 1 |",
  )
  expect touched(text) == ["A x", "B y"]
}

test "a comment may run on into the next column, and close there" {
  ending = each("some text; z = 1 */", "a longer text ---> z = 1 */", "a longer text.  z = 1 */")
  expect touched("A             B\nx = 1 /*\n   {ending}\n              y = 1") == ["A x", "B y"]
}

test "a comment doesn't hide a step that's one space away in the next column" {
  text = "A           B\n/* z = 100; y = 1\n   z = 1 */ y = 2"
  expect touched(text) == ["B y", "B y"]
}

test "a step that an arrow in a comment points to stays in its own column" {
  expect touched("A           B\n/* a ---------> y = 1\n*/") == ["B y"]
}

test "a marker between two comments is no step" {
  expect links(
    "A                           B\nwrite x\n/* a */ <-- b --> /* c */\n   ------------------------> read x"
  ) == ["write x > read x"]
}

test "what only looks like the start or the end of a comment hides nothing" {
  start = each(`x = "/*"`, "x = 1 // /*", "x = 1 /* a */", "x = 1 /*/ a */")
  expect touched("A                B\n{start}\ny = 1 // */") == ["A x", "A y"]
  expect touched("A                B\nx = 1 /* a\ny = 1            // */") == ["A x", "A y"]
}

test "the end of a comment in another column closes nothing, even below a centered name" {
  text = """
          A                 B
    x = 1 /* a
    y = 1
                        z = 1; */
    """
  expect touched(text) == ["A x", "A y", "B z", "?"]
}

test "a comment that isn't closed doesn't swallow a line that's joined to it" {
  expect touched("A                B\nx = /* a\ny") == ["A y", "A x"]
  start = each("/* see spin_", "// see p->", "/* a\\")
  expect touched("A                B\nx = 1 {start}\ny = 1") == ["A x", "A y"]
}

test "a step may be wrapped around a comment" {
  text = "A                B\nx = /* not\n  z = (1\n  but */ y\nwait for\n/* what */\ns"
  expect steps(text) == ["A2 x = /* not z = (1 but */ y", "A5 wait for /* what */ s"]
  expect touched(text) == ["A y", "A x"]
}

test "a story in a block comment is read, and the end of the quote closes nothing in it" {
  text = """
    /*
     * A                B
     * x = 1            /* not
     * y = 1 /* oops       z = 1 */
     * z = 1
     */
    """
  expect touched(text) == ["A x", "A y", "A z"]
}

test "a comment isn't closing prose, or a second header" {
  text =
    "A              B\nx = 1\n\n/* it will be freed by\n\n   one of the two threads\n   A  B\n*/"
  expect parse(text + "\n\nSo make close() take the lock first.").steps.size == 5
}

test "arrows reach their steps past comments, and through them" {
  text = each(
    "A            B\nwrite x\n/* a */\n   -------->\n             /* b\n             */\n             read x",
    "A            B\nwrite x -->\n             // a\n             read x",
    "A            B\n/* a\n     <------ write x\n*/\nread x",
    "A        B        C\n         /* a\nwrite x --------> read x\n         */",
  )
  expect links(text) == ["write x > read x"]
}

test "an arrow may be drawn to a comment" {
  expect links("A            B\nwrite x ---> /* woken */\n             read x")
    == ["write x > /* woken */"]
}

test "an arrow inside a comment orders nothing" {
  arrow =
    each("-->", "<--", "--------------------->", "<---------------------", "a b c d e f g -->")
  story =
    parse("A          B               C\nx = 1 /*\n{arrow}\n*/\n           r = x           r = x")
  expect story.arrows == [] and story.unfollowed_lines == []
  expect story.steps.map(step => step.text) == ["x = 1 /*", arrow, "*/", "r = x", "r = x"]
}

test "a story may be quoted in line comments, or in a kernel log" {
  margin = each("// ", "# ", "[   12.345678] ")
  text = ["reader  writer", "", "read x", "        x = 1"].map(line => margin + line).join("\n")
  expect touched(text) == ["reader x", "reader x", "writer x"]
}

test "a line comment among the steps is no margin" {
  names = each("A         B", "// A      // B", "// A      B\nif (z)")
  expect touched("{names}\n// y = 1\nx = 1").filter(name => not name.ends_with("z")).size == 1
  expect touched("// A      B\n// // y = 1\n// x = 1") == ["A x"]
}

test "a last step in words isn't dropped as prose" {
  text = "A                                   B\nread x\n\nfrees the buffer and then returns"
  expect touched(text + each("", "\n...")) == ["A x", "A x", "?"]
}

test "the end of a sentence in the closing prose isn't an action" {
  expect steps("A       B\nread x\n\nFix this by reading the value before we\nrelease it.")
    == ["A2 read x"]
}

const closings: List<Text> = [
  "Fix this by making the worker take a reference before we release it.",
  "The timer can fire at any time after that, so only the owner may free it.",
  "So make sure that the flag is checked before the call to kfree(p).",
  "It is safe because nobody else has a way to get at dev->buf.",
]

test "closing prose is left out, wherever its lines are broken" {
  width = each(40..=72)
  var lines: List<Text> = [""]
  for word in closings[each(0..closings.size)].words() {
    if lines[lines.size - 1].size + word.size > width { lines.push("") }
    lines[lines.size - 1] += "{word} "
  }

  expect steps("A               B\nread x\n\n{lines.join("\n")}\n\nFixes: 123") == ["A2 read x"]
}

test "an arrow may have a label of several words, or a double line" {
  text = each(
    "A                           B\nwrite x ---- send IPI ----> read x",
    "A                           B\nread x <---- send IPI ----- write x",
    "A                           B\nwrite x ══════════════════> read x",
  )
  expect links(text) == ["write x > read x"]
}
