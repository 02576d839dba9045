// Joins an action that's wrapped over several lines of its column.
import ./lockdep
import ./meaning
import ./phrases
import ./reference
import ./tokens { ends_statement, is_name, token_at }
import ./vocabulary

// The text is what's printed, and the code is the same without its remarks. Both keep their line
// breaks, since a comment may end at one.
pub data Passage {
  first_line: Size,
  last_line: Size,
  text: Text,
  code: Text,
  follows_gap: Bool,  // set if the column is blank on the row above
}

fn brackets_opened(text: Str) -> Int {
  words = tokens.split(meaning.without_labels(text))
  words.count(word => word is "(" | "[") - words.count(word => word is ")" | "]")
}

// Whether the last statement is an action as it stands.
fn is_whole(text: Str) -> Bool {
  brackets_opened(text) <= 0 and not meaning.of_statement(last_statement(text)).actions.is_empty()
}

// A name or a word is cut in two, so there's no space where the lines meet. A comment can't be, or
// it would swallow the next line. A whole name may end in `_`, as a C++ member's does.
fn is_cut_short(text: Str) -> Bool {
  looks_cut = text.ends_with("\\")
    or (text.ends_with("_") and not is_whole(text))
    or (text.ends_with("->") and not text.ends_with(" ->"))
  if not looks_cut { return false }
  last_line = meaning.without_labels(text.cut_last('\n').1 else text)
  tokens.comments(last_line).last()?.end != last_line.size
}

fn is_binary_operator(token: Str) -> Bool {
  token is "+" | "&&" | "||" or (token.ends_with("=") and token != "==")
}

// These also turn up in drawings and remarks, so they count only after a value in an assignment.
fn awaits_operand(statement: [Text]) -> Bool {
  last = token_at(statement, statement.size - 1)
  is_shift = last is "<" | ">" and token_at(statement, statement.size - 2) == last
  value = token_at(statement, statement.size - if is_shift { 3 } else { 2 })
  last is "-" | "*" | "/" | "%" | "&" | "^" | "<" | ">" | "=="
    and (tokens.is_word(value) or value is ")" | "]")
    and statement.any(token => token.ends_with("=") and token != "==")
}

fn is_unnamed_lock(statement: [Text]) -> Bool {
  statement is [word] and vocabulary.unnamed(word) is not none
}

fn is_bare_wait(statement: [Text]) -> Bool {
  statement.last() == "lock" and phrases.parse(statement)?.sync == :wait(vocabulary.unnamed_lock)
}

fn last_statement(text: Str) -> List<Text> {
  all = tokens.split(meaning.without_labels(text))
  copy all[(all.find_last_where(token => ends_statement(token)) else -1) + 1..]
}

// Whether a lock or a try in words is cut by a `\` in what follows its name, as in "lock m for
// rea\".
fn is_cut_after_lock(words: [Text]) -> Bool {
  whole = words.strip_suffix(["\\"]) else return false
  any at in max(whole.size - 2, 1)..whole.size {
    rest = whole[at..].join(" ")
    ["for reading", "for writing", "succeeds", "fails"].any(ending => ending.starts_with(rest))
      and phrases.parse(whole[..at])?.sync is some(:lock(_) | :attempt(_))
  }
}

// Whether a text holds an action, or is plainly the first line of one, as "wait for" and "kfree("
// are.
pub fn begins_action(text: Str) -> Bool {
  if meaning.has_actions(text) { return true }
  words = last_statement(text)
  opens_call = token_at(words, 1) == "(" and brackets_opened(text) > 0
  is_cut = (words.size <= 4 or is_cut_after_lock(words))
    and text.bytes.any(byte => byte.is_letter())
    and is_cut_short(text)
    and not text.ends_with(" \\")
  (opens_call and (words[0] == "if" or vocabulary.function(words[0]) is not none))
    or is_cut
    or phrases.is_unfinished(words)
}

// Whether the statement `below` carries on with one in words, as "done" does after "wait for".
fn completes_phrase(above: [Text], below: [Text]) -> Bool {
  if above.is_empty() or token_at(below, 0) is "" | "(" { return false }
  is_only_name = reference.parse(below, 0)?.end == below.size and vocabulary.verb(below[0]) is none
  if not meaning.of_statement(below).actions.is_empty() and not is_only_name { return false }

  // A try's outcome may follow the name.
  is_try = vocabulary.verb(above[0]) is some(:try_lock(_, _))
  end = below.find_where(word => is_try and word is "succeeds" | "fails") else below.size
  if end == 0 { return false }
  joined = above + below[..end]
  phrases.parse(joined) is not none or phrases.is_unfinished(joined)
}

// The code of the first of these lines, with the rest of any name that's cut at its end.
fn uncut(lines: [Passage]) -> Text {
  var code = copy lines[0].code
  for line in lines[1..] {
    if line.follows_gap or not is_cut_short(code) { break }
    if not meaning.is_remark(line.code) { add_line(edit code, line.code) }
  }

  code
}

// Only the two statements that meet at the line break have a say.
fn continues(above_text: Str, rest: [Passage], locks_need_names: Bool) -> Bool {
  if is_cut_short(above_text) { return true }
  lower = lockdep.read(meaning.without_labels(uncut(rest))).tokens
  above = last_statement(above_text)
  below = lower[..(lower.find_where(token => ends_statement(token)) else lower.size)]
  last = token_at(above, above.size - 1)
  first = token_at(below, 0)
  starts_with_field = first is "->" | "." and is_name(token_at(below, 1)) and not below.has("(")
  is_binary_operator(last)
    or awaits_operand(above)
    or is_binary_operator(first)
    or (is_name(last) and starts_with_field)
    or (above.size == 1 and first == "(" and vocabulary.function(last) is not none)
    or ((locks_need_names or not (is_unnamed_lock(above) or is_bare_wait(above)))
      and completes_phrase(above, below))
}

fn add_line(edit text: Text, below: Str) {
  if not is_cut_short(text) { text += "\n" } else if text.ends_with("\\") { _ = text.pop() }

  text += below
}

fn Passage.append(edit self, remarks: [Passage], below: Passage) {
  for remark in remarks { add_line(edit @text, remark.text) }
  add_line(edit @text, below.text)
  add_line(edit @code, below.code)
  @last_line = below.last_line
}

// Returns the line that closes the brackets which the line at `start` leaves open. A bracket that's
// never closed joins nothing, or one slip would swallow the rest of the column.
fn closing_line(lines: [Passage], opened: [Int], start: Size) -> Size {
  var depth = 0
  for at in start..lines.size {
    if at > start and lines[at].follows_gap { break }
    depth += opened[at]
    if depth <= 0 { return at }
  }

  start
}

// A line that's only a remark has no say in what's joined, and stands alone unless a step is
// wrapped around it.
fn join_lines(lines: [Passage], locks_need_names: Bool) -> List<Passage> {
  opened = lines.map(line => brackets_opened(line.code))
  var passages = List<Passage>(), bracketed_to = -1, first_remark = 0
  for at, line in lines {
    if meaning.is_remark(line.code) { continue }
    is_bracketed = at <= bracketed_to
    if not is_bracketed { bracketed_to = closing_line(lines, opened, at) }
    remarks = lines[first_remark..at]
    if edit passages.last() is some(above)
        and not lines[first_remark..=at].any(other => other.follows_gap)
        and (is_bracketed or continues(above.code, lines[at..], locks_need_names)) {
      above.append(remarks, line)
    } else {
      passages.extend(remarks)
      passages.push(line)
    }

    first_remark = at + 1
  }

  passages + lines[first_remark..]
}

// Takes the lines of one column. The word below a bare "lock" is its name, unless the column shows
// elsewhere that its lock has none.
pub fn join(lines: [Passage]) -> List<Passage> {
  passages = join_lines(lines, locks_need_names: true)
  if not passages.any(passage => is_unnamed_lock(last_statement(passage.code))) { return passages }
  join_lines(lines, locks_need_names: false)
}
