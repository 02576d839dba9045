// Works out what the text of a step means.
import ./code
import ./lockdep
import ./outcomes
import ./phrases
import ./reference
import ./tokens
import ./vocabulary { Meaning }

// Whether a word is the branch of a call tree, as "+--" is. Its bar may have been taken out.
fn is_branch(word: Str) -> Bool {
  twig = word.trim_start_chars(ascii_set("+`'\\|"))
  word == "\\_" or (twig.starts_with("-") and twig.trim_chars("-").is_empty())
}

// Whether a word only numbers or indents a step, as "2.", "(3)", "t4:", "#5" and "->" do.
fn is_label(word: Str) -> Bool {
  if word == "*" or is_branch(word) or word.trim_start_chars(ascii_set("-=+`'\\|")) is ">" | "→" {
    return true
  }

  number = word.trim_start_chars(ascii_set("(tT#")).trim_end_chars(ascii_set(".:)"))
  number.to_u64() is not none and (word.starts_with("#") or not word.ends_with(number))
}

pub fn without_labels(text: Str) -> Str {
  var rest = text
  while rest.cut(' ') is (word, some(after)) and is_label(word) { rest = after.trim_start() }
  rest
}

// What stands for a closed comment, or for one line of it, in a step's code.
pub const empty_comment = "/**/"

// Lockdep prints this below a story.
const banner = "*** DEADLOCK ***"

// Whether a line holds no step, once its markers have been taken out and its comments emptied.
pub fn is_remark(code: Str) -> Bool {
  rest = without_labels(code).replace(empty_comment, "").trim().trim_prefix(banner)
  rest.is_blank() or rest.trim().starts_with("//")
}

pub fn of_statement(statement: [Text]) -> Meaning {
  // These stand for nothing that could be missed.
  if statement.all(token => token is "." | "…" | "else") { return Meaning {} }
  if statement[0] == "*" and statement == tokens.split(banner) { return Meaning {} }
  if phrases.parse(statement) is some(action) { return Meaning { actions: [action] } }

  // In "write x = y + 1", the verb only says what the code does.
  is_announced = vocabulary.verb(statement[0]) is some(:write)
    and tokens.is_name(tokens.token_at(statement, 1))
    and statement.has("=")
  code.parse(if is_announced { statement[1..] } else { statement })
    else Meaning { is_complete: false }
}

// Puts a number in place of each `sizeof`, which doesn't touch what it measures.
fn without_sizes(statement: [Text]) -> List<Text> {
  var kept = List<Text>(), at = 0
  while at < statement.size {
    end = if statement[at] == "sizeof" { operand_end(statement, at + 1) } else { none }
    kept.push(if end is none { statement[at] } else { "1" })
    at = end else at + 1
  }

  kept
}

fn operand_end(statement: [Text], start: Size) -> Size? {
  if tokens.token_at(statement, start) != "(" { return reference.parse(statement, start)?.end }
  (try tokens.closing_bracket(statement, start)) + 1
}

pub fn statements(text: Str) -> List<List<Text>> {
  step = without_labels(text)
  outcomes.attached(step, lockdep.read(step))
    .split_where(token => tokens.ends_statement(token))
    .map(statement => without_sizes(statement))
}

pub fn has_actions(text: Str) -> Bool {
  statements(text).any(statement => not of_statement(statement).actions.is_empty())
}

fn might_act(statement: [Text]) -> Bool {
  code.has_assignment(statement) or not of_statement(statement).actions.is_empty()
}

// Whether a statement ends in brackets that were taken for a remark, but hold an action. In
// `read x (x == 0)`, they only give the value.
pub fn hides_action(statement: [Text], understood: Meaning) -> Bool {
  open = tokens.opening_bracket(statement) else return false
  inside = statement[open + 1..statement.size - 1]
  if open == 0 or not might_act(inside) { return false }
  gives_value = inside.find_where(token => token is "=" | "==" | "!=") is some(at)
    and statement[..open].ends_with(inside[..at])
    and inside.size == at + 2
  not gives_value and of_statement(statement[..open]) == understood
}

// Whether text that was skipped as a label, such as [1], holds an action or other brackets.
fn has_action_in_label(text: Str) -> Bool {
  tokens.comments(text).any(span => {
    label = text[span.start..span.end].strip_prefix("[") else return false
    label.has('[') or statements(label.trim_suffix("]")).any(statement => might_act(statement))
  })
}

// In `<-- x = 1`, there's no step for a remark to be about, so the arrow may only be too short.
fn has_action_after_arrow(text: Str) -> Bool {
  step = without_labels(text)
  (step.starts_with("<") or step.starts_with("←"))
    and tokens.split(step).is_empty()
    and statements(step.trim_prefix("←").trim_start_chars(ascii_set("<-=")))
      .any(statement => might_act(statement))
}

// With spaces around it, what's read as a field or a decrement may lead to another step, a value or
// a remark, as in `lock m -> kfree(p)`, `state -> DEAD` and `r = x -- stale`.
fn has_doubtful_operator(statement: [Text], text: Str) -> Bool {
  any at in 1..statement.size {
    next = tokens.token_at(statement, at + 1)
    statement[at] is "->" | "--"
      and (tokens.is_name(next) or (next == "" and statement[at] == "--"))
      and text.contains("{statement[at - 1]} {statement[at]} {next}".trim_end())
  }
}

// Whether a step has an action that's in none of its statements.
pub fn skips_action(text: Str) -> Bool {
  (text.has('[') and has_action_in_label(text)) or has_action_after_arrow(text)
}

pub fn of(text: Str) -> Meaning {
  var meaning = Meaning { is_complete: not skips_action(text) }
  for statement in statements(text) {
    part = of_statement(statement)
    meaning.actions.extend(part.actions)
    meaning.locals.extend(part.locals)
    if not part.is_complete
        or hides_action(statement, part)
        or has_doubtful_operator(statement, text) {
      meaning.is_complete = false
    }
  }

  meaning
}
