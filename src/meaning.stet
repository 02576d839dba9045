// Works out what the text of a step means.
import ./code
import ./phrases
import ./tokens
import ./vocabulary { Meaning }

// Whether a word only numbers or indents a step, as "2.", "(3)", "t4:" and "->" do.
fn is_label(word: Str) -> Bool {
  if word is "-" | "*" or word.trim_start_chars(ascii_set("-=+`'\\|")) is ">" | "→" { return true }
  number = word.trim_start_chars(ascii_set("(tT")).trim_end_chars(ascii_set(".:)"))
  number.to_u64() is not none and not word.ends_with(number)
}

pub fn without_labels(text: Str) -> Str {
  var rest = text
  while rest.cut(' ') is (word, some(after)) and is_label(word) { rest = after.trim_start() }
  rest
}

// What stands for a closed comment, or for one line of it, in a step's code.
pub const empty_comment = "/**/"

// Whether a line holds no step, once its markers have been taken out and its comments emptied.
pub fn is_remark(code: Str) -> Bool {
  rest = without_labels(code).replace(empty_comment, "")
  rest.is_blank() or rest.trim().starts_with("//")
}

pub fn of_statement(statement: [Text]) -> Meaning {
  // These stand for nothing that could be missed.
  if statement.all(token => token is "." | "…" | "else") { return Meaning {} }
  if phrases.parse(statement) is some(action) { return Meaning { actions: [action] } }

  // In "write x = y + 1", the verb only says what the code does.
  is_announced = vocabulary.verb(statement[0]) is some(:write)
    and tokens.is_name(tokens.token_at(statement, 1))
    and statement.has("=")
  code.parse(if is_announced { statement[1..] } else { statement })
    else Meaning { is_complete: false }
}

pub fn of(text: Str) -> Meaning {
  var meaning = Meaning {}
  all_tokens = tokens.split(without_labels(text))
  for statement in all_tokens.split_where(token => tokens.ends_statement(token)) {
    part = of_statement(statement)
    meaning.actions.extend(part.actions)
    meaning.locals.extend(part.locals)
    if not part.is_complete { meaning.is_complete = false }
  }

  meaning
}

pub fn has_actions(text: Str) -> Bool { not of(text).actions.is_empty() }
