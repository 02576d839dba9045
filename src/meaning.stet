// Works out what the text of a step means.
import ./phrases
import ./tokens
import ./vocabulary { Action }

pub data Meaning {
  actions: List<Action> = [],
  is_complete: Bool = true,  // false if some of the text wasn't understood
}

// Whether a word only numbers or indents a step, as "2.", "(3)", "t4:" and "->" do.
fn is_label(word: Str) -> Bool {
  if word is "-" | "*" | ">" | "->" | "=>" | "-->" | "==>" { return true }
  number = word.trim_start_chars(ascii_set("(tT")).trim_end_chars(ascii_set(".:)"))
  number.to_u64() is not none and not word.ends_with(number)
}

fn without_labels(text: Str) -> Str {
  var rest = text
  while rest.cut(' ') is (word, some(after)) and is_label(word) { rest = after.trim_start() }
  rest
}

fn Meaning.add_statement(edit self, statement: [Text]) {
  // Dots and braces stand for nothing that could be missed.
  if statement.all(token => token is "." | "…" | "\{" | "}") { return }
  if phrases.parse(statement) is some(action) {
    @actions.push(action)
  } else {
    @is_complete = false
  }
}

pub fn of(text: Str) -> Meaning {
  var meaning = Meaning {}
  all_tokens = tokens.split(without_labels(text))
  for statement in all_tokens.split_where(token => token == ";") {
    meaning.add_statement(statement)
  }

  meaning
}
