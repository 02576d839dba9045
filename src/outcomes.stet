// Finds the `succeeds` or `fails` that follows a try in its step, and moves it into the try's own
// token. So `spin_trylock(&m) fails` is read as a call of "spin_trylock fails".
import ./tokens { Lexed, is_name, token_at }
import ./vocabulary { Outcome }

// Whether a word is a variable or a field, as in `fails++` and `n = p->fails`.
fn is_code(step: Lexed, at: Size) -> Bool {
  (before, after) = (token_at(step.tokens, at - 1), token_at(step.tokens, at + 1))
  caller = token_at(step.tokens, at - 2)
  is_argument =
    before == "(" and (caller is "if" | "while" or (is_name(caller) and step.is_attached(at - 1)))
  has_part = after is "->" | "[" or (after == "." and is_name(token_at(step.tokens, at + 2)))
  is_argument
    or before.ends_with("=")
    or after.ends_with("=")
    or (step.is_attached(at)
      and before is "->" | "." | "++" | "--" | "&" | "*" | "!"
      and caller is not "." | ")")
    or (step.is_attached(at + 1) and (has_part or after is "++" | "--"))
}

fn outcome_of(word: Str) -> Outcome? { Outcome.from_name(word.lower_ascii()) }

// The first outcome in a stretch of the text that's in a remark, as in `[fails]` or `<-- fails`.
fn in_remark(text: Str, step: Lexed, from: Size, to: Size) -> Outcome? {
  for span in step.comments {
    skipped = text[span.start..span.end]
    if not (from < span.start < to) or skipped[0] is '/' | '#' { continue }
    words = tokens.split(skipped.trim_prefix("←").trim_start_chars(ascii_set("[<")))
    if words.filter_map(outcome_of).first() is some(outcome) { return outcome }
  }

  none
}

// A `--` is a dash only with spaces around it, and otherwise a decrement.
fn is_connective(step: Lexed, at: Int) -> Bool {
  token = token_at(step.tokens, at)
  token is "," | ":" | "." | "…" | "!" | "-" | "->" | "=>"
    or (token == "--" and not step.is_attached(at) and not step.is_attached(at + 1))
}

// Takes out the word at a position, and whatever leads to it or on from it. Outside brackets, it
// ends its statement, unless a remark follows. `words` has the step's tokens, up to the next try.
fn remove_word(edit words: List<Text>, step: Lexed, at: Size) {
  depth = words[..at].count(word => word == "(") - words[..at].count(word => word == ")")
  var start = at, end = at + 1
  while is_connective(step, start - 1) { start -= 1 }
  while depth <= 0 and is_connective(step, end) { end += 1 }
  words.remove_range(start, end)
  open = if depth > 0 { start - 1 } else { start }
  if token_at(words, open) != "(" {
    if depth <= 0 { words.insert(start, ";") }
  } else if tokens.ends_statement(token_at(words, open - 1)) {
    // In `ok = trylock m; (fails)`, the remark would be left as a statement of its own.
    _ = words.remove(open - 1)
  }
}

// Returns a step's tokens. An outcome is about the nearest try before it.
pub fn attached(text: Str, take step: Lexed) -> List<Text> {
  lower = text.lower_ascii()
  if not Outcome.all.any(outcome => lower.contains(outcome.name)) { return step.tokens }

  var words = copy step.tokens, word_at: Size? = none, next_try = text.size
  for at, token in reverse step.tokens {
    if outcome_of(token) is not none and not is_code(step, at) { word_at = at }
    if vocabulary.function(token) is not some(:try_lock(_, _)) { continue }
    limit = if word_at is some(found) { step.starts[found] } else { next_try }
    if in_remark(text, step, step.starts[at], limit) is some(outcome) {
      words[at] += " {outcome.name}"
    } else if word_at is some(found) {
      words[at] += " {step.tokens[found].lower_ascii()}"
      remove_word(edit words, step, found)
    }

    (word_at, next_try) = (none, step.starts[at])
  }

  words
}
