// The words in code that name no variable.
import ./tokens { is_word, token_at }

// Of the spellings of NULL, only this one is a keyword. Code reads `null` and `nullptr` as it does
// any other name.
const null_keyword = "NULL"

// NULL in a step that's in words. `set x to 0` is likelier to be about a number, and `nullptr` is
// only known in code.
pub fn is_null_in_words(word: Str) -> Bool { word == null_keyword or word == "null" }

// NULL as a pointer's value.
pub fn is_null(token: Str) -> Bool { is_null_in_words(token) or token is "nullptr" | "0" }

pub fn is_condition(word: Str) -> Bool {
  word is "if" | "while" | "return" | "assert" | "BUG_ON" | "WARN_ON"
}

pub fn is_keyword(word: Str) -> Bool {
  is_condition(word)
    or word is "else" | "struct" | "sizeof" | "new" | "likely" | "unlikely"
    or word == null_keyword
}

// Two words in a row are a sign of a sentence, and a star at the end is a sign of *emphasis*.
pub fn is_prose(tokens: [Text]) -> Bool {
  if token_at(tokens, tokens.size - 1) == "*" { return true }
  for at in 1..tokens.size {
    if is_word(tokens[at - 1]) and is_word(tokens[at]) and not is_keyword(tokens[at - 1]) {
      return true
    }
  }

  false
}
