// Reads a statement that's written in words, such as "wait for done" or "write 1 to x".
import ./access { Access }
import ./code
import ./keywords { is_null_in_words }
import ./reference
import ./tokens { closing_bracket, is_name, is_word, token_at }
import ./vocabulary { Action, Form, Mode, Verb }

fn is_filler(verb: Verb, word: Str) -> Bool {
  word is "the" | "for" | "on" | "up" | "to" | "from"
    or (verb is :lock(_) | :try_lock(_, _) | :unlock(_) and word is "lock" | "mutex")
}

// In "lock held" or "wait returns", the second word tells what happened, and names nothing.
fn is_outcome(word: Str) -> Bool {
  word is "acquired" | "held" | "taken" | "released" | "fails" | "failed" | "passes" | "succeeds"
    or word is "returns" | "ends"
}

// Whether what follows the object is only a value or a remark. Anything more might be another
// action, so it's better not to understand the statement than to drop that part of it.
fn is_remark(rest: [Text]) -> Bool {
  match rest {
    [] | ["."] => true
    ["(", ..] => closing_bracket(rest, 0) == rest.size - 1
    ["=" | "==" | "->" | "=>" | ":" | "to" | "as", ..] => is_constant(rest[1..])
    else => false
  }
}

fn is_constant(tokens: [Text]) -> Bool {
  unsigned = tokens.strip_prefix(["-"]) else tokens
  word = unsigned.first() else return false
  rest = unsigned[1..]
  is_value = not is_name(word)
    or word == word.upper_ascii()
    or word is "true" | "false"
    or is_null_in_words(word)
  is_word(word) and is_value and (rest.is_empty() or (rest[0] == "(" and is_remark(rest)))
}

fn can_put_value_first(word: Str) -> Bool {
  word.lower_ascii() is "write" | "writes" | "store" | "stores"
}

fn has_value_first(tokens: [Text]) -> Bool {
  can_put_value_first(tokens[0])
    and token_at(tokens, 2) is "to" | "into"
    and is_constant(tokens[1..2])
}

// Where the object's name starts, after the verb and words such as "for the" or "1 to".
fn object_start(verb: Verb, tokens: [Text]) -> Size {
  var at = if has_value_first(tokens) { 3 } else { 1 }
  while is_filler(verb, token_at(tokens, at)) and is_name(token_at(tokens, at + 1)) { at += 1 }
  at
}

// Whether a statement stops before its object, as "wait for" does.
pub fn is_unfinished(tokens: [Text]) -> Bool {
  verb = vocabulary.verb(token_at(tokens, 0)) else return false
  vocabulary.unnamed(tokens[0]) is none
    and tokens[1..].all(word => is_filler(verb, word) and word is not "lock" | "mutex")
}

// References are taken and dropped too, so these verbs count only if they say that it's a lock.
fn loose_lock_verb(tokens: [Text]) -> Verb? {
  if not tokens.any(word => word is "lock" | "mutex") { return none }
  match tokens[0].lower_ascii() {
    "take" | "takes" => :lock(:writing)
    "drop" | "drops" => :unlock(none)
    else => none
  }
}

// A value in capitals may be a variable, as in "set X = Y". One that's only a result isn't read.
fn value_accesses(verb: Verb, tokens: [Text], rest: [Text]) -> List<Access>? {
  is_read = token_at(rest, 0) is "=" | "==" or (verb is :write and token_at(rest, 0) != "(")
  value = if has_value_first(tokens) {
    tokens[1]
  } else if is_read and rest.size > 1 {
    rest[if rest[1] == "-" { 2 } else { 1 }]
  } else {
    return []
  }

  if value == value.upper_ascii() { code.value_accesses([value]) } else { [] }
}

// What's touched to work out the indexes in an object's name.
fn index_accesses(name: [Text]) -> List<Access>? {
  var accesses = List<Access>(), rest = name
  while rest.find("[") is some(open) {
    close = closing_bracket(rest, open) else panic("a name's brackets are closed")
    accesses.append(try code.value_accesses(rest[open + 1..close]))
    rest = rest[close + 1..]
  }

  accesses
}

// Takes "for reading" or "for writing" out of a statement, if only a remark follows.
fn without_mode(tokens: [Text]) -> (List<Text>, Mode)? {
  for at in 1..tokens.size {
    if tokens[at] != "for" { continue }
    mode = Mode.from_name(token_at(tokens, at + 1)) else continue
    return if is_remark(tokens[at + 2..]) { (tokens[..at] + tokens[at + 2..], mode) } else { none }
  }

  none
}

// Reads "lock m for reading".
fn lock_in_mode(tokens: [Text]) -> Action? {
  (plain, mode) = try without_mode(tokens)
  var action = try parse(plain)
  some(:lock(lock) | :attempt(lock)) = edit action.sync else return none
  lock.mode = mode
  if action.form is :wait_for_lock { action.form = :wait_in_mode }
  action
}

// Reads "wait for lock m" as "lock m".
fn wait_for_lock(tokens: [Text]) -> Action? {
  at = try tokens[1..].find_where(word => not is_filler(:wait, word))
  [noun, _, ..] = tokens[at + 1..] else return none
  if noun.lower_ascii() is not "lock" | "mutex" { return none }
  Action { ..(try parse(["lock"] + tokens[at + 2..])), form: :wait_for_lock }
}

pub fn parse(tokens: [Text]) -> Action? {
  verb = try (vocabulary.verb(token_at(tokens, 0)) else loose_lock_verb(tokens))
  if is_unfinished(tokens) { return none }
  if tokens.size == 1 { return vocabulary.unnamed(tokens[0]) }
  if lock_in_mode(tokens) is some(action) { return action }
  if verb is :wait and wait_for_lock(tokens) is some(action) { return action }
  start = object_start(verb, tokens)
  named = try reference.parse(tokens, start)
  rest = tokens[named.end..]
  if is_outcome(named.name) or not is_remark(rest) { return none }
  values = try value_accesses(verb, tokens, rest)

  // In "write r to X", either of the two may be the one that's changed.
  if can_put_value_first(tokens[0]) and token_at(rest, 0) == "to" and not values.is_empty() {
    return none
  }

  indexes = try index_accesses(tokens[start..named.end])

  // Clearing a pointer doesn't touch what it pointed to, which may have been freed.
  stores_null = verb is :write and tokens.any(token => is_null_in_words(token))
  action = (if stores_null { Verb.assign } else { verb }).applied_to(named)
  form: Form = if verb is :wait { :wait_for_name } else { :direct }
  Action { ..action, accesses: indexes + values + action.accesses, form }
}
