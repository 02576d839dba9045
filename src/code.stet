// Reads a statement that's written as C, such as `p->count++` or `spin_lock(&lock)`.
//
// Stories hold scraps of code that no C grammar would accept. So this goes through the names in
// the statement, and tells what happens to each from the tokens on either side of it.
import ./access { Access }
import ./declarations
import ./keywords { is_condition, is_keyword, is_prose }
import ./reference { Reference }
import ./tokens {
  arguments, closing_bracket, is_name, is_punctuation, is_word, opening_bracket, token_at,
}
import ./values { copied_name }
import ./vocabulary { Action, Assignment, Meaning }

fn is_assignment(token: Str) -> Bool {
  token is "++" | "--" or (token.ends_with("=") and token is not "==" | "!=" | "<=" | ">=")
}

pub fn has_assignment(tokens: [Text]) -> Bool {
  not is_prose(tokens) and tokens.any(token => is_assignment(token))
}

type Reader {
  tokens: [Text],
  meaning: Meaning = Meaning { actions: [Action {}] },
  writes: List<Access> = [],  // These happen at the end of their clause.
  assignments: List<Assignment> = [],  // by their positions in `writes`
  next_name: Size = 0,  // A call has already dealt with the names before this position.
  operators: List<Size> = [],  // where the assignments to those are
  has_effect: Bool = false,  // Mentioning a name isn't enough to make a statement an action.
}

fn Reader.token(self, at: Int) -> Str { token_at(@tokens, at) }

fn Reader.touch(edit self, accesses: [Access]) {
  @meaning.actions[@meaning.actions.size - 1].accesses.extend(accesses)
}

// An unlock, a signal or a free takes effect after its action's other accesses, so what follows it
// needs a new action. What the clause assigns is known only by then.
fn Reader.end_clause(edit self) {
  last = @meaning.actions[@meaning.actions.size - 1]
  if last.sync is some(:unlock(_, _) | :signal(_))
      or last.accesses.any(access => access.kind is :free) {
    @meaning.actions.push(Action {})
  }

  edit action = @meaning.actions[@meaning.actions.size - 1]
  for assignment in replace(edit @assignments, []) {
    action.assignments.push(Assignment { ..assignment, at: action.accesses.size + assignment.at })
  }

  action.accesses.append(replace(edit @writes, []))
}

fn Reader.perform(edit self, action: Action) {
  @has_effect = true
  if action.sync is none { @touch(action.accesses) } else { @meaning.actions.push(action) }
}

// Returns the argument that starts at a position, if it's just the name of an object.
fn Reader.argument(edit self, start: Size) -> Reference? {
  argument = try reference.parse(@tokens, start)
  if @token(argument.end) is not "," | ")" { return none }
  @next_name = start
  while not is_name(@token(@next_name)) { @next_name += 1 }
  @next_name += 1
  argument
}

// Returns false if the call isn't in the vocabulary.
fn Reader.read_call(edit self, start: Size, open: Size) -> Bool {
  name = @tokens[open - 1]
  if vocabulary.is_allocator(name) and @token(start - 1) is "=" | "new" { return true }
  verb = vocabulary.function(name) else return false
  has_arguments = @token(open + 1) != ")"
  if start < open - 1 {
    // In a method's call, such as `m.lock()`, the object comes first.
    if has_arguments { return false }
    var action = verb.applied_to(reference.parse(@tokens[..open - 2], start) else return false)
    if @token(open - 2) == "->" {
      method = reference.parse(@tokens, start) else panic("a method is a field of its object")
      action.accesses = method.access(:read) + action.accesses
    }

    @perform(action)
  } else if not has_arguments {
    @perform(vocabulary.unnamed(name) else return false)
    return true
  } else {
    named = @argument(open + 1) else return false
    if name.ends_with("cond_wait") and @token(named.end) == "," {
      lock = @argument(named.end + 1) else return false
      for action in vocabulary.condition_wait(named, lock) { @perform(action) }
    } else {
      @perform(verb.applied_to(named))
    }

    if vocabulary.max_arguments(name) is some(limit) and arguments(@tokens, open).size > limit {
      @meaning.is_complete = false
    }
  }

  if vocabulary.is_atomic(name) and @token(open + 1) != "&" {
    edit accesses = @meaning.actions[@meaning.actions.size - 1].accesses
    accesses[accesses.size - 1].is_operand = true
  }

  true
}

// Whether the token at a position closes a cast, such as `(struct item *)`.
fn Reader.closes_cast(self, at: Int) -> Bool {
  if @token(at) != ")" { return false }
  open = opening_bracket(@tokens[..=at]) else return false
  inside = @tokens[open + 1..at]
  stars = inside.find("*") else inside.size
  (@token(open - 1) == "return" or not is_name(@token(open - 1)))
    and stars > 0
    and inside[..stars].all(token => is_name(token))
    and inside[stars..].all(token => token == "*")
}

fn Reader.closes_condition(self, at: Int) -> Bool {
  @token(at) == ")"
    and opening_bracket(@tokens[..=at]) is some(open)
    and @token(open - 1) is "if" | "while"
}

// Whether the operator at a position has no left side, as in `&x` but not in `y & x`.
fn Reader.is_unary(self, at: Int) -> Bool {
  before = @token(at - 1)
  is_keyword(before)
    or not (is_word(before) or before is ")" | "]")
    or @closes_cast(at - 1)
    or @closes_condition(at - 1)
}

// Whether the token at a position follows a pointer that isn't a plain name, as in `f(p)->x` and
// `*(p + 1)`.
fn Reader.follows_expression(self, at: Size) -> Bool {
  next = @token(at + 1)
  match @token(at) {
    "->" | "." => @token(at - 1) == ")" and is_name(next)
    "[" => @token(at - 1) == ")"
    "*" => @is_unary(at)
      and (next is "(" | "++" | "--" or (is_name(next) and @token(at + 2) == "("))
    else => false
  }
}

// Whether the statement ends in a word that it has no use for, as `if (x) unlock` does, or in a
// symbol, as an arrow of an unknown style does. An arrow that's known may lead to the next line.
fn Reader.has_leftover(self) -> Bool {
  at = @tokens.find_last_where(token => not is_punctuation(token)) else return false
  (before, last) = (@token(at - 1), @token(at))
  if not is_word(last) {
    return not (last is ")" | "]" | "++" | "--" | "->" | "=>" or last[0] is '"' | '\'')
  }

  follows_value = before == "]"
    or (before == ")" and not @closes_cast(at - 1))
    or (before is "++" | "--" and not @is_unary(at - 1))
  follows_value and not is_keyword(last)
}

fn Reader.read_value(edit self, value: Reference) {
  @touch(value.access(:read))
  if value.is_behind_pointer() { @has_effect = true }
}

fn Reader.read_name(edit self, at: Size) {
  plain = reference.parse(@tokens, at) else panic("a name is a reference")
  next = token_at(@tokens, plain.end)
  if next == "(" {
    if @read_call(at, plain.end) { return }
    @meaning.is_complete = false
    if plain.is_behind_pointer() { @read_value(plain) }
    return
  }

  var start = at
  while @token(start - 1) == "*" { start -= 1 }
  if not is_assignment(next) and not @is_unary(start) { start = min(start + 1, at) }
  named = reference.parse(@tokens, start) else panic("stars and a name are a reference")
  if is_assignment(next) or @token(start - 1) is "++" | "--" {
    source = if next == "=" { copied_name(@tokens, plain.end + 1) } else { none }
    is_copy = source is not none and named.name == @token(at)
    if next == "=" and not is_copy and vocabulary.is_allocator(@token(plain.end + 1)) {
      @writes.extend(named.access_target(:allocate))
    }

    @writes.extend(named.access(:write))
    if source is some(name) {
      @assignments.push(Assignment { at: @writes.size - 1, source: name, is_copy })
    }

    @operators.push(if is_assignment(next) { plain.end } else { start - 1 })

    // `*p++` changes the pointer in C, but may be meant to change its target.
    if start < at and next is "++" | "--" { @meaning.is_complete = false }
    @has_effect = true
  } else if @token(start - 1) == "&" and @is_unary(start - 1) {
    @touch(named.pointers)
  } else {
    @read_value(named)
  }
}

// A value, such as an index, is understood even if it only mentions a name.
fn parse_expression(tokens: [Text], is_value: Bool = false) -> Meaning? {
  if is_prose(tokens) { return none }
  var reader = Reader { tokens, has_effect: is_value }, depth = 0
  for at, token in tokens {
    if token is "(" | "[" { depth += 1 }
    if token is ")" | "]" { depth -= 1 }
    if depth <= 0 and (token is "," | "=>" or reader.closes_condition(at)) { reader.end_clause() }
    if token is "==" | "!=" or is_condition(token) { reader.has_effect = true }
    if at < reader.next_name or not is_name(token) or is_keyword(token) { continue }
    if token_at(tokens, at - 1) is not "->" | "." { reader.read_name(at) }
  }

  if not reader.has_effect { return none }

  // The target of an assignment such as `(*p)++` isn't a plain name.
  has_unread = any at, token in tokens {
    (is_assignment(token) and not reader.operators.has(at))
      or reader.follows_expression(at)
      or declarations.is_doubtful_star(tokens, at)
  }

  if has_unread or reader.has_leftover() { reader.meaning.is_complete = false }

  reader.end_clause()
  reader.meaning.actions.retain(action => action.sync is not none or not action.accesses.is_empty())
  reader.meaning
}

// What working out a value touches, if that's all understood and it does nothing else.
pub fn value_accesses(tokens: [Text]) -> List<Access>? {
  value = try parse_expression(tokens, is_value: true)
  if not value.is_complete or value.actions.any(action => action.sync is not none) { return none }
  value.actions.flat_map(action => action.accesses)
}

// Puts brackets around the name in `if (trylock m)` or `ok = trylock m`.
fn with_tries_as_calls(tokens: [Text]) -> List<Text> {
  var code = copy tokens
  for at in reverse 1..tokens.size {
    if (is_condition(tokens[at - 1]) or tokens[at - 1] is "(" | "!" | "=" | "&&" | "||")
        and vocabulary.verb(tokens[at]) is some(:try_lock(_, _))
        and reference.parse(code, at + 1) is some(lock) {
      code.insert(lock.end, ")")
      code.insert(at + 1, "(")
    }
  }

  code
}

pub fn parse(statement: [Text]) -> Meaning? {
  tokens = with_tries_as_calls(statement)
  if declarations.parse(tokens) is some(declaration) {
    return Meaning { ..(try parse_expression(declaration.code)), locals: declaration.locals }
  }

  if declarations.parse_locals(tokens) is some(locals) { return Meaning { locals } }
  parse_expression(tokens) else parse_without_remark(tokens) else parse_leading_try(tokens)
}

// Reads a statement such as `kfree(p) (too early)`.
fn parse_without_remark(tokens: [Text]) -> Meaning? {
  open = try opening_bracket(tokens)
  if is_name(token_at(tokens, open - 1)) { return none }
  parse_expression(tokens[..open])
}

fn condition_end(tokens: [Text]) -> Size? {
  at = if token_at(tokens, 0) == "else" { 1 } else { 0 }
  if token_at(tokens, at) is not "if" | "while" or token_at(tokens, at + 1) != "(" { return none }
  closing_bracket(tokens, at + 1)
}

// In `if (!mutex_trylock(&m)) goto out` and `mutex_trylock(&m) this time succeeds`, the try counts
// even though the rest isn't understood.
fn parse_leading_try(tokens: [Text]) -> Meaning? {
  is_stated = tokens.any(token => vocabulary.function(token) is some(:try_lock(_, some(_))))
  end = try (condition_end(tokens) else if is_stated { tokens.find_last(")") } else { none })
  leading = try parse_expression(tokens[..=end])
  if leading.actions.any(action => action.is_try()) {
    Meaning { ..leading, is_complete: false }
  } else {
    none
  }
}
