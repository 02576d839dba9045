// Reads a statement that's written as C, such as `p->count++` or `spin_lock(&lock)`.
//
// Stories hold scraps of code that no C grammar would accept. So this goes through the names in
// the statement, and tells what happens to each from the tokens on either side of it.
import ./access { Access }
import ./reference { Reference }
import ./tokens {
  arguments, closing_bracket, comma_parts, is_name, is_word, opening_bracket, token_at,
}
import ./vocabulary { Action, Assignment, Meaning }

fn is_condition(word: Str) -> Bool {
  word is "if" | "while" | "return" | "assert" | "BUG_ON" | "WARN_ON"
}

fn is_keyword(word: Str) -> Bool {
  is_condition(word)
    or word is "else" | "struct" | "sizeof" | "new" | "likely" | "unlikely" | "NULL"
}

pub fn is_type(word: Str) -> Bool {
  word is "int" | "long" | "bool" | "char" | "void" | "unsigned" | "struct" | "auto" | "local"
    or word is "short" | "signed" | "float" | "double"
    or is_sized_integer(word.trim_prefix("__"))
    or word.ends_with("_t")
}

// The kernel's types, such as `u8`, `s32` and `le16`.
fn is_sized_integer(word: Str) -> Bool {
  ["u", "s", "le", "be"].any(kind => word.strip_prefix(kind) is some("8" | "16" | "32" | "64"))
}

fn is_capitalized(word: Str) -> Bool { word[0] is 'A'..='Z' }

fn is_assignment(token: Str) -> Bool {
  token is "++" | "--" or (token.ends_with("=") and token is not "==" | "!=" | "<=" | ">=")
}

fn is_punctuation(token: Str) -> Bool { token is "." | "…" | "," | ":" | "!" | "?" }

// Two words in a row are a sign of a sentence, and a star at the end is a sign of *emphasis*.
fn is_prose(tokens: [Text]) -> Bool {
  if token_at(tokens, tokens.size - 1) == "*" { return true }
  for at in 1..tokens.size {
    if is_word(tokens[at - 1]) and is_word(tokens[at]) and not is_keyword(tokens[at - 1]) {
      return true
    }
  }

  false
}

pub fn has_assignment(tokens: [Text]) -> Bool {
  not is_prose(tokens) and tokens.any(token => is_assignment(token))
}

// Whether a value stops at a position. In `p = q (old)`, the brackets may be a call's.
fn ends_value(tokens: [Text], at: Size) -> Bool {
  token_at(tokens, at) is "," | ")" | "=>"
    or (token_at(tokens, at) == "(" and tokens[at - 1] == ")")
    or tokens[at..].all(token => is_punctuation(token))
}

// A bare `new` or `malloc` stands for an allocation.
fn is_copyable(name: Str) -> Bool {
  not is_keyword(name)
    and name is not "null" | "nullptr" | "true" | "false"
    and not (vocabulary.is_allocator(name) and not name.contains("->") and not name.has('.'))
}

// Returns the name or the field that's all of the value at a position, alone or in `READ_ONCE`.
fn copied_name(tokens: [Text], start: Size) -> Text? {
  is_call =
    token_at(tokens, start).equals_no_case_ascii("READ_ONCE") and token_at(tokens, start + 1) == "("
  at = if is_call { start + 2 } else { start }
  if not is_name(token_at(tokens, at)) { return none }
  source = reference.parse(tokens, at) else panic("a name is a reference")
  if source.name.ends_with("]") or not is_copyable(source.name) { return none }
  if is_call and token_at(tokens, source.end) != ")" { return none }
  if ends_value(tokens, if is_call { source.end + 1 } else { source.end }) {
    source.name
  } else {
    none
  }
}

type Reader {
  tokens: [Text],
  meaning: Meaning = Meaning { actions: [Action {}] },
  writes: List<Access> = [],  // These happen at the end of their clause.
  assignments: List<Assignment> = [],  // by their positions in `writes`
  next_name: Size = 0,  // A call has already dealt with the names before this position.
  operators: List<Size> = [],  // where the assignments to those are
  has_effect: Bool = false,  // Mentioning a name isn't enough to make a statement an action.
}

fn Reader.token(self, at: Int) -> Str { token_at(@tokens, at) }

fn Reader.touch(edit self, accesses: [Access]) {
  @meaning.actions[@meaning.actions.size - 1].accesses.extend(accesses)
}

// An unlock, a signal or a free takes effect after its action's other accesses, so what follows it
// needs a new action. What the clause assigns is known only by then.
fn Reader.end_clause(edit self) {
  last = @meaning.actions[@meaning.actions.size - 1]
  if last.sync is some(:unlock(_, _) | :signal(_))
      or last.accesses.any(access => access.kind is :free) {
    @meaning.actions.push(Action {})
  }

  edit action = @meaning.actions[@meaning.actions.size - 1]
  for assignment in replace(edit @assignments, []) {
    action.assignments.push(Assignment { ..assignment, at: action.accesses.size + assignment.at })
  }

  action.accesses.append(replace(edit @writes, []))
}

fn Reader.perform(edit self, action: Action) {
  @has_effect = true
  if action.sync is none { @touch(action.accesses) } else { @meaning.actions.push(action) }
}

// Returns the argument that starts at a position, if it's just the name of an object.
fn Reader.argument(edit self, start: Size) -> Reference? {
  argument = try reference.parse(@tokens, start)
  if @token(argument.end) is not "," | ")" { return none }
  @next_name = start
  while not is_name(@token(@next_name)) { @next_name += 1 }
  @next_name += 1
  argument
}

// Returns false if the call isn't in the vocabulary.
fn Reader.read_call(edit self, start: Size, open: Size) -> Bool {
  name = @tokens[open - 1]
  if vocabulary.is_allocator(name) and @token(start - 1) is "=" | "new" { return true }
  verb = vocabulary.function(name) else return false
  has_arguments = @token(open + 1) != ")"
  if start < open - 1 {
    // In a method's call, such as `m.lock()`, the object comes first.
    if has_arguments { return false }
    var action = verb.applied_to(reference.parse(@tokens[..open - 2], start) else return false)
    if @token(open - 2) == "->" {
      method = reference.parse(@tokens, start) else panic("a method is a field of its object")
      action.accesses = method.access(:read) + action.accesses
    }

    @perform(action)
  } else if not has_arguments {
    @perform(vocabulary.unnamed(name) else return false)
    return true
  } else {
    named = @argument(open + 1) else return false
    if name.ends_with("cond_wait") and @token(named.end) == "," {
      lock = @argument(named.end + 1) else return false
      for action in vocabulary.condition_wait(named, lock) { @perform(action) }
    } else {
      @perform(verb.applied_to(named))
    }

    if vocabulary.max_arguments(name) is some(limit) and arguments(@tokens, open).size > limit {
      @meaning.is_complete = false
    }
  }

  if vocabulary.is_atomic(name) and @token(open + 1) != "&" {
    edit accesses = @meaning.actions[@meaning.actions.size - 1].accesses
    accesses[accesses.size - 1].is_operand = true
  }

  true
}

// Whether the token at a position closes a cast, such as `(struct item *)`.
fn Reader.closes_cast(self, at: Int) -> Bool {
  if @token(at) != ")" { return false }
  open = opening_bracket(@tokens[..=at]) else return false
  inside = @tokens[open + 1..at]
  stars = inside.find("*") else inside.size
  (@token(open - 1) == "return" or not is_name(@token(open - 1)))
    and stars > 0
    and inside[..stars].all(token => is_name(token))
    and inside[stars..].all(token => token == "*")
}

fn Reader.closes_condition(self, at: Int) -> Bool {
  @token(at) == ")"
    and opening_bracket(@tokens[..=at]) is some(open)
    and @token(open - 1) is "if" | "while"
}

// Whether the operator at a position has no left side, as in `&x` but not in `y & x`.
fn Reader.is_unary(self, at: Int) -> Bool {
  before = @token(at - 1)
  is_keyword(before)
    or not (is_word(before) or before is ")" | "]")
    or @closes_cast(at - 1)
    or @closes_condition(at - 1)
}

// Whether the token at a position follows a pointer that isn't a plain name, as in `f(p)->x` and
// `*(p + 1)`.
fn Reader.follows_expression(self, at: Size) -> Bool {
  next = @token(at + 1)
  match @token(at) {
    "->" | "." => @token(at - 1) == ")" and is_name(next)
    "[" => @token(at - 1) == ")"
    "*" => @is_unary(at)
      and (next is "(" | "++" | "--" or (is_name(next) and @token(at + 2) == "("))
    else => false
  }
}

// Whether the statement ends in a word that it has no use for, as `if (x) unlock` does, or in a
// symbol, as an arrow of an unknown style does. An arrow that's known may lead to the next line.
fn Reader.has_leftover(self) -> Bool {
  at = @tokens.find_last_where(token => not is_punctuation(token)) else return false
  (before, last) = (@token(at - 1), @token(at))
  if not is_word(last) {
    return not (last is ")" | "]" | "++" | "--" | "->" | "=>" or last[0] is '"' | '\'')
  }

  follows_value = before == "]"
    or (before == ")" and not @closes_cast(at - 1))
    or (before is "++" | "--" and not @is_unary(at - 1))
  follows_value and not is_keyword(last)
}

// Whether the star at a position follows what might be a type. A capitalized word may only begin a
// sentence, so that takes a copy too.
fn Reader.follows_type(self, star: Size, is_copy: Bool) -> Bool {
  word = @tokens[..star].last_where(token => token != "*") else return false
  lower = word.lower_ascii()
  word == ">"
    or (is_name(word)
      and (is_copy or not is_capitalized(word))
      and not (is_keyword(lower) or lower == "then" or vocabulary.verb(lower) is some(:write)))
}

// Whether what's read as a write to `*p` may declare `p`, as in `node *p = q` and
// `node *n, *p = q`.
fn Reader.might_declare(self, star: Size) -> Bool {
  if @token(star) != "*" or not is_name(@token(star + 1)) or @token(star + 2) != "=" {
    return false
  }

  is_copy = copied_name(@tokens, star + 3) is not none
  first = @tokens.find_where(token => token is "*" | "(" | "[" | "=") else panic("there's a star")
  @follows_type(star, is_copy) or (@tokens[first] == "*" and @follows_type(first, is_copy))
}

fn Reader.read_value(edit self, value: Reference) {
  @touch(value.access(:read))
  if value.is_behind_pointer() { @has_effect = true }
}

fn Reader.read_name(edit self, at: Size) {
  plain = reference.parse(@tokens, at) else panic("a name is a reference")
  next = token_at(@tokens, plain.end)
  if next == "(" {
    if @read_call(at, plain.end) { return }
    @meaning.is_complete = false
    if plain.is_behind_pointer() { @read_value(plain) }
    return
  }

  var start = at
  while @token(start - 1) == "*" { start -= 1 }
  if not is_assignment(next) and not @is_unary(start) { start = min(start + 1, at) }
  named = reference.parse(@tokens, start) else panic("stars and a name are a reference")
  if is_assignment(next) or @token(start - 1) is "++" | "--" {
    source = if next == "=" { copied_name(@tokens, plain.end + 1) } else { none }
    is_copy = source is not none and named.name == @token(at)
    if next == "=" and not is_copy and vocabulary.is_allocator(@token(plain.end + 1)) {
      @writes.extend(named.access_target(:allocate))
    }

    @writes.extend(named.access(:write))
    if source is some(name) {
      @assignments.push(Assignment { at: @writes.size - 1, source: name, is_copy })
    }

    @operators.push(if is_assignment(next) { plain.end } else { start - 1 })

    // `*p++` changes the pointer in C, but may be meant to change its target.
    if start < at and next is "++" | "--" { @meaning.is_complete = false }
    @has_effect = true
  } else if @token(start - 1) == "&" and @is_unary(start - 1) {
    @touch(named.pointers)
  } else {
    @read_value(named)
  }
}

// A value, such as an index, is understood even if it only mentions a name.
fn parse_expression(tokens: [Text], is_value: Bool = false) -> Meaning? {
  if is_prose(tokens) { return none }
  var reader = Reader { tokens, has_effect: is_value }, depth = 0
  for at, token in tokens {
    if token is "(" | "[" { depth += 1 }
    if token is ")" | "]" { depth -= 1 }
    if depth <= 0 and (token is "," | "=>" or reader.closes_condition(at)) { reader.end_clause() }
    if token is "==" | "!=" or is_condition(token) { reader.has_effect = true }
    if at < reader.next_name or not is_name(token) or is_keyword(token) { continue }
    if token_at(tokens, at - 1) is not "->" | "." { reader.read_name(at) }
  }

  if not reader.has_effect { return none }

  // The target of an assignment such as `(*p)++` isn't a plain name.
  has_unread = any at, token in tokens {
    (is_assignment(token) and not reader.operators.has(at))
      or reader.follows_expression(at)
      or reader.might_declare(at)
  }

  if has_unread or reader.has_leftover() { reader.meaning.is_complete = false }

  reader.end_clause()
  reader.meaning.actions.retain(action => action.sync is not none or not action.accesses.is_empty())
  reader.meaning
}

// What working out a value touches, if that's all understood and it does nothing else.
pub fn value_accesses(tokens: [Text]) -> List<Access>? {
  value = try parse_expression(tokens, is_value: true)
  if not value.is_complete or value.actions.any(action => action.sync is not none) { return none }
  value.actions.flat_map(action => action.accesses)
}

// Whether a statement starts with `const`, or as `Node *next` does. "Then *p" is only a sentence.
fn starts_with_other_type(before_name: [Text]) -> Bool {
  [first, ..] = before_name else return false
  word = first.lower_ascii()
  is_plain_word = is_keyword(word) or word == "then" or vocabulary.verb(word) is not none
  first == "const"
    or (is_capitalized(first) and not is_plain_word and token_at(before_name, 1) == "*")
}

// Returns what follows the scopes of a pointer's type, so `Buf *p` for `std::Buf *p`.
fn after_scopes(declared: [Text]) -> [Text]? {
  colon = try declared.find_last(":")
  scopes = declared[..colon].strip_prefix(["const"]) else declared[..colon]
  is_scoped = scopes.last() == ":"
    and scopes.all(token => is_name(token) or token == ":")
    and not is_prose(scopes)
    and token_at(declared, colon + 2) == "*"
  if is_scoped { declared[colon + 1..] } else { none }
}

fn without_stars(part: [Text]) -> [Text] {
  part[part.find_where(token => token != "*") else part.size..]
}

fn is_lone_name(part: [Text]) -> Bool { part is [name] and is_name(name) }

fn makes_copy(part: [Text]) -> Bool {
  is_name(token_at(part, 0)) and token_at(part, 1) == "=" and copied_name(part, 2) is not none
}

// Takes a declaration from its first variable on, as in `a = NULL, *b = y`.
fn declares_copy(tokens: [Text]) -> Bool {
  makes_copy(tokens)
    or comma_parts(tokens).any(part => token_at(part, 0) == "*" and makes_copy(without_stars(part)))
}

// "double check x = 1" is a sentence.
fn starts_with_type(before_name: [Text]) -> Bool {
  if before_name[0] is not "short" | "signed" | "double" { return is_type(before_name[0]) }
  before_name.all(token => is_type(token) or token is "*" | "const")
}

// Returns the position of the first variable in a declaration such as `struct node *next = …`.
// Others may come before the one with a value, if that has a star. "long wait, x = 1" is a
// sentence.
fn declared_name(tokens: [Text]) -> Size? {
  parts = comma_parts(tokens[..try tokens.find("=")])
  (first, others) = (parts[0], parts[1..])
  unscoped = after_scopes(first)
  is_declaration = first.size >= 2
    and (starts_with_type(first[..first.size - 1])
      or unscoped is not none
      or (starts_with_other_type(first[..first.size - 1])
        and declares_copy(tokens[first.size - 1..])))
    and is_name(first[first.size - 1])
    and (unscoped else first).all(token => is_name(token) or token == "*")
    and others.all(part => is_lone_name(without_stars(part)))
    and (others.is_empty() or others[others.size - 1][0] == "*")
  if is_declaration { first.size - 1 } else { none }
}

// Reads a declaration from its first variable on. After the first value, `*b = 1` may be another
// action, so a star is part of a type only before a copy or a lone name.
fn parse_declaration(tokens: [Text]) -> Meaning? {
  var code = List<List<Text>>(), locals = List<Text>()
  for part in comma_parts(tokens) {
    bare = without_stars(part)
    if code.is_empty() or (bare.size < part.size and (makes_copy(bare) or is_lone_name(bare))) {
      locals.push(bare[0])
      if not is_lone_name(bare) { code.push(bare) }
    } else {
      code.push(part)
    }
  }

  Meaning { ..(try parse_expression(code.join([","]))), locals }
}

// Reads `local a, b`.
fn parse_locals(tokens: [Text]) -> Meaning? {
  if token_at(tokens, 0) != "local" { return none }
  var locals = List<Text>()
  for part in tokens[1..].split_where(token => token == ",") {
    [name] = part else return none
    locals.push(name)
  }

  Meaning { locals }
}

// Puts brackets around the name in `if (trylock m)` or `ok = trylock m`.
fn with_tries_as_calls(tokens: [Text]) -> List<Text> {
  var code = copy tokens
  for at in reverse 1..tokens.size {
    if (is_condition(tokens[at - 1]) or tokens[at - 1] is "(" | "!" | "=" | "&&" | "||")
        and vocabulary.verb(tokens[at]) is some(:try_lock(_, _))
        and reference.parse(code, at + 1) is some(lock) {
      code.insert(lock.end, ")")
      code.insert(at + 1, "(")
    }
  }

  code
}

pub fn parse(statement: [Text]) -> Meaning? {
  tokens = with_tries_as_calls(statement)
  if declared_name(tokens) is some(at) { return parse_declaration(tokens[at..]) }

  parse_locals(tokens)
    else parse_expression(tokens)
    else parse_without_remark(tokens)
    else parse_leading_try(tokens)
}

// Reads a statement such as `kfree(p) (too early)`.
fn parse_without_remark(tokens: [Text]) -> Meaning? {
  open = try opening_bracket(tokens)
  if is_name(token_at(tokens, open - 1)) { return none }
  parse_expression(tokens[..open])
}

fn condition_end(tokens: [Text]) -> Size? {
  at = if token_at(tokens, 0) == "else" { 1 } else { 0 }
  if token_at(tokens, at) is not "if" | "while" or token_at(tokens, at + 1) != "(" { return none }
  closing_bracket(tokens, at + 1)
}

// In `if (!mutex_trylock(&m)) goto out` and `mutex_trylock(&m) this time succeeds`, the try counts
// even though the rest isn't understood.
fn parse_leading_try(tokens: [Text]) -> Meaning? {
  is_stated = tokens.any(token => vocabulary.function(token) is some(:try_lock(_, some(_))))
  end = try (condition_end(tokens) else if is_stated { tokens.find_last(")") } else { none })
  leading = try parse_expression(tokens[..=end])
  if leading.actions.any(action => action.is_try()) {
    Meaning { ..leading, is_complete: false }
  } else {
    none
  }
}
