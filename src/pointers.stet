// Tells what a statement does to a pointer. Where there's any doubt, it may give it another value.
import ./access { Access }
import ./declarations { before_stars, ends_pointer_type, may_declare_target }
import ./keywords { is_null }
import ./meaning
import ./reference
import ./tokens { closing_bracket, is_name, is_word, token_at }
import ./values { ends_null_or_allocation }
import ./vocabulary

// What one mention of a pointer does to it. One that reallocates needs the pointer's old value.
pub type Effect = reads | clears | allocates | reallocates | replaces

// The changes are those that the statement is known to make to the pointer itself.
type Statement { tokens: [Text], changes: [Access], is_complete: Bool, is_freed: Bool }

fn Statement.token(self, at: Int) -> Str { token_at(@tokens, at) }

// What it is to give the pointer `name` the value that starts at a position.
fn Statement.assignment(self, name: Str, at: Size) -> Effect {
  first = @token(at)
  if is_null(first) and ends_null_or_allocation(@tokens, at + 1) { return :clears }
  if first == "new" {
    return if is_name(@token(at + 1)) { :allocates } else { :replaces }
  }

  if not vocabulary.is_allocator(first) or @token(at + 1) != "(" { return :replaces }
  close = closing_bracket(@tokens, at + 1) else return :replaces

  // A realloc may return the memory that it's given.
  is_fresh = not first.ends_with("realloc") or (@token(at + 2) == name and @token(at + 3) == ",")
  if not is_fresh or not ends_null_or_allocation(@tokens, close + 1) { return :replaces }
  if variables(@tokens[at..close]).has(name) { :reallocates } else { :allocates }
}

// Whether a name is only an argument or an operand, which an unknown step can't change. Macros can.
fn Statement.only_passes(self, at: Size) -> Bool {
  (before, after) = (@token(at - 1), @token(at + 1))
  is_bracketed = before == "(" and after == ")"
  before is "(" | ")" | "," | "=" | "!" | "&&" | "||" | "==" | "!="
    and after is "" | ")" | "," | "&&" | "||" | "==" | "!="
    and (not is_bracketed or (is_name(@token(at - 2)) and @token(at + 2) != "="))
    and not @tokens.any(
      token => ["for_each", "swap"].any(word => token.lower_ascii().contains(word))
    )
}

fn Statement.effect_at(self, at: Size) -> Effect {
  (before, name, after) = (@token(at - 1), @token(at), @token(at + 1))
  if after is "->" | "[" { return :reads }
  if before == "*" and not may_declare_target(@tokens, at, is_changed: not @changes.is_empty()) {
    return :reads
  }

  if @changes.any(change => change.kind is :allocate) { return :allocates }
  if @tokens[..at].last_where(token => token != "(") == "&" { return :replaces }

  is_stored_to = after == ","
    and vocabulary.function(@token(at - 2)) is some(:assign | :write)
    and not (@is_freed and vocabulary.is_atomic(@token(at - 2)))
  if after is "=" | "to" or is_stored_to { return @assignment(name, at + 2) }
  if before is "to" | "into" and is_null(@token(at - 2)) { return :clears }
  if @is_complete or @only_passes(at) { :reads } else { :replaces }
}

fn is_variable(tokens: [Text], at: Size) -> Bool {
  is_name(tokens[at]) and token_at(tokens, at - 1) is not "->" | "."
}

// The names in a statement, apart from those of fields.
pub fn variables(tokens: [Text]) -> Set<Text> {
  var names = Set<Text>()
  for at, token in tokens {
    if is_variable(tokens, at) { _ = names.add(token) }
  }

  names
}

// Whether the name at a position has a star that follows or declares it, and doesn't multiply it
// or *stress* it.
fn is_starred(tokens: [Text], at: Size) -> Bool {
  if token_at(tokens, at - 1) != "*" or token_at(tokens, at + 1) == "*" { return false }
  last = before_stars(tokens, at) else return true
  if not is_word(tokens[last]) { return tokens[last] is not ")" | "]" | "++" | "--" }
  ends_pointer_type(tokens, last, at)
}

// The names that a statement follows or declares with a star, whether it's understood or not.
pub fn spelled_out(tokens: [Text]) -> List<Text> {
  var names = List<Text>()
  for at in 0..tokens.size {
    if not is_variable(tokens, at) { continue }
    named = reference.parse(tokens, at) else panic("a name is a reference")
    names.extend(named.pointers.map(pointer => pointer.name))
    if is_starred(tokens, at) { names.push(named.name) }
  }

  names
}

// Returns an effect for each time that the statement names the pointer. If its object is freed, an
// atomic changes that, and not the pointer.
pub fn effects(tokens: [Text], name: Str, is_freed: Bool) -> List<Effect> {
  understood = meaning.of_statement(tokens)
  is_complete = understood.is_complete and not meaning.hides_action(tokens, understood)
  changes = understood.actions
    .flat_map(action => action.accesses)
    .filter(access => access.place.block.name == name and access.kind is not :read)
    .filter(access => not (is_freed and access.is_operand))
  is_only_declared =
    understood.locals.has(name) and changes.is_empty() and tokens.count(token => token == name) == 1
  if is_only_declared { return [] }
  statement = Statement { tokens, changes, is_complete, is_freed }
  var found = List<Effect>()
  for at, token in tokens {
    if token == name and is_variable(tokens, at) { found.push(statement.effect_at(at)) }
  }

  is_explained =
    found.count(effect => effect is :clears | :allocates | :reallocates) == changes.size
  if is_explained { found } else { [:replaces] }
}
