// Reads the value that's assigned to a name.
import ./keywords { is_keyword, is_null }
import ./reference
import ./tokens { is_name, is_punctuation, token_at }
import ./vocabulary

fn ends_any_value(tokens: [Text], at: Size) -> Bool {
  token_at(tokens, at) is "" | "," | ")" | "=>" or tokens[at..] is ["."]
}

// Brackets after NULL or an allocator's call can only be a remark. Other punctuation leaves a
// doubt, and memory that's in doubt mustn't be taken for private.
pub fn ends_null_or_allocation(tokens: [Text], at: Size) -> Bool {
  ends_any_value(tokens, at) or tokens[at] == "("
}

// In `p = q (old)`, the brackets may be a call's. But `p = q!` is still a copy.
fn ends_copy(tokens: [Text], at: Size) -> Bool {
  ends_any_value(tokens, at)
    or (tokens[at] == "(" and tokens[at - 1] == ")")
    or tokens[at..].all(token => is_punctuation(token))
}

// A bare `new` or `malloc` stands for an allocation.
fn is_copyable(name: Str) -> Bool {
  not is_keyword(name)
    and not is_null(name)
    and name is not "true" | "false"
    and not (vocabulary.is_allocator(name) and not name.contains("->") and not name.has('.'))
}

// Returns the name or the field that's all of the value at a position, alone or in `READ_ONCE`.
pub fn copied_name(tokens: [Text], start: Size) -> Text? {
  is_call =
    token_at(tokens, start).equals_no_case_ascii("READ_ONCE") and token_at(tokens, start + 1) == "("
  at = if is_call { start + 2 } else { start }
  if not is_name(token_at(tokens, at)) { return none }
  source = reference.parse(tokens, at) else panic("a name is a reference")
  if source.name.ends_with("]") or not is_copyable(source.name) { return none }
  if is_call and token_at(tokens, source.end) != ")" { return none }
  if ends_copy(tokens, if is_call { source.end + 1 } else { source.end }) {
    source.name
  } else {
    none
  }
}
