// Recognizes declarations, and decides whether a star belongs to a type.
//
// A story doesn't define its types, so `node *p = q` looks just like `then *p = q`. How much it
// takes to count as a type depends on what a wrong guess would cost:
// - `parse` makes a variable local, which could hide a race, so it takes the most.
// - `is_doubtful_star` only earns a `?`, so it takes any word that might be a type.
// - `ends_pointer_type` only shows that a name is a pointer, which needn't have a value.
// - `may_declare_target` only keeps memory from being private, so it takes any name at all.
import ./keywords { is_keyword, is_prose }
import ./tokens { comma_parts, is_name, token_at }
import ./values { copied_name }
import ./vocabulary

fn is_type(word: Str) -> Bool {
  word is "int" | "long" | "bool" | "char" | "void" | "unsigned" | "struct" | "auto" | "local"
    or word is "short" | "signed" | "float" | "double"
    or is_sized_integer(word.trim_prefix("__"))
    or word.ends_with("_t")
}

// The kernel's types, such as `u8`, `s32` and `le16`.
fn is_sized_integer(word: Str) -> Bool {
  ["u", "s", "le", "be"].any(kind => word.strip_prefix(kind) is some("8" | "16" | "32" | "64"))
}

fn is_capitalized(word: Str) -> Bool { word[0] is 'A'..='Z' }

// Whether a word leads up to an action, as "Then" and "else" do.
fn is_lead_in(word: Str) -> Bool {
  lower = word.lower_ascii()
  is_keyword(lower) or lower == "then"
}

// The position of the last token before `at` that isn't a star.
pub fn before_stars(tokens: [Text], at: Size) -> Size? {
  tokens[..at].find_last_where(token => token != "*")
}

// Whether a statement starts with `const`, or as `Node *next` does. "Then *p" and "Use *p" are only
// sentences.
fn starts_with_other_type(before_name: [Text]) -> Bool {
  [first, ..] = before_name else return false
  is_plain_word = is_lead_in(first) or vocabulary.verb(first) is not none
  first == "const"
    or (is_capitalized(first) and not is_plain_word and token_at(before_name, 1) == "*")
}

// Returns what follows the scopes of a pointer's type, so `Buf *p` for `std::Buf *p`.
fn after_scopes(declared: [Text]) -> [Text]? {
  colon = try declared.find_last(":")
  scopes = declared[..colon].strip_prefix(["const"]) else declared[..colon]
  is_scoped = scopes.last() == ":"
    and scopes.all(token => is_name(token) or token == ":")
    and not is_prose(scopes)
    and token_at(declared, colon + 2) == "*"
  if is_scoped { declared[colon + 1..] } else { none }
}

fn without_stars(part: [Text]) -> [Text] {
  part[part.find_where(token => token != "*") else part.size..]
}

fn is_lone_name(part: [Text]) -> Bool { part is [name] and is_name(name) }

fn makes_copy(part: [Text]) -> Bool {
  is_name(token_at(part, 0)) and token_at(part, 1) == "=" and copied_name(part, 2) is not none
}

// Takes a declaration from its first variable on, as in `a = NULL, *b = y`.
fn declares_copy(tokens: [Text]) -> Bool {
  makes_copy(tokens)
    or comma_parts(tokens).any(part => token_at(part, 0) == "*" and makes_copy(without_stars(part)))
}

// "double check x = 1" is a sentence.
fn starts_with_type(before_name: [Text]) -> Bool {
  if before_name[0] is not "short" | "signed" | "double" { return is_type(before_name[0]) }
  before_name.all(token => is_type(token) or token is "*" | "const")
}

// Returns the position of the first variable in a declaration such as `struct node *next = …`.
// Others may come before the one with a value, if that has a star. "long wait, x = 1" is a
// sentence.
fn declared_name(tokens: [Text]) -> Size? {
  parts = comma_parts(tokens[..try tokens.find("=")])
  (first, others) = (parts[0], parts[1..])
  unscoped = after_scopes(first)
  is_declaration = first.size >= 2
    and (starts_with_type(first[..first.size - 1])
      or unscoped is not none
      or (starts_with_other_type(first[..first.size - 1])
        and declares_copy(tokens[first.size - 1..])))
    and is_name(first[first.size - 1])
    and (unscoped else first).all(token => is_name(token) or token == "*")
    and others.all(part => is_lone_name(without_stars(part)))
    and (others.is_empty() or others[others.size - 1][0] == "*")
  if is_declaration { first.size - 1 } else { none }
}

// The code is what's left to run, so it's `p = x` for `struct buf *q, *p = x`.
pub data Declaration { locals: List<Text>, code: List<Text> }

// Reads a declaration that has a value. After the first value, `*b = 1` may be another action, so a
// star is part of a type only before a copy or a lone name.
pub fn parse(tokens: [Text]) -> Declaration? {
  first = try declared_name(tokens)
  var code = List<List<Text>>(), locals = List<Text>()
  for part in comma_parts(tokens[first..]) {
    bare = without_stars(part)
    if code.is_empty() or (bare.size < part.size and (makes_copy(bare) or is_lone_name(bare))) {
      locals.push(bare[0])
      if not is_lone_name(bare) { code.push(bare) }
    } else {
      code.push(part)
    }
  }

  Declaration { locals, code: code.join([","]) }
}

// Reads `local a, b`.
pub fn parse_locals(tokens: [Text]) -> List<Text>? {
  if token_at(tokens, 0) != "local" { return none }
  var locals = List<Text>()
  for part in tokens[1..].split_where(token => token == ",") {
    [name] = part else return none
    locals.push(name)
  }

  locals
}

// Whether the star at a position follows what might be a type. A capitalized word may only begin a
// sentence, so that takes a copy too. Of the verbs, only one that writes explains an assignment.
fn might_follow_type(tokens: [Text], star: Size, is_copy: Bool) -> Bool {
  word = tokens[before_stars(tokens, star) else return false]
  word == ">"
    or (is_name(word)
      and (is_copy or not is_capitalized(word))
      and not (is_lead_in(word) or vocabulary.verb(word) is some(:write)))
}

// Whether what's read as a write to `*p` may declare `p`, as in `node *p = q` and
// `node *n, *p = q`.
pub fn is_doubtful_star(tokens: [Text], star: Size) -> Bool {
  ["*", name, "=", ..] = tokens[star..] else return false
  if not is_name(name) { return false }
  is_copy = makes_copy(tokens[star + 1..])
  first = tokens.find_where(token => token is "*" | "(" | "[" | "=") else panic("there's a star")
  might_follow_type(tokens, star, is_copy)
    or (tokens[first] == "*" and might_follow_type(tokens, first, is_copy))
}

// Takes the positions of a word and a name that have only stars between them. Returns whether the
// word ends a type, as in `f(struct buf *p)` and a lone `Buf *p`, and isn't multiplied by the name.
pub fn ends_pointer_type(tokens: [Text], last: Size, name: Size) -> Bool {
  (before, word) = (token_at(tokens, last - 1), tokens[last])
  before is "struct" | "union" | "const"
    or (is_type(word) and (before is "" | "(" | "," or is_name(before)))
    or (is_name(word)
      and token_at(tokens, name + 1) is "" | ","
      and (last == 0 or tokens[..last].ends_with([":", ":"])))
}

// Whether the stars before the name at a position may be part of its type, and the name is given a
// value. After a comma, as in `int *q, *p = r`, that takes a statement that was read as changing
// it.
pub fn may_declare_target(tokens: [Text], at: Size, is_changed: Bool) -> Bool {
  before = tokens[before_stars(tokens, at) else return false]
  token_at(tokens, at + 1) == "=" and (is_name(before) or (before == "," and is_changed))
}
