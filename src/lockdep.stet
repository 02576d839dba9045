// Reads the names that lockdep gives its locks, such as `sk_lock-AF_INET` and `&sb->key#8/1`.
import unicode
import ./reference
import ./tokens { Lexed, token_at }
import ./vocabulary

fn is_letter(c: Char?) -> Bool { c is some(known) and unicode.is_letter(known) }

// Whether the token at a position is a hyphen between letters, or begins an ending such as `#8`.
fn is_joint(step: Lexed, at: Size) -> Bool {
  if not (step.is_attached(at) and step.is_attached(at + 1)) { return false }
  (before, after) = (step.tokens[at - 1], step.tokens[at + 1])
  match step.tokens[at] {
    "-" => is_letter(before.char_list().last()) and is_letter(after.chars.first())
    "#" | "/" => after.bytes.all(byte => byte.is_digit())
    else => false
  }
}

// Where the lock's name starts, if the bracket at `open` is that of a call that takes or releases
// one.
fn name_start(words: [Text], open: Size) -> Size? {
  if words[open] != "(" or token_at(words, open - 2) is "." | "->" { return none }
  called = token_at(words, open - 1)
  match try vocabulary.function(called) {
    :lock(_) | :try_lock(_, _) | :unlock(_) => open + 1
    :wait if called.ends_with("cond_wait") => open + (try words[open..].find(",")) + 1
    else => none
  }
}

// Leaves the argument as it is, unless all of it turns out to be a name. An index is still code.
fn join_name(edit step: Lexed, start: Size) {
  var words = List<Text>(), starts = List<Size>(), at = start, depth = 0
  while at < step.tokens.size and (depth > 0 or step.tokens[at] is not "," | ")") {
    token = step.tokens[at]
    if token == "[" { depth += 1 }
    if token == "]" { depth -= 1 }
    joins = depth == 0 and at > start and is_joint(step, at)
    text = if joins { token + step.tokens[at + 1] } else { token }
    if joins and token == "-" {
      words[words.size - 1] += text
    } else {
      words.push(text)
      starts.push(step.starts[at])
    }

    at += if joins { 2 } else { 1 }
  }

  if at == step.tokens.size or reference.parse(words, 0)?.end != words.size { return }
  step.tokens = step.tokens[..start] + words + step.tokens[at..]
  step.starts = step.starts[..start] + starts + step.starts[at..]
}

// Splits a step, with one token for each hyphenated word of such a name, and one for each ending.
pub fn read(text: Str) -> Lexed {
  var step = tokens.read(text)
  if not step.tokens.any(token => token is "-" | "#" | "/") { return step }
  for open in reverse 0..step.tokens.size {
    if name_start(step.tokens, open) is some(start) { join_name(edit step, start) }
  }

  step
}
