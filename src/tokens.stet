// Splits a step's text into words and operators, leaving out its comments.
import scan
import unicode

const word_bytes = ascii_set_where(c => c is 'a'..='z' | 'A'..='Z' | '0'..='9' | '_')

const shaft_bytes = ascii_set("-=")
const spaces = ascii_set(" \n")

// Where one operator begins with another, the longer has to be listed first.
const operators: List<Text> = [
  "<<=", ">>=", "->", "==", "!=", "<=", ">=", "+=", "-=", "*=", "/=", "%=", "|=", "&=", "^=", "++",
  "--", "&&", "||",
]

// After a space, each of these begins a remark.
const remark_marks: List<Text> = ["#", "<--", "<- ", "<==", "←"]

fn is_word_char(c: Char) -> Bool {
  (Int(c) < 128 and word_bytes.has(u8(Int(c)))) or unicode.is_letter(c)
}

pub fn is_word(token: Str) -> Bool { token.chars.first() is some(c) and is_word_char(c) }

pub fn is_name(token: Str) -> Bool { is_word(token) and not token[0].is_digit() }

pub fn is_punctuation(token: Str) -> Bool { token is "." | "…" | "," | ":" | "!" | "?" }

// Returns the token at a position, which is empty before the first and after the last.
pub fn token_at(tokens: [Text], at: Int) -> Str {
  if 0 <= at < tokens.size { tokens[at] } else { "" }
}

// Skips a comment, if one is next. A label such as [1] is one too, unless it indexes a name.
fn skip_comment(edit scanner: scan.Scanner, follows_space: Bool) -> Bool {
  if scanner.eat("//")
      or (follows_space and remark_marks.any(mark => scanner.rest.starts_with(mark))) {
    _ = scanner.eat_until('\n')
  } else if scanner.eat("/*") {
    // One that's closed on a later line has already been taken out, so this ends with its line.
    while not scanner.eat("*/") and scanner.peek() is some(c) and c != '\n' { _ = scanner.next() }
  } else if follows_space and scanner.eat("[") {
    _ = scanner.eat_until(']')
    _ = scanner.eat("]")
  } else {
    return false
  }

  true
}

// Skips an arrow that leads on to a result or an inner call, as in `close() -> free(p)`.
fn skip_arrow(edit scanner: scan.Scanner, follows_object: Bool) -> Bool {
  rest = scanner.rest
  after_shaft = rest.trim_start_chars(shaft_bytes)
  shaft = rest[..rest.size - after_shaft.size]
  is_arrow = after_shaft.starts_with("→")
    or (after_shaft.starts_with(">") and (shaft.size >= 2 or shaft == "="))
    or (not follows_object and rest.starts_with("-> "))
  if is_arrow {
    scanner.skip_while(shaft_bytes)
    _ = scanner.next()
  }

  is_arrow
}

// Skips a literal such as 'x' or '\n'. Any other quote may be an apostrophe.
fn skip_character(edit scanner: scan.Scanner) -> Bool {
  var ahead = scanner
  if not ahead.eat("'") { return false }
  _ = ahead.eat("\\")
  if ahead.next() is none or not ahead.eat("'") { return false }
  scanner = ahead
  true
}

fn next_token(edit scanner: scan.Scanner) -> Text {
  start = scanner.offset()
  if skip_character(edit scanner) { return scanner.text_since(start) }
  if scanner.eat("\"") {
    _ = scanner.eat_until('"')
    _ = scanner.eat("\"")
  } else if scanner.eat_chars_while(is_word_char).is_empty() {
    for operator in operators {
      if scanner.eat(operator) { return operator }
    }

    _ = scanner.next()
  }

  scanner.text_since(start)
}

// A comment's place in a text, in bytes.
pub data Span { start: Size, end: Size }

pub data Lexed {
  tokens: List<Text>,
  starts: List<Size>,  // where each token is in the text, in bytes
  comments: List<Span>,
}

pub fn read(text: Str) -> Lexed {
  var scanner = scan.new(text)
  var tokens = List<Text>()
  var starts = List<Size>()
  var comments = List<Span>()
  loop {
    follows_space = not scanner.eat_while(spaces).is_empty() or scanner.offset() == 0
    if scanner.is_at_end() { return Lexed { tokens, starts, comments } }
    start = scanner.offset()
    if skip_comment(edit scanner, follows_space) {
      comments.push(Span { start, end: scanner.offset() })
      continue
    }

    last = token_at(tokens, tokens.size - 1)
    is_arrow =
      follows_space and skip_arrow(edit scanner, follows_object: is_name(last) or last == "]")
    tokens.push(if is_arrow { "=>" } else { next_token(edit scanner) })
    starts.push(start)
  }
}

// Whether there's a token at a position, with no space between it and the one before.
pub fn Lexed.is_attached(self, at: Int) -> Bool {
  0 < at < @tokens.size and @starts[at - 1] + @tokens[at - 1].size == @starts[at]
}

pub fn split(text: Str) -> List<Text> { read(text).tokens }

pub fn ends_statement(token: Str) -> Bool { token is ";" | "\{" | "}" }

pub fn comments(text: Str) -> List<Span> { read(text).comments }

// Returns the position of the bracket that closes the one at `open`.
pub fn closing_bracket(tokens: [Text], open: Size) -> Size? {
  var depth = 0
  for at in open..tokens.size {
    if tokens[at] is "(" | "[" { depth += 1 }
    if tokens[at] is ")" | "]" { depth -= 1 }
    if depth == 0 { return at }
  }

  none
}

// Returns the position of the bracket that the last token closes, if that's a `)`.
pub fn opening_bracket(tokens: [Text]) -> Size? {
  if tokens.last() != ")" { return none }
  var depth = 0
  for at in reverse 0..tokens.size {
    if tokens[at] == ")" { depth += 1 }
    if tokens[at] == "(" { depth -= 1 }
    if depth == 0 { return at }
  }

  none
}

// Splits at each comma that's outside brackets.
pub fn comma_parts(tokens: [Text]) -> List<[Text]> {
  var parts = List<[Text]>(), start = 0, depth = 0
  for at, token in tokens {
    if token is "(" | "[" { depth += 1 }
    if token is ")" | "]" { depth -= 1 }
    if depth == 0 and token == "," {
      parts.push(tokens[start..at])
      start = at + 1
    }
  }

  parts.push(tokens[start..])
  parts
}

// The arguments of the call whose bracket is at `open`, which needn't be closed.
pub fn arguments(tokens: [Text], open: Size) -> List<[Text]> {
  comma_parts(tokens[open + 1..closing_bracket(tokens, open) else tokens.size])
}

expect comma_parts(split("a, f(b, c),")).map(part => part.join("")) == ["a", "f(b,c)", ""]

expect split("p->n += a[i] /* why */ [1] // more") == ["p", "->", "n", "+=", "a", "[", "i", "]"]
expect split(`log("x = 1") # größe`) == ["log", "(", `"x = 1"`, ")"]
expect split("a /* not closed\nb */") == ["a", "b", "*", "/"]
expect split("größe=1") == ["größe", "=", "1"]

expect split("f() -> g() ---> p -> x <-- here")
  == ["f", "(", ")", "=>", "g", "(", ")", "=>", "p", "->", "x"]
