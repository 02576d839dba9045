// Reads the name of an object, such as `count`, `dev->buf` or `*slots[i]`.
import ./access { Access, Block, Kind, Place, target_of }
import ./tokens { closing_bracket, is_name, token_at }

pub data Reference {
  name: Text,
  place: Place,
  pointers: List<Access>,  // the reads of the pointers that lead to the place
  end: Size,               // the position of the first token after it
}

fn Reference.follow(edit self) {
  @pointers.push(Access { kind: :read, place: @place, name: @name })
  @place = Place { block: target_of(@name) }
}

// Takes in the next field or index, and returns false if there's none.
fn Reference.extend(edit self, tokens: [Text]) -> Bool {
  next = token_at(tokens, @end)
  if next is "->" | "." and is_name(token_at(tokens, @end + 1)) {
    if next == "->" { @follow() }
    @place.fields.push(tokens[@end + 1])
    @name += next + tokens[@end + 1]
    @end += 2
  } else if next == "[" and closing_bracket(tokens, @end) is some(close) {
    index = tokens[@end..=close].join("")
    @follow()
    @place.fields.push(index)
    @name += index
    @end = close + 1
  } else {
    return false
  }

  true
}

// Only the module `lockdep` makes a token such as `#8` or `/1`. It names a lock, but no other
// place.
fn is_lockdep_ending(token: Str) -> Bool {
  token.size > 1 and token[0] is '#' | '/' and token[1].is_digit()
}

// Returns the reference that starts at a position, after any `&`.
pub fn parse(tokens: [Text], start: Size) -> Reference? {
  first_star = if token_at(tokens, start) == "&" { start + 1 } else { start }
  var at = first_star
  while token_at(tokens, at) == "*" { at += 1 }
  name = token_at(tokens, at)
  if not is_name(name) { return none }

  var reference = Reference {
    name,
    place: Place { block: Block { name } },
    pointers: [],
    end: at + 1,
  }

  while reference.extend(tokens) {}
  for _ in first_star..at {
    reference.follow()
    reference.name = "*{reference.name}"
  }

  while is_lockdep_ending(token_at(tokens, reference.end)) {
    reference.name += tokens[reference.end]
    reference.end += 1
  }

  reference
}

pub fn Reference.is_behind_pointer(self) -> Bool { not @pointers.is_empty() }

// An access to the place itself, as in `p = 0`.
pub fn Reference.access(self, kind: Kind) -> List<Access> {
  @pointers + [Access { kind, place: @place, name: @name }]
}

// An access to what the place points to, as in `free(p)`.
pub fn Reference.access_target(self, kind: Kind) -> List<Access> {
  @access(:read) + [Access { kind, place: Place { block: target_of(@name) }, name: @name }]
}

// Words such as "use p" don't say whether they mean a pointer or its target, so they touch both.
pub fn Reference.access_both(self, kind: Kind) -> List<Access> {
  @access(kind) + [Access { kind, place: Place { block: target_of(@name) }, name: @name }]
}
