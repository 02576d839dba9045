// Describes a step's meaning briefly, with a ? if part of it wasn't understood.
fn summary(text: Str) -> Text {
  meaning = of(text)
  var parts = List<Text>()
  for action in meaning.actions {
    if action.sync is some(sync) {
      parts.push(match sync {
        :lock(name) => "lock {name}"
        :unlock(name) => "unlock {name}"
        :signal(name) => "signal {name}"
        :wait(name) => "wait {name}"
      })
    }

    for access in action.accesses {
      parts.push("{access.kind.name} {([access.place.block] + access.place.fields).join(".")}")
    }
  }

  if not meaning.is_complete { parts.push("?") }
  parts.join(", ")
}

test "words touch both a name and what it points to" {
  expect summary(each("read x", "Reads the x", "accesses x", "read x -> 0")) == "read x, read *x"
  expect summary(each("write x", "modifies x", "set x to 1", "store NULL to x", "write x = -1"))
    == "write x, write *x"
  expect summary("set X to 1") == "write X, write *X"
}

test "a free reads the pointer, and frees its target" {
  expect summary("free dev->buf (too early)") == "read dev, read *dev.buf, free *dev->buf"
}

test "locks and signals" {
  expect summary(each("lock m", "acquire the lock m", "locks &m")) == "lock m"
  expect summary("lock; release lock") == "lock lock, unlock lock"
  expect summary("wake up q; wait for q") == "signal q, wait q"
  expect summary("unlock p->m") == "unlock p->m, read p, read *p.m"
}

test "labels and comments are left out" {
  expect summary(each("1. lock m", "(2) lock m", "t3: lock m", "-> lock m", "[4] lock m // why"))
    == "lock m"
  expect summary(each("...", "// just a comment", "}")) == ""
}

test "what's only partly in the vocabulary isn't understood" {
  expect summary(each("ponder", "read", "free the old buffer", "lock m and write x")) == "?"
  expect summary("lock m; ponder") == "lock m, ?"
}
