import ./drawing { draw }
import ./story

type Strength = forced | as_drawn | unordered

// How strongly the story's "write x" comes before its "read x".
fn strength(rows: [Str]) -> Strength {
  parsed = story.parse(draw(rows))
  threads = script.threads_of(parsed)
  found = orders(threads, untangled(threads, replay.run(threads).order))
  texts = found.events.map(id => copy parsed.steps[threads[id.thread].events[id.index].step].text)
  write = texts.find("write x") else panic("the story has no write")
  read = texts.find("read x") else panic("the story has no read")
  if found.forced.leads(write, read) { return :forced }
  if found.drawn.leads(write, read) { :as_drawn } else { :unordered }
}

test "being lower on the page orders nothing" {
  expect strength(["write x", "", "| read x"]) == :unordered
  expect strength(["write x", "unlock m", "signal s", "| lock n", "| wait t", "| read x"])
    == :unordered
}

test "an arrow orders what's before its tail and after its head" {
  expect strength(["write x", "post ---> | run", "| relay ---> | run", "| | read x"]) == :forced
  expect strength(["post ---> | run", "write x", "| read x"]) == :unordered
}

test "the only signal that could end a wait is forced to come first" {
  expect strength(["| wait s", "write x", "signal s", "| read x"]) == :forced
  expect strength(["signal s", "| wait s", "write x", "signal s", "| wait s", "| read x"])
    == :forced
  expect strength(["write x", "signal s | | signal s", "| wait s", "| wait s", "| read x"])
    == :forced
}

test "a signal isn't forced to come first if another could end the wait" {
  expect strength(["write x", "signal s", "| wait s", "| read x", "| | signal s"]) == :as_drawn
  expect strength(["signal s", "write x", "signal s", "| wait s", "| read x"]) == :as_drawn
}

test "a lock changes hands only as drawn, unless the other thread has to find it taken" {
  handover = ["write x", "unlock m", "| lock m", "| unlock m", "| read x"]
  expect strength(["lock m"][..] + handover) == :as_drawn
  expect strength(["lock m", "signal s", "| wait s"][..] + handover) == :forced
}

test "a chain still orders steps that are drawn the wrong way around" {
  expect strength(["| wait s", "| read x", "write x", "signal s"]) == :forced
  expect strength(["wait s | | wait never", "read x | | write x", "| | signal s"]) == :forced
}
