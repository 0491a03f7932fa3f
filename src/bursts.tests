import ./testing/samples { burst_of, whole_update }

// Each write's contents, and the positions of the writes that it needs.
fn combined(shorthands: [Str]) -> List<Text> {
  burst = burst_of(shorthands)
  List.filled_by(burst.writes.size, id => {
    change = whole_update(burst, id).change
    "{change.kind.name} {change.bytes.utf8_lossy()} {burst.writes[id].needs.keys().sorted()}"
  })
}

test "superseded contents are dropped, and their requests are kept" {
  expect combined(["a1", "+a2", "a3", "+a4"]) == ["replace a3a4 []"]
  expect whole_update(burst_of(["a1", "a2"]), 0).tickets.map(ticket => ticket.id) == ["a1", "a2"]
}

test "appends are joined in order" {
  expect combined(["+a1", "+b1", "+a2 a1", "+a3"]) == ["append a1a2a3 []", "append b1 []"]
}

test "data and its index are each written once" {
  expect combined(["d1", "i1 d1", "d2", "i2 d2"]) == ["replace d2 []", "replace i2 [0]"]
}

test "a write can come to need one that was started after it" {
  expect combined(["a1", "b1 a1", "c1", "a2 c1"])
    == ["replace a2 [2]", "replace b1 [0]", "replace c1 []"]
}

test "a later version inherits the dependencies of the one it supersedes" {
  expect combined(["a1", "b1 a1", "b2"]) == ["replace a1 []", "replace b2 [0]"]
}

test "an old version is kept if dropping it would close a cycle" {
  expect combined(["a1", "b1 a1", "a2 b1", "a3"])
    == ["replace a1 []", "replace b1 [0]", "replace a3 [0, 1]"]
  expect combined(["+a1", "b1 a1", "c1 b1", "+a2 c1"])
    == ["append a1 []", "replace b1 [0]", "replace c1 [1]", "append a2 [0, 2]"]
}

test "a dependency from an earlier burst needs no write" {
  expect combined(["b1 a1"]) == ["replace b1 []"]
}

test "a failed write holds back what needs it, and nothing else" {
  burst = burst_of(["a1", "b1", "c1 a1 b1", "d1 a1", "e1 a1", "e2 b1", "e3 d1"])
  saved: List<Size> = [1, 0, 0, 1, 0]
  expect [2, 3, 4].map(id => burst.savable_count(id, saved)) == [0, 1, 1]
}
