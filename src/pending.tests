import ./testing/samples

// The contents that each part holds.
fn held(shorthands: [Str]) -> List<Text> {
  parts = samples.parts_of(shorthands.map(shorthand => samples.request(shorthand)))
  parts.map(part => part.change.bytes.utf8_lossy())
}

test "superseded contents are freed at once, if the later request needs nothing new" {
  expect held(["a1", "a2 a1", "a3 x1", "+a4"]) == ["a3a4"]
  expect held(["d1", "i1 d1", "d2", "i2 d2", "i3"]) == ["d2", "i3"]
}

test "superseded contents are kept if the later request has a new need" {
  expect held(["i1", "p1", "i2 p1", "i3"]) == ["i1", "p1", "i3"]
}
