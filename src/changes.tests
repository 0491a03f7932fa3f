fn change(kind: Kind, text: Str) -> Change { Change { kind, bytes: text.bytes } }

test "an append extends the change before it, and keeps its kind" {
  kind = each(Kind.all)
  var combined = change(kind, "one ")
  combined.absorb(change(:append, "two"))
  expect combined == change(kind, "one two")
}

test "a replacement supersedes the change before it, even if it's empty" {
  later = change(:replace, each("", "new"))
  var combined = change(each(Kind.all), "old")
  combined.absorb(later)
  expect combined == later
}
