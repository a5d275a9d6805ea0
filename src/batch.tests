import ./document { Field }

test "a batch holds 10,000 edits" {
  var batch = Batch()
  for _ in 0..10_000 { batch.add(:delete("a")) }
  expect batch.add(:delete("a")) fails :too_large
}

test "a batch holds 16 MiB" {
  var batch = Batch()
  field = Field { name: "b", text: " ".repeat((1 << 20) - 2) }
  for _ in 0..16 { batch.add(:put(Document { id: "a", fields: [field] })) }
  expect batch.add(:delete("a")) fails :too_large
}
