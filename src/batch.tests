import ./helpers { delete, put }

test "a batch holds 10,000 edits" {
  var batch = Batch()
  for _ in 0..10_000 { batch.add(delete("a")) }
  expect batch.add(delete("a")) fails :too_large
}

test "a batch holds 16 MiB" {
  var batch = Batch()
  for _ in 0..16 { batch.add(put("a", [" ".repeat((1 << 20) - 3)])) }
  expect batch.add(delete("a")) fails :too_large
}

test "a batch holds 250,000 words" {
  var batch = Batch()
  batch.add(put("a", ["a ".repeat(250_000)]))
  expect batch.add(put("b", ["b"])) fails :too_large
}
