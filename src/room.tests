fn memory_at(lasting: Size) -> Memory { Memory { limit: 100_000, lasting, all: lasting } }

fn cost(added: Size, removed: Size) -> Cost {
  var cost = Cost()
  cost.add(0, added)
  cost.remove(0, removed, 0)
  cost
}

test "nothing is owed to writers that have only added" {
  var ledger = Ledger()
  ledger.record(memory_at(10_000), cost(added: 1_000, removed: 0))
  expect not ledger.is_any()
}

test "the room that writers had is owed to them, however full removing makes the memory look" {
  var ledger = Ledger()
  for lasting in [60_000, 69_000, 73_000] {
    ledger.record(memory_at(lasting), cost(added: 1_000, removed: 1_000))
  }

  expect ledger.owed == 10_000
  ledger.record(memory_at(73_000), cost(added: 10_000, removed: 0))
  expect not ledger.is_any()
}

test "what's deleted from a full server is owed, until as much is put again" {
  var ledger = Ledger()
  ledger.record(memory_at(71_000), cost(added: 0, removed: 1_000))
  expect ledger.is_any()
  ledger.record(memory_at(73_000), cost(added: 1_000, removed: 0))
  expect not ledger.is_any()
}
