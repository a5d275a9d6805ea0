import ./document { Id }
import ./helpers { apply, batch_of, delete, put }

fn memory_at(lasting: Size) -> Memory { Memory { limit: 100_000, lasting, all: lasting } }

fn cost(added: Size, removed: Size) -> Cost {
  var cost = Cost()
  cost.add(0, added)
  cost.remove(0, removed, 0)
  cost
}

test "writers that have only added have no credit" {
  var credit = Credit()
  credit.record(memory_at(10_000), cost(added: 1_000, removed: 0))
  expect not credit.has_any_left()
}

test "the room that writers had is credited to them, however full removing makes the memory look" {
  var credit = Credit()
  for lasting in [60_000, 69_000, 73_000] {
    credit.record(memory_at(lasting), cost(added: 1_000, removed: 1_000))
  }

  expect credit.bytes == 10_000
  credit.record(memory_at(73_000), cost(added: 10_000, removed: 0))
  expect not credit.has_any_left()
}

test "what's deleted from a full server is credited, until as much is put again" {
  var credit = Credit()
  credit.record(memory_at(71_000), cost(added: 0, removed: 1_000))
  expect credit.has_any_left()
  credit.record(memory_at(73_000), cost(added: 1_000, removed: 0))
  expect not credit.has_any_left()
}

type FewWords = Int where 0 <= it <= 20

test "any index has a document that's ordinary" (lengths: List<FewWords>) {
  ids = List.filled_by(lengths.size, i => Id.of("d{i}") else panic("it's a short id"))
  var index = Index()
  for i, id in ids {
    apply(edit index, [put(id, [List.filled_by(lengths[i], word => "{word}").join(" ")])])
  }

  expect ids.is_empty()
    or ids.any(id => deletes_one_ordinary_document(index, batch_of([delete(id)])))
}
