expect rarity(1, 3).to_fixed(6) == "0.980829"
expect strength(1, 10, 30, 3) == 1.0
expect strength(2, 20, 30, 3).to_fixed(6) == "1.073171"

test "a rarer word weighs more, and even the commonest weighs something" {
  documents = each(1, 2, 1_000, 1_000_000_000)
  frequency = each(1, documents.ceil_div(2), documents)
  expect rarity(frequency - 1, documents) > rarity(frequency, documents)
  expect rarity(frequency, documents) > 0.0
}
