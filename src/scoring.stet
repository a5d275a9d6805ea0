// The arithmetic of BM25, with its usual constants.

const saturation = 1.2      // The lower this is, the sooner repeating a word stops helping.
const length_effect = 0.75  // From 0 to 1, how much a document's length counts against it.

// Returns the weight of a word that's in `frequency` of the documents. It's always above 0, and
// it's higher for a rarer word.
pub fn rarity(frequency: Int, documents: Int) -> F64 {
  require 0 <= frequency <= documents

  (1.0 + (F64(documents - frequency) + 0.5) / (F64(frequency) + 0.5)).ln()
}

// Returns what a word's weight is multiplied by, if its term occurs `count` times in `length`
// words. The documents have `total_length` words between them.
pub fn strength(count: Size, length: Size, total_length: Size, documents: Size) -> F64 {
  // This is exact, so counts and lengths that are equally good give the very same quotient.
  size = (1.0 - length_effect) * F64(total_length) + length_effect * F64(length) * F64(documents)
  size_per_match = size / F64(count)
  (saturation + 1.0) / (1.0 + saturation * size_per_match / F64(total_length))
}

// Scores and weights are added up as whole numbers, since a sum of floats depends on their order.
// A score of 8,192 would overflow, but each of a query's 64 words adds less than 90.
pub type Points = Int

const points_per_unit = F64(1 << 50)

pub fn to_points(amount: F64) -> Points {
  (amount * points_per_unit).to_int() else panic("a word adds less than 90")
}

pub fn to_score(points: Points) -> F64 { F64(points) / points_per_unit }
