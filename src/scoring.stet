// The arithmetic of BM25, with its usual constants.

const saturation = 1.2      // The lower this is, the sooner repeating a word stops helping.
const length_effect = 0.75  // From 0 to 1, how much a document's length counts against it.

// Returns the weight of a word that's in `frequency` of the documents. It's always above 0, and
// it's higher for a rarer word.
pub fn rarity(frequency: Int, documents: Int) -> F64 {
  require 0 <= frequency <= documents

  (1.0 + (F64(documents - frequency) + 0.5) / (F64(frequency) + 0.5)).ln()
}

// Returns what a term's weight is multiplied by, if it occurs `count` times in `length` words.
pub fn strength(count: Size, length: Size, average_length: F64) -> F64 {
  length_factor = 1.0 - length_effect + length_effect * F64(length) / average_length
  F64(count) * (saturation + 1.0) / (F64(count) + saturation * length_factor)
}
