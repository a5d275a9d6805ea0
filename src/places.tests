fn starts_in(fields: [Str], phrase: Str) -> List<(Size, Size)> {
  found = by_key(fields.map(text => text.words().map(word => "{word}")))
  listed: List<List<Place>> = phrase.words().map(word => found.get(word) else [])
  var starts = listed[0]
  for offset in 1..listed.size { starts = followed_by(starts, offset, listed[offset]) }
  starts.map(place => (place.field, place.position))
}

expect starts_in(["a b c", "c a b"], "a b") == [(0, 0), (1, 1)]
expect starts_in(["a a a"], "a a") == [(0, 0), (0, 1)]
expect starts_in(["a c b a"], "a b").is_empty()

// Here b is the next word of the document, and then it has the next position in another field.
expect starts_in(["c a", "b c"], "a b").is_empty()
expect starts_in(["a c", "c b"], "a b").is_empty()
