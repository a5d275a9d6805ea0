// Where words stand in a document, and where they form a phrase.

// Each field counts its words from 0.
pub data Place { field: Size, position: Size }

// Given the keys of each field's words, returns the places of each key, in reading order.
pub fn by_key(fields: [List<Text>]) -> Map<Text, List<Place>> {
  var found = Map<Text, List<Place>>()
  for field, keys in fields {
    for position, key in keys { found.get_or_insert(key, []).push(Place { field, position }) }
  }

  found
}

// Given the places of each of a phrase's words, in reading order, returns where the phrase begins.
pub fn phrase_starts(words: [List<Place>]) -> List<Place> {
  require words.size >= 1

  words[0].filter(start => is_phrase_at(words, start))
}

fn is_phrase_at(words: [List<Place>], start: Place) -> Bool {
  for offset in 1..words.size {
    if not has_place(words[offset], start.field, start.position + offset) { return false }
  }

  true
}

fn has_place(sorted: [Place], field: Int, position: Int) -> Bool {
  at = sorted.partition_point(place => {
    place.field < field or (place.field == field and place.position < position)
  })

  at < sorted.size and sorted[at].field == field and sorted[at].position == position
}
