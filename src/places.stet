// Where words stand in a document.

// Each field counts its words from 0.
pub data Place { field: Size, position: Size }

// Given the keys of each field's words, returns the places of each key, in reading order.
pub fn by_key(fields: [List<Text>]) -> Map<Text, List<Place>> {
  var found = Map<Text, List<Place>>()
  for field, keys in fields {
    for position, key in keys { found.get_or_insert(key, []).push(Place { field, position }) }
  }

  found
}
