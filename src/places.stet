// Where words stand in a document, and where they form a phrase.

// Each field counts its words from 0.
pub data Place { field: Size, position: Size }

// Whether one field's keys, from `start` on, are those of a phrase.
pub spec fn begins_phrase(keys: [Text], start: Int, phrase: [Text]) -> Bool {
  0 <= start <= keys.size - phrase.size
    and every at in start..start + phrase.size { keys[at] == phrase[at - start] }
}

spec fn stands_at(fields: [List<Text>], key: Text, place: Place) -> Bool {
  place.field < fields.size
    and place.position < fields[place.field].size
    and fields[place.field][place.position] == key
}

pub spec fn lists(listed: [Place], field: Int, position: Int) -> Bool {
  any place in listed { place.field == field and place.position == position }
}

pub spec fn is_in_order(listed: [Place]) -> Bool {
  every i in 0..listed.size {
    every j in i + 1..listed.size {
      listed[i].field < listed[j].field
        or (listed[i].field == listed[j].field and listed[i].position < listed[j].position)
    }
  }
}

// Given the keys of each field's words, returns the places of each key, in reading order.
pub fn by_key(fields: [List<Text>]) -> Map<Text, List<Place>> {
  // A key is listed at every place where it stands, and at no other.
  claim every key, listed in result {
    every place in listed { stands_at(fields, key, place) }
  }

  claim every field, keys in fields {
    every position, key in keys {
      result.get(key) is some(listed) and lists(listed, field, position)
    }
  }

  claim every _, listed in result { listed.size >= 1 and is_in_order(listed) }

  var found = Map<Text, List<Place>>()
  for field, keys in fields {
    invariant every _, listed in found {
      is_in_order(listed) and every place in listed { place.field < field }
    }

    for position, key in keys {
      invariant every _, listed in found {
        is_in_order(listed) and every place in listed {
          place.field < field or (place.field == field and place.position < position)
        }
      }

      found.get_or_insert(key, []).push(Place { field, position })
    }
  }

  found
}

pub spec fn is_run(words: [List<Place>], start: Place) -> Bool {
  every offset, listed in words { lists(listed, start.field, start.position + offset) }
}

// Returns the starts that have one of a word's places `offset` words further on. `listed` is in
// reading order.
pub fn followed_by(starts: [Place], offset: Size, listed: [Place]) -> List<Place> {
  // **Phrases.** The word stands just that far after each start that's kept, in the same field.
  claim every start in result {
    starts.has(start) and lists(listed, start.field, start.position + offset)
  }

  // No match is missed.
  claim if is_in_order(listed) {
    every start in starts {
      if lists(listed, start.field, start.position + offset) { result.has(start) }
    }
  }

  starts.filter(start => has_place(listed, start.field, start.position + offset))
}

fn has_place(sorted: [Place], field: Int, position: Int) -> Bool {
  claim if result { lists(sorted, field, position) }
  claim if is_in_order(sorted) and lists(sorted, field, position) { result }

  at = sorted.partition_point(place => {
    place.field < field or (place.field == field and place.position < position)
  })

  at < sorted.size and sorted[at].field == field and sorted[at].position == position
}
