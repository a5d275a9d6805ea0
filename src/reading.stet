// What a connection is reading, and what a token keeps: a view, and any search that was made in it.
import ./view { Search, View }

// Copies share both parts, so keeping or resuming one copies no documents and no hits.
pub type Reading { pub readonly view: View, pub readonly search: Frozen<Search>? }
  // A search never outlives the view that it was made in.
  claim if @search is some(search) { search.is_of(@view) }

pub fn Reading.new(take view: View) -> Reading { Reading { view, search: none } }

pub fn Reading.set_search(edit self, take search: Frozen<Search>?) {
  proved require if search is some(it) { it.is_of(@view) }

  @search = search
}
