// The map of which zones are neighbors, and the settings.
part of state

// The key is the same whichever zone is named first.
fn border_key(pair: Pair) -> (Text, Text) {
  if pair.first < pair.second { (pair.first, pair.second) } else { (pair.second, pair.first) }
}

pub spec fn State.saved_pairs(self) -> [Pair] {
  @neighbors.entries().map(((key, _)) => Pair { first: key.0, second: key.1 })
}

// Each pair of neighbors once, in the order of their names.
pub fn State.pairs(self) -> List<Pair> {
  claim result == @saved_pairs()

  @neighbors.all().keys().map(((first, second)) => Pair { first, second })
}

// Whether the map has this pair, with its zones in this order.
pub spec fn State.lists(self, pair: Pair) -> Bool {
  @neighbors.row((pair.first, pair.second)) is not none
}

pub fn State.are_neighbors(self, pair: Pair) -> Bool { @neighbors.has(border_key(pair)) }

pub fn State.add_neighbors(edit self, pair: Pair) {
  if @are_neighbors(pair) { return }
  @neighbors.insert(border_key(pair), Border {})
  @revise_every_window()
}

// Returns false if they weren't neighbors.
pub fn State.remove_neighbors(edit self, pair: Pair) -> Bool {
  if not @are_neighbors(pair) { return false }
  @neighbors.remove(border_key(pair))
  @revise_every_window()
  true
}

pub fn State.retune(edit self, tuning: Tuning) {
  if tuning == @tuning { return }
  @tuning = tuning
  @revise_every_window()
}
