// Terms that claims in every folder use for sets of ids. None of this is compiled.
//
// A set is a list with a Bool for each id.

pub spec fn is_in(id: Int, set: [Bool]) -> Bool { 0 <= id < set.size and set[id] }

pub spec fn are_in(ids: [Size], set: [Bool]) -> Bool {
  every id in ids { is_in(id, set) }
}

pub spec fn count_in(ids: [Size], set: [Bool]) -> Int { ids.count(id => is_in(id, set)) }

pub spec fn is_subset(small: [Bool], large: [Bool]) -> Bool {
  every id in 0..small.size {
    if small[id] { is_in(id, large) }
  }
}

pub spec fn are_below(ids: [Size], limit: Int) -> Bool {
  every id in ids { id < limit }
}

pub spec fn times_in(ids: [Size], id: Int) -> Int { ids.count(each => each == id) }

// This is why a search that visits each id once has to end.
pub proof fn fits_below(ids: Set<Size>, limit: Size) {
  require every id in ids { id < limit }
  claim ids.size <= limit

  pigeonhole_in_range(ids.keys(), id => id, 0, limit)
}
