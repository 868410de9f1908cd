// A term for claims about positions in a list. None of this is built.

pub spec fn are_below(positions: [Size], limit: Int) -> Bool {
  every position in positions { position < limit }
}
