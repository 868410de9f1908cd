// Parts of one line that each carry a value, and how to lay some over others.

import ./corner { Corner }

// The part of a line between two corners, where `from` doesn't come after `to`.
pub data Span<T: Owned> { from: Corner, to: Corner, value: T }

pub fn Span.between(a: Corner, b: Corner, take value: T) -> Span<T> {
  if b.is_before(a) { Span { from: b, to: a, value } } else { Span { from: a, to: b, value } }
}

// Cuts the spans at those of the corners that lie within them. The spans have to be in order and
// not overlap, and the corners have to be on their line.
pub fn cut_at<T: Copy + Owned>(spans: [Span<T>], take cuts: List<Corner>) -> List<Span<T>> {
  cuts.sort_with((a, b) => a.is_before(b))
  var pieces = List<Span<T>>()
  for span in spans {
    var from = span.from
    for cut in cuts[cuts.partition_point(cut => not span.from.is_before(cut))..] {
      if not cut.is_before(span.to) { break }
      if from.is_before(cut) { pieces.push(Span { from, to: cut, value: span.value }) }
      from = cut
    }

    pieces.push(Span { from, to: span.to, value: span.value })
  }

  pieces
}

// Cuts the spans at the marks' ends, and applies each mark to the pieces that it covers. A mark of
// no length only cuts. The spans have to be in order and not overlap, and the marks needn't.
pub fn overlay<T: Copy + Owned, Mark: Owned>(
  spans: [Span<T>],
  marks: [Span<Mark>],
  apply: fn(edit T, Mark),
) -> List<Span<T>> {
  var pieces = cut_at(spans, marks.map(mark => mark.from) + marks.map(mark => mark.to))
  for mark in marks {
    first = pieces.partition_point(piece => piece.from.is_before(mark.from))
    for edit piece in pieces[first..] {
      if not piece.from.is_before(mark.to) { break }
      apply(edit piece.value, mark.value)
    }
  }

  pieces
}
