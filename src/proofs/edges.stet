// Why the outline and the lit pieces are the sectors' own.
part of visibility

spec fn are_pieces_of(viewpoint: Point, sectors: [Sector], pieces: [Piece]) -> Bool {
  pieces.size == sectors.size
    and every at, piece in pieces { are_ends_of(sectors[at], viewpoint, piece.from, piece.to) }
}

// Whether each gap before, between or after the pieces lies along a ray.
spec fn gaps_follow_rays(viewpoint: Point, pieces: [Piece], start: ExactPoint) -> Bool {
  pieces.size > 0
    and share_a_ray(viewpoint, start, pieces[0].from)
    and share_a_ray(viewpoint, pieces[pieces.size - 1].to, start)
    and every at in 1..pieces.size { share_a_ray(viewpoint, pieces[at - 1].to, pieces[at].from) }
}

proof fn pieces_meet_on_rays(
  viewpoint: Point,
  sectors: [Sector],
  pieces: [Piece],
  apex: ExactPoint?,
) {
  require is_fan(sectors), are_pieces_of(viewpoint, sectors, pieces)
  require if apex is some(corner) { is_at(corner, viewpoint) } else { is_full_turn(sectors) }
  claim gaps_follow_rays(viewpoint, pieces, apex else pieces[0].from)

  prove every at, piece in pieces {
    is_on_ray(piece.from, viewpoint, sectors[at].from)
      and is_on_ray(piece.to, viewpoint, sectors[at].to)
  } by {
    unfold are_ends_of(sectors[at], viewpoint, piece.from, piece.to)
  }

  spec (start, last) = (apex else pieces[0].from, pieces.size - 1)
  ray_is_shared(viewpoint, start, pieces[0].from, sectors[0].from)
  ray_is_shared(viewpoint, pieces[last].to, start, sectors[last].to)
  prove every at in 1..pieces.size {
    share_a_ray(viewpoint, pieces[at - 1].to, pieces[at].from)
  } by {
    ray_is_shared(viewpoint, pieces[at - 1].to, pieces[at].from, sectors[at].from)
  }
}

proof fn ray_is_shared(viewpoint: Point, a: ExactPoint, b: ExactPoint, ray: Vector) {
  require is_at(a, viewpoint) or is_on_ray(a, viewpoint, ray)
  require is_at(b, viewpoint) or is_on_ray(b, viewpoint, ray)
  claim share_a_ray(viewpoint, a, b)
}
