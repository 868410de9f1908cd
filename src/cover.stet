// Finds the optional lamps that add nothing to the light of the others, without overlaying all
// their views for each one.
//
// If a lamp lights some floor alone, that floor has a rim. The rim lies inside the lamp's own
// edges, or just outside those of another lamp that's on. So each lit verge outside an edge is left
// in the charge of one lamp that lights it. A lamp can go off if others light its own verges, and
// take over those in its charge.

import ./atlas { Atlas }
import ./fan { Fan }
import ./lamps { atlas_of }
import ./verge { Verge }

// A verge outside an edge of the caster's view. It only matters while the caster is on.
data Charge { caster: Size, verge: Verge }

// Each lamp has a list of its charges, until it's known to stay on.
type Cover { fans: [Fan], atlas: Atlas, is_off: List<Bool>, charges: List<List<Charge>?> }
  claim @atlas.limit() == @fans.size and @is_off.size == @fans.size and @charges.size == @fans.size
  claim every held in @charges {
    if held is some(list) { are_cast_by(list, @fans.size) }
  }

spec fn are_cast_by(charges: [Charge], count: Int) -> Bool {
  every charge in charges { charge.caster < count }
}

// Returns whether each lamp is left off, where a lamp is known by its fan's position. They go one
// at a time, last first, since two may each add nothing only while the other is on.
pub fn find_spare(fans: [Fan], is_optional: [Bool]) -> List<Bool> {
  require is_optional.size == fans.size
  claim result.size == fans.size

  is_off = List.filled(fans.size, false)
  if not is_optional.has(true) { return is_off }
  charges: List<List<Charge>?> =
    is_optional.map(may_go => if may_go { List<Charge>() } else { none })
  var cover = Cover { fans, atlas: atlas_of(fans), is_off, charges }
  for caster, fan in fans {
    for verge in take outer_verges(fan) { _ = cover.hand_over(Charge { caster, verge }, caster) }
  }

  var newly_off = 0
  for lamp in reverse 0..fans.size {
    held = cover.charges[lamp].take() else continue
    if not cover.can_spare(lamp, held) { continue }
    cover.is_off[lamp] = true

    // Searches would waste their time on lamps that are off, so those are cleared out now and then.
    newly_off += 1
    if newly_off > cover.atlas.size() / 32 {
      cover.atlas = cover.atlas.filter(other => not cover.is_off[other])
      newly_off = 0
    }
  }

  cover.is_off
}

fn Cover.can_spare(edit self, lamp: Size, take held: List<Charge>) -> Bool {
  proved require lamp < @fans.size, are_cast_by(held, @fans.size)
  claim @fans.size == old @fans.size

  var own = inner_verges(@fans[lamp])
  for edit verge in own {
    var lamps = @atlas.nearby()
    while verge.next_lamp(edit lamps) is some(other) {
      if other != lamp and not @is_off[other] { _ = verge.light(@fans[other]) }
    }

    if not verge.is_lit() { return false }
  }

  for charge in take held {
    if not @is_off[charge.caster] and not @hand_over(charge, lamp) { return false }
  }

  true
}

// Shares a verge among the lamps that are on, apart from one, and returns whether they light it
// all.
fn Cover.hand_over(edit self, take charge: Charge, lamp: Size) -> Bool {
  proved require charge.caster < @fans.size
  claim @fans.size == old @fans.size

  var lamps = @atlas.nearby()
  while charge.verge.next_lamp(edit lamps) is some(other) {
    if other == lamp or @is_off[other] { continue }
    lit = charge.verge.light(@fans[other]) else continue
    if edit @charges[other] is some(held) {
      held.push(Charge { caster: charge.caster, verge: lit })
    }
  }

  charge.verge.is_lit()
}

fn inner_verges(fan: Fan) -> List<Verge> {
  fan.beams.map(beam => Verge.new(beam.far_side(), :face))
    + fan.shadows().map(shadow => Verge.new(shadow, :floor))
}

fn outer_verges(fan: Fan) -> List<Verge> {
  fan.beams.map(beam => Verge.new(beam.far_side().reversed(), :back))
    + fan.shadows().map(shadow => Verge.new(shadow.reversed(), :floor))
}
