// Finds the optional lamps that add nothing to the light of the others, without overlaying all
// their views for each one.
//
// If a lamp lights some floor alone, that floor has a rim, and not all of it can point at the lamp.
// The rest lies inside the lamp's own edges, or just outside a shadow's edge of another lamp that's
// on. So each lit verge outside such an edge is left in the charge of one lamp that lights it. A
// lamp can go off if others light its own verges, and take over those in its charge.

import ./atlas { Atlas }
import ./fan { Fan, Flanks }
import ./positions { are_below }
import ./search_order { atlas_of }
import ./seam { Seam, shadow_seams }
import ./verge { Verge }

// A verge outside the edges of some lamps' views. It only matters while one of those is on.
data Charge { casters: List<Size>, verge: Verge }

// Each lamp has a list of its charges, until it's known to stay on.
type Cover { fans: [Fan], atlas: Atlas, is_off: List<Bool>, charges: List<List<Charge>?> }
  claim @atlas.limit() == @fans.size and @is_off.size == @fans.size and @charges.size == @fans.size
  claim every held in @charges {
    if held is some(list) { are_cast_by(list, @fans.size) }
  }

spec fn are_cast_by(charges: [Charge], count: Int) -> Bool {
  every charge in charges { are_below(charge.casters, count) }
}

// Returns whether each lamp is left off. They go one at a time, last first, since two may each add
// nothing only while the other is on.
pub fn find_spare(fans: [Fan], is_optional: [Bool]) -> List<Bool> {
  require is_optional.size == fans.size
  claim result.size == fans.size
  claim every lamp, is_off in result { is_optional[lamp] or not is_off }

  every_lamp: List<Size> = List.filled_by(fans.size, lamp => lamp)
  is_off = List.filled(fans.size, false)
  charges: List<List<Charge>?> =
    is_optional.map(may_go => if may_go { List<Charge>() } else { none })
  var cover = Cover { fans, atlas: atlas_of(fans, every_lamp), is_off, charges }
  var has_charges = false, newly_off = 0
  for lamp in reverse 0..fans.size {
    if not is_optional[lamp] { continue }

    // A lamp's own verges are the cheaper test, and on many floors no lamp gets past them.
    might_go = cover.are_own_verges_lit(lamp)
    if might_go and not has_charges {
      for seam in shadow_seams(fans, every_lamp) {
        for charge in take charges_along(seam) { _ = cover.hand_over(charge) }
      }

      has_charges = true
    }

    held = cover.charges[lamp].take() else continue
    if not might_go or not cover.turn_off(lamp, held) { continue }

    // Searches would waste their time on lamps that are off, so those are cleared out now and then.
    newly_off += 1
    if newly_off > cover.atlas.size() / 32 {
      cover.atlas = cover.atlas.without(cover.is_off)
      newly_off = 0
    }
  }

  cover.is_off
}

// Whether the other lamps that are on light the floor inside this one's edges, and its faces.
fn Cover.are_own_verges_lit(self, lamp: Size) -> Bool {
  proved require lamp < @fans.size

  var own = inner_verges(@fans[lamp])
  for edit verge in own {
    var lamps = @atlas.nearby()
    while verge.next_lamp(edit lamps) is some(other) {
      if other != lamp and not @is_off[other] { _ = verge.light(@fans[other]) }
    }

    if not verge.is_lit() { return false }
  }

  true
}

// Turns the lamp off if the others can take over all of its charges, and returns whether it did.
fn Cover.turn_off(edit self, lamp: Size, take held: List<Charge>) -> Bool {
  proved require lamp < @fans.size, are_cast_by(held, @fans.size)
  claim @fans.size == old @fans.size

  @is_off[lamp] = true
  for charge in take held {
    if charge.casters.all(caster => @is_off[caster]) { continue }
    if not @hand_over(charge) {
      @is_off[lamp] = false
      return false
    }
  }

  true
}

// Shares a verge among the lamps that are on, and returns whether they light all of it.
fn Cover.hand_over(edit self, take charge: Charge) -> Bool {
  proved require are_cast_by([charge], @fans.size)
  claim @fans.size == old @fans.size

  var lamps = @atlas.nearby()
  while charge.verge.next_lamp(edit lamps) is some(other) {
    if @is_off[other] { continue }
    lit = charge.verge.light(@fans[other]) else continue
    if edit @charges[other] is some(held) {
      held.push(Charge { casters: charge.casters, verge: lit })
    }
  }

  charge.verge.is_lit()
}

fn inner_verges(fan: Fan) -> List<Verge> {
  fan.beams.map(beam => Verge.new(beam.far_side(), :face))
    + fan.shadows().map(shadow => Verge.new(shadow, :floor))
}

// Returns the verge on each flank of the seam that's outside one of its edges.
fn charges_along(seam: Seam) -> List<Charge> {
  var charges = List<Charge>()
  for (lit, outside) in [(Flanks.right, seam.stroke), (Flanks.left, seam.stroke.reversed())] {
    edges = seam.edges.map(span => span.value).filter(edge => edge.lit == lit)
    if edges.is_empty() { continue }
    charges.push(Charge {
      casters: edges.map(edge => edge.lamp),
      verge: Verge.new(outside, :floor),
    })
  }

  charges
}
