// Finds the optional lamps that add nothing to the light of the others, without overlaying all
// their views for each one.
//
// If a lamp lights some floor alone, that floor has a rim, and not all of it can point at the lamp.
// The rest lies inside the lamp's own edges, or just outside a shadow's edge of another lamp that's
// on. So each lit verge outside such an edge is left in the charge of one lamp that lights it. A
// lamp can go off if others light its own verges, and take over those in its charge.

import ./atlas { Atlas }
import ./fan { Fan, Flanks }
import ./positions { are_below }
import ./search_order { atlas_of }
import ./seam { Seam, shadow_seams }
import ./verge { Verge }

// A verge outside the edges of some lamps' views. It only matters while one of those is on.
data Charge { casters: List<Size>, verge: Verge }

type Status =
  | undecided(List<Charge>)  // It's optional and still on, and has these charges.
  | on                       // It's fixed or was kept, so what it lights stays lit with no record.
  | off

// The part of a verge that one lamp lights.
data Share { lamp: Size, verge: Verge }

// The lamps, partway through being decided.
type Cover {
  fans: [Fan],
  is_optional: [Bool],
  statuses: List<Status>,
  has_charges: Bool = false,

  // It has every lamp that's on, and this many that have gone off since it was made.
  atlas: Atlas,
  stale_count: Size = 0,
}
  claim @atlas.limit() == @fans.size
    and @is_optional.size == @fans.size
    and @statuses.size == @fans.size
  claim every lamp, status in @statuses { @is_optional[lamp] or status is :on }
  claim every status in @statuses {
    if status is :undecided(held) { are_cast_by(held, @fans.size) }
  }

spec fn are_cast_by(charges: [Charge], count: Int) -> Bool {
  every charge in charges { are_below(charge.casters, count) }
}

// Returns whether each lamp is left off. They go one at a time, last first, since two may each add
// nothing only while the other is on.
pub fn find_spare(fans: [Fan], is_optional: [Bool]) -> List<Bool> {
  require is_optional.size == fans.size
  claim result.size == fans.size
  claim every lamp, is_off in result { is_optional[lamp] or not is_off }

  var cover = Cover {
    fans,
    is_optional,
    statuses: is_optional.map(may_go => if may_go { Status.undecided([]) } else { Status.on }),
    atlas: atlas_of(fans, every_lamp(fans)),
  }

  for lamp in reverse 0..fans.size {
    if is_optional[lamp] { cover.decide(lamp) }
  }

  cover.which_are_off()
}

fn every_lamp(fans: [Fan]) -> List<Size> { List.filled_by(fans.size, lamp => lamp) }

fn Cover.which_are_off(self) -> List<Bool> { @statuses.map(status => status is :off) }

// Turns the lamp off if it can be spared, and otherwise keeps it on for good.
fn Cover.decide(edit self, lamp: Size) {
  proved require lamp < @fans.size, @is_optional[lamp]

  // A lamp's own verges are the cheaper test. On many floors no lamp gets past them, so the charges
  // aren't made until one does.
  if not @are_own_verges_lit(lamp) {
    @statuses[lamp] = :on
    return
  }

  if not @has_charges { @assign_charges() }

  // It's off while its charges are handed over, so that none comes back to it.
  if replace(edit @statuses[lamp], :off) is :undecided(held) and @hand_over_all(held) {
    @thin_atlas()
  } else {
    @statuses[lamp] = :on
  }
}

// Whether the other lamps that are on light the floor inside this one's edges, and its faces.
fn Cover.are_own_verges_lit(self, lamp: Size) -> Bool {
  proved require lamp < @fans.size

  var own = inner_verges(@fans[lamp])
  for edit verge in own {
    _ = @offer(edit verge, except: lamp)
    if not verge.is_lit() { return false }
  }

  true
}

// Leaves the verges outside all the shadows' edges in the charge of lamps that light them.
fn Cover.assign_charges(edit self) {
  for seam in shadow_seams(@fans, every_lamp(@fans)) {
    // No lamp is off yet, so a part that isn't lit now is dark whichever lamps go off. It needs
    // nobody in charge of it, and so it doesn't matter whether the whole verge was taken.
    for charge in take charges_along(seam) { _ = @hand_over(charge) }
  }

  @has_charges = true
}

// Returns whether the lamps that are on took over all of these charges that still matter.
fn Cover.hand_over_all(edit self, take held: List<Charge>) -> Bool {
  proved require are_cast_by(held, @fans.size)

  for charge in take held {
    if charge.casters.all(caster => @statuses[caster] is :off) { continue }
    if not @hand_over(charge) { return false }
  }

  true
}

// Shares a charge among the lamps that are on, and returns whether they light all of it.
fn Cover.hand_over(edit self, take charge: Charge) -> Bool {
  proved require are_cast_by([charge], @fans.size)
  claim @fans.size == old @fans.size

  for share in take @offer(edit charge.verge) {
    if edit @statuses[share.lamp] is :undecided(held) {
      held.push(Charge { casters: charge.casters, verge: take share.verge })
    }
  }

  charge.verge.is_lit()
}

// Has the lamps that are on light the verge, nearest first. Returns the part that each one took.
fn Cover.offer(self, edit verge: Verge, except: Size? = none) -> List<Share> {
  claim every share in result { share.lamp < @fans.size }

  var shares = List<Share>(), lamps = @atlas.nearby()
  while verge.next_lamp(edit lamps) is some(lamp) {
    if lamp == except or @statuses[lamp] is :off { continue }
    if verge.light(@fans[lamp]) is some(lit) { shares.push(Share { lamp, verge: lit }) }
  }

  shares
}

// Searches waste time on lamps that are off, but making the atlas again for each would take time in
// the square of their number. So it's made again when one in this many of its lamps is off, which
// costs each of those about this many lamps' filing. No answer depends on it.
const stale_ratio = 32

// Counts a lamp that has just gone off, and clears all such lamps out of the atlas now and then.
fn Cover.thin_atlas(edit self) {
  if @stale_count < @atlas.size() / stale_ratio {
    @stale_count += 1
  } else {
    @atlas = @atlas.without(@which_are_off())
    @stale_count = 0
  }
}

fn inner_verges(fan: Fan) -> List<Verge> {
  fan.beams.map(beam => Verge.new(beam.far_side(), :face))
    + fan.shadows().map(shadow => Verge.new(shadow, :floor))
}

// Returns the verge on each flank of the seam that's outside one of its edges.
fn charges_along(seam: Seam) -> List<Charge> {
  var charges = List<Charge>()
  for (lit, outside) in [(Flanks.right, seam.stroke), (Flanks.left, seam.stroke.reversed())] {
    edges = seam.edges.map(span => span.value).filter(edge => edge.lit == lit)
    if edges.is_empty() { continue }
    charges.push(Charge {
      casters: edges.map(edge => edge.lamp),
      verge: Verge.new(outside, :floor),
    })
  }

  charges
}
