// Chooses the lamps to try on a stroke. No answer depends on their order, but the time does.

import ./atlas { Atlas, Nearby, Site }
import ./bounds { Bounds }
import ./corner { Corner }
import ./fan { Fan }
import ./positions { are_below }
import ./stroke { Stroke }

// Files the lamps that are on, under their own indexes.
pub fn atlas_of(fans: [Fan], on: [Size]) -> Atlas {
  proved require are_below(on, fans.size)
  claim result.limit() == fans.size

  Atlas.among(fans.map(fan => Site { home: Bounds.at(fan.apex()), reach: fan.bounds() }), on)
}

// Returns the next lamp whose light could touch the stroke, which may have shrunk since the last.
// If they have to be `in_line` with it, it passes over the lamps that aren't on its line.
pub fn next_lamp(edit lamps: Nearby, stroke: Stroke, in_line: Bool) -> Size? {
  claim lamps.limit() == (old lamps).limit()
  claim if result is some(lamp) { lamp < lamps.limit() }

  (from, to) = (Bounds.around(stroke.from), Bounds.around(stroke.to))
  (whole, source) = (from.join(to), Bounds.at(stroke.line.through))
  lamps.next(site => {
    if not site.reach.meets_along(whole, stroke.line) { return none }
    if in_line and site.home.side_of(stroke.line) != 0 { return none }

    // A shadow's line is given through the lamp that casts it, whose neighbors see along it too.
    min(min(site.home.distance(from), site.home.distance(to)), site.home.distance(source))
  })
}
