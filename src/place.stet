// Rough positions, which are only for choosing the lamps to try first.

import ./corner { Corner }

// Roughly where a corner is.
pub data Place { x: F64, y: F64 }

pub fn Place.of(corner: Corner) -> Place {
  Place { x: F64(corner.x) / F64(corner.scale), y: F64(corner.y) / F64(corner.scale) }
}

fn Place.distance(self, other: Place) -> F64 { (@x - other.x).abs() + (@y - other.y).abs() }

pub fn nearest(places: [Place], here: Place) -> Int? {
  places.find_min_by(place => place.distance(here))
}

pub fn nearest_first(places: [Place], here: Place) -> List<Size> {
  claim every lamp in result { lamp < places.size }

  var order: List<Size> = List.filled_by(places.size, lamp => lamp)
  order.sort_by(lamp => places[lamp].distance(here))
  order
}
