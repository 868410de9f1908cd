// Works out exactly what can be seen from one point of a floor plan, and what several lamps leave
// dark.
//
// x grows to the right and y grows upward, and "counterclockwise" is meant in those terms.

pub module

part view, lighting, terms, src/reach, src/surface
part src/proofs/edges, src/proofs/facing, src/proofs/lookup, src/proofs/plan
part src/proofs/sectors, src/proofs/sight

must not panic

import ./src/atlas { Atlas }
import ./src/bearing { along, bearing, bearing_by_half, comes_before, is_direction }
import ./src/blocker {
  Blocker, do_cross, is_on_line, is_on_ray, lead, nearer_is_passed_first, none_cross, outranks,
  rank_lasts,
}
import ./src/bounds { Bounds }
import ./src/corner { Corner }
import ./src/cover { find_spare }
import ./src/crossing { find_crossing }
import ./src/exact
import ./src/fan { Fan, Light, is_placeable }
import ./src/floor { find_rims }
import ./src/geometry {
  Segment, are_opposite, bend, cross, dot, is_between, is_on_segment, segments_cross, turn,
}
import ./src/patch { patches_within }
import ./src/positions { are_below }
import ./src/proofs/wedges {
  compare_rays, compare_with_sides, inner_ray_is_inside, is_inside, is_up_to, wedge_is_inside,
  wedges_join, wedges_overlap,
}
import ./src/rim_area { area_within }
import ./src/span { Span, overlay }
import ./src/stroke { Stroke }
import ./src/sweep {
  Sector, are_disjoint, are_numbered_in_order, change_blockers, enclose, fits, has_ray, is_cone,
  is_fan, is_in_cone, is_right, share_no_ray, sweep,
}
import ./src/view_area { area_of }

// An integer from -10^12 to 10^12. For a number from outside, use `Coordinate.of(n)`.
pub type Coordinate = geometry.Coordinate

// A point with integer coordinates, as in `Point { x: 3, y: -1 }`.
pub type Point = geometry.Point

// An integer from -2 * 10^12 to 2 * 10^12, which holds the difference between any two coordinates.
pub type Offset = geometry.Offset

// A direction, as in `Vector { x: 1, y: 1 }` or `lamp.toward(door)`.
pub type Vector = geometry.Vector

// A wall has no thickness, and stops light on both faces. Several walls may have the same label.
pub data Wall { label: Text, from: Point, to: Point }

// The rectangle that holds the walls. Its sides stop light too.
pub data Room { left: Coordinate, bottom: Coordinate, right: Coordinate, top: Coordinate }

// Names a wall by its label, and by its position in the list that the plan was made from.
pub data WallName { index: Size, label: Text }

WallName is Shown {
  fn text(self) -> Text { "wall {@index} ({@label})" }
}

pub type PlanError = empty_room | wall_outside_room(WallName) | walls_cross(WallName, WallName)

PlanError is Shown {
  fn text(self) -> Text {
    match self {
      :empty_room => "the room has no area: it needs left < right and bottom < top"
      :wall_outside_room(wall) => "{wall} reaches outside the room"
      :walls_cross(first, second) => "{first} crosses {second}"
    }
  }
}

// A room and its walls, which have been checked once so that any number of views can use them.
pub type Plan { pub readonly room: Room, pub readonly walls: List<Wall> }
  claim is_sound(@room, @walls)

// Walls may share ends, meet in a T, overlap along a line, and touch or follow the room's sides.
// Two that pass through each other are refused, since neither would be the nearer one throughout.
pub fn Plan.new(room: Room, take walls: List<Wall>) -> Plan fails PlanError {
  claim never panics
  claim terminates
  claim succeeds == is_sound(room, walls)
  claim if succeeds { result.room == room and result.walls == walls }

  // A refusal gives a true reason, and names the walls that are at fault.
  claim (fails :empty_room) == not has_area(room)
  claim if fails :wall_outside_room(wall) {
    is_name(walls, wall) and not is_wall_in_room(room, walls[wall.index])
  }

  claim if fails :walls_cross(first, second) {
    is_name(walls, first)
      and is_name(walls, second)
      and first.index < second.index
      and walls_cross(walls[first.index], walls[second.index])
  }

  if room.left >= room.right or room.bottom >= room.top { fail :empty_room }
  if walls.find_where(wall => not room.has(wall.from) or not room.has(wall.to)) is some(index) {
    fail :wall_outside_room(name_of(walls, index))
  }

  if find_crossing(walls.map(wall => wall.segment())) is some(pair) {
    fail :walls_cross(name_of(walls, pair.first), name_of(walls, pair.second))
  }

  Plan { room, walls }
}

fn name_of(walls: [Wall], index: Size) -> WallName {
  require index < walls.size

  WallName { index, label: walls[index].label }
}

fn Wall.segment(self) -> Segment { Segment { from: @from, to: @to } }

// Whether the point is in the room, counting its sides.
fn Room.has(self, point: Point) -> Bool {
  @left <= point.x <= @right and @bottom <= point.y <= @top
}

// Whether the point is in the room, and not on one of its sides.
fn Room.surrounds(self, point: Point) -> Bool {
  @left < point.x < @right and @bottom < point.y < @top
}

fn Room.segment(self, side: Side) -> Segment {
  match side {
    :bottom => Segment { from: Point { x: @left, y: @bottom }, to: Point { x: @right, y: @bottom } }
    :right => Segment { from: Point { x: @right, y: @bottom }, to: Point { x: @right, y: @top } }
    :top => Segment { from: Point { x: @right, y: @top }, to: Point { x: @left, y: @top } }
    :left => Segment { from: Point { x: @left, y: @top }, to: Point { x: @left, y: @bottom } }
  }
}
