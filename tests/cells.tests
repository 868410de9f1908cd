// A slow way to overlay polygons, which shares no code with the package. It cuts the plane into
// upright strips at every corner and crossing, and each strip into cells at every edge.
import big { Integer }
import visibility { ExactPoint, Fraction }

// A fraction of any size, in lowest terms.
pub data Ratio { above: Integer, below: Integer }

fn ratio(above: Integer, below: Integer) -> Ratio {
  divisor = above.magnitude.gcd(below.magnitude).to_integer().mul_int(below.sign())
  [top, bottom] = [above, below].filter_map(n => n.div_rem_floor(divisor)?.quotient) else {
    panic("something was divided by 0")
  }

  Ratio { above: top, below: bottom }
}

pub fn whole(n: Int) -> Ratio {
  Ratio { above: Integer.from_int(n), below: Integer.from_int(1) }
}

pub fn Ratio.plus(self, other: Ratio) -> Ratio {
  ratio(@above.mul(other.below).add(other.above.mul(@below)), @below.mul(other.below))
}

pub fn Ratio.minus(self, other: Ratio) -> Ratio {
  @plus(Ratio { ..other, above: other.above.neg() })
}

pub fn Ratio.times(self, other: Ratio) -> Ratio {
  ratio(@above.mul(other.above), @below.mul(other.below))
}

fn Ratio.over(self, other: Ratio) -> Ratio {
  ratio(@above.mul(other.below), @below.mul(other.above))
}

pub fn Ratio.is_under(self, other: Ratio) -> Bool {
  @above.mul(other.below).compare(other.above.mul(@below)) < 0
}

pub data Spot { x: Ratio, y: Ratio }

pub fn spot(point: ExactPoint) -> Spot { Spot { x: widened(point.x), y: widened(point.y) } }

fn widened(n: Fraction) -> Ratio {
  Ratio { above: Integer.from_i128(n.numerator), below: Integer.from_i128(n.denominator) }
}

// Whether this is lower than the other, or level with it and to its left.
pub fn Spot.is_lower(self, other: Spot) -> Bool {
  if @y == other.y { @x.is_under(other.x) } else { @y.is_under(other.y) }
}

pub fn bend(a: Spot, b: Spot, c: Spot) -> Ratio {
  b.x.minus(a.x).times(c.y.minus(a.y)).minus(b.y.minus(a.y).times(c.x.minus(a.x)))
}

pub fn turn(a: Spot, b: Spot, c: Spot) -> Int { bend(a, b, c).above.sign() }

// An edge of one of the polygons that isn't upright, where y = slope * x + height.
data Slope { polygon: Size, left: Ratio, right: Ratio, slope: Ratio, height: Ratio }

fn Slope.y_at(self, x: Ratio) -> Ratio { @slope.times(x).plus(@height) }

fn slopes(polygons: [List<ExactPoint>]) -> List<Slope> {
  var found = List<Slope>()
  for polygon, corners in polygons {
    for at, corner in corners {
      (a, b) = (spot(corner), spot(corners[(at + 1) % corners.size]))
      if a.x == b.x { continue }
      (left, right) = if a.x.is_under(b.x) { (a.x, b.x) } else { (b.x, a.x) }
      slope = b.y.minus(a.y).over(b.x.minus(a.x))
      found.push(Slope { polygon, left, right, slope, height: a.y.minus(slope.times(a.x)) })
    }
  }

  found
}

fn cuts(edges: [Slope]) -> List<Ratio> {
  var xs = edges.flat_map(edge => [edge.left, edge.right])
  for at, a in edges {
    for b in edges[..at] {
      if a.slope == b.slope or not (a.left.is_under(b.right) and b.left.is_under(a.right)) {
        continue
      }

      x = b.height.minus(a.height).over(a.slope.minus(b.slope))
      if [a, b].all(edge => edge.left.is_under(x) and x.is_under(edge.right)) { xs.push(x) }
    }
  }

  xs.sort_with((a, b) => a.is_under(b))
  xs.dedup()
  xs
}

// The heights of an edge at the two sides of a strip.
pub data Level { left: Ratio, right: Ratio }

// A trapezoid that has some area, and the positions of the polygons that it's in.
pub data Cell { strip: Size, floor: Level, roof: Level, twice_area: Ratio, within: List<Size> }

pub fn cells_of(polygons: [List<ExactPoint>]) -> List<Cell> {
  edges = slopes(polygons)
  xs = cuts(edges)
  var cells = List<Cell>()
  for strip in 1..xs.size {
    (left, right) = (xs[strip - 1], xs[strip])
    var levels = edges
      .filter(edge => edge.left.is_under(right) and left.is_under(edge.right))
      .map(edge => (Level { left: edge.y_at(left), right: edge.y_at(right) }, edge.polygon))
    levels.sort_with((a, b) => a.0.left.is_under(b.0.left) or a.0.right.is_under(b.0.right))
    var within = Set<Size>()
    for at in 1..levels.size {
      ((floor, polygon), (roof, _)) = (levels[at - 1], levels[at])
      if not within.swap_remove(polygon) { within.add(polygon) }
      if floor == roof { continue }
      sides = roof.left.minus(floor.left).plus(roof.right.minus(floor.right))
      twice_area = sides.times(right.minus(left))
      cells.push(Cell { strip, floor, roof, twice_area, within: within.keys().sorted() })
    }
  }

  cells
}

pub fn area_of(cells: [Cell]) -> F64 {
  var total = whole(0)
  for cell in cells { total = total.plus(cell.twice_area) }
  total.above.divide_to_float(total.below.mul_int(2)) else panic("no room is too large for a float")
}

// Whether the cells share more than a point of their edges. The first mustn't be in a later strip.
pub fn are_joined(a: Cell, b: Cell) -> Bool {
  if a.strip == b.strip { return a.roof == b.floor or b.roof == a.floor }
  a.strip + 1 == b.strip and [a.floor.right, b.floor.left].all(low => {
    low.is_under(a.roof.right) and low.is_under(b.roof.left)
  })
}
