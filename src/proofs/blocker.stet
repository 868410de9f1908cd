part of blocker

// Putting a point's coordinates in lowest terms doesn't move it off a line.
proof fn stays_on_line(
  point: ExactPoint,
  above_x: Int,
  above_y: Int,
  below: Int,
  x: Int,
  y: Int,
  run: Int,
  rise: Int,
) {
  require below > 0
  require point.x.numerator * below == above_x * point.x.denominator
  require point.y.numerator * below == above_y * point.y.denominator
  require (above_x - x * below) * rise == (above_y - y * below) * run
  claim is_on_line(point, x, y, run, rise)

  spec both = point.x.denominator * point.y.denominator
  prove (point.x.numerator - x * point.x.denominator) * point.y.denominator * rise * below
    == (above_x - x * below) * rise * both
  prove (point.y.numerator - y * point.y.denominator) * point.x.denominator * run * below
    == (above_y - y * below) * run * both
}
