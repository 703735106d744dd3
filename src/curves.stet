// A curve is a few rounded knots joined by straight lines. Trends, rhythms and the jitter's spread
// are all stored as curves.

const max_coordinate = 1 << 52

pub type Coordinate = Int where -max_coordinate <= it <= max_coordinate
pub type Exponent = Int where -128 <= it <= 128

pub data Knot { x: Coordinate, y: Coordinate }

// The knots are in order of x, and count in units of two to the power of the exponents. The curve
// is level beyond its ends, and 0 everywhere if it has no knots.
pub data Curve { x_exponent: Exponent = 0, y_exponent: Exponent = 0, knots: List<Knot> = [] }

// A measurement to fit a curve to, and its standard error, which is above 0.
pub data Point { x: Coordinate, y: F64, error: F64 }

// Replaces each x with the curve's height there. It's quickest if neighbors are close together.
pub fn Curve.apply(self, edit xs: [F64]) {
  x_scale = F64(1).ldexp(-@x_exponent)
  var line = Line {}
  for edit x in xs {
    scaled = x * x_scale
    if not (line.from <= scaled < line.to) { line = @line_at(scaled) }
    x = line.y + (scaled - line.x) * line.slope
  }
}

// Returns the curve's height at each x.
pub fn Curve.heights(self, take xs: List<F64>) -> List<F64> {
  @apply(edit xs)
  xs
}

// Returns the x and y of the lowest knot, or none if there are no knots.
pub fn Curve.lowest(self) -> (F64, F64)? {
  knot = try @knots.min_by(each => each.y)
  (F64(knot.x).ldexp(@x_exponent), F64(knot.y).ldexp(@y_exponent))
}

// The piece of a curve between two knots, which passes through x and y.
type Line { from: F64 = 0.0, to: F64 = 0.0, x: F64 = 0.0, y: F64 = 0.0, slope: F64 = 0.0 }

fn Curve.line_at(self, x: F64) -> Line {
  far = F64.infinity()
  if @knots.is_empty() { return Line { from: -far, to: far } }
  next = @knots.partition_point(knot => F64(knot.x) <= x)
  left = @knots[max(next - 1, 0)]
  y = F64(left.y).ldexp(@y_exponent)
  if next == 0 { return Line { from: -far, to: F64(left.x), y } }
  right = @knots.get(next) else return Line { from: F64(left.x), to: far, y }
  slope = F64(right.y - left.y).ldexp(@y_exponent) / F64(right.x - left.x)
  Line { from: F64(left.x), to: F64(right.x), x: F64(left.x), y, slope }
}

// A knot is kept if it takes this much off the sum of squared standard errors. Noise seldom does.
const knot_cost = 16.0

// Limiting a line's length keeps the search linear in the number of points.
const max_points_in_line = 1024

// Returns the curve that best trades knots against error. The points are in order of x.
pub fn fit(points: [Point]) -> Curve {
  corners = with_sharp_edges(points, best_corners(points))
  rounded(joined(points, corners))
}

// Returns the point at each corner, moved to where its two lines meet. Each line is fitted by
// itself, so they may miss each other. The better supported one counts more.
fn joined(points: [Point], corners: [Int]) -> List<Point> {
  var sums = List.filled(corners.size, 0.0), weights = List.filled(corners.size, 0.0)
  for k in 1..corners.size {
    line = line_through(points[corners[k - 1]..corners[k] + 1])
    for end in [k - 1, k] {
      sums[end] += line.weight * line.height_at(points[corners[end]].x)
      weights[end] += line.weight
    }
  }

  List.filled_by(corners.size, k => {
    point = points[corners[k]]
    if corners.size == 1 { point } else { Point { ..point, y: sums[k] / weights[k] } }
  })
}

// Joining may move the end of a line by this many of its points' typical standard errors.
const max_pull = 4.0

// Two lines can share a vague point on an edge, however far apart they are, and joining them there
// would turn both into ramps. So a line that would be pulled too far ends a point sooner.
fn with_sharp_edges(points: [Point], corners: [Int]) -> List<Int> {
  var sharp = copy corners
  joints = joined(points, corners)
  for k in 1..corners.size {
    (first, last) = (corners[k - 1], corners[k])
    line = line_through(points[first..last + 1])
    allowed = max_pull * (F64(last + 1 - first) / line.weight).sqrt()
    for (joint, inner) in [(joints[k - 1], first + 1), (joints[k], last - 1)] {
      if (joint.y - line.height_at(joint.x)).abs() > allowed { sharp.push(inner) }
    }
  }

  sharp.sort()
  sharp.dedup()
  if sharp.size == corners.size { sharp } else { with_sharp_edges(points, sharp) }
}

fn line_through(points: [Point]) -> Regression {
  var line = Regression { origin: points[points.size - 1] }
  for point in points { line.add(point) }
  line
}

// Returns the curve through the points, with their heights rounded to within their errors.
pub fn rounded(points: [Point]) -> Curve {
  finest = points.map(point => point.error).min() else return Curve {}
  largest = points.map(point => point.y.abs()).max() else 0.0
  y_exponent = exponent_for(max(finest / 2.0, largest / F64(max_coordinate / 4)))
  knots = points.map(point => Knot { x: point.x, y: coordinate(point.y, y_exponent) })
  Curve { y_exponent, knots }
}

// Returns the exponent of the largest power of two that's no more than `unit`.
pub fn exponent_for(unit: F64) -> Exponent { unit.frexp().1 - 1 }

pub fn coordinate(value: F64, exponent: Exponent) -> Coordinate {
  value.ldexp(-exponent).round().to_int() else panic("the exponent was chosen to fit")
}

// Returns the positions of the points at which lines end, found by dynamic programming.
fn best_corners(points: [Point]) -> List<Int> {
  if points.is_empty() { return [] }
  var costs = List.filled(points.size, 0.0), previous = List.filled(points.size, 0)
  for end in 1..points.size {
    var line = Regression { origin: points[end] }
    line.add(points[end])
    costs[end] = F64.infinity()
    for start in reverse max(end - max_points_in_line, 0)..end {
      line.add(points[start])
      cost = costs[start] + line.squared_error() + knot_cost
      if cost < costs[end] { (costs[end], previous[end]) = (cost, start) }

      // A line that's already this far behind won't catch up by growing longer.
      if cost > costs[end] + 4.0 * knot_cost { break }
    }
  }

  var corners: List<Int> = [points.size - 1]
  while corners[corners.size - 1] > 0 { corners.push(previous[corners[corners.size - 1]]) }
  corners.reversed()
}

// A weighted least-squares line. Its sums are measured from a nearby point, to keep their digits.
type Regression {
  origin: Point,
  weight: F64 = 0.0,
  x: F64 = 0.0,
  y: F64 = 0.0,
  xx: F64 = 0.0,
  xy: F64 = 0.0,
  yy: F64 = 0.0,
}

fn Regression.add(edit self, point: Point) {
  (x, y) = (F64(point.x - @origin.x), point.y - @origin.y)
  weight = 1.0 / (point.error * point.error)
  @weight += weight
  @x += weight * x
  @y += weight * y
  @xx += weight * x * x
  @xy += weight * x * y
  @yy += weight * y * y
}

fn Regression.slope(self) -> F64 {
  variation = @weight * @xx - @x * @x
  if variation > 0.0 { (@weight * @xy - @x * @y) / variation } else { 0.0 }
}

fn Regression.height_at(self, x: Coordinate) -> F64 {
  @origin.y + @y / @weight + @slope() * (F64(x - @origin.x) - @x / @weight)
}

fn Regression.squared_error(self) -> F64 {
  @yy - (@y * @y + @slope() * (@weight * @xy - @x * @y)) / @weight
}
