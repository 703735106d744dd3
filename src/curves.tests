import random

fn measured(count: Size, noise: F64, truth: fn(Int) -> F64) -> List<Point> {
  var rng = random.new(1)
  List.filled_by(count, x => Point { x, y: truth(x) + noise * rng.normal(), error: 1.0 })
}

test "a curve joins its knots, and is level beyond them" {
  curve = Curve {
    x_exponent: 1,
    y_exponent: -1,
    knots: [Knot { x: 0, y: 2 }, Knot { x: 2, y: 10 }],
  }

  expect curve.heights([1.0, -5.0, 4.0, 0.0, 9.0, 3.0]) == [2.0, 1.0, 5.0, 1.0, 5.0, 4.0]
  expect Curve {}.heights([7.0]) == [0.0]
}

test "a height doesn't depend on which were asked for before it" (ys: List<i16>, xs: List<i8>) {
  curve = Curve { knots: List.filled_by(ys.size, i => Knot { x: 3 * i, y: ys[i] }) }
  expect curve.heights(xs.map(x => F64(x))) == xs.map(x => curve.heights([F64(x)])[0])
}

test "no points, or one" {
  expect fit([]) == Curve {}
  expect fit([Point { x: 5, y: 3.1, error: 1.0 }]).heights([0.0]) == [3.0]
}

test "a noisy slope needs only its ends" {
  expect fit(measured(500, 1.0, x => F64(x) / 10.0)).knots.size == 2
}

test "a step and a single spike stay sharp" {
  points = measured(300, 0.0, x => if x == 200 { 90.0 } else if x >= 100 { 50.0 } else { 0.0 })
  expect fit(points).knots.map(knot => knot.x) == [0, 99, 100, 199, 200, 201, 299]
  expect fit(points).heights(points.map(point => F64(point.x))) == points.map(point => point.y)
}

test "a noisy wave is followed more closely than it was measured" {
  curve = fit(measured(1000, 1.0, x => 20.0 * (F64(x) / 100.0).sin()))
  heights = curve.heights(List.filled_by(1000, x => F64(x)))
  expect curve.knots.size < 25
  expect 1000.all_below(x => heights[x].is_near(20.0 * (F64(x) / 100.0).sin(), 1.5))
}

// A level stretch of precise points, and then some vague ones on the way to the next.
data Terrace { level: i16, size: Int where 1 <= it <= 50, vague_size: Int where 0 <= it <= 3 }

test "a curve stays near its precise points, whatever vague ones lie between" (
  terraces: List<Terrace>,
) {
  var points = List<Point>()
  for terrace in terraces {
    for i in 0..terrace.size + terrace.vague_size {
      error = if i < terrace.size { 1.0 } else { 1e5 }
      points.push(Point { x: points.size, y: F64(terrace.level), error })
    }
  }

  for i, height in fit(points).heights(points.map(point => F64(point.x))) {
    expect height.is_near(points[i].y, 16.0 * points[i].error)
  }
}
