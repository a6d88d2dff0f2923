const corner: List<Point> = [Point {}, Point { x: 4.0 }, Point { x: 4.0, y: 3.0 }]

expect length_of(corner) == 7.0
expect bounds_of(corner) == Bounds { left: 0.0, top: 0.0, right: 4.0, bottom: 3.0 }

test "resampling keeps its pace round a corner, and keeps both ends" {
  expect resampled(corner, 3.0).map(point => (point.x, point.y))
    == [(0.0, 0.0), (3.0, 0.0), (4.0, 2.0), (4.0, 3.0)]
  expect resampled([Point {}], 3.0) == [Point {}]
}
