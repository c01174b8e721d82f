import ../rules/samples { Spot }

test "the poles and the ends of the equator are on the map's edge" {
  edges = [project(180.0, 90.0), project(0.0, -90.0), project(0.0, 0.0), project(360.0, 0.0)]
  expect points.points_text(edges) == "280.0,6.0 280.0,278.0 552.0,142.0 8.0,142.0"
}

test "a ring is broken at the edge, and isn't drawn across the map" {
  expect ring(sky.toward(180.0, -30.0), 15).size == 1
  lines = ring(sky.toward(5.0, -30.0), 15)
  expect lines.size == 3
  expect lines.all(line => line.all(point => (point.x - line[0].x).abs() < 100.0))
}

test "a ring keeps its distance" (spot: Spot, bearing: u8) {
  middle = sky.in_2000(spot.position())
  expect middle.moved(15.0, F64(bearing)).angle_to(middle).is_near(15.0, 1e-4)
}
