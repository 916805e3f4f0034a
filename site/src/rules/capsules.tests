import ./helpers { is_at }

fn capsule(x: F64, y: F64, to_x: F64, to_y: F64, radius: F64) -> Capsule {
  Capsule { from: Point { x, y }, to: Point { x: to_x, y: to_y }, radius }
}

test "a gap is measured between surfaces, and marked halfway across" {
  found = capsule(0, 0, 100, 0, 20).gap_to(capsule(30, 50, 60, 200, 10))
  expect found.width == 20.0 and is_at(found.at, 30.0, 30.0)
  expect capsule(0, 0, 100, 0, 20).gap_to(capsule(130, 40, 200, 40, 10)).width == 20.0
}

test "bars that cross overlap where they cross" {
  found = capsule(0, 0, 100, 0, 20).gap_to(capsule(20, -50, 40, 50, 10))
  expect found.width == -30.0 and is_at(found.at, 30.0, 0.0)
}

test "a gap agrees with trying many points along both bars" (ends: [i8; 8]) {
  [a, b, c, d, e, f, g, h] = ends.map(it => F64(it)) else return
  if (a, b) == (c, d) or (e, f) == (g, h) { return }
  (first, second) = (capsule(a, b, c, d, 3), capsule(e, f, g, h, 4))
  var least = F64.infinity()
  for i in 0..=100 {
    for j in 0..=100 {
      on_first = first.from + (first.to - first.from) * (F64(i) / 100.0)
      on_second = second.from + (second.to - second.from) * (F64(j) / 100.0)
      least = min(least, on_first.distance_to(on_second) - 7.0)
    }
  }

  expect least - 3.7 <= first.gap_to(second).width <= least + 1e-9
}

test "a plate is as far from the floor as the rim of its lowest corner" {
  var corners = [
    Point { y: 90.0 },
    Point { x: 50.0, y: 90.0 },
    Point { x: 50.0, y: 70.0 },
    Point { y: 70.0 },
  ]
  corners[each(0..4)].y = 30.0
  expect Plate { corners, rim: 10.0 }.gap_to_floor().width == 20.0
}
