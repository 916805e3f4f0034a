import random
import ./helpers { is_at, rail, tube }

fn point(x: F64, y: F64) -> Point { Point { x, y } }

fn bar(x: F64, y: F64, to_x: F64, to_y: F64) -> Capsule {
  Capsule { from: point(x, y), to: point(to_x, to_y), radius: 10.0 }
}

fn plate(corners: [Point; 4]) -> Plate { Plate { corners, rim: 10.0 } }

test "a rail's corners are square, and a gap is marked halfway across" {
  block = Block.of(rail("Rail", 100, 60, 0, 100))
  found = block.gap_to_bar(bar(80, 170, 300, 170))
  expect found.width == 40.0 and is_at(found.at, 62.0, 146.0)
  expect block.gap_to_bar(bar(-300, 145, 300, 145)).width == 5.0
}

test "an overlap is as deep as the part would have to move" {
  block = Block.of(rail("Rail", 100, 60, 0, 100))
  expect block.gap_to_bar(bar(-300, 135, 300, 135)).width == -5.0
  expect block.gap_to_bar(bar(-300, 110, 300, 110)).width == -30.0
  expect block.gap_to_bar(bar(-5, 100, 5, 100)).width == -40.0
  expect Block.of(tube("Tube", 200, 0, 100)).gap_to_bar(bar(-5, 130, 5, 130)).width == -80.0
}

test "a tube that's in line with a bar, and beyond its end, is clear of it" {
  expect Block.of(tube("Tube", 20, 60, 80)).gap_to_bar(bar(0, 0, 30, 40)).width == 30.0
}

test "a bar that points at a thin rail, just short of its corner, is nearest at its end" {
  block = Block.of(rail("Strip", 100, 6, 0, 100))
  expect block.gap_to_bar(each(bar(40, 104, 340, 204), bar(340, 204, 40, 104))).width == -9.0
}

test "an obstacle that's wholly inside a plate overlaps it" {
  corners = [point(0, 0), point(200, 0), point(200, 100), point(0, 100)]
  obstacle = each(tube("Tube", 10, 100, 40), rail("Rail", 20, 10, 100, 40))
  expect Block.of(obstacle).gap_to_plate(plate(corners)).width == -55.0
}

// A ray from a point that's inside crosses the outline an odd number of times.
fn is_inside(at: Point, corners: [Point]) -> Bool {
  var crossings = 0
  for i, from in corners {
    to = corners[(i + 1) % 4]
    if (from.y > at.y) != (to.y > at.y)
        and at.x < from.x + (to.x - from.x) * (at.y - from.y) / (to.y - from.y) {
      crossings += 1
    }
  }

  crossings % 2 == 1
}

// On so small a grid, many of the corners are in line or in one place.
test "a plate is just what's inside its edge, even if that's dented, crossed or flat" {
  set_time_limit(120s)
  var rng = random.new(1)
  for _ in 0..3000 {
    (turn, origin) = (Point.at_degrees(F64(rng.below(360))), point(100, 200))
    corners = [0, 1, 2, 3].map(
      _ => origin.moved(turn, F64(rng.below(4) * 60 - 90), F64(rng.below(4) * 60 - 90))
    )

    [a, b, c, d] = corners else panic("four corners")
    for _ in 0..10 {
      block = Block.of(tube("Tube", 6, rng.below(260) - 30, rng.below(260) + 70))
      width = block.gap_to_plate(plate([a, b, c, d])).width
      edges = [0, 1, 2, 3].map(i => block.gap_to_bar(Capsule {
        from: corners[i],
        to: corners[(i + 1) % 4],
        radius: 10.0,
      }))

      nearest = edges.map(it => it.width).min() else panic("four edges")
      if is_inside(block.middle, corners) {
        expect width <= -13.0 + 1e-6
      } else {
        expect width.is_near(nearest, 1e-6)
      }
    }
  }
}

test "a gap to a rail agrees with trying many points along the edges, even upright and level ones" {
  set_time_limit(120s)
  var rng = random.new(2)
  for _ in 0..3000 {
    corners = [0, 1, 2, 3].map(_ => point(F64(rng.below(5) * 50), F64(rng.below(5) * 50 + 100)))
    [a, b, c, d] = corners else panic("four corners")
    (wide, high) = (5 + rng.below(100), 5 + rng.below(100))
    block = Block.of(rail("Rail", wide, high, rng.below(400) - 100, rng.below(400)))
    var distances = [1e9; 4]
    for i, from in corners {
      for share in 0..=200 {
        off = from + (corners[(i + 1) % 4] - from) * (F64(share) / 200.0) - block.middle
        outside = point(max(off.x.abs() - block.half.x, 0.0), max(off.y.abs() - block.half.y, 0.0))
        distances[i] = min(distances[i], outside.length())
      }
    }

    least = if is_inside(block.middle, corners) { 0.0 } else { distances.min() else panic("four") }
    expect least - 0.71
      <= max(block.gap_to_plate(plate([a, b, c, d])).width + 10.0, 0.0)
      <= least + 1e-9
    expect distances[0] - 0.71
      <= max(block.gap_to_bar(bar(a.x, a.y, b.x, b.y)).width + 10.0, 0.0)
      <= distances[0] + 1e-9
  }
}
