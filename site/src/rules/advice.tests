import ./examples { Example, starting_design }
import ./helpers { area, framed, in_random_frame, motor, mounted, pose, recliner_design }
import ./sharing

fn finished(from: Design) -> Search {
  var search = Search(from)
  while not search.is_done() { search.try_next() }
  search
}

test "the examples are graded as their names say" {
  expect Example.all.map(it => grade(it.design()))
    == [Grade.clean, :warned, :refused, :refused, :refused, :refused, :refused]
}

test "a search rescues a design, and changes only its points and its driven link" {
  set_time_limit(120s)
  from = each(Example.lock, Example.apart, Example.order).design()
  best = finished(from).best
  expect grade(best) != :refused
  expect Design { ..best, attachments: from.attachments, driven: from.driven } == from
}

test "it doesn't make a clean design worse" {
  set_time_limit(120s)
  expect grade(finished(starting_design()).best) == :clean
}

test "it finds nothing for a pose that's in the floor" {
  var sunk = starting_design()
  sunk.poses[0] = pose(-30, 50, -80)
  expect not finished(sunk).has_found()
}

fn spacings(design: Design) -> List<F64> {
  made = construction.construct(design)
  [made.driver, made.follower, made.bracket, made.side_panel].map(drilling.millimeters)
}

fn check_proposal(from: Design, best: Design) {
  expect grade(best) != :refused and spacings(best).all(it => it >= 20.0)
  expect Design { ..best, attachments: from.attachments, driven: from.driven } == from
}

test "it finds points that miss a motor and have their pivots in the area" {
  set_time_limit(120s)
  from = framed([motor()], area: area(-200, -20, 250, 350))
  expect grade(from) == :refused
  check_proposal(from, finished(from).best)
}

test "and some for an area that has only just room for two pivots" {
  set_time_limit(120s)
  var from = mounted(area(-135, -41, 295, 321))
  from.attachments[0].along = 100
  expect grade(from) == :refused
  check_proposal(from, finished(from).best)
}

test "whatever it proposes is accepted in the same frame, with no spacing under 20 mm" {
  set_time_limit(120s)
  var proposals = 0
  for seed in 0..12 {
    from = if seed % 2 == 0 {
      recliner_design(seed)
    } else {
      in_random_frame(starting_design(), seed)
    }

    search = finished(from)
    if search.has_found() {
      check_proposal(from, search.best)
      proposals += 1
    }
  }

  expect proposals >= 6
}

test "for a design in inches, it's accepted in inches" {
  set_time_limit(120s)
  from = helpers.in_inches(Design { ..framed([motor()]), tolerance: 1, step: 500 })
  expect grade(from) == :refused
  check_proposal(from, finished(from).best)
}

test "it doesn't settle for a design whose pivots are 10 mm apart" {
  set_time_limit(120s)
  from = sharing.decode("a_-30_140_-80_220_215_-35_380_420_0_-54_96_-80_109_10_3_25_450_220")
    else panic("that's a design")
  expect grade(from) == :warned and spacings(from)[3] == 10.0
  check_proposal(from, finished(from).best)
}
