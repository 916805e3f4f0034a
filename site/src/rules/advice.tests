import ./examples { Example }
import ./helpers { pose }

fn finished(from: Design) -> Search {
  var search = Search(from)
  while not search.is_done() { search.try_next() }
  search
}

test "the examples are graded as their names say" {
  expect Example.all.map(it => grade(it.design()))
    == [Grade.clean, :warned, :refused, :refused, :refused, :refused, :refused]
}

test "a search rescues a design, and changes only its points and its driven link" {
  set_time_limit(120s)
  from = each(Example.lock, Example.apart, Example.order).design()
  best = finished(from).best
  expect grade(best) != :refused
  expect Design { ..best, attachments: from.attachments, driven: from.driven } == from
}

test "it doesn't make a clean design worse" {
  set_time_limit(120s)
  expect grade(finished(examples.starting_design()).best) == :clean
}

test "it finds nothing for a pose that's in the floor" {
  var sunk = examples.starting_design()
  sunk.poses[0] = pose(-30, 50, -80)
  expect not finished(sunk).has_found()
}
