import ./design { Design }
import ./helpers { hole, parallelogram, study_of }

fn hole_places(design: Design) -> List<Text> { places(study_of(design))[2..].map(it => it.1) }

test "a hole on the footrest's center line, or over it, isn't a negative way under it" {
  expect hole_places(Design { ..parallelogram(), attachments: [hole(-10, 0), hole(-113, 0)] }) == [
    "10.0 from the footrest's middle toward its heel, 0.0 under",
    "113.0 from the footrest's middle toward its heel, 0.0 under",
  ]

  // The holes' 100 mm is drilled at 110, so each moves 3 mm along and 4 mm across.
  expect hole_places(Design {
    ..parallelogram(),
    attachments: [hole(0, 0), hole(-60, 80)],
    step: 220,
  })
    == [
      "3.0 from the footrest's middle toward its toe, 4.0 over",
      "63.0 from the footrest's middle toward its heel, 84.0 under",
    ]
}

test "a design's spacings are those of its rows, and it has none if it has no rows" {
  for seed in 0..500 {
    design = helpers.wild_design(seed)
    listed = if study.review(design) is :built(found) {
      some(rows(found).map(it => it.drilled))
    } else {
      none
    }

    expect spacings(design) == listed
  }
}
