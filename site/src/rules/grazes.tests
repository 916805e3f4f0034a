import ./frame { Frame }
import ./helpers { hole, model_of, pose, study_of, tube }

test "a graze between two hundredths has the depth that the model finds" {
  design = Design {
    poses: [pose(-4, 189, -65), pose(51, 169, -70), pose(112, 450, 3)],
    attachments: [hole(-217, 137), hole(-202, 124)],
    driven: :b,
    frame: Frame { obstacles: [tube("Tube", 5, 224, each(459, 460))] },
  }

  found = study_of(design)
  bars = model_of(design)
  clearances = List.filled_by(501, i => {
    bars.clearance(bars.stance_at(312.0 + F64(i) / 500.0) else panic("the links should meet"))
  })

  [:strike(_, spot)] = found.hazards.filter(it => it.is_strike()) else panic("one strike")
  expect spot.least.is_near(clearances.min() else panic("there are 501"), 0.005)
}
