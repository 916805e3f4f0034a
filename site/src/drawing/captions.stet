// What each mark's caption says, and where there's room for it.
import ../rules/design { Link, Stage }
import ../rules/findings
import ../rules/geometry { Point }
import ../rules/hazards { Hazard }
import ../rules/study { Study }
import ./extent
import ./lettering { Patch }

// How far a mark reaches from its middle, and how far a pivot does.
const mark_reach = 23.0
const disc_reach = 16.0

// A handle reaches this far with its focus ring, or as it's enlarged on a phone.
const handle_reach = 26.0

// The offset is from the mark to the middle of the words.
pub data Caption { text: Text, offset: Point }

// A caption for each hazard, unless it would cover another, a mark, an obstacle's name or a pivot.
// It keeps off the handles too, of which the points' are on the selected pose.
pub fn place(study: Study, selected: Stage) -> List<Caption?> {
  design = study.design
  handles = Link.all.map(link => design.pin(link, selected))
    + Stage.all.map(stage => design.pose(stage).placement().origin)
    + Stage.all.map(stage => extent.knob(design, stage))
  var taken = design.frame.obstacles.map(Patch.of_name)
    + handles.map(middle => Patch.around(middle, handle_reach))
    + Link.all.map(link => Patch.around(study.pivot(link), disc_reach))
    + study.hazards.map(hazard => Patch.around(hazard.spot().at, mark_reach - 5.0))
  var captions = List.filled<Caption?>(study.hazards.size, none)

  // The strikes get first choice.
  order = List.filled_by(captions.size, i => i).sorted_by(i => not study.hazards[i].is_strike())
  for i in order {
    hazard = study.hazards[i]
    (text, at) = (words(hazard), hazard.spot().at)
    half = Patch.of_text(text, at).half
    up = (mark_reach + half.y) * if hazard is :pinch(..) { 1.0 } else { -1.0 }
    aside = mark_reach + half.x
    offset = offsets(up, aside, half.x)
        .first_where(it => not taken.any(other => other.overlaps(Patch { middle: at + it, half })))
      else continue

    taken.push(Patch { middle: at + offset, half })
    captions[i] = Caption { text, offset }
  }

  captions
}

// The places to try, with the best first: over or under the mark, beside it, and then off center.
fn offsets(up: F64, aside: F64, slide: F64) -> List<Point> {
  [
    Point { y: up }, Point { y: -up }, Point { x: aside }, Point { x: -aside },
    Point { x: slide, y: up }, Point { x: -slide, y: up },
    Point { x: slide, y: -up }, Point { x: -slide, y: -up },
  ]
}

fn words(hazard: Hazard) -> Text {
  match hazard {
    :strike(..) => "strike"
    :pinch(_, spot, _) => if spot.least > 0.0 {
      "pinch {findings.rounded_down(spot.least)}"
    } else {
      "pinch"
    }
    :stiff(_) => "stiff"
  }
}
