// What each mark's caption says, and where there's room for it.
import ../rules/design { Link, Stage }
import ../rules/findings
import ../rules/geometry { Point }
import ../rules/hazards { Hazard }
import ../rules/study { Study }
import ./lettering { Patch }

// How far a mark reaches from its middle, and how far a pivot or a handle does.
const mark_reach = 23.0
const disc_reach = 16.0

// The offset is from the mark to the middle of the words.
pub data Caption { text: Text, offset: Point }

// A caption for each hazard, unless it would cover another, a mark, an obstacle's name or a pivot.
// If it can, it keeps off the handles too, of which the points' are on the selected pose.
pub fn place(study: Study, selected: Stage) -> List<Caption?> {
  design = study.design
  handles = Link.all.map(link => Patch.around(design.pin(link, selected), disc_reach))
    + Stage.all.map(stage => Patch.around(design.pose(stage).placement().origin, disc_reach))
  var taken = design.frame.obstacles.map(Patch.of_name)
    + Link.all.map(link => Patch.around(study.pivot(link), disc_reach))
    + study.hazards.map(hazard => Patch.around(hazard.spot().at, mark_reach - 5.0))
  var captions = List.filled<Caption?>(study.hazards.size, none)

  // The strikes get first choice.
  order = List.filled_by(captions.size, i => i).sorted_by(i => study.hazards[i] is not :strike(..))
  for i in order {
    hazard = study.hazards[i]
    (text, at) = (words(hazard), hazard.spot().at)
    half = Patch.of_text(text, at).half
    up = (mark_reach + half.y) * if hazard is :pinch(..) { 1.0 } else { -1.0 }
    aside = mark_reach + half.x
    offset = [Point { y: up }, Point { y: -up }, Point { x: aside }, Point { x: -aside }]
        .filter(it => not taken.any(other => other.overlaps(Patch { middle: at + it, half })))
        .min_by(it => handles.count(other => other.overlaps(Patch { middle: at + it, half })))
      else continue

    taken.push(Patch { middle: at + offset, half })
    captions[i] = Caption { text, offset }
  }

  captions
}

fn words(hazard: Hazard) -> Text {
  match hazard {
    :strike(..) => "strike"
    :pinch(_, spot, _) => if spot.least > 0.0 {
      "pinch {findings.rounded_down(spot.least)}"
    } else {
      "pinch"
    }
    :stiff(_) => "stiff"
  }
}
