// What the shop needs: the four hole spacings, where the holes go on the chair, and the warnings.
import csv
import fields
import ./construction
import ./design { Design, Link }
import ./drilling { Spacing }
import ./figures
import ./findings
import ./geometry { Point }
import ./planner
import ./study { Study }

// `exact` is the constructed spacing in millimeters, and `drilled` is the one that was checked.
pub data Row { part: Text, exact: F64, drilled: Spacing }
pub Row is fields.Fields

pub fn rows(study: Study) -> List<Row> {
  // This doesn't rely on `Design.pitch`. A tenth is 8/80 mm, and a sixteenth of 25.4 mm is 127/80.
  claim if study.design.units == :inches {
    every row in result { drilling.is_nearest(row.drilled, row.exact, 127) }
  } else {
    every row in result {
      drilling.is_nearest(row.drilled, row.exact, 8 * study.design.step)
    }
  }

  claim result.map(row => row.drilled)
    == [study.length(:a), study.length(:b), study.linkage.bracket, study.linkage.side_panel]
  claim result[0].part == "Link A" and result[1].part == "Link B"
  claim result[2].part == "Footrest bracket" and result[3].part == "Side panel"

  // Each link's row is that link's own, without relying on `Design.role`.
  claim every link: Link {
    construction.exact_arm(study.design, link) is some(arm)
      and identical(result[Int(link)].exact, arm.length)
  }

  claim never panics

  design = study.design
  driver = construction.exact_arm(design, design.driven) else panic("a study has a driver")
  follower = construction.exact_arm(design, design.driven.other()) else panic("and a follower")
  (a, b) = (design.role(:a).pick(driver, follower), design.role(:b).pick(driver, follower))
  [
    Row { part: "Link A", exact: a.length, drilled: study.length(:a) },
    Row { part: "Link B", exact: b.length, drilled: study.length(:b) },
    Row {
      part: "Footrest bracket",
      exact: driver.hole.distance_to(follower.hole),
      drilled: study.linkage.bracket,
    },
    Row {
      part: "Side panel",
      exact: driver.pivot.distance_to(follower.pivot),
      drilled: study.linkage.side_panel,
    },
  ]
}

// The spacings that a design's rows would have, without the work of a whole review.
pub fn spacings(design: Design) -> List<Spacing>? {
  made = construction.construct(design) catch _ { return none }
  if planner.plan(design, made) is none { return none }
  [made.length(design.role(:a)), made.length(design.role(:b)), made.bracket, made.side_panel]
}

// Where a fixed pivot goes, measured from the front of the seat and from the floor.
fn pivot_place(study: Study, link: Link) -> Text {
  pivot = study.pivot(link)
  side = if pivot.x > 0.0 { "ahead of" } else { "behind" }
  "{pivot.x.abs().to_fixed(1)} {side} the seat's front, {pivot.y.to_fixed(1)} above the floor"
}

// Where a hole in the bracket goes, once the rounding has moved it.
fn hole_place(study: Study, link: Link) -> Text {
  position = study.swing[0]
  Point { x, y } = position.footrest.own_point(position.pin(study.design.role(link)))
  end = if x > 0.0 { "toe" } else { "heel" }
  side = if y.round_to(1) > 0.0 { "over" } else { "under" }
  "{x.abs().to_fixed(1)} from the footrest's middle toward its {end}, {y.abs().to_fixed(1)} {side}"
}

// Each hole's name, and where it goes.
pub fn places(study: Study) -> List<(Text, Text)> {
  Link.all.map(link => ("Pivot {link.letter}", pivot_place(study, link)))
    + Link.all.map(link => ("Point {link.letter}", hole_place(study, link)))
}

pub fn csv_file(study: Study) -> Text {
  // The writer for people would put a ' into a name such as "A,-B", to stop a formula. No cell
  // begins with a name, so that's only needed for a semicolon, where a spreadsheet may start one.
  names = study.design.frame.obstacles.map(it => it.name).join("")
  var sheet = if names.has(',') and not names.has(';') {
    csv.Writer.for_programs(',')
  } else {
    csv.Writer.for_people(',')
  }

  units = study.design.units
  sheet.write_row(["Part", "Drill at ({units.symbol})", "Exact ({units.symbol})"])
  for row in rows(study) {
    sheet.write_row([
      row.part,
      figures.decimal(row.drilled, units),
      figures.exact(row.exact, units),
    ])
  }

  warnings = findings.warnings(study)
  for warning in warnings { sheet.write_row(["Warning", warning.title, warning.detail]) }

  // Without a byte-order mark, Excel would garble a warning's degree sign.
  if warnings.is_empty() { sheet.take_text() } else { "\u{feff}{sheet.take_text()}" }
}
