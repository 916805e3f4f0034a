// Help with choosing attachment points. It only proposes, and each proposal gets the same review as
// a design that was drawn by hand.
import random
import ./construction
import ./design { Attachment, Design, Link }
import ./drilling
import ./gauges { Gauge }
import ./geometry { Point }
import ./linkage { Linkage }
import ./planner
import ./shapes
import ./study { Study }

pub type Grade = refused | warned | clean

pub fn grade(design: Design) -> Grade {
  found = accepted_study(design) else return :refused
  if warning_count(found) > 0 { :warned } else { :clean }
}

pub fn with_attachment(before: Design, link: Link, attachment: Attachment) -> Design {
  var after = before
  after.attachments[Int(link)] = attachment
  after
}

// Every place on the bracket, at intervals of some millimeters.
pub fn places(interval: Int) -> List<Attachment> {
  require interval > 0

  var found = List<Attachment>()
  for depth in design.depth_limits.least..=design.depth_limits.most by interval {
    for along in design.along_limits.least..=design.along_limits.most by interval {
      found.push(Attachment { along, depth })
    }
  }

  found
}

fn accepted_study(design: Design) -> Study? {
  // Most proposals don't reach the poses, which is far quicker to find out than their hazards are.
  linkage = construction.construct(design) catch _ { return none }
  if not planner.reaches_poses(design, linkage) { return none }
  :built(found) = study.review(design) else return none
  if found.is_accepted() { found } else { none }
}

fn warning_count(found: Study) -> Int { found.hazards.size + found.cautions().size }

// A link is 20 mm wide, so no closer holes than that are proposed.
const least_proposed_spacing = 20 * drilling.ticks_per_millimeter

fn has_room_for_links(made: Linkage) -> Bool {
  min(min(made.driver, made.follower), min(made.bracket, made.side_panel)) >= least_proposed_spacing
}

// Fewer warnings always win. After that, wider gaps, more leverage and a smaller bracket are
// better.
fn merit(design: Design) -> F64? {
  found = try accepted_study(design)
  if not has_room_for_links(found.linkage) { return none }
  gap = min(Gauge.gap.least(found), F64(design.finger_gap) + 10.0)
  leverage = min(Gauge.leverage.least(found), 40.0)
  bracket = design.attachments.sum(it => it.point().length())
  gap + leverage / 2.0 - bracket / 40.0 - 1000.0 * F64(warning_count(found))
}

const scattered_tries = 900
const all_tries = 1300

// A search for the best attachment points and driven link, which leaves the rest of a design alone.
// It tries places all over the bracket, and then places near the best. It's seeded, so a design
// always gets the same advice.
pub type Search {
  pub readonly best: Design,
  best_merit: F64?,
  promising: List<Attachment>,
  tries: Int = 0,
  rng: random.Rng = random.new(1),
}

pub fn Search.new(from: Design) -> Search {
  claim result.best == from

  Search { best: from, best_merit: merit(from), promising: promising_places(from) }
}

// The places whose pivots could be bolted on.
fn promising_places(from: Design) -> List<Attachment> {
  area = from.frame.area else {
    on_panel = places_where(from, 10, pivot => shapes.is_on_side_panel(from, pivot))
    return if on_panel.size > 8 { on_panel } else { places(10) }
  }

  // No other place is any use, and a small area may have very few, so this looks more closely.
  var inside = List<Attachment>()
  for interval in [10, 5, 2, 1] {
    inside = places_where(from, interval, pivot => area.shortfall(pivot) <= 0.0)
    if inside.size >= 50 { break }
  }

  if inside.size > 1 { inside } else { places(10) }
}

fn places_where(from: Design, interval: Int, suits: fn(Point) -> Bool) -> List<Attachment> {
  var tried = from
  places(interval).filter(place => {
    tried.attachments[0] = place
    construction.exact_arm(tried, :a) is some(arm) and suits(arm.pivot)
  })
}

pub fn Search.is_done(self) -> Bool { @tries >= all_tries }
pub fn Search.has_found(self) -> Bool { @best_merit is not none }

pub fn Search.try_next(edit self) {
  claim @best.frame == old @best.frame and @best.poses == old @best.poses
  claim @best.units == old @best.units

  proposal = if @tries < scattered_tries or not @has_found() { @scattered() } else { @nearby() }
  @tries += 1
  proposed_merit = merit(proposal) else return
  if @best_merit is some(best) and best >= proposed_merit { return }
  (@best, @best_merit) = (proposal, proposed_merit)
}

fn Search.scattered(edit self) -> Design {
  a = @promising[@rng.below(@promising.size)]
  b = @promising[@rng.below(@promising.size)]
  Design { ..@best, attachments: [a, b], driven: Link.all[@rng.below(2)] }
}

fn Search.nearby(edit self) -> Design {
  link = Link.all[@rng.below(2)]
  from = @best.attachment(link)
  with_attachment(@best, link, Attachment {
    along: design.along_limits.nearest(F64(from.along + @rng.below(41) - 20)),
    depth: design.depth_limits.nearest(F64(from.depth + @rng.below(41) - 20)),
  })
}
