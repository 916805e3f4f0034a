// Help with choosing attachment points. It only proposes, and each proposal gets the same review as
// a design that was drawn by hand.
import random
import ./construction
import ./design { Attachment, Design, Link }
import ./gauges { Gauge }
import ./route
import ./shapes
import ./study { Study }

pub type Grade = refused | warned | clean

pub fn grade(design: Design) -> Grade {
  found = accepted_study(design) else return :refused
  if warning_count(found) > 0 { :warned } else { :clean }
}

pub fn with_attachment(before: Design, link: Link, attachment: Attachment) -> Design {
  var after = before
  after.attachments[Int(link)] = attachment
  after
}

// Every place on the bracket, at intervals of some millimeters.
pub fn places(interval: Int) -> List<Attachment> {
  require interval > 0

  var found = List<Attachment>()
  for depth in design.depth_limits.least..=design.depth_limits.most by interval {
    for along in design.along_limits.least..=design.along_limits.most by interval {
      found.push(Attachment { along, depth })
    }
  }

  found
}

fn accepted_study(design: Design) -> Study? {
  // Most proposals have no sound route, which is far quicker to find out than their hazards are.
  linkage = construction.construct(design) catch _ { return none }
  if (try route.plan(design, linkage)).defect is not none { return none }
  :built(found) = study.review(design) else return none
  if found.is_accepted() { found } else { none }
}

fn warning_count(found: Study) -> Int { found.hazards.size + found.cautions().size }

// Fewer warnings always win. After that, wider gaps, more leverage and a smaller bracket are
// better.
fn merit(design: Design) -> F64? {
  found = try accepted_study(design)
  gap = min(Gauge.gap.least(found), F64(design.finger_gap) + 10.0)
  leverage = min(Gauge.leverage.least(found), 40.0)
  bracket = design.attachments.sum(it => it.point().length())
  gap + leverage / 2.0 - bracket / 40.0 - 1000.0 * F64(warning_count(found))
}

const scattered_tries = 900
const all_tries = 1300

// A search for the best attachment points and driven link, which leaves the rest of a design alone.
// It tries places all over the bracket, and then places near the best. It's seeded, so a design
// always gets the same advice.
pub type Search {
  pub readonly best: Design,
  best_merit: F64?,
  promising: List<Attachment>,
  tries: Int = 0,
  rng: random.Rng = random.new(1),
}

pub fn Search.new(from: Design) -> Search {
  on_panel = places(10).filter(place => has_pivot_on_panel(with_attachment(from, :a, place)))
  Search {
    best: from,
    best_merit: merit(from),
    promising: if on_panel.size > 8 { on_panel } else { places(10) },
  }
}

fn has_pivot_on_panel(design: Design) -> Bool {
  construction.exact_arm(design, :a) is some(arm) and shapes.is_on_side_panel(design, arm.pivot)
}

pub fn Search.is_done(self) -> Bool { @tries >= all_tries }
pub fn Search.has_found(self) -> Bool { @best_merit is not none }

pub fn Search.try_next(edit self) {
  proposal = if @tries < scattered_tries or not @has_found() { @scattered() } else { @nearby() }
  @tries += 1
  proposed_merit = merit(proposal) else return
  if @best_merit is some(best) and best >= proposed_merit { return }
  (@best, @best_merit) = (proposal, proposed_merit)
}

fn Search.scattered(edit self) -> Design {
  a = @promising[@rng.below(@promising.size)]
  b = @promising[@rng.below(@promising.size)]
  Design { ..@best, attachments: [a, b], driven: Link.all[@rng.below(2)] }
}

fn Search.nearby(edit self) -> Design {
  link = Link.all[@rng.below(2)]
  from = @best.attachment(link)
  with_attachment(@best, link, Attachment {
    along: design.along_limits.nearest(F64(from.along + @rng.below(41) - 20)),
    depth: design.depth_limits.nearest(F64(from.depth + @rng.below(41) - 20)),
  })
}
