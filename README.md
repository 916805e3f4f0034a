# Footrest Linkage Designer

Place a recliner's footrest in three poses, and get a four-bar linkage that passes through them. The
page animates the swing, marks floor strikes, pinch points and locks, and lists the hole spacings.
It runs in the browser, with no server. It's written in Stet, whose pages are experimental.

    stet run --watch    # serves it at http://127.0.0.1:8080
    stet test           # runs the tests, some of them in Chromium
    stet prove          # proves the claims
    stet release        # writes the site to site/dist

## Using it

1. Drag the poses **1**, **2** and **3**, and tilt each by its knob. The arrow keys and the fields
   work too.
2. Drag the attachment points **A** and **B**. *Map good spots* shows where one would work, and
   *Suggest points* searches for both. *Construction* shows how the pivots are found.
3. Read the checks. *Show* goes to the moment of a finding, and *Examples* has one of each fault.
4. Set the drilling step, and download a full-size template or a CSV of an accepted design.

The design is kept in the browser, and *Copy link* shares it.

## The rules

- **Link lengths never change during the motion.**
- **A design is accepted only if it reaches the three poses in order, without being taken apart.**
- **Hole spacings are rounded to the drilling step, and the checks use the rounded values.**

The brief left these open, and they were decided so:

- Rounded links can't hit a pose exactly. One is reached if both ends of the footrest come within
  the pose tolerance, which starts at 3 mm.
- One link is driven, one way. The links lock at a transmission angle ("leverage") of 3°, and a pose
  that's right on a lock isn't reached. Under 15° is a warning.
- Striking the floor, or the footrest striking the seat, also refuses a design.
- Any gap that's under the finger gap, which starts at 25 mm, is a pinch point. That's a warning,
  and so are a pivot off the side panel, a tuck that sticks out over 10 mm, and a finish that's over
  3° from level.
- All four spacings are rounded: both links, the footrest's bracket and the side panel. A pair of
  holes keeps its midpoint and its line. A spacing has to be from 10 mm to 2 m, and a step from 0.1
  to 50 mm, in tenths.

It's a flat model, with no loads or play in the pins. The links are 20 mm wide and the footrest is
40 mm thick. The links run beside the other parts, so they shear past them and don't collide. The
bracket's outline and the chair's arms, back and legs are drawn, but not checked for gaps. It's no
substitute for testing to a furniture safety standard.

## What's proved

The claims are in site/src/rules, and hold for every design whose review ends without a panic.

- In every position that's worked out, each of the four bars has its drilled length to a thousandth
  of a millimeter, floating-point rounding included.
- Each spacing of a linkage is the multiple of the step that's nearest to the length it was made
  from. A review has one such linkage, and the table's rows have its spacings.
- In an accepted design, that linkage, put together one way, is within the tolerance of each pose at
  three angles that come in order, and no angle between them is one that was found to lock. Finding
  the locks, and measuring the distance to a pose, are only tested.
- At each sampled position of an accepted design, no end of a link or of the footrest is below the
  floor. No measured gap there is a strike, and if no strike or pinch is found, none is under the
  finger gap. Measuring the gaps is only tested.
- Setting one of a design's numbers changes no other, and is refused just when it's out of range.

## What's only tested

- That the pivots are the right ones, that the footrest is placed rightly on its pins, and that the
  links never flip to their other bend.
- That the locks are where the links really jam, and that good designs are accepted. Both are
  compared with a model that turns the driven link a little at a time, the verdict on 1,500 designs.
- What happens between samples, which are at most 4 mm or a hundredth of a degree apart. A denser
  sweep finds nothing over 0.2 mm that they miss.
- The advice, which may miss points that would work. What it proposes gets the usual review.
- All that the page shows and does: figures, drawings, downloads, dragging, undo, saving and links.

## The code

site/src/rules has the geometry and the checks, with no vars or views. `study.review` is the place to
start. site/src/state has what the page remembers, site/src/drawing the SVG, and site/src/panels the
rest.

It uses Stet's look, icons, data_table, gestures, undo, dialog, menus, shortcuts, toasts and
tooltips. It leaves extra/zoomable, which keeps to a picture's edges, because a pivot can land far
outside the chair, and extra/panes, because the columns stack on a narrow screen. The pose fields are
a form and not a data_table, since they have no rows to sort or select.
