# Footrest Linkage Designer

This page designs the linkage that swings a recliner's footrest. You place the footrest in three
poses, and the page works out two links that carry it through them. It animates the swing, shows
where the parts would strike, pinch or lock, and gives the shop four hole spacings to drill.

It runs in the browser, with no server. It's written in Stet, whose pages are experimental.

## What the words mean

- The three **poses** are Tucked, Midway and Open. The **swing** is the motion through them.
- The **bracket** is the plate under the footrest. You place its two holes, **points** A and B.
- A **link** is a bar from one of those points to a fixed **pivot** on the chair's side panel.
- The four **spacings** are the distances between the holes of link A, link B, the bracket and the
  side panel. The shop drills them to a multiple of its **drilling step**.
- The **driven link** is the one that the handle or the motor turns. The other link follows.
- **Leverage** is the angle between the bracket's holes and the link that follows. When it's nearly
  gone, the links **lock**, and the driven link can't push them further.
- The **bend** is the side to which the bracket and the following link fold at their joint, like an
  elbow. Changing it means going through a lock, or taking the links apart.
- A **strike** is a collision. A **pinch** is a gap that's narrower than a finger.
- The **frame** is the chair's rails and tubes, which are **obstacles**, and the **mounting area**,
  where a pivot may be bolted.

## From a design to the shop

Run this in the project's folder, and open http://127.0.0.1:8080.

    stet run --watch

Then follow this example, which raises the open footrest by 20 mm.

1. Choose *A clean swing* under *Examples*. It's also the design that a first visit shows.
2. Under *Poses*, type `440` as Open's *Height*, and press Enter. The pivots move to suit.
3. Enter `10` as the *Drilling step*. The verdict is **Not accepted**, because with such coarse
   spacings the footrest "Misses Tucked by 5.1 mm".
4. Enter `1` as the *Drilling step*. The verdict is **Accepted**.
5. Click *CSV*. The file, footrest-holes.csv, has the four spacings:

       Part,Drill at (mm),Exact (mm)
       Link A,187.0,187.07
       Link B,131.0,130.86
       Footrest bracket,162.0,161.55
       Side panel,81.0,80.70

*Drilling template* gives the same spacings as a full-size drawing, and *Where the holes go* places
them on the chair.

For your own design, drag the poses and the points, tilt a pose by its knob, and add the frame. The
arrow keys and the fields work too, and dragging the background pans. *Map good spots* shows where a
point would work, and *Suggest points* searches for both points and the link to drive. *Construction*
shows how the pivots are found, and *Show* goes to the moment of a finding.

The browser keeps your design, and *Copy link* shares it. Undo lasts only as long as the tab.

## The rules

1. **Link lengths never change during the motion.**
2. **A design is accepted only if it reaches the three poses in order, without being taken apart.**
3. **Hole spacings are rounded to the drilling step, or in Inches to 1/16 in, and the checks use the
   rounded values.**
4. **An accepted design strikes nothing, and has both pivots inside any mounting area.** Nowhere in
   its swing does a part go 0.2 mm or more into anything that it may not strike.
5. **Only an accepted design gives a file, and both files have the page's four spacings and all its
   warnings.**
6. **A saved design is never lost by opening another.** Unless it's one of the examples, it goes
   under *Earlier designs*, and stays until you remove that very design. A design that's shared, put
   aside or reloaded comes back with its whole frame, in its own units.
7. **Old links and saved designs still open, and a spell in Inches leaves a design as it was.**
8. **Once you leave a field, its number is in the design, or you're told why not.**

### Poses and locks

- A pose is reached if both ends of the footrest come within the *Pose tolerance*, which starts at
  3 mm. It's met where the footrest comes nearest, anywhere that the driven link can turn to, and the
  order is that of those moments.
- The driven link turns one way. The links lock at 3° of leverage, and under 15° is a warning.
- The linkage has Tucked's bend. The other isn't tried, even if a wide tolerance would let it through.
- A pose that's nearest right on a lock isn't reached, and the reason given is the lock, never the
  order or a miss. But one that fits only once the links are taken apart is said to need that, unless
  it's within the tolerance at the lock.

### Strikes and warnings

- No moving part may strike the floor or an obstacle, and the footrest may not strike the seat or
  the back. The parts are checked as they're drawn, and an obstacle runs right across the chair.
- A strike's depth in an obstacle is how far the part would have to move to come clear. A bracket
  that's dented or crosses itself counts as two triangles, and has the depth of the deeper one.
- A gap under the *Finger gap*, which starts at 25 mm, is a pinch. That only warns, and so do a pivot
  off the side panel, a tuck that sticks out over 10 mm, and a finish over 3° from level. These are
  measured to a millionth, and one that's exactly on its limit passes.

### Spacings and files

- A spacing is from 10 mm to 2 m, and a step is from 0.1 to 50 mm, in tenths. In rounding, a tie goes
  to the longer spacing, and a pair of holes keeps its midpoint and its line.
- *Spacings in* belongs to the design, and changing it is one step of Undo. That rounds the spacings
  afresh, so it can change the findings, the verdict and the holes' places. The examples, and links
  and saved designs that name no units, are in Millimeters.
- In Inches, the *Drilling step* can't be changed, and keeps its number. A spacing is a fraction in
  lowest terms, but the CSV has four decimals, since a spreadsheet reads a fraction as a date. An
  exact length has three, and the template's check line is 4 in long. All other figures and limits
  stay in millimeters, and the template says which are which.
- Both files list the warnings in the page's words and order. A CSV with warnings has a row for each,
  and starts with a byte-order mark for its degree signs. The template gets longer to hold them.
- Both files have an obstacle's name as it was typed. But if any name has a semicolon, the CSV may put
  a `'` between a semicolon or a comma and a following `=`, `+`, `-` or `@`, to stop a formula.

### The frame

- There are up to eight obstacles. A rail is an upright rectangle, and a tube is a circle. Its middle
  has a pose's limits, and its sizes are whole numbers from 5 to 500 mm. Obstacles may overlap each
  other and the chair, and the seat's height doesn't move them.
- A name has 1 to 20 characters, where a letter with its accents is one, and no control characters.
  Spaces at its ends are dropped. No two names are the same, or differ only in case.
- The area's edges have a pose's limits, and are at least 20 mm apart. Each pivot's center, as
  drilled, has to be at least 10 mm inside every edge. That replaces the warning about the side panel.
  Moving parts pass over the area freely, and dragging it keeps its size.
- *Suggest points* and *Map good spots* offer only what's accepted in the frame, and never alter it.
  *Suggest points* proposes no spacing under 20 mm.

### Typing

- A field takes any allowed number, even with zeros to spare, on Enter, Tab or a click. After any
  other entry, a message says what the field allows, and the design's number comes back.
- A click enters the number or the name that's being typed, and then acts on the new design. If that
  design is refused, no file comes, and the page says why. If the entry is turned down, the file is of
  the design as it stands.
- Edges that are typed before *Set the area* count only once it's pressed, and only a blank one is the
  side panel's. A bad one gets its message at once, but stays until that press, which empties it and
  sets no area. Once the area is set, each edge is entered by itself.

### Links and earlier designs

- If the browser has no room to put your design aside, a link, an example or an earlier design isn't
  opened, and the page says why. If the saved design isn't the one on the page, both are put aside.
- An earlier design is listed with any spacings that it has, and its number of obstacles. *Remove* asks
  first. The others keep their numbers and dates, and no number is used again.
- A link with a frame has a checksum, and is turned down whole if it's cut short or altered.

### The drawing

- *Reset the view*, opening a design and *Suggest points* bring the poses, their knobs, the swing, the
  pivots and the frame into sight, moving the usual view as little as they can. The view never refits
  during a drag or a pan, or if *Suggest points* finds nothing that works.
- No caption covers another, a mark, an obstacle's name, a pivot or the handle of a point or a pose.
  Captions are drawn over a pose's outline, and one that has no room is left out.

## Its limits

It's a flat model, with no loads or play in the pins. The links are 20 mm wide and the footrest is
40 mm thick. The links and the bracket run beside the other parts, so they shear past them and don't
collide, unless that part is an obstacle. It's no substitute for testing to a furniture safety
standard.

- A link or the bracket that crosses the seat or the back only warns, and the swing is still "clear".
- Only the footrest's tuck is measured, so a link or the bracket may stick out with no warning.
- A link that slides over the bracket isn't a pinch point.
- The chair's sides, arms and legs stand beside the mechanism, and aren't checked for gaps.
- The template and the CSV don't say which pinches aren't checked.
- The swing is measured at samples, which are closer where a part is within 4 mm of touching an
  obstacle. If it reaches its poses with no strike at those, it's then searched between them, however
  abrupt it is, and only a graze of under 0.2 mm may be missed. *Show* goes to the nearest 0.01°.
- Pinches, the charts and the depth of a strike at a sample go by the samples alone. The depth of a
  strike that goes right through an obstacle may read up to 2 mm short.
- All of a browser's tabs share one design, so an edit or a link in one changes it in the others.
- A double click on an obstacle's bin can remove two, since the next one moves up under the pointer.
  Undo brings them back.
- A template has to be printed at 100%, and may need several sheets. Measure its check line.
- A browser may ignore a key that can't be part of a number, so a field's entry is what it shows.
- A version of the page from before there were frames turns down a link that has one. It drops the
  frame from a saved design that it saves again, so reload any old tab.
- One from before there were inches turns down a link in Inches. It takes a saved design to be in
  Millimeters, and saves it again as that. If it saves *Earlier designs*, every one of them loses
  its units.

## What's proved

`stet prove` shows that these hold for every design that the page allows, floating-point rounding
included. The *review* is the code that builds a design's linkage and judges it.

- The review ends, and never panics.
- Before rounding, each link reaches its point in all three poses, to a thousandth of a millimeter.
  That's only tested if the point's three places make a triangle of under 100 mm².
- Each spacing is its exact length, rounded as the rules say, and is in its own row of the table. The
  checks use that rounded linkage. A fraction of an inch is in lowest terms, and adds up to the
  spacing.
- In every position that's worked out, each of the four bars has its drilled length, and the
  footrest's holes are on the pins, to a thousandth of a millimeter.
- Between the two locks, the links meet, keep their bend and have at least 3° of leverage, give or
  take 0.03°. They jam within 0.02° beyond each. The swing lies between the locks, and each is
  reported on its own side. If none is reported, the driven link turns freely all the way round.
- An accepted design is within the tolerance of Tucked at the start, of Midway on the way, and of Open
  at the end. Its driven link turns one way, once round at most, and meets no lock.
- At every sample of an accepted design, no part of the footrest or the links is under the floor. As
  the review measures them, the footrest is out of the seat and the back, and every moving part is
  out of every obstacle. If there's no pinch, no gap that it measures is under the finger gap.
- Both pivots of an accepted design, as drilled, are at least 10 mm inside any mounting area.
- Every file goes through one function, which sends nothing if it's given a refused design.
- Putting a design under *Earlier designs* keeps it and all the others. Removing one takes just that
  entry, and only after a yes. Neither changes another's number or date.
- Setting one number of a design, an obstacle or the area changes none of its others, and is refused
  only if it's out of range.
- The search of *Suggest points* keeps the frame, the poses and the units.

The proofs stop short in these ways:

- They don't say that any design is accepted.
- They cover strikes and pinches only at the samples, which run in order through the whole swing.
  From one to the next, the driven link turns 1° at most, and no pin or end of the footrest moves over
  4 mm. But samples are never closer than 0.01°, and then a part can move further.
- They're about the driven link's angles in whole hundredths of a degree. The prover can't follow a
  sine, so the build tries every such angle, and the browser is trusted to get the same floats.
- They share the code's idea of where a pose puts the footrest and its points, such as which way a
  tilt goes.

## What's only tested

`stet test` checks the rest, partly in Chromium. A model, in model.tests, builds and turns a linkage
with none of the program's code, and the tests compare the two on thousands of designs. They cover:

- that good designs are accepted, that poses and points are placed as the fields say, and that the
  linkage has Tucked's bend;
- which reason is given for a refusal, and the warnings;
- which gaps are measured, how wide they are, and that every pinch is listed. A strike that's over
  10 mm into an obstacle has its depth checked only on a few shapes, by hand;
- that no graze of 0.2 mm is missed between samples;
- that the advice keeps the other settings. It may miss points that would work, and what it proposes
  gets the usual review;
- that a file is of the design on the page, and has its spacings and warnings;
- that a typed number is read rightly and reaches the right place, or gets a message;
- that designs come back whole from links, reloads and *Earlier designs*, and that a damaged link is
  turned down. Checksums hold the findings, links and files of 2,900 designs in Millimeters;
- that opening a design puts the old one aside, even in nearly full storage, and that *Remove* asks
  about the right entry;
- all that the page shows and does, including the example above.

A few things are checked each time that they happen. A frame's limits are checked whenever one is
made or read, and *Earlier designs* is read back before another design is opened. The search for
grazes checks that the links meet between two hundredths of a degree, and would refuse a design if
they didn't. Outside the review, the page would panic if it asked for a position where they don't.

## The code

`stet release` writes the site to site/dist. Under site/src, state/ has what the page remembers,
drawing/ has the SVG, and panels/ has the rest of the page. rules/ has the geometry, the checks and
their claims, most of which `Study` gathers. Start at `study.review`, which takes four steps:

1. construction.stet finds the pivots, and has the spacings rounded. They're counted in eightieths of
   a millimeter, in which both a tenth and 1/16 in are whole.
2. planner.stet finds a route through the poses, or the reason that there's none.
3. swing.stet samples the motion along that route.
4. hazards.stet finds the strikes and pinches. Its search between samples rests on pace.stet, which
   bounds how fast a part can move, and so does the search for poses.

The page uses Stet's look, icons, data_table, gestures, undo, dialog, menus, shortcuts, toasts and
tooltips. It leaves extra/zoomable, which keeps to a picture's edges, because a pivot can land far
outside the chair, and extra/panes, because the columns stack on a narrow screen. The fields for the
poses and the obstacles are forms and not data_tables, since they have no rows to sort or select.
