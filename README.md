# Footrest Linkage Designer

Place a recliner's footrest in three poses, and get a four-bar linkage that passes through them. The
page animates the swing, marks strikes, pinch points and locks, and lists the hole spacings.
It runs in the browser, with no server. It's written in Stet, whose pages are experimental.

    stet run --watch    # serves it at http://127.0.0.1:8080
    stet test           # runs the tests, some of them in Chromium
    stet prove          # proves the claims
    stet release        # writes the site to site/dist

## Using it

1. Drag the poses **1**, **2** and **3**, and tilt each by its knob. The arrow keys and the fields
   work too. Drag the background to pan, or give the drawing the focus and use the arrow keys.
2. Drag the attachment points **A** and **B**. *Map good spots* shows where one would work, and
   *Suggest points* searches for both, and for the link to drive. *Construction* shows how the
   pivots are found.
3. Add the chair's frame: its rails and tubes as *Obstacles*, and the *Mounting area* where a pivot
   may be bolted. Drag them, or use the arrow keys or the fields.
4. Read the checks. *Show* goes to the moment of a finding, and *Examples* has some common faults.
5. Set the drilling step, or choose *Spacings in* Inches, and download a full-size template or a CSV
   of an accepted design.

The design is kept in the browser, and *Copy link* shares it. Opening a link or an example puts the
design that you had under *Earlier designs*, where it stays until you remove it. Undo lasts only as
long as the tab.

## The rules

- **Link lengths never change during the motion.**
- **A design is accepted only if it reaches the three poses in order, without being taken apart.**
- **Hole spacings are rounded to the drilling step, which is 1/16 in for a design in Inches, and the
  checks use the rounded values.**
- **The page, the CSV and the template give the same four spacings.**
- **In an accepted design, the footrest strikes neither the floor, the seat nor the back.**
- **In an accepted design, no moving part goes into an obstacle, and both pivots are inside any
  mounting area.**
- **No part of an accepted design goes 0.2 mm or more into anything that it may not strike, anywhere
  in its swing.**
- **A design that's shared, put aside or reloaded comes back with its whole frame, in its own units.**
- **A design in Millimeters has the findings, link and files that it had before there were inches,
  even after a spell in Inches.** With no obstacles and no area, they're as they were before there
  were frames. The only exceptions are verdicts and reasons that were wrong.
- **A file for the shop has the spacings and all the warnings of the design on the page, and only an
  accepted design gives one.**
- **A design leaves *Earlier designs* only when you remove that very design.**
- **Opening a link or an example never costs you a saved design.**
- **Once you leave a field, its number is in the design, or you're told why not.**

In more detail:

- Rounded links can't hit a pose exactly. One is reached if both ends of the footrest come within
  the pose tolerance, which starts at 3 mm. It's met where the footrest comes nearest to it, which
  may be anywhere that the driven link can turn to, and the order is that of those moments.
- One link is driven, one way. The links lock at a transmission angle ("leverage") of 3°, and under
  15° is a warning.
- A pose whose nearest approach is right on a lock isn't reached, and the reason that's given for it
  is the lock, never the order or a miss. But one that fits only once the links are taken apart is
  said to need that, unless it's within the tolerance at the lock.
- The linkage is put together with the bend that the Tucked pose has. The other bend isn't tried,
  even if a wide tolerance would let it through.
- Striking the floor, or the footrest striking the seat or the back, also refuses a design. The
  seat, the back and the bracket are checked as they're drawn.
- Any gap that's under the finger gap, which starts at 25 mm, is a pinch point. That only warns,
  and so do a pivot off the side panel, a tuck that sticks out over 10 mm, and a finish that's over
  3° from level. These are measured to a millionth, and one that's exactly on its limit passes.
- All four spacings are rounded: both links, the footrest's bracket and the side panel. A tie goes
  to the longer spacing, and a pair of holes keeps its midpoint and its line. A spacing has to be
  from 10 mm to 2 m, and a step from 0.1 to 50 mm, in tenths.
- A field takes any allowed number, with or without zeros to spare, on Enter, Tab or a click. Any
  other entry gets a message that says what the field allows, and the design's number comes back.
- A click enters the number or the name that's being typed, and then acts on the new design. If
  that's refused, no file comes, and the page says why. An entry that a field turns down changes
  nothing, so the file is then of the design as it stands.
- Both files list the warnings in the page's words and order. The CSV has a row for each after the
  spacings, and then starts with a byte-order mark, so that a spreadsheet reads its degree signs.
  The template lists them at the foot of its sheet, which gets longer to hold them.
- If the browser has no room to put your design aside, a link, an example or an earlier design isn't
  opened, and the page says why. If the saved design isn't the one on the page, as after a save that
  failed, both are put aside.
- *Remove* asks first. The other entries keep their numbers and dates, and no number is used again.
- An earlier design is listed with its four spacings, if it has any, and its number of obstacles.

Inches:

- The choice belongs to the design, and changing it is one step of Undo. The examples, old links and
  designs that were saved before there were inches are in Millimeters.
- Each spacing is the sixteenth that's nearest to its exact length, with 25.4 mm to the inch. The
  linkage that's drawn, checked and advised on has those spacings, so a change of units can change
  the findings, the verdict and *Where the holes go*.
- The *Drilling step* field isn't used, and can't be changed. It keeps its number for Millimeters.
- The table, the template and *Earlier designs* give a spacing as a fraction in lowest terms. The CSV
  gives it to four decimals, since a spreadsheet reads a fraction as a date. An exact length has three.
- The template's check line is 4 in long. Every other figure is in millimeters, and so are the limits
  on a spacing. The template says which of its figures are which.

The frame:

- There are up to eight obstacles. A rail is an upright rectangle, and a tube is a circle. The middle
  has a pose's limits, and a size is a whole number from 5 to 500 mm. They may overlap each other and
  the chair, and the seat's height doesn't move them.
- A name has 1 to 20 characters, and a letter with its accents counts as one. Spaces at its ends are
  dropped, and it can't have a control character. No two names are the same, or differ only in case.
- Both files have a name as it was typed, with one exception. If any name has a semicolon, the CSV
  may put a `'` between a semicolon or a comma and a following `=`, `+`, `-` or `@`, since some
  spreadsheets would run that as a formula.
- An obstacle runs right across the chair. If the footrest, a link or any of the bracket's plate
  overlaps it, that's a strike, and a gap under the finger gap is a pinch point. A strike's depth is
  how far the part would have to move to come clear. A bracket that's dented or crosses itself is
  taken as two triangles, and has the depth of the deeper one.
- The mounting area's edges have a pose's limits, and are at least 20 mm apart. Each pivot's center,
  as drilled, has to be at least 10 mm inside every edge, or the design is refused. While the area is
  set, there's no warning about the side panel. Moving parts pass over it freely.
- Edges that are typed before *Set the area* count only once it's pressed, and only a blank one is
  the side panel's. A bad one gets its message at once, but stays in its field until that press,
  which empties it and sets no area.
- Once the area is set, each edge is entered by itself. A dragged area keeps its size.
- A link with a frame has a checksum, and is turned down whole if it's cut short or altered.
- *Suggest points* and *Map good spots* offer only what's accepted in the frame, and never alter it.
  *Suggest points* proposes no spacing under 20 mm.

The drawing:

- *Reset the view*, opening a design and *Suggest points* bring the poses and their knobs, the swing,
  the pivots and the frame into sight, by moving the usual view as little as they can. The view never
  refits during a drag or a pan, or if *Suggest points* finds nothing that works.
- No caption covers another, a mark, an obstacle's name or a pivot. Each keeps off the handles of the
  points and the poses, and is drawn over a pose's outline. One that has no room is left out.

## Its limits

It's a flat model, with no loads or play in the pins. The links are 20 mm wide and the footrest is
40 mm thick. The links and the bracket run beside the other parts, so they shear past them and don't
collide, unless that part is an obstacle. It's no substitute for testing to a furniture safety
standard.

- A link or the bracket that crosses the seat or the back only warns, and the swing is still "clear".
- Only the footrest's tuck is measured, so a link or the bracket may stick out with no warning.
- A link that slides over the bracket isn't a pinch point.
- The chair's sides, arms and legs stand beside the mechanism, and aren't checked for gaps.
- The template and the CSV don't say which pinches aren't checked.
- The swing is measured at samples, which are closer where a part is within 4 mm of touching an
  obstacle. If it reaches its poses with no strike at those, it's then searched between them, however
  abrupt it is, and only a graze of under 0.2 mm may be missed. *Show* goes to the nearest 0.01°.
- Pinches, the charts and the depth of a strike at a sample go by the samples alone. The depth of a
  strike that goes right through an obstacle may read up to 2 mm short.
- All of a browser's tabs share one design, so an edit or a link in one changes it in the others.
- A double click on an obstacle's bin can remove two, since the next one moves up under the pointer.
  Undo brings them back.
- A template has to be printed at 100%, and may need several sheets. Measure its check line.
- A browser may ignore a key that can't be part of a number, so a field's entry is what it shows.
- A version of the page from before there were frames turns down a link that has one. It drops the
  frame from a saved design that it saves again, so reload any old tab.
- One from before there were inches turns down a link in Inches. It takes a saved design to be in
  Millimeters, and saves it again as that. If it saves *Earlier designs*, every one of them loses
  its units.

## What's proved

These hold for every design that the page allows, in either units, floating-point rounding included.
The *review* is the part of the program that builds a design's linkage and judges it. The claims are
in site/src/rules, and `Study` in study.stet gathers most of them.

The linkage:

- **The review ends, and never panics.**
- **The pivots are the right ones.** Before rounding, each link reaches its point in all three poses,
  to a thousandth of a millimeter. That's only tested if the point's three places make a triangle of
  under 100 mm².
- **Each spacing is its exact length, rounded to the nearest step,** or in Inches to the nearest
  1/16 in. A tie goes to the longer. The bracket's holes and the pivots keep their midpoint and their
  line, and each row of the table has its own part's spacing. The checks use that rounded linkage.
- **A fraction of an inch is in lowest terms,** and with the whole inches it adds up to the spacing.
- **Link lengths never change.** In every position that's worked out, each of the four bars has its
  drilled length, and the footrest's holes are on the pins, to a thousandth of a millimeter.
- **The locks are where the links jam.** Between the two locks, the links meet, keep their bend and
  have at least 3° of leverage, give or take 0.03°. They jam within 0.02° beyond each. The swing lies
  between the two, and each is reported on its own side. If none is reported, the driven link turns
  freely all the way round.

An accepted design:

- **It reaches the poses in order, without being taken apart.** The driven link turns one way, once
  round at most, and meets no lock. Both ends of the footrest are within the tolerance of Tucked at
  the start, of Midway on the way, and of Open at the end.
- **No part of its footrest or its links is under the floor,** at any sample of the swing.
- **Its footrest is out of the seat and the back, and its footrest, links and bracket are out of
  every obstacle,** as they're measured at each sample. That the measuring is right is only tested.
- **If the review finds no pinch, no gap that it measures is under the finger gap,** at any sample.
  Which gaps it measures, and that it lists every pinch when there are several, are only tested.
- **Both its pivots are at least 10 mm inside every edge of any mounting area,** as they're drilled.

Files, saved designs and edits:

- **A refused design gives no file.** Every file goes through one function, which sends nothing if
  it's given a refused design. That it's given the design on the page is only tested.
- **Putting a design under *Earlier designs* keeps it and all the others.** Removing one takes just
  that entry, and only after a yes. Neither changes another's number or date. That a link or an
  example puts it there, that the question names the right entry, and that the list is saved, are
  only tested.
- **Setting one of a design's numbers changes no other,** and is refused only if it's out of range.
  The same goes for one obstacle's numbers, and for the area's edges. Reading the number from its
  field, and changing the right obstacle, are only tested.
- ***Suggest points* keeps the frame, the poses and the units** in its search. That it keeps the
  other settings isn't proved.

Where the proofs stop:

- Strikes and pinches are proved only at the samples. Those are positions of the drilled linkage, in
  order from the start of the swing to its end. From one to the next, the driven link turns 1° at
  most, and no pin or end of the footrest moves over 4 mm. But samples are never closer than 0.01°,
  and then a part can move further.
- How a figure or a finding is worded or drawn, on the page or in a file, is only tested.
- They're about the driven link's angles in whole hundredths of a degree. The prover can't follow a
  sine, so the build tries every such angle (angles.stet), and the browser is trusted to get the same
  floats.
- They don't say that any design is accepted.
- They share the code's idea of where a pose puts the footrest and its points, such as which way a
  tilt goes.

## What's only tested

- That good designs are accepted, that poses and points are placed as the fields say, and that the
  linkage is put together with Tucked's bend. model.tests builds and turns a linkage with none of the
  program's code, and tries every starting angle. agreement.tests compares its spacings, positions,
  misses, strikes and verdict with the review's, on 4,000 fixed designs, 400 of them in a frame,
  on 1,000 more in Inches, on 600 with a pose by a lock and on generated ones, and its locks on 1,000.
- Which reason is given for a refusal, the warnings, and the gaps between the parts. On 1,300
  designs, the model checks that neither the order nor a miss is blamed in place of a lock. It
  measures the gaps too, on 1,500 designs, 300 of them in a frame. A strike that's over 10 mm
  into an obstacle has its depth checked only on a few shapes, by hand.
- That no graze of 0.2 mm is missed between samples. The search rests on a bound on how fast each
  part can move, which pace.tests compares with the model on 1,000 designs. between_samples.tests
  puts obstacles just into the parts' paths between two samples.
- The advice, which may miss points that would work. What it proposes gets the usual review.
- That a frame and the units come back from a link, a reload or *Earlier designs*, and that a damaged
  link is turned down.
- That a design in Millimeters is as it was. frameless.tests has checksums of the findings, links and
  files that the earlier program gave for the examples and 2,000 other designs, and millimeters.tests
  for 900 in a frame. Fifteen of those have today's reason for their refusal.
- That the page and both files give the same spacings. figures.tests tries the wording of every tenth
  and every sixteenth up to 2 m. shop_files.tests compares the CSV, the template's labels and its
  holes with the model, for the accepted ones of 1,500 designs in Inches.
- That both files have every warning. shop_files.tests reads them back for the accepted ones of
  3,000 designs, and of 600 more in a frame.
- That a typed number gets into the design, or gets a message. fields.tests gives every number field
  a run of good and bad entries.
- That opening a design costs no saved one. full_storage.tests tries that in Chromium, with more or
  less room. The page also checks it each time, by reading the saved list back before it goes on.
- All that the page shows and does: figures, drawings, captions, the view, files, dragging, undo,
  saving and links.

The limits on a frame's numbers, names and size are in its types, and are checked whenever one is
made or read. That the links meet between two hundredths of a degree is checked wherever the search
for grazes looks, and a design would be refused if they didn't. Outside the review, the page's code
keeps its guards, and it would panic if it asked for a position where the links don't meet.

## The code

site/src/rules has the geometry and the checks, with no vars or views. `study.review` is the place to
start, and joint_lemmas.stet is only proofs. Spacings are counted in eightieths of a millimeter, in
which both a tenth and 1/16 in are whole. site/src/state has what the page remembers,
site/src/drawing the SVG, and site/src/panels the rest. The searches for poses and for grazes both
rest on pace.stet, which bounds how fast a part can move.

It uses Stet's look, icons, data_table, gestures, undo, dialog, menus, shortcuts, toasts and
tooltips. It leaves extra/zoomable, which keeps to a picture's edges, because a pivot can land far
outside the chair, and extra/panes, because the columns stack on a narrow screen. The fields for the
poses and the obstacles are forms and not data_tables, since they have no rows to sort or select.
