# Reviews

## 2027-01-09, at 5229a52

I drove the built page in Chromium with real key and mouse events: odd entries, a click or a drag
straight after typing, two tabs, Back and Forward, full storage, a tab from before there were inches,
*Suggest points* in a full frame, and printing. I compared the spacings and routes of 30,000 designs,
in both units, with a model of my own, and searched for strikes between samples. On 70 designs, wide
and on a phone, I checked the captions, and on 50 of those that the page and both files agree.

The rounding, the routes, the captions and the files were right, and no claim failed. There are four
bugs, the worst first.

### 1. A good number is thrown away, and the shop gets a file for the wrong design

- **Input.** In the starting design, type `304.8` (12 in) into *Footrest length*, and with no Enter
  click *Drilling template*. Go back to the field, type `305`, and click *Drilling template* again.
- **Right answer.** The second click enters 305, and gives no file, since the footrest then strikes
  the floor by 11.1 mm. README.md says that a click enters the number that's being typed, and then
  acts on the new design. Typing 305 a second time does just that.
- **What it did.** After the first click the field went on showing 304.8, beside "Accepted", though
  the design still had 220. The second click put the field back to 220 with no message, and
  downloaded the template of the 220 mm design.
- **Also.** *Finger gap* `38.1`, *CSV*, `38`, *CSV* gives a CSV with no warnings, where 38 has seven.
  This shows in a page test too, with `click_by_hand` and `--browser`. *Seat height* and *Drilling
  step* do the same, and so does a blank for the first entry. With Enter or Tab after the second
  entry, it's taken.

### 2. An allowed number is ignored, without a word, if it has a zero to spare

- **Input.** In the starting design, type `0.50` into *Drilling step*, and click *CSV*.
- **Right answer.** That's a step of 0.5 mm, which README.md allows, so the spacings are 189.0, 138.5,
  161.5 and 73.0, as they are for `0.5` or `.5`.
- **What it did.** It gave 189.0, 138.0, 162.0 and 73.0, for a step of 1.0, with no message, while
  the field still showed 0.50. Enter doesn't take it either.
- **Also.** *Finger gap* ignores `50.0`, and *Midway forward* ignores `130.0`, though an obstacle's
  field takes `-380.0`.

### 3. With full storage, opening an example loses a design that had been saved

- **Input.** Set *Midway forward* to 131, and add a tube. Fill the rest of the site's localStorage, as
  another page on the same site could. Open "Pinches a finger", and reload.
- **Right answer.** The design can still be had, either under *Earlier designs*, as README.md
  promises, or because its saved copy was left alone.
- **What it did.** It listed the design, and said both "The design that you had is under Earlier
  designs" and "Your changes couldn't be saved on this device". Yet the example was saved, over the
  design. After the reload the page had the example, and no *Earlier designs*.

### 4. An accepted design goes 0.9 mm into an obstacle

- **Input.** `?design=fb9d83499_b_-4_189_-65_51_169_-70_112_450_3_-217_137_-202_124_10_3_25_450_220_tube.5.224.459.54756265`
- **Right answer.** It's refused, since README.md allows only a graze of under 0.2 mm to be missed.
  Just before Open, with link B between 3.12° and 3.13° from the line of the pivots, the toe moves
  about 14 mm, and by my model goes 0.9 mm into the tube.
- **What it did.** It said "Accepted, with 10 warnings" and "Swings clear", called the tube a pinch
  of 0.0 mm, and gave a file.
- It took a search to find this. The design has a driven link of 1.8 m and a bracket of 20 mm.

### For the owner to decide

- **Should a link that crosses the seat refuse a design?** The starting design with *Seat height* 350
  has both links and the bracket overlapping the seat. As README.md says, those only warn. But the
  page also says "Swings clear", and that it stays "off the seat and the back".
- **Should the template fit a sheet of paper?** The starting design's is 239 by 225 mm. Chromium's
  default print to Letter shrinks it to 82%, which only the check line gives away. In landscape it's
  at full size, on two pages.
- **Should every turned-down entry say why?** A number that's out of range does. A fraction, such as
  a *Seat height* of 457.2 (18 in) or a *Drilling step* of 0.25, gets no message, and a click on
  *CSV* then gives the file of the unchanged design.

## 2027-01-09, a second review, at 66ffe79

The program is as it was for the review above, so its four bugs are still open. I looked elsewhere,
with the released page in Chromium:

- **The frame's fields, and other ways in.** Mistyped and repeated entries, removing an obstacle
  while typing, 22 odd names through a link and a reload, Ctrl+Z in a field, touch, a slow load,
  plain HTTP, 500 earlier designs, and a rollback to the build from before inches.
- **The checks.** On 4,000 designs, in both units and with up to two obstacles, I compared the
  verdict with a model of my own. On the 1,470 that were accepted, I also compared the parts that
  pinch, their gaps, the leverage warning, *Where the holes go*, and the warnings in both files.
  They differed only on 23 designs with a pose right by a lock, which the page refuses, as README.md
  says.
- **Extremes and advice.** 3,200 extreme or degenerate designs, some of them dragged, gave no panic.
  In 95 searches, *Suggest points* kept the other settings and proposed nothing that was refused. It
  took up to 33 s, with eight obstacles on a busy machine.

No claim failed. There's one new bug.

### 5. A mistyped edge is taken as blank, and a design that can't be bolted on is accepted

- **Input.** In the starting design, under *Mounting area*, type `--100` or `-100-` into *Front*.
  Click *Set the area*, and then *Drilling template*.
- **Right answer.** The entry is turned down with a message, and no area is set, as happens for
  `-100.5`. README.md gives the side panel's edge only to a field that's blank. With the `-100` that
  was meant, the design is refused, since pivot A is 58.7 mm short of its place in the area.
- **What it did.** It set the area with its front at 0, the side panel's, and gave no message. It
  said "Accepted", and gave the template. The only signs are the 0 in the field and the drawing.
- **Also.** *Rear* does the same. Once the area is set, `--100` is turned down with a message.

### For the owner to decide

- **Should a tab say when another has replaced its design?** Set *Midway forward* to 131, and open
  someone's link in a second tab. The first tab takes the link's design without a word, loses its
  Undo, and its *CSV* is now the link's. The old design is under *Earlier designs*, but two designs
  can't be compared side by side, and README.md doesn't say so.
- **Should a link or the bracket that sticks out when tucked be a warning?** Only the footrest is
  measured. In `?design=b_-69_182_-53_60_189_-19_180_420_0_200_13_-191_175_10_3_25_450_220`, link A
  and the bracket stand 51 mm ahead of the seat, at floor level. None of its four warnings says so.
- **Should the files say which pinches aren't checked?** In the starting design, link A slides over
  the bracket, and the footrest tucks in past the chair's side. The page says that those aren't
  checked, but the template and the CSV go to the shop with no such note.
- **Should a rollback cost every earlier design its units?** Put a design in Inches aside, load the
  build from before inches, and open an example there, which puts another aside. Back in today's
  build, both are in Millimeters, though the first was never opened. README.md warns of this for
  "a saved design", and not for the whole list.
- **Should a double click on an obstacle's bin remove two?** With three tubes, one on Tube 1's
  removes Tube 2 as well, which has moved up under the pointer. Undo brings them back.
