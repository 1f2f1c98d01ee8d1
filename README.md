# Patio Within Reach

A planner for a gardener who uses a wheelchair. Paint a patio, and the page shows where the chair
can travel and turn, where it has to reverse, where it's pinched, and which soil is in reach.
Plants grow wherever she can tend them.

It's written in Stet and runs in the browser, with no server. Stet's pages are experimental, and
this one has been tried only in Chromium.

    stet run --watch    # serves it at http://127.0.0.1:8080
    stet test           # runs the tests, some of them in Chromium
    stet prove          # proves the claims
    stet release        # writes the site to site/dist

## Using it

1. Enter the chair's size, its turning space, and how far and how high you can reach. Type them as
   you took them, such as 66.5, 660 mm or 26 in.
2. Choose a surface or a bed, and drag on the plan. Each cell is 10 cm square. Drag the door to
   move it. Under **Size and door**, set the patio's size, from 2 to 12 m each way, and how the door
   opens.
3. Read the usable growing area, the numbered trouble spots and the table of beds. They follow you
   as you paint.
4. With **Try a spot**, pick any place or any soil. The chair rides there, or the page says why not.

The keyboard works on the plan too: the arrows move, and Enter starts and ends a stroke. Your work
is kept in the browser, and can be saved as a file or printed. The browser keeps one patio, so the
page asks before an example or a file replaces one that you've worked on. Undo lasts until you leave
the page, or until another tab changes the patio.

If the stored chair can't be read, the page uses the usual one, and for the patio it uses the example
courtyard. A notice says so for each, until you dismiss it or change that thing.

## The rules

1. **A place is accessible only if the whole chair can get there from the door over allowed
   surfaces.** Paving and the doorway are allowed, and so are gravel and lawn if she says that she
   can cross them.
2. **Soil is reachable only from an accessible position, within her height range, and never across a
   bed that's more than 20 cm above it.**
3. **Reachable and unreachable cells sum to the whole bed.**
4. **No part of her chair or arm ever passes through the house's wall or an open leaf, and nothing is
   accessible or reachable through a door that can't open.**
5. **With "Slides or opens in", the doorway only adds to what she gets to and reaches.** She loses
   nothing that she'd have by coming right out before she steers.
6. **A whole number of centimeters is kept as it's typed, a refused entry changes nothing, and the
   fields show the measurements that are kept,** also after a reload or opening a file.

The brief leaves the rest open, and these are the choices made here.

- **A measurement** is a number, with up to two decimals after a point or a comma. That mark needs a
  digit on each side. A unit may follow: cm, mm, in or ", which may be curly, as a phone types it.
  No unit means cm, and an inch is 2.54 cm. Capitals, and spaces around the number or the unit,
  don't matter.
- **Rounding.** The page keeps a whole number of centimeters that's less than 1 cm from what she
  typed, and the field then shows that. It rounds to the safe side: up for the chair's width, its
  length, its turning space and the lowest soil, and down for her reaches and the highest soil. So
  a 70.1 cm chair isn't sent through a 70 cm gap.
- **Soil height** has two such fields, Lowest soil and Highest soil, each from 0 to 150 cm. Its
  slider follows them, so it goes in steps of 1 cm. Moving one handle leaves the other height alone.
- **A refused entry** gets the first of these notices that applies, and its field goes back to what
  it had.
  1. Any other form, or nothing: "Type a number, such as 66.5 or 26 in."
  2. What she typed is outside the field's limits, however slightly: "Chair width can be from 50 to
     100 cm.", with that field's name and limits.
  3. The kept heights would cross: "The lowest soil can't be above the highest." Equal is fine.
- **A press more than 10 cm inside the house** paints nothing, even if she drags on from there to the
  patio. A press on the doorway drags the door, and a stroke that runs on over the house stops at
  the patio's edge.
- **The doorway** is level floor behind the door, as wide as the door, with wall at each side. It's
  as deep as the chair is long, rounded up to 10 cm. She starts wholly in it, facing straight out,
  anywhere that she fits, and a round trip ends wholly in it, facing in. She moves there as on
  paving, and a turning circle may take in part of it. She can reach soil from there, but the
  house's wall blocks her arm. Rides are measured from there. It isn't patio, so it's never painted,
  shaded, counted in an area or listed as a trouble spot.
- **The door** slides or opens in, or else opens out: hinged left, hinged right, or as a pair. Left
  and right are as on the plan. A single leaf is as long as the door is wide, and each of a pair is
  half that, rounded up to 10 cm. The choice is saved with the patio, can be undone, and stays when
  she moves the door or resizes the patio. The examples, and patios from before there was a choice,
  have "Slides or opens in".
- **An open leaf** stands square to the house. It takes the 10 cm strip just beside the opening, on
  its hinge's side, as far out as it's long, and takes nothing beyond the patio's edge. It counts as
  a wall for her chair, her arm and the trouble spots. What's painted under it is kept. Soil there
  stays in its bed, and is too far, unless it's too low or too high. On other ground there, **Try a
  spot** says "The open door stands here." The leaf takes its strip even while the door can't open.
- **A leaf swings** through a quarter circle in front of the opening, centered on the opening's
  outer corner on that side. If that overlaps any part of a bed, furniture or a wall, the door can't
  open, and she gets to nothing and reaches nothing. Only touching is fine.
- **One alert** is shown, the first that applies: the door is narrower than the chair; it can't
  open; no position has her whole chair on the patio; there's nowhere to turn. With the third, what
  she gets to or reaches part way out still counts.
- **Moving.** The chair is a rectangle. Its center keeps to a 5 cm lattice, and it faces one of 32
  ways. It rolls forward or back, or turns about its center. It can also edge sideways by up to 5 cm
  while it rolls at least five times as far, on a stretch of ground that's at least as long as the
  chair is wide. A straight gap of exactly its width lets it through.
- **Slanting paths** take more room, since the chair can be about 7 degrees askew to them. Once she's
  lined up, she can roll forward along any straight path that's as wide as this table says, measured
  square across and clear of every corner. At the worst slant, a centimeter less can stop her.

  | Chair | Clear width | To spare |
  |-|-|-|
  | 65 by 110 cm, which the page starts with | 77 cm | 12 cm |
  | 65 by 160 cm, the longest | 82 cm | 17 cm |
  | 160 cm long, of any width | its width plus 19 cm | 19 cm at most |

- **Turning.** A full turn takes her whole turning circle, and part of a turn takes part of it. The
  circle is never less than the chair's diagonal. If there's nowhere to turn, the page names the
  smallest round oval of paving that holds the circle.
- **Reversing.** Ground needs reversing unless she can roll forward onto it, or to the middle of a
  turning circle that holds it, and on from there into the doorway. That's true of most corners,
  which are shaded. A turning circle that it takes reversing to get to is drawn, but is shaded as
  part of a dead end. A patch is listed as a dead end if her seat gets onto it, even onto its edge.
- **Cut off** ground is listed if a circle as wide as the chair fits around some point of it. That
  circle may take in part of the doorway.
- **Reaching.** Her arms cover half an oval ahead of the chair's center, at any height in her
  range. Walls, furniture and beds above that range block them. A bed also blocks them from any soil
  that's more than 20 cm lower than it, which she may still reach from another side. Blocked soil
  counts as too far to reach.
- **Pinch points** are gaps that she can get to, from 40 cm wide up to, but not including, the
  chair's width plus 20 cm. One is **tight** if her seat gets through it, or the chair gets over its
  middle lined up to roll on. Otherwise it stops her. The door is marked first, and then the rest
  from the narrowest. A gap whose middle is under 60 cm from a marked one isn't marked too, unless
  it stops her and the marked one is only tight. Gaps are measured to the door's sides, and never to
  its opening.
- **A corner is too tight** if a circle as wide as the chair can slide over allowed ground, from
  somewhere that her seat gets to, until its center is on a listed cut-off patch. That patch gets
  one red marker, where the circle comes in. It gets none if a gap that she can't line up with is
  marked on the patch, or under 60 cm from any part of the patch. Corners are listed after the pinch
  points, and before the dead ends. The circle keeps to the chair's lattice and its 32 ways, so a
  slanting gap can stop it with under a centimeter to spare.
- **A bed** is a patch of soil at one height, whose cells are joined side to side.

## Limits

- **The chair turns about its center,** and she reaches from there. Many chairs pivot on the rear
  axle and swing their toes wider, so a corner that passes here may not on the ground. Nor does the
  page know of slopes, thresholds or knee room under a bed. So try a tight layout before building it.
- **A chair** is 50 to 100 cm wide and 70 to 160 cm long, in whole centimeters. A patio is 2 to 12 m
  each way.
- **Reach** is measured from the edge of the chair that's kept. Rounding its size up moves that edge
  out by less than half a centimeter.
- **The door** goes in steps of 10 cm. Round its width down, so enter a 76 cm door as 70.
- **The doorway** stands in for the room behind the door. A real room may give her more space to
  steer in, and a door that opens in may give her less.
- **An oval** takes the cells whose centers are inside it. So a paved one has to be wider than the
  circle that it's to hold, and a round planter's rim can stick out past its cells.
- **The browser keeps** one patio and one chair, and no Undo after a reload. A browser that's killed
  can lose the last minute.

## What's proved

These hold for every plan and chair, whenever the code returns an answer. They're about the moves
and the reach described above, and not about a real chair.

- **Rule 1.** Every position that the search finds has a route from the door, and each cell that
  the chair stands on or sweeps along that route is allowed ground. The search misses no position
  that has such a route. A cell is judged one that she gets to just when it's allowed ground, and its
  center is under the chair in one of those positions.
- No part of the chair, taken as an exact rectangle, is over a cell that isn't allowed at any moment
  of such a move, even in the middle of a turn. The turning circle is the least whole number of
  centimeters that holds both her turning space and the chair's diagonal.
- The allowed surfaces are just those of rule 1, apart from what's under an open leaf. The doorway
  has the size given above, and the rest of the house is wall. A route starts from just those
  positions that are wholly in the doorway and face straight out, if the door can open. The chair
  can't skip the row of cells outside the door as it rolls straight out.
- **Rule 4.** No part of that exact rectangle, at any moment of a route, is in the house's wall or
  an open leaf, and nor is the line from her seat to anything that she reaches. A leaf takes just
  the strip given above, and nothing under it is judged to be got to or reached. The door is judged
  unable to open just when a cell of a bed, furniture or a wall has its nearest corner inside a
  leaf's quarter circle. Then, or if the door is narrower than the chair, neither the survey nor
  **Try a spot** lets her get to or reach anything.
- **Rule 5.** With "Slides or opens in", take any route that starts with the chair just outside the
  door, and keeps to the patio. The survey says that she gets to each allowed cell whose center it
  ends over, and reaches all the soil that she'd reach from there if the door were wall.
- **Rule 6, and rounding.** A whole number in plain digits reads as that many centimeters. An entry
  is refused just when one of the three reasons applies, and for the first of them. The chair is
  then unchanged. Otherwise just that one measurement changes, to a whole number that's less than 1
  cm from the length that was read, and on its safe side. Reading decimals and units, and what the
  fields show, are only tested.
- **Alerts.** The survey gives the first of the first three that applies, and none of them if she
  gets her whole chair onto the patio.
- **Turning.** A cell is judged to have room to turn just when she gets to it, and its center is
  inside a turning circle that's clear, and whose center is on a round trip. The radius is rounded
  down to a centimeter for that. Each circle that the survey lists is clear, and she gets to its
  center, where she can come to face any way. It lists at least one if there are any.
- **Dead ends.** A position is on a round trip just when she can roll forward to it, and forward
  from it until she's wholly in the doorway, facing in. A cell that she gets to is judged to need
  reversing just when no such position covers it, and it isn't judged to have room to turn. Each
  such cell that her seat gets onto is in a listed dead end, and each listed one has such a cell.
- **Straight paths,** for the 65 by 110 cm chair. Take a path that's painted with 85 cm clear, at
  any slant and on any plan. Say that she gets to a turning place on it, whose center is at least 40
  cm from each side. Then the survey says that she gets to each cell of the patio further along
  whose center is within 55 cm of both sides, if the path runs from 70 cm before the turning place's
  center to 60 cm past that cell's, with no open leaf on it. **Try a spot** takes her there, and
  doesn't reverse unless it took that to get to the turning place. On a wider path, this holds for
  any 85 cm strip of it.
- **Rule 2.** Soil is judged reachable just when it's in her height range, and in her oval from one
  of those positions with nothing in the way. Nothing in that oval is behind her seat, or further
  from it than the longer of her two reaches goes. Straight ahead and to the side it goes just as
  far as she said, and in between, at least as far as the shorter reach.
- Her arm is blocked just when the line from her seat to the soil's center touches a wall, an open
  leaf, furniture, a bed that's above her range, or a bed that's more than 20 cm above that soil.
- **Rule 3.** Reachable and unreachable cells add up to all the soil on the patio, and to all the
  cells of each bed. Each cell of soil is in just one bed. A bed is one patch at one height, and
  touches no other of that height. The patio's totals of soil that's too far, too low and too high
  count just those cells.
- **Pinch points.** Each is within the widths above, and is called too narrow just when it's
  narrower than the chair. Two are under 60 cm apart only if the first is tight and the second stops
  her. Each gap that's found, and that she's found to get to, is marked, or is under 60 cm from the
  marked door or a marked gap that's no wider. If it's found to stop her, that marker isn't a tight
  one. Finding those gaps, and telling which of the wide enough ones stop her, are only tested.
- **Corners.** The circle starts from each place that her seat gets to and that it fits. It gets to
  just the points that a chain of allowed steps leads to, and it's on allowed ground at each. A listed
  cut-off patch gets a marker just when one of those points is on it, and no gap that she can't line
  up with is marked under 60 cm from it. There's one marker for each such patch, at such a point.
  Which steps are allowed, and that the marker is where the circle comes in, are only tested.
- **Try a spot** gives a trip to just those cells that the survey says she can get to or reach, even
  if it takes reversing, and never to soil outside her height range. The trip is such a route, and
  ends over the spot or in reach of it. It reverses only if she can't get there by rolling forward,
  and it's called a round trip just when there is one.
- Painting cells changes just those cells. Resizing keeps all the ground that still fits, and the
  door's width, and paves the rest. Resizing and moving the door both keep how it opens.

## What's only tested

- That the survey and **Try a spot** always give an answer. Indexes and sums that aren't proved safe
  are checked as the code runs.
- Which forms of entry read, and as what length, on generated spellings. That the fields and sliders
  show what's kept, that a refusal saves nothing, and that one handle leaves the other height alone,
  even if another tab has changed it. The fields ask for a keyboard with letters, but haven't been
  tried on a real phone.
- That a press deep in the house paints nothing.
- That a roll or part of a turn isn't charged for more ground than it needs, and the limits on
  edging.
- That a gap narrower than the chair never lets it through, at any slant.
- The limits in the table of slanting paths, on generated paths and at the worst slants that a
  search found. Only 85 cm, for the 65 by 110 cm chair, is proved.
- That she can get from the door to such a path's turning place, and which trouble spots and soil
  the survey finds along the path.
- The curve of her oval, between the front and the side.
- Finding and measuring the gaps, whether she gets to one, and whether it's tight or awkward. The
  gaps are compared with the distance between two generated blocks, and a generated gate is tight
  just when she gets through it.
- That the sliding circle never passes through a gap that's narrower than it is, and does pass one
  with a centimeter to spare. The corners on generated paths are compared with a slow model.
- That the oval which the page names is the smallest that holds the circle, which is tried for every
  turning circle, and that following the page's advice works.
- That no gap is measured to the door's opening, that no marker is in the doorway, and that a leaf
  makes the same trouble spots as a wall. The swing is also compared with a leaf that's turned a
  little at a time.
- That a narrow door is marked, and only once, which cut-off patches are listed, and that a patio's
  mirror image gets the same trouble spots.
- Which cells a stroke covers, undoing and saving, that an old patio opens with a door that slides,
  that she's asked before her patio is replaced, that one tab doesn't erase another's work, that
  she's told when what's stored can't be read, and that the page surveys the plan and the chair that
  are on the screen.
- Everything that's drawn or worded. Page tests read back the figures, the lists, the shading and
  the plants.

## The code

| In site/src | |
|-|-|
| rules/ | Plain functions, with the claims. Read `footprint`, `floor`, `tour`, `reach` and `verdict` for the rules, `motion` for the exact chair that they're held to, and `straight` for why the moves are enough. `doorway` and `leaves` say what she meets at the door, and `house` and `coming_out` prove rules 4 and 5. `pinches`, `corners` and `way_out` find what stops her. `lengths` reads what she types, and `measures` rounds or refuses it. `survey` gathers the answers, and runs as Wasm in a worker |
| state/ | The page's vars: the saved design, the stroke under way, the latest survey and the ride |
| drawing/, board.stet | The plan, in SVG |
| panels/, words.stet | The forms and results around it |

It uses Stet's look, data_table, undo, uploads, icons, dialog, menus, toasts, tooltips, shortcuts
and range_slider. It leaves out extra/zoomable, since that pans by dragging, and here a drag paints.
The browser's own pinch zoom is left on for the plan.
