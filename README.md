# Patio Within Reach

This is a planner for a gardener who uses a wheelchair. You enter your chair's size and your reach,
and paint a patio. The page shows where the chair can travel and turn, where it's pinched or has to
reverse, and how much of the soil you can tend.

It's written in Stet, and runs in the browser with no server. Stet's pages are experimental, and
this one has been tried only in Chromium.

## Plan a patio

Run `stet run --watch`, and open http://127.0.0.1:8080. A first visit shows an example courtyard and
the usual chair, which is 65 by 110 cm. The line under the plan says which cell you're pointing at.

1. Press **Start from…**, and choose **Empty patio**. It's 6 m across and 4.5 m out.
2. Type `27.5 in` in **Chair width**, and press Enter. The field shows 70.
3. Press **Bed**, and drag from "0.0 m across, 3.3 m out" to the bottom right corner. The usable
   growing area is **3.46 m²**, which is "48% of 7.20 m² of soil". Plants grow where you can reach.
4. Drag a second bed from "0.0 m across, 1.5 m out" to "1.9 m across, 2.4 m out". Now **5.42 m²** is
   usable, which is "58% of 9.20 m² of soil". The path between the beds gets two trouble spots:
   "Pinch point, 80 cm", which is "Tight, with 10 cm to spare.", and "Dead end".
5. Press **Try a spot**, and click the soil at "0.5 m across, 3.5 m out". The chair rides there, and
   the page says "You can reach this soil after a ride of 5.6 m. You'd have to reverse to get back."

For your own patio, fill in the rest of your measurements, and set its size and how the door opens
under **Size and door**. The keyboard works on the plan too: the arrows move, and Enter starts and
ends a stroke. The results follow you as you paint. Your work is kept in the browser, and you can
save it as a file or print it.

## What's proved

The proofs are about the *survey*, which works out the shading, the totals and the trouble spots,
and about the rides of **Try a spot**. They hold for every patio and chair, whenever that code gives
an answer. They cover the moves and the reach in [the rules](#the-rules), and not a real chair.
From here on, "she" is the gardener.

- **The shading shows just where she can get to (rule 1),** and no route is missed. No part of the
  chair is ever over ground that isn't allowed, even in the middle of a turn, so she can't skip a
  step.
- **Soil counts just when she can reach it (rule 2).** Her oval goes just as far as she said, ahead
  and to the side. In between, it goes at least as far from her seat as the shorter of those, and no
  further than the longer.
- **The totals add up (rule 3),** in each bed and on the whole patio. Each cell of soil is in just
  one bed, and the totals of soil that's too far, too low and too high count just those cells.
- **The door and the doorway keep rules 4 and 5.** The doorway, where she can start in it, the strip
  that a leaf takes and what stops its swing are as the rules say. Of the first three alerts, the
  survey gives the first that applies, and none if she gets her whole chair onto the patio.
- **A length that has been read is kept, rounded or refused as the rules say.** Only that
  measurement changes, and a refusal changes nothing. A whole number in plain digits reads as that
  many centimeters.
- **Room to turn and reversing are shaded as the rules say.** She can get to each turning circle
  that's listed and face any way there, and one is listed if she can get to any. Each cell that needs
  reversing and that her seat gets onto is in a listed dead end, and each dead end has such a cell.
- **The usual chair can roll forward along a straight path that has 85 cm clear,** at any slant, if
  no open leaf is on it. The survey and **Try a spot** both say so. On a wider path, this holds for
  any 85 cm strip.
  - She has to get to a clear turning circle first, whose center is on the path and at least 40 cm
    from each side. The ride reverses only if it took that to get there.
  - She then gets to each cell further along whose center is within 55 cm of both sides. The path
    has to run from 70 cm before the circle's center to 60 cm past the cell's.
- **Pinch points are proved in part.** Given the gaps that were found, each marker but the door's is
  at least 40 cm wide, each is under the limit, and one is called too narrow just when it's narrower
  than the chair. Each gap that she gets to is marked, or is under 60 cm from the marked door or
  from a marked gap that's no wider, and that marker isn't tight if the gap stops her. Two markers
  are under 60 cm apart only if the first is tight and the second stops her.
- **Tight corners are proved in part.** Given the steps that the sliding circle may take, a listed
  cut-off patch gets one marker just when the rules say. The marker is on the patch, at a point that
  the circle gets to, and the circle is on allowed ground after each step.
- **Try a spot gives a ride to just the cells that the survey says she gets to or reaches.** The
  ride is a route that ends over the spot or in reach of it. It reverses only if she can't get there
  by rolling forward, and it's called a round trip just when there is one.
- **An edit changes only what it should.** Painting cells changes just those cells. Resizing keeps
  all the ground that still fits, and paves the rest. Dragging the door keeps how it opens.

## What's only tested

- **The page around the survey is only tested.** That takes in all that it draws, says and saves,
  the example above, which cells a stroke covers, Undo, files, other tabs, and that it surveys the
  plan and the chair that are on the screen. **Size and door** is tested to keep what she doesn't
  change.
- **Rules 6 to 8 are only tested,** apart from what's proved of a length. The forms of entry are
  tried on generated spellings, and "Bring mine back" is compared with a model. Every slider is
  swiped, the door is dragged with every tool, and presses are tried while they end an entry. The
  fingers are Chromium's emulated ones, and the fields' keyboard hasn't been tried on a real phone.
- **The survey and Try a spot aren't proved to give an answer.** Indexes and sums that aren't proved
  safe are checked as the code runs.
- **The finer points of moving and reaching are only tested.** They are that a move isn't charged
  for more ground than it needs, the limits on edging, that a gap narrower than the chair never lets
  it through, and the curve of her oval.
- **The table of slanting paths is only tested,** on generated paths and at the worst slants that a
  search found. So are her way from the door to such a path, and what the survey finds along it.
- **Finding and measuring gaps is only tested,** against generated blocks and gates. So are whether
  she gets to one, whether a wide enough one is tight or stops her, that none is measured to the
  door's opening, and that a narrow door is marked just once.
- **The sliding circle's steps are only tested.** It passes a gap with a centimeter to spare, never
  passes a narrower one, and doesn't cut across a corner. Where it comes in is compared with a slow
  model.
- **Tests alone check** which cut-off patches are listed, that no marker is in the doorway, that a
  leaf makes the same trouble spots as a wall, and that a mirror image gets the same ones. They also
  check that the oval which the page names is the smallest, and that following the page's advice
  works.

## The rules

A *position* is where the chair stands and which way it faces. A *route* is a chain of moves from
the doorway, with the whole chair on allowed ground. A *round trip* goes out, and ends wholly in the
doorway facing in, with no reversing. A cell is 10 cm square, and the shading goes by its center.

These eight must always hold.

1. **A place is accessible only if the whole chair can get there from the door over allowed
   surfaces.** Paving and the doorway are allowed, and so are gravel and lawn if she says that she
   can cross them.
2. **Soil is reachable only from an accessible position, and within her height range.** Her arms
   cover half an oval ahead of the chair's center, at any height in that range. They're blocked if
   the line from her seat to the soil touches a wall, furniture, a bed that's above her range, or a
   bed that's more than 20 cm above that soil. She may still reach it from another side, and
   otherwise it counts as too far.
3. **Reachable and unreachable cells sum to the whole bed.** A bed is a patch of soil at one height,
   whose cells are joined side to side.
4. **No part of her chair or arm ever passes through the house's wall or an open leaf.** She gets to
   and reaches nothing under a leaf, or through a door that can't open or is narrower than the
   chair.
5. **With "Slides or opens in", the doorway only adds to what she gets to and reaches.** She loses
   nothing that she'd have by coming right out before she steers, and then keeping to the patio.
6. **A measurement changes only when she sets it, and the fields show what's kept,** also after a
   reload or opening a file. A whole number of centimeters is kept as it's typed, and a refused
   entry changes nothing.
7. **"Bring mine back" gives her own chair.** A file's chair is offered, and replaces hers only if
   she presses "Use that chair". However many she tries, one notice then offers all that she had
   before the first, even if she has changed a measurement since. Once she has pressed or dismissed
   it, the chair that's kept counts as hers.
8. **A press acts on what she pointed at,** by mouse or by finger.

The brief leaves the rest open, and these are the choices that were made.

### Measurements

- **A measurement** is a number, with up to two decimals after a point or a comma that has a digit
  on each side. A unit may follow: cm, mm, in or ", which may be curly. No unit means cm, and an
  inch is 2.54 cm. Capitals, and spaces around the number or the unit, don't matter. A phone is
  asked for a keyboard with letters.
- **It's rounded** to a whole centimeter, on the safe side. That's up for the chair's width, length
  and turning space and the lowest soil, and down for her reaches and the highest soil.
- **Lowest soil and Highest soil** each go from 0 to 150 cm. Their slider follows them in steps of
  1 cm, and moving one handle leaves the other height alone.
- **An entry ends,** and is taken or refused, when she presses Enter, leaves its field, presses the
  plan or moves a measurement's slider. A slider then has the last word. Any other press ends it as
  she lets go.
- **A refused entry** gets the first of these notices that applies.
  1. Any other form, or nothing, gets "Type a number, such as 66.5 or 26 in."
  2. A length that's outside the field's limits, however slightly, gets a notice that gives them,
     such as "Chair width can be from 50 to 100 cm."
  3. Kept heights that would cross get "The lowest soil can't be above the highest." Equal ones are
     fine.
- **A finger moves a slider** only by dragging it sideways, from its handle or its track. A swipe
  that scrolls, a pinch and a tap all leave it alone.

### Painting and saving

- **A press more than 10 cm inside the house** paints nothing, even if she drags on to the patio.
  Pointing there outlines and describes no cell, unless a stroke or a drag is under way. A stroke
  that runs on over the house stops at the patio's edge.
- **A press on the doorway** drags the door, with any tool, by mouse or by finger. With **Try a
  spot**, a swipe anywhere else on the plan scrolls the page.
- **The page asks** before an example or a file replaces a patio that she has worked on. One tab
  doesn't erase another's work.
- **If what's stored can't be read,** the page uses the usual chair or the example courtyard. A
  notice says so for each, until she dismisses it or changes that thing.

### The door

- **The doorway** is level floor behind the door, as wide as the door, with wall at each side. It's
  as deep as the chair is long, rounded up to 10 cm. She starts wholly in it, facing straight out,
  anywhere that she fits, and rides are measured from there. She moves there as on paving, can reach
  soil from there, and a turning circle may take in part of it. It's never painted, shaded, counted
  in an area or listed as a trouble spot.
- **The door** slides or opens in, or else opens out: hinged left, hinged right, or as a pair. Left
  and right are as on the plan. A single leaf is as long as the door is wide, and each of a pair is
  half that, rounded up to 10 cm. The choice is saved with the patio, can be undone, and stays when
  she moves the door or resizes. The examples, and patios that were saved with no choice, have
  "Slides or opens in".
- **An open leaf** stands square to the house, even while the door can't open. It takes the 10 cm
  strip beside the opening, on its hinge's side, as far out as it's long, and nothing beyond the
  patio's edge. It counts as a wall, also for the trouble spots. What's painted under it is kept, so
  soil there stays in its bed, and is too far unless it's too low or too high. On other ground
  there, **Try a spot** says "The open door stands here."
- **A leaf swings** through a quarter circle in front of the opening, centered on the opening's
  outer corner on that side. If that overlaps any part of a bed, furniture or a wall, the door can't
  open. Only touching is fine.
- **One alert** is shown, the first that applies: the door is narrower than the chair; it can't
  open; no position has her whole chair on the patio; there's nowhere to turn. With the third, what
  she gets to or reaches part way out still counts. The fourth names the smallest round oval of
  paving that holds her turning circle.

### Getting around

- **The chair** is a rectangle. Its center keeps to a 5 cm lattice, and it faces one of 32 ways. It
  rolls forward or back, or turns about its center. It can also edge sideways by up to 5 cm while it
  rolls at least five times as far, on a stretch of ground that's at least as long as the chair is
  wide. A straight gap of exactly its width lets it through.
- **A slanting path** takes more room, since the chair can be about 7 degrees askew to it. Once
  she's lined up, she can roll forward along any straight path that's as wide as this table says,
  measured square across and clear of every corner. At the worst slant, a centimeter less can stop
  her.

  | Chair | Clear width | To spare |
  |-|-|-|
  | 65 by 110 cm | 77 cm | 12 cm |
  | 65 by 160 cm | 82 cm | 17 cm |
  | 160 cm long, of any width | its width plus 19 cm | 19 cm at most |

- **Her turning circle** is her turning space or the chair's diagonal, whichever is more, rounded up
  to a centimeter. A full turn takes all of it, and part of a turn takes part of it.
- **A cell that she gets to has room to turn** if it's inside a clear turning circle whose middle is
  on a round trip. The radius is rounded down to a centimeter for that. A circle that it takes
  reversing to get to is drawn, but is shaded as part of a dead end.
- **Any other cell that she gets to needs reversing,** unless a position on a round trip covers it.
  So most corners are shaded. Such a patch is listed as a **dead end** if her seat gets onto it,
  even onto its edge.
- **Cut-off ground** is listed if a circle as wide as the chair fits around some point of it. That
  circle may take in part of the doorway.
- **A pinch point** is a gap that she can get to, from 40 cm wide up to, but not including, the
  chair's width plus 20 cm. It's *tight* if her seat gets through it, or the chair gets over its
  middle lined up to roll on. Otherwise it stops her. The door is marked first, and then the rest
  from the narrowest. A gap whose middle is under 60 cm from a marked one isn't marked too, unless
  it stops her and the marked one is only tight. Gaps are measured to the door's sides, and never to
  its opening.
- **A corner is too tight** if a circle as wide as the chair can slide over allowed ground, from
  somewhere that her seat gets to, until its center is on a listed cut-off patch. That patch gets
  one red marker, where the circle comes in. It gets none if a gap that she can't line up with is
  marked on it, or under 60 cm from any part of it. Corners are listed after the pinch points, and
  before the dead ends. The circle keeps to the chair's lattice and its 32 ways, so a slanting gap
  can stop it with under a centimeter to spare.

## Limits

- **The chair turns about its center,** and she reaches from there. Many chairs pivot on the rear
  axle and swing their toes wider, so a corner that passes here may not on the ground. Nor does the
  page know of slopes, thresholds or knee room under a bed. So try a tight layout before building
  it.
- **A chair** is 50 to 100 cm wide and 70 to 160 cm long. A patio is 2 to 12 m each way.
- **Reach** is measured from the edge of the chair that's kept. Rounding its size up moves that edge
  out by less than half a centimeter, which can add to the usable area.
- **The door** goes in steps of 10 cm. Round its width down, so enter a 76 cm door as 70.
- **The doorway** stands in for the room behind the door. A real room may give her more space to
  steer in, and a door that opens in may give her less.
- **An oval** takes the cells whose centers are inside it. So a paved one has to be wider than the
  circle that it's to hold, and a round planter's rim can stick out past its cells.
- **Beds' heights** go in fives.
- **Steps have no height,** so soil beyond them can count as in reach.
- **A spot at the rim of "Room to turn"** may still take reversing.
- **A field's hint** can cover its slider, and a click there only closes the hint.
- **With Try a spot,** a click up to 10 cm inside the house picks nothing, though a cell is
  outlined.
- **Undo** goes back 100 steps, and doesn't cover measurements. It lasts until she leaves or reloads
  the page, or another tab changes the patio.
- **The offer of a file's chair** lasts 10 seconds, and a reload ends "Bring mine back". That notice
  belongs to its tab, so another tab takes the chair that's kept for hers.
- **The page has to be served,** and won't open from a folder.
- **The browser keeps** one patio and one chair. A browser that's killed can lose the last minute.

## The code

`stet test` runs the tests, some of them in Chromium. `stet prove` proves the claims, and `stet
release` writes the site to site/dist.

| In site/src | What it holds |
|-|-|
| rules/ | These are plain functions, with the claims. Start at `survey`, which gathers the answers and runs as Wasm in a worker. `footprint`, `floor`, `tour`, `reach` and `verdict` decide each cell, `motion` is the exact chair that they're held to, and `straight` proves that the moves are enough. `doorway` and `leaves` say what she meets at the door, and `house` and `coming_out` prove rules 4 and 5. `beds`, `pinches`, `tight_corners`, `dead_ends`, `cut_offs` and `way_out` each find one thing to report. `lengths` reads what she types, and `measures` rounds or refuses it. |
| state/ | These are the page's vars: the saved design, the entry or stroke under way, the latest survey and the ride. |
| drawing/, board.stet | They draw the plan, in SVG. |
| panels/, words.stet, findings.stet | They make the forms and the results, word them, and place the markers. |
| touch.stet | It keeps a finger that's scrolling from moving a slider. |
| visitor.tests, rules/sketches.tests | They have the tests' shared helpers, for using the page and for drawing plans. |

The page uses Stet's look, data_table, undo, uploads, icons, dialog, menus, toasts, tooltips,
shortcuts and range_slider. It leaves out extra/zoomable, since that pans by dragging, and here a
drag paints. The browser's own pinch zoom is left on for the plan.
