# Patio Within Reach

A planner for a gardener who uses a wheelchair. Paint a patio, and the page shows where the chair
can travel and turn, where it has to reverse, where it's pinched, and which soil is in reach.
Plants grow wherever she can tend them.

It's written in Stet and runs in the browser, with no server. Stet's pages are experimental, and
this one has been tried only in Chromium.

    stet run --watch    # serves it at http://127.0.0.1:8080
    stet test           # runs the tests, some of them in Chromium
    stet prove          # proves the claims
    stet release        # writes the site to site/dist

## Using it

1. Enter the chair's size, its turning space, and how far and how high you can reach. Type them as
   you took them, such as 66.5, 660 mm or 26 in.
2. Choose a surface or a bed, and drag on the plan. Each cell is 10 cm square. Drag the door to
   move it. Under **Size and door**, set the patio's size, from 2 to 12 m each way, and how the door
   opens.
3. Read the usable growing area, the numbered trouble spots and the table of beds. They follow you
   as you paint.
4. With **Try a spot**, pick any place or any soil. The chair rides there, or the page says why not.

The keyboard works on the plan too: the arrows move, and Enter starts and ends a stroke. Your work
is kept in the browser, and can be saved as a file or printed. The browser keeps one patio, so the
page asks before an example or a file replaces one that you've worked on. Undo lasts until you leave
the page, or until another tab changes the patio.

If the stored chair can't be read, the page uses the usual one, and for the patio it uses the example
courtyard. A notice says so for each, until you dismiss it or change that thing.

## The rules

1. **A place is accessible only if the whole chair can get there from the door over allowed
   surfaces.** Paving and the doorway are allowed, and so are gravel and lawn if she says that she
   can cross them.
2. **Soil is reachable only from an accessible position, within her height range, and never across a
   bed that's more than 20 cm above it.**
3. **Reachable and unreachable cells sum to the whole bed.**
4. **No part of her chair or arm ever passes through the house's wall or an open leaf, and nothing is
   accessible or reachable through a door that can't open.**
5. **With "Slides or opens in", the doorway only adds to what she gets to and reaches.** She loses
   nothing that she'd have by coming right out before she steers.
6. **A whole number of centimeters is kept as it's typed, a refused entry changes nothing, and the
   fields show the measurements that are kept,** also after a reload or opening a file.
7. **A measurement changes only when she sets it, and its field then shows what's kept.**
8. **"Bring mine back" gives her own chair,** however many files' chairs she has tried.
9. **A press acts on what she pointed at,** by mouse or by finger.

The brief leaves the rest open, and these are the choices made here.

- **A measurement** is a number, with up to two decimals after a point or a comma. That mark needs a
  digit on each side. A unit may follow: cm, mm, in or ", which may be curly, as a phone types it.
  No unit means cm, and an inch is 2.54 cm. Capitals, and spaces around the number or the unit,
  don't matter.
- **Rounding.** The page keeps a whole number of centimeters that's less than 1 cm from what she
  typed, and the field then shows that. It rounds to the safe side: up for the chair's width, its
  length, its turning space and the lowest soil, and down for her reaches and the highest soil. So
  a 70.1 cm chair isn't sent through a 70 cm gap.
- **Soil height** has two such fields, Lowest soil and Highest soil, each from 0 to 150 cm. Its
  slider follows them, so it goes in steps of 1 cm. Moving one handle leaves the other height alone.
- **An entry ends,** and is taken or refused, when she presses Enter, leaves its field, presses the
  plan or moves a measurement's slider. A slider then has the last word. Any other press ends it as
  she lets go, so that nothing moves from under her.
- **A finger moves a slider** only by dragging it sideways, from its handle or its track. A swipe that
  scrolls, a pinch and a tap all leave it alone.
- **A refused entry** gets the first of these notices that applies, and its field goes back to what
  it had.
  1. Any other form, or nothing: "Type a number, such as 66.5 or 26 in."
  2. What she typed is outside the field's limits, however slightly: "Chair width can be from 50 to
     100 cm.", with that field's name and limits.
  3. The kept heights would cross: "The lowest soil can't be above the highest." Equal is fine.
- **A file's chair** is offered, and replaces hers only if she presses "Use that chair". One notice
  then offers "Bring mine back", however many files' chairs she tries. That gives all that she had
  before the first of them, even if she has changed a measurement since. Once she has pressed or
  dismissed it, the chair that's kept counts as hers.
- **A press more than 10 cm inside the house** paints nothing, even if she drags on from there to the
  patio. A press on the doorway drags the door, and a stroke that runs on over the house stops at
  the patio's edge. Pointing that far inside the house outlines and describes no cell, unless a
  stroke or a drag is under way.
- **The door can be dragged with any tool,** by mouse or by finger. With **Try a spot**, a swipe
  anywhere else on the plan scrolls the page.
- **The doorway** is level floor behind the door, as wide as the door, with wall at each side. It's
  as deep as the chair is long, rounded up to 10 cm. She starts wholly in it, facing straight out,
  anywhere that she fits, and a round trip ends wholly in it, facing in. She moves there as on
  paving, and a turning circle may take in part of it. She can reach soil from there, but the
  house's wall blocks her arm. Rides are measured from there. It isn't patio, so it's never painted,
  shaded, counted in an area or listed as a trouble spot.
- **The door** slides or opens in, or else opens out: hinged left, hinged right, or as a pair. Left
  and right are as on the plan. A single leaf is as long as the door is wide, and each of a pair is
  half that, rounded up to 10 cm. The choice is saved with the patio, can be undone, and stays when
  she moves the door or resizes the patio. The examples, and patios from before there was a choice,
  have "Slides or opens in".
- **An open leaf** stands square to the house. It takes the 10 cm strip just beside the opening, on
  its hinge's side, as far out as it's long, and takes nothing beyond the patio's edge. It counts as
  a wall for her chair, her arm and the trouble spots. What's painted under it is kept. Soil there
  stays in its bed, and is too far, unless it's too low or too high. On other ground there, **Try a
  spot** says "The open door stands here." The leaf takes its strip even while the door can't open.
- **A leaf swings** through a quarter circle in front of the opening, centered on the opening's
  outer corner on that side. If that overlaps any part of a bed, furniture or a wall, the door can't
  open, and she gets to nothing and reaches nothing. Only touching is fine.
- **One alert** is shown, the first that applies: the door is narrower than the chair; it can't
  open; no position has her whole chair on the patio; there's nowhere to turn. With the third, what
  she gets to or reaches part way out still counts.
- **Moving.** The chair is a rectangle. Its center keeps to a 5 cm lattice, and it faces one of 32
  ways. It rolls forward or back, or turns about its center. It can also edge sideways by up to 5 cm
  while it rolls at least five times as far, on a stretch of ground that's at least as long as the
  chair is wide. A straight gap of exactly its width lets it through.
- **Slanting paths** take more room, since the chair can be about 7 degrees askew to them. Once she's
  lined up, she can roll forward along any straight path that's as wide as this table says, measured
  square across and clear of every corner. At the worst slant, a centimeter less can stop her.

  | Chair | Clear width | To spare |
  |-|-|-|
  | 65 by 110 cm, which the page starts with | 77 cm | 12 cm |
  | 65 by 160 cm, the longest | 82 cm | 17 cm |
  | 160 cm long, of any width | its width plus 19 cm | 19 cm at most |

- **Turning.** A full turn takes her whole turning circle, and part of a turn takes part of it. The
  circle is never less than the chair's diagonal. If there's nowhere to turn, the page names the
  smallest round oval of paving that holds the circle.
- **Reversing.** Ground needs reversing unless she can roll forward onto it, or to the middle of a
  turning circle that holds it, and on from there into the doorway. That's true of most corners,
  which are shaded. A turning circle that it takes reversing to get to is drawn, but is shaded as
  part of a dead end. A patch is listed as a dead end if her seat gets onto it, even onto its edge.
- **Cut off** ground is listed if a circle as wide as the chair fits around some point of it. That
  circle may take in part of the doorway.
- **Reaching.** Her arms cover half an oval ahead of the chair's center, at any height in her
  range. Walls, furniture and beds above that range block them. A bed also blocks them from any soil
  that's more than 20 cm lower than it, which she may still reach from another side. Blocked soil
  counts as too far to reach.
- **Pinch points** are gaps that she can get to, from 40 cm wide up to, but not including, the
  chair's width plus 20 cm. One is **tight** if her seat gets through it, or the chair gets over its
  middle lined up to roll on. Otherwise it stops her. The door is marked first, and then the rest
  from the narrowest. A gap whose middle is under 60 cm from a marked one isn't marked too, unless
  it stops her and the marked one is only tight. Gaps are measured to the door's sides, and never to
  its opening.
- **A corner is too tight** if a circle as wide as the chair can slide over allowed ground, from
  somewhere that her seat gets to, until its center is on a listed cut-off patch. That patch gets
  one red marker, where the circle comes in. It gets none if a gap that she can't line up with is
  marked on the patch, or under 60 cm from any part of the patch. Corners are listed after the pinch
  points, and before the dead ends. The circle keeps to the chair's lattice and its 32 ways, so a
  slanting gap can stop it with under a centimeter to spare.
- **A bed** is a patch of soil at one height, whose cells are joined side to side.

## Limits

- **The chair turns about its center,** and she reaches from there. Many chairs pivot on the rear
  axle and swing their toes wider, so a corner that passes here may not on the ground. Nor does the
  page know of slopes, thresholds or knee room under a bed. So try a tight layout before building it.
- **A chair** is 50 to 100 cm wide and 70 to 160 cm long, in whole centimeters. A patio is 2 to 12 m
  each way.
- **Reach** is measured from the edge of the chair that's kept. Rounding its size up moves that edge
  out by less than half a centimeter.
- **The door** goes in steps of 10 cm. Round its width down, so enter a 76 cm door as 70.
- **The doorway** stands in for the room behind the door. A real room may give her more space to
  steer in, and a door that opens in may give her less.
- **An oval** takes the cells whose centers are inside it. So a paved one has to be wider than the
  circle that it's to hold, and a round planter's rim can stick out past its cells.
- **Beds' heights** go in fives.
- **Steps have no height,** so soil beyond them can count as in reach.
- **A spot at the rim of "Room to turn"** may still take reversing.
- **A field's hint** can cover its slider, and a click there only closes the hint.
- **With Try a spot,** a click up to 10 cm inside the house picks nothing, though a cell is outlined.
- **Undo** goes back 100 steps, and doesn't cover measurements.
- **The offer of a file's chair** lasts 10 seconds, and a reload ends "Bring mine back". That notice
  belongs to its tab, so another tab takes the chair that's kept for hers.
- **The page has to be served,** and won't open from a folder.
- **The browser keeps** one patio and one chair, and no Undo after a reload. A browser that's killed
  can lose the last minute.

## What's proved

The proofs are about the *survey*, which is the code that works out the shading, the totals and the
trouble spots, and about the rides of **Try a spot**. They hold for every patio and chair, whenever
that code gives an answer. They cover the moves and the reach described above, and not a real chair.
The page around that code is only tested: its fields and buttons, what it saves, and what it draws
and says.

A *position* is where the chair stands and which way it faces. A *route* is a chain of moves from the
doorway, with the whole chair on allowed ground all the way. The shading goes by each cell's center:
that's what has to be under the chair, inside a turning circle, or in reach.

- **Where she gets to (rule 1).** She gets to a cell just when it's allowed ground, and some route
  ends with the chair over it. No route is missed. No part of the chair is ever over ground that
  isn't allowed, even in the middle of a turn, so she can't skip a step that's right outside the
  door. The allowed surfaces are just those of rule 1, apart from what's under an open leaf.
- **What she reaches (rule 2).** Soil is reachable just when it's in her height range, and is in her
  half oval at the end of some route, with nothing blocking her arm.
  - The oval goes just as far as her reach, straight ahead and to the side. In between, it goes at
    least as far from her seat as the shorter of those, and no further than the longer. None of it is
    behind her seat.
  - Her arm is blocked just when the line from her seat to the soil touches a wall, an open leaf,
    furniture, a bed that's above her range, or a bed that's more than 20 cm above that soil.
- **The totals (rule 3).** Reachable and unreachable cells add up to the whole of each bed, and to
  all the soil on the patio. The patio's totals of soil that's too far, too low and too high count
  just those cells. Each cell of soil is in just one bed, which is a whole patch at one height.
- **The door (rule 4).** No part of her chair or arm is ever in the house's wall or an open leaf, and
  she gets to and reaches nothing under a leaf. If the door can't open, or is narrower than the
  chair, she gets to nothing and reaches nothing. The doorway, where she can start in it, the strip
  that a leaf takes, and what stops its swing are all just as described above.
- **The doorway only adds (rule 5).** With "Slides or opens in", she gets to and reaches all that she
  would by coming right out before she steers, and then keeping to the patio.
- **Typed measurements (rule 6, in part).** A whole number in plain digits reads as that many
  centimeters. Which other text counts as a number, and as what length, is only tested.
  - A length that has been read is refused just when it's outside the field's limits, or else would
    make the heights cross. Any refusal leaves the chair as it was.
  - Otherwise just that one measurement changes, to a whole number that's less than 1 cm away, rounded
    up or down as described above. That doesn't make every result safer: rounding the chair's size up
    moves her reach out too, which can add to the usable area.
- **Alerts.** Of the alerts for a door that's too narrow, a door that can't open, and no room to get
  all the way out, the survey gives the first that applies. It gives none of them if she gets her
  whole chair onto the patio.
- **Turning.** Her turning circle is her turning space or the chair's diagonal, whichever is more,
  rounded up to a centimeter. A cell that she gets to has room to turn just when it's inside a clear
  circle, whose middle she can roll to and come home from without reversing. The radius is rounded
  down to a centimeter for that. She can get to each circle that's listed, and turn there to face any
  way. If she can get to any clear circle, at least one is listed.
- **Dead ends.** A *round trip* goes out, and back into the doorway facing in, with no reversing. A
  cell that she gets to needs reversing just when no position on a round trip covers it, and it has no
  room to turn. Each such cell that her seat gets onto is in a listed dead end, and each listed dead
  end has such a cell.
- **Straight paths,** for the 65 by 110 cm chair. At any slant, she can roll forward along a straight
  path that has 85 cm clear, with no open leaf on it. The survey says so, and **Try a spot** takes her
  along it, within these limits:
  - She has to get to a clear turning circle first, whose center is on the path and at least 40 cm
    from each side. The ride reverses only if it took that to get there.
  - She then gets to each cell further along whose center is within 55 cm of both sides. The path has
    to run from 70 cm before the circle's center to 60 cm past the cell's.
  - On a wider path, this holds for any 85 cm strip of it.
- **Pinch points, in part.** Finding and measuring the gaps, and whether she gets to one, are only
  tested. So is whether a wide enough gap is tight or stops her. Given those answers:
  - Each pinch point is from 40 cm wide to under the chair's width plus 20 cm. It's called too narrow
    just when it's narrower than the chair.
  - Each gap that she gets to is marked, or is under 60 cm from the marked door or from a marked gap
    that's no wider. If the gap stops her, that marker isn't a tight one.
  - Two markers are under 60 cm apart only if the first is tight and the second stops her.
- **Tight corners, in part.** A listed cut-off patch gets one marker just when a circle as wide as the
  chair can slide onto it from somewhere that her seat gets to, and no gap that she can't line up with
  is marked under 60 cm from it. The marker is on the patch, at a point that the circle gets to. The
  circle is on allowed ground after each step of its slide. Which steps it may take, and that the
  marker is where it comes in, are only tested.
- **Try a spot** gives a ride to just those cells that the survey says she can get to or reach, so
  never to soil outside her height range. The ride is a route, and ends over the spot or in reach of
  it. It reverses only if she can't get there by rolling forward, and it's called a round trip just
  when there is one.
- **Editing.** Painting cells changes just those cells. Resizing keeps all the ground that still
  fits, and paves the rest. Dragging the door keeps how it opens. That **Size and door** keeps the
  door's width and how it opens, unless she changes them, is only tested.

## What's only tested

- That the survey and **Try a spot** always give an answer. Indexes and sums that aren't proved safe
  are checked as the code runs.
- Which forms of entry read, and as what length, on generated spellings. That the fields and sliders
  show what's kept, that a refusal saves nothing, and that one handle leaves the other height alone,
  even if another tab has changed it. The fields ask for a keyboard with letters, but haven't been
  tried on a real phone.
- Rules 7 to 9. Every slider is swiped and dragged by finger, and the door is dragged with every tool.
  Presses by mouse and by finger are tried while they end an entry. "Bring mine back" is compared
  with a model, over generated sessions. The fingers are Chromium's emulated ones.
- That a press deep in the house paints nothing, and that no cell is outlined there.
- That a roll or part of a turn isn't charged for more ground than it needs, and the limits on
  edging.
- That a gap narrower than the chair never lets it through, at any slant.
- The limits in the table of slanting paths, on generated paths and at the worst slants that a
  search found. Only 85 cm, for the 65 by 110 cm chair, is proved.
- That she can get from the door to such a path's turning place, and which trouble spots and soil
  the survey finds along the path.
- The curve of her oval, between the front and the side.
- Finding and measuring the gaps, whether she gets to one, and whether it's tight or awkward. The
  gaps are compared with the distance between two generated blocks, and a generated gate is tight
  just when she gets through it.
- That the sliding circle never passes through a gap that's narrower than it is, and does pass one
  with a centimeter to spare. The corners on generated paths are compared with a slow model.
- That the oval which the page names is the smallest that holds the circle, which is tried for every
  turning circle, and that following the page's advice works.
- That no gap is measured to the door's opening, that no marker is in the doorway, and that a leaf
  makes the same trouble spots as a wall. The swing is also compared with a leaf that's turned a
  little at a time.
- That a narrow door is marked, and only once, which cut-off patches are listed, and that a patio's
  mirror image gets the same trouble spots.
- Which cells a stroke covers, undoing and saving, that an old patio opens with a door that slides,
  that she's asked before her patio is replaced, that one tab doesn't erase another's work, that
  she's told when what's stored can't be read, and that the page surveys the plan and the chair that
  are on the screen.
- Everything that's drawn or worded. Page tests read back the figures, the lists, the shading and
  the plants.

## The code

| In site/src | |
|-|-|
| rules/ | Plain functions, with the claims. Read `footprint`, `floor`, `tour`, `reach` and `verdict` for the rules, `motion` for the exact chair that they're held to, and `straight` for why the moves are enough. `doorway` and `leaves` say what she meets at the door, and `house` and `coming_out` prove rules 4 and 5. `pinches`, `tight_corners` and `way_out` find what stops her. `lengths` reads what she types, and `measures` rounds or refuses it. `survey` gathers the answers, and runs as Wasm in a worker |
| state/ | The page's vars: the saved design, the entry or stroke under way, the latest survey and the ride |
| drawing/, board.stet | The plan, in SVG |
| panels/, words.stet | The forms and results around it |
| touch.stet | Keeps a finger that's scrolling from moving a slider |

It uses Stet's look, data_table, undo, uploads, icons, dialog, menus, toasts, tooltips, shortcuts
and range_slider. It leaves out extra/zoomable, since that pans by dragging, and here a drag paints.
The browser's own pinch zoom is left on for the plan.
