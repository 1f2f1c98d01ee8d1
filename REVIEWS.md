# Reviews

## 2027-01-09, at 858d9c1

**Tried, in Chromium:** odd spellings and the limits' edges in Chair width; the sliders by mouse and
finger, and the soil slider by keyboard; leaving a field without Enter; opening two files; 101 strokes
and Undo; 30 beds, and printing them; painting the far corner of the narrowest patios in three window
sizes; and 150 random steps. **On the rules alone:** 1,200 generated patios, each against its mirror
image, and searched for a cut-off patch that nothing explains; and two 12 by 12 m patios, which took
about a second each. I found no wrong survey and no panic. All three bugs are in the page's controls.

### Bugs

1. **"Bring mine back" can bring back someone else's chair, and lose hers.**
   - Input: her chair is 70 cm wide, with a side reach of 40. She opens a file whose chair is 60 cm
     wide, and presses "Use that chair". She does the same with one whose chair is 80 cm wide. Both
     have the usual side reach of 55. There are now two identical notices.
   - Right: any "Bring mine back" gives 70 and 40, since it says "mine", and neither file's chair is.
   - Seen: the upper button gives 60 and 55, the first file's chair. The lower one gives 70 and 40,
     but pressing the one that's left then gives 60 and 55, with no notice and no way back. That's
     still the chair after a reload.

2. **On a touch screen, a field can show one measurement while another is kept, and then undo the
   slider's move.**
   - Input: the example courtyard and the usual chair, on a phone (Chromium's touch screen, 390 by
     800). She types 60 in Chair width, and doesn't press Enter. She drags its slider to 80 with a
     finger, and then taps Chair length.
   - Right: the field shows 80 after the drag, and 80 stays, as it does with a mouse. Rule 6 says
     that the fields show the measurements that are kept.
   - Seen: after the drag the field still shows 60, while 80 is kept and the usable area is 5.91 m².
     The tap then changes the width to 60, with no notice. The usable area becomes 7.58 m², and the
     60 cm gap goes from "20 cm too narrow" to "Tight, with 0 cm to spare." That lasts through a
     reload. Highest soil does the same: type 90, drag its handle to 124, and it goes back to 90.

3. **A click that also ends a typed entry can land in the wrong place.**
   - Input: a paved patio 5 m across and 4 m out, with the Wall tool, in a 1280 by 800 window. She
     types 160 in Chair length, and doesn't press Enter. She points at the cell that the readout
     calls "0.8 m across, 0.9 m out", and clicks without moving.
   - Right: that cell is painted, as it is when the length doesn't change.
   - Seen: the wall goes on the cell at 0.6 m across, 0.6 m out. With "48 in", it's at 0.7 and 0.7.
     Try a spot picks the wrong cell too. Likewise, after typing 120 in Turning space, a click on
     "I can cross lawn" does nothing.

### For the owner to decide

Each was seen, and may be just what you want.

- **Should Undo go back more than 100 steps?** README.md and the "Replace your patio?" question give
  no such limit. After replacing her patio and painting 100 strokes, she can't get it back.
- **Should her own measurements outlast a reload, once she has pressed "Use that chair"?** The reload
  takes away "Bring mine back", and they're gone.
- **Should the offer of a file's chair stay until it's answered?** It goes after 10 seconds. So on a
  new computer, her own file of the courtyard, saved with an 80 cm chair, then shows the usual chair's
  6.98 m², and not her 5.91 m².
- **May rounding to the safe side raise the usable area?** Reach is measured from the rounded chair's
  edge, as Limits says. On the courtyard a width of 69 gives 6.99 m², and 69.1 gives 7.54 m².
- **Should "Room to turn" mean that she needn't reverse from that very spot?** On the courtyard, 77
  cells at the rim of that shading have no round trip. At 155 across, 415 out, the readout says "room
  to turn", and Try a spot says "You'd have to reverse to get back."
- **Should a door that she can't get through be called tight?** With an 80 cm door that's hinged left
  and furniture in its swing, the alert says that it can't open. The list still says "Door, 80 cm.
  Tight, with 15 cm to spare."
- **Should a bed's height go in steps of 1 cm, as her soil heights now do?** It goes in fives, so a
  38 cm bed that's too low for the usual chair may be entered as 40, and counted.

## 2027-01-09, at 627337b

The code is as it was for the review above, so its bugs and questions still stand.

**Tried, in Chromium, on the release build:** scrolling, pinch zoom and dragging the door by finger;
small screens; Size and door's sliders; Ctrl+Z in a field and behind a dialog; two real tabs, and Back;
16 damaged or odd files; full storage; going offline; sorting and paging 40 beds; printing on A4; 20
alleys up to the width of her turning space; and six 12 by 12 m patios, the slowest of which took 1.1 s.

**The proved rules:** I compared what the page draws for 600 generated patios with a separate model of
where she gets to, where she has to reverse and what she reaches. Eleven differed, by 5 cells at most,
and none did once the model took a slanting chair to be a hair too big, as footprint.stet says it is.
Her seat never crossed a gap that's marked as stopping her. I found no wrong survey and no panic.

### Bugs

Both were seen on Chromium's emulated touch screen, 390 by 800, and not on a real phone.

1. **Scrolling the page with a finger can overwrite her measurements.**
   - Input: the example courtyard, with a 70 cm chair. She swipes straight down to scroll back to the
     plan. Her finger happens to land on Chair width's slider, a tenth of the way along, well clear of
     its handle. On a phone the six sliders run right across the screen, between the results and the
     table of beds.
   - Right: the page scrolls, and the width stays 70, as it does when the swipe starts on a label. She
     moved no handle, and every answer rests on that number.
   - Seen: the page scrolls, and the width becomes 54. The 60 cm gap goes from "10 cm too narrow for
     your chair" to "Tight, with 6 cm to spare." There's no notice, Undo doesn't cover it, and it lasts
     through a reload. The same swipe on Side reach's slider changed 55 to 92, and the usable area from
     7.54 to 9.25 m². On the soil slider, it changed Highest soil from 100 to 71.

2. **A finger can't drag the door while Try a spot is chosen, which is how the page opens.**
   - Input: open the page, put a finger on the doorway, and drag it 1 m to the right.
   - Right: the door moves from 120 to 220 across. README.md and How it works say to drag the door to
     move it, and name no tool. It does move with a mouse, or by finger once Wall is chosen.
   - Seen: the door stays at 120, and nothing says why. Tablet sizes do the same.

### For the owner to decide

Each was seen, and may be just what you want.

- **Should Undo cover her measurements?** She paints a wall, clicks Side reach's slider by mistake, and
  presses Ctrl+Z. The wall goes, and the wrong reach stays. In Chair width, Ctrl+Z after entering
  "26 in" shows "6765", which is then refused.
- **Should soil beyond steps count as in reach?** Steps have no height, so her arm passes over them.
  With steps 20 cm deep right across the patio, 1.46 of the 2.00 m² of a 70 cm bed behind them counts,
  though they may lead down to it.
- **Should a press outside the fence paint?** A click 15 cm to the left of the patio, where the scale
  is, puts a wall on the nearest cell. One that far inside the house paints nothing.
- **Should she be able to tell which small pot is which?** Three pots of 20 by 20 cm are A, B and C in
  the table. They have no labels on the plan, and the line under it doesn't name them.
- **Should the whole "Doorway" label drag the door?** On a 12 by 12 m patio with a 60 cm door, it's
  three times as wide as the doorway, and a drag from its end does nothing.
- **Does "no server" mean that the page should open from a folder?** Opening the released index.html
  gives only "This page doesn't run from a file. Put it on a web server."
