# Reviews

The two reviews below are settled. Both bugs are fixed, and the owner had old patches, short drags
and half-typed decisions changed. The other questions stay as built.

## 2027-01-08, at 68f6c4b

**No bug was found.**

### What was tried

All of it was on the built page, in Chromium, with mouse, key and touch events.

- 40 random charts of ovals, traces and patches, with about half of the entries near the seam. For
  all 1,331 dents, the result, the clearances and the span matched a separately written model. The
  sharpness limit was off there, and widths were tried on a few traces drawn by hand.
- Changing D5, D7, D9, R10 and D12 to the other kind, and undoing it. Also by a double click, with
  Enter held down, on a phone, and with a size that was typed but not yet entered.
- Four runs of 70 random steps of drawing, moving, deciding and changing kinds. Undoing them all,
  redoing them all and reloading each gave back exactly the right chart.
- Odd depths, sizes, limits, names and dates, and a change of time zone. Double clicks on Withdraw,
  Take back, Delete and the list. The Delete key in a date field and in dialogs.
- Files that were edited by hand, a saved chart that was cut short, two tabs, a frozen tab, the Back
  button, full storage, and killing the browser just after a change.
- PDFs with decisions and long notes, and from dark mode. Full charts of 200 entries.

### For the owner to decide

README.md allows each of these, but each could mislead or hold up a trainee. The worst come first.
Positions are (aft of FR1, around from the seam), in millimeters.

1. **Should an old patch be able to close new damage on it?** Click a dent onto R1, make it 5 mm
   deep and order its repair. Mark repaired is offered at once, and gives "Repaired" by R1, though
   nothing was repaired. It even takes 2001 as the date, for an order of 2027.
2. **Should a repaired dent reopen when its depth changes?** Order D5's repair, cover it and mark it.
   Change its depth from 0.80 to 50, and it's still "Repaired". An acceptance would lapse.
3. **Should these creases pass?** Each is 1.4 mm deep, on the crown, and ends "Within limits".
   - A half circle of radius 90, traced in one stroke from (840, 1960) to (660, 1960). Its ends are
     joined, so it's 90 mm wide. A straight stroke is "too sharp".
   - An 80 mm square with a tail that's 100 mm long and at most 6 mm wide. It's 79 mm wide.
   - A straight stroke from (680, 1940) to (820, 2060) that's changed to a repair and back, and given
     its depth again. It's then an oval, as the ticket asks.
4. **Which "Repair required" dents may be changed to a repair?** The ticket gives every dent the
   button, but it's disabled for one that has its own order. It works for one that only joined an
   ordered group. Order D3's repair, and draw a 5 mm deep dent around it, which is "Repair required"
   too. Change that to a repair, and it's an "Old repair" by which D3 can be marked repaired.
5. **Is it enough that a file isn't signed?** Accept D3 at 3.40 mm and download the chart. Edit both
   of its depths to 9, and add the ratio to its broken limits. It opens as "Accepted", under the
   engineer's name.
6. **Should an oval be measured as a true curve?** Two 200 mm circles at (1250, 2000) and
   (1548, 2030), each 1 mm deep, are 99.5 mm apart, which is under the spacing limit. They're each
   "Alone", so the first is "Within limits", though the second lies across FR4.
7. **Should a minimum of 0 pass a dent across a frame?** With the crown's rivet limit at 0, D12
   "meets every limit". The register warns that the limit is off, but the dent's verdict doesn't.
8. **Should an unreadable saved chart stay on offer?** One key in Remarks takes away the warning and
   its download, and Undo doesn't bring them back.
9. **Are full charts fast enough?** With 200 dents in one group, each key in Remarks took 0.15 to
   0.45 seconds, or 1 to 2.8 with the spacing limit at 1,000. With 200 of the largest hairline
   zigzags, the chart took 27 seconds to open, and a key took 6.

## 2027-01-08, at f20cce8

**Two bugs were found.** This review looked where the one above didn't. Positions are (aft of FR1,
around from the seam), in millimeters.

### Bugs, worst first

**1. A slowly traced tail is lost, so a dent passes that needs an engineer.**

- **Input:** On the example at 1280 × 800, choose D2 from the list, which zooms in. Press "All
  entries", and drag the bare skin 300 pixels to the right. With Trace, start at (1060, 1000), and
  go once clockwise around the circle of radius 300 about (760, 1000), in 48 even moves. Without
  letting go, go out to (1120, 1000) and back, a pixel at a time. Give it a depth of 1.
- **Right answer:** D14 is about 660 mm long, and 60 mm from D2. So they're one group, and D2 is
  "Engineer review". README.md says that a trace "drops its slightest bends first, and keeps a thin
  tail". The page does give this answer if the tail is drawn two pixels at a time.
- **What it did:** D14 is 604 mm long, having lost 55 mm of its tail. D2 is "Alone" and "Within
  limits". The outline shows as it was kept, but there's no warning.
- It also happened with an unsteady circle and a tail of 40 × 6 mm. A tail that came three quarters
  of the way around was kept.
- A small dent can lose its tip too. Choose D2 from the list and delete it. Trace the triangle
  (1140, 1030), (1030, 970), (1210, 1107), and make it 0.5 deep. In three moves, it's 18 mm from S4R
  and "Engineer review". A pixel at a time, it's 21 mm from S4R and "Within limits".

**2. The Repair tool can't be reached on a small phone that's held sideways.**

- **Input:** Open the page on a touch screen of 667 × 375.
- **Right answer:** Dent, Trace and Repair can each be chosen, as README.md's first step says. They
  can at 640 × 360 and at 780 × 360.
- **What it did:** The side panel hides all of Repair, and a swipe doesn't bring it out. It's the
  same at 641 × 360, and it's partly hidden at widths of 680 to 750. Turning the phone upright
  brings it back.

### What else was tried

All but the last were on the built page, in Chromium, and none showed a bug.

- 16 random charts, with entries at the nose, the tail, the seam and a zone's border. The
  spreadsheet's 720 locations and centers matched a separately written model. So did the sharpness
  of lone dents, which included 229 traces, some of which crossed themselves.
- 96 views of those charts, zoomed and in the register. No tag covered a tag or another dent.
- 3,200 random inputs, with keys, the wheel, right clicks and resizing in the middle of drags.
  Nothing panicked, and a reload gave the same drawing and register. Also, Help opened during a drag.
- Sorting the register by each column. Printing 200 entries from a phone, from a scrolled register
  and under each dialog. Printing with a menu and a toast showing.
- Five other locales, typing by an input method, control characters, formulas in the spreadsheet,
  and files in other encodings.
- Blocked storage, an idle second tab, 205 steps of Undo, double presses of both decision buttons,
  and leaving a typed size by a tap.
- The 173 tests that `stet test --js` can run, which pass.

### For the owner to decide

1. **Should a short drag with Trace count as a click?** On a phone of 390 × 800, with the whole sheet
   in view, trace a crease from (660, 2000) to (850, 2000), and make it 1.4 deep. That's under 9
   pixels, so it becomes an 80 mm circle at its start, and is "Within limits". With a mouse at
   1280 × 800, it's "too sharp".
2. **Should a decision that's being typed be kept?** Type a name and a note for D3, look at Limits,
   and come back to Damage. Both are gone.
3. **Should the Delete key work while a menu is open?** Choose D2, open New and press Delete. D2 is
   deleted, and the menu stays open.
