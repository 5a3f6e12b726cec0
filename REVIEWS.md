# Reviews

## 2027-01-08, at 68f6c4b

**No bug was found.**

### What was tried

All of it was on the built page, in Chromium, with mouse, key and touch events.

- 40 random charts of ovals, traces and patches, with about half of the entries near the seam. For
  all 1,331 dents, the result, the clearances and the span matched a separately written model. The
  sharpness limit was off there, and widths were tried on a few traces drawn by hand.
- Changing D5, D7, D9, R10 and D12 to the other kind, and undoing it. Also by a double click, with
  Enter held down, on a phone, and with a size that was typed but not yet entered.
- Four runs of 70 random steps of drawing, moving, deciding and changing kinds. Undoing them all,
  redoing them all and reloading each gave back exactly the right chart.
- Odd depths, sizes, limits, names and dates, and a change of time zone. Double clicks on Withdraw,
  Take back, Delete and the list. The Delete key in a date field and in dialogs.
- Files that were edited by hand, a saved chart that was cut short, two tabs, a frozen tab, the Back
  button, full storage, and killing the browser just after a change.
- PDFs with decisions and long notes, and from dark mode. Full charts of 200 entries.

### For the owner to decide

README.md allows each of these, but each could mislead or hold up a trainee. The worst come first.
Positions are (aft of FR1, around from the seam), in millimeters.

1. **Should an old patch be able to close new damage on it?** Click a dent onto R1, make it 5 mm
   deep and order its repair. Mark repaired is offered at once, and gives "Repaired" by R1, though
   nothing was repaired. It even takes 2001 as the date, for an order of 2027.
2. **Should a repaired dent reopen when its depth changes?** Order D5's repair, cover it and mark it.
   Change its depth from 0.80 to 50, and it's still "Repaired". An acceptance would lapse.
3. **Should these creases pass?** Each is 1.4 mm deep, on the crown, and ends "Within limits".
   - A half circle of radius 90, traced in one stroke from (840, 1960) to (660, 1960). Its ends are
     joined, so it's 90 mm wide. A straight stroke is "too sharp".
   - An 80 mm square with a tail that's 100 mm long and at most 6 mm wide. It's 79 mm wide.
   - A straight stroke from (680, 1940) to (820, 2060) that's changed to a repair and back, and given
     its depth again. It's then an oval, as the ticket asks.
4. **Which "Repair required" dents may be changed to a repair?** The ticket gives every dent the
   button, but it's disabled for one that has its own order. It works for one that only joined an
   ordered group. Order D3's repair, and draw a 5 mm deep dent around it, which is "Repair required"
   too. Change that to a repair, and it's an "Old repair" by which D3 can be marked repaired.
5. **Is it enough that a file isn't signed?** Accept D3 at 3.40 mm and download the chart. Edit both
   of its depths to 9, and add the ratio to its broken limits. It opens as "Accepted", under the
   engineer's name.
6. **Should an oval be measured as a true curve?** Two 200 mm circles at (1250, 2000) and
   (1548, 2030), each 1 mm deep, are 99.5 mm apart, which is under the spacing limit. They're each
   "Alone", so the first is "Within limits", though the second lies across FR4.
7. **Should a minimum of 0 pass a dent across a frame?** With the crown's rivet limit at 0, D12
   "meets every limit". The register warns that the limit is off, but the dent's verdict doesn't.
8. **Should an unreadable saved chart stay on offer?** One key in Remarks takes away the warning and
   its download, and Undo doesn't bring them back.
9. **Are full charts fast enough?** With 200 dents in one group, each key in Remarks took 0.15 to
   0.45 seconds, or 1 to 2.8 with the spacing limit at 1,000. With 200 of the largest hairline
   zigzags, the chart took 27 seconds to open, and a key took 6.
