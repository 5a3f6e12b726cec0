# Aircraft Dent Chart

This page lets hangar trainees practice keeping a chart of the dents and patches on an aircraft's
skin. It locates each one, measures it against a table of limits, and prints a register of what
needs an engineer's review. The aircraft and its limits are made up, so it's only for practice.

The drawing shows the fuselage cut open and laid flat, with the nose on the left.

- A **frame** is one of the rings under the skin. They're 500 mm apart, and run from FR1 at the nose
  to FR13 at the tail.
- A **stringer** is one of the lengthwise ribs. They're 250 mm apart, and are numbered from the top
  down each side, as in S1R and S1L. Rivets run along every frame and stringer.
- The **seam** is the cut, along the bottom of the fuselage. It's both the top and the bottom edge
  of the drawing, so dents on opposite edges can be neighbors.
- A **zone** is a band of skin with its own limits. The crown is above the S3 stringers, the belly
  is below the S6s, and the side is between them. A border is in both of its zones.
- An **entry** is a dent, such as D3, or a repair, such as R1, which is also called a patch.

## Running it

The page has no server. It's written in Stet, whose pages are experimental, and has been tried only
in Chromium.

    stet run --watch    # serves the page, and prints its address
    stet test           # runs the tests, which need Chromium
    stet prove          # proves the claims
    stet release        # writes the site to site/dist

## From a dent to the register

The first visit shows an example chart of 13 entries, and **New**, then **Example chart**, brings it
back. These steps start from there.

1. Choose **Dent**, and click on any bare skin. The side panel opens at the new dent, D14.
2. Under "Center and size", enter 730 for **Aft of FR1**, 1750 for **Around from seam**, 160 for
   **Size along** and 120 for **Size around**. The panel locates it at "FR2–FR3, S2R–S1R", and its
   result is "Depth missing".
3. Type 1.8 for **Depth (mm)**. The result becomes "Engineer review", since the dent is too deep.
4. Type ENG 12 for **Engineer's name or stamp**, and press **Repair required**.
5. Open the **Register**, and press **Print register**. D14's line says "Repair required", and gives
   this reason:

   > The dent is too deep. D14 is 1.80 mm deep (crown max 1.50). A repair is ordered for D14.

You can also drag to draw an oval with **Dent**, any outline with **Trace** or a rectangular patch
with **Repair**. Once a new patch covers D14, its panel offers **Mark repaired**. The **Limits** tab
changes the table, and the results follow. The chart is saved in the browser as you work.
**Download** gives it as a file to open elsewhere, or gives the register as a spreadsheet. The `?`
key opens Help, which lists the other keys.

## What is proved

These hold for every chart whose assessment finishes, even one from a file that was edited by hand.
They're about the answers that are worked out, and showing those on the page is only tested. It
isn't proved that the code never panics.

### Rules that must always hold, and are proved

- Distances wrap around the fuselage, and never from nose to tail.
- Dents that are closer than the spacing limit are one group, and so are chains of them. A group has
  no other dents. A repaired dent is in no group, and links no chain.
- A missing depth never yields a pass or an acceptance, for a dent or for its group.
- A dent on a door or a window sends its group to an engineer, whatever the limits are.
- A traced dent never measures wider than the largest circle inside it, and whatever the pointer
  draws with Trace is a trace.
- The register has one line for each entry. Every figure that's found as a cause really breaks the
  limit beside it, and no broken limit is left out.
- An acceptance never covers damage that differs from what it recorded.
- A dent that has a repair order is "Repair required", and so is its whole group, until it's
  "Repaired". It's that only while it's marked, and the patch that its mark names covers it.
- No dent is "Repaired" by a patch with a lower number, or on a date before its order.
- An entry that's changed to a repair or a dent keeps its number, center, size and remarks. No other
  entry changes, and nor do the limits.

### What else is proved

- A gap is the shortest distance between two outlines, rounded down, or 0 if they overlap. A dent's
  clearances are its gaps to the nearest repair, and to the nearest frame, stringer, door or window.
- A group's span is the distance between its two farthest corners, by the shorter way, rounded up.
  The frames and stringers that are found for an entry are the nearest on either side of it. A width
  that's remembered is the same as one that's measured afresh.
- A group goes to an engineer if it's known to break a limit of a zone that it touches, even while a
  depth is missing. One with no fault passes once it has all its depths. Without decisions, no
  dent's result is better than that verdict.
- A group has a check for each of the five limits, which fails just when that limit is broken, and a
  sixth, failed check for a dent on a door or a window. Each cause gives the worst dent's figure,
  and the limit in the strictest zone that the group touches.
- A line has its entry's number, location and remarks, and the same result as the drawing and the
  totals are given. A repair has no result. An unrepaired dent's line has its group's span, and its
  own depth, clearances, engineer, date and note. "To measure" lists just the unrepaired dents that
  have no depth.
- Only a group that's sent to an engineer takes a decision, and only one with all its depths takes
  an acceptance. Recording or withdrawing applies to all of the group's dents, and to no others.
- A group is "Accepted" if all of its dents have an acceptance with the same engineer, date and
  note, and nothing that it recorded has changed. Any other has lapsed, and changes no result.
- A dent can be marked just when its order is open, a newer patch covers it and the date isn't
  before the order's. The mark takes the lowest-numbered such patch, keeps the order and changes no
  other entry.
- No two entries have the same number, and a new dent has no depth. Adding, changing or deleting an
  entry leaves the others, and the limits, alone. No drag changes a decision.
- A click with Trace marks nothing. Once a trace's path has been kept on the skin and near its
  start, its corners are places on that path, and reach as far as it does each way.
- A change of kind gives a rectangular repair or an oval dent, with no depth, and uses up no number.
  It keeps any acceptance, closes no order, and never makes a dent "Within limits" or "Accepted" out
  of a repair. Only a dent that has its own order is refused.

## What is only tested

### Rules that must always hold, but are tested

- A traced dent has the outline that was drawn, as nearly as 48 corners allow, however slowly it was
  drawn and whichever way its tails and tips point.
- The register has no filter that could leave an entry off a printout.
- A chart without decisions has just the results that its limits, doors and windows give it.
- A repair order leaves the chart only if it's withdrawn or replaced, or its dent is deleted.
- Nothing that's typed for one dent's decision shows up in another's fields.
- After a change of kind, one Undo gives back exactly the chart that was there before.

### What else is only tested

- All that the page shows and does is only tested, including dragging, typing, Undo, files, saving,
  printing and a second tab. So are reading a typed depth, telling a click from a drag, turning a
  drag into an outline, and acting on the right chart, group or entry.
- So are all words and names, including reasons, locations, the panel's figures, the spreadsheet,
  which changes a lapse names, and why a mark is refused or doesn't count. So are a line's size and
  center, and the depth, order, patch and date on a repaired dent's line.
- That a trace's width is at most 1 mm short is only tested, as is an oval's or a rectangle's width,
  and that one corner is enough to tell whether an outline lies inside another.
- The proofs share some things with the code, and so take them as given. These are where an
  outline's corners, the frames, stringers, zones, doors and windows are, and which column, figure
  and limit go with each zone and check. They also include copying a dent's figures to be judged,
  and reading an acceptance, an order or a mark out of a saved decision.

The whole register is also compared with a slow one, on generated charts of rectangles and through
runs of decisions, marks and changes. Printing is tested by its styles, and PDFs were looked over by
hand. That a chart outlasts a crash was tried by hand, and the tests check only where it's saved.

## The other rules, by subject

### Marking an entry

- A chart holds 200 entries. Dents and repairs share one run of numbers. A deleted entry's number
  isn't used again, but undoing an entry's creation frees its number.
- An outline is 5 to 2,000 mm each way. One that's drawn smaller is stretched to 5 mm, and measured
  as it then shows. One that would stick out past the nose or the tail is moved back onto the skin.
- A drag of only a few pixels counts as a click. That makes an 80 × 80 oval with Dent, or a
  200 × 150 rectangle with Repair, and the panel asks for the measured size until the size is
  changed or the entry is left. With Trace, it marks nothing and leaves Trace in hand, and the page
  says to zoom in.
- Tracing needs a pointer. Enter marks only ovals and rectangles, of those usual sizes.
- Escape, a second finger or an interrupted touch drops a drag, and leaves the chart as it was. A
  press on the blank board around the skin only moves the view.

### Tracing

- A trace stays within 1,000 mm of its start each way. Its ends are joined by a straight line, so a
  curved crease has to be traced out and back.
- Its 48 corners are chosen from its whole path. In tests at any speed, a shape of up to 44 straight
  sides keeps them all to within 2 mm, and a 600 mm round dent with four thin tails is within 5 mm.
- **A more detailed shape loses its slightest bends first.** Its curves become straight edges, and
  its shortest tails, tips and notches can go, since a thin tail takes three corners. A 600 mm round
  dent with 16 tails kept every tip, and lost 8 mm of its curve. With 24, it lost tails of 10 mm, or
  up to 52 mm of its curve between longer ones. Its gaps, span and width can be out by as much. The
  drawing shows just what's kept and measured.

### Changing an entry's kind

- **Change to a repair** and **Change to a dent** put right an entry that was marked with the wrong
  tool, even on a full chart. The entry loses any trace, so a crease that's changed and changed back
  is an oval, which may pass.
- A dent that has its own order can't be changed until that's withdrawn or replaced, since the
  change would close it. Nor can a repaired dent, whose order has to reopen if its patch goes.
- A dent that only joined an ordered group can be changed, and may then be the patch by which an
  older dent is marked repaired. A patch that's changed to a dent counts as gone.
- An accepted dent can be changed. Its acceptance doesn't show on the repair, and is a lapsed one if
  it's changed back, until all is put back.

### Gaps and widths

- Gaps are measured edge to edge along the skin, and to the center line of a rivet row. Widths and
  ratios round down to whole numbers, as gaps do.
- The edge of a door or a window counts as a rivet row, but a patch's own rivets don't. A dent
  that's anywhere on a door or a window, or less than 1 mm from it, counts as on it and measures
  0 mm. The panel names the group's lowest-numbered such dent, and one opening that it's on.
- Zones, frames and stringers go by the rectangle around an outline. A trace that was edited by hand
  so as not to fill its rectangle still opens, and its size, location and rivet rows go by that too.
- An oval's or a rectangle's width is its shorter side. A trace's is the diameter of the largest
  circle that fits inside it without crossing any line of its outline, and may read 1 mm less. So
  **a broad dent with a thin tail goes by its broad part,** however sharp the tail is. A trace that
  encloses nothing, such as one straight stroke, is 0 wide.
- An oval is the 32-sided outline that's drawn. It lies inside the true curve, by up to 0.5% of its
  longer radius plus 0.15 mm. So before rounding, a gap is never less than a true curve's, and can
  be more by that much for each oval: up to 1.3 mm between two 200 mm circles, and 10.3 mm between
  two of the largest. Ovals that are just under the spacing limit can therefore count as apart. A
  span can be less by as much, and gaps to frames and stringers are exact.

### Limits and results

- A group has the worst depth, sharpness and clearances of its dents, the span of them all, and the
  strictest limits of the zones that they touch. Old repairs link no chain.
- A figure that equals its limit passes, and dents at exactly the spacing limit are apart.
- A group that has no fault but lacks a depth is "Depth missing" until it's measured.
- A minimum of 0 switches that limit off, even for a dent on a patch or across a frame. The register
  then says so, and its spreadsheet gains a last column that does. The dent's own reason doesn't,
  and may still be that it "meets every limit".

### Decisions

- A decision is **Accept as is** or **Repair required**, with the engineer's name or stamp, a date
  and an optional note. A date starts as today, and may be earlier or later. A blank name or an
  invalid date is refused.
- A decision names every dent then in the group, and replaces their earlier ones. **Withdraw**
  removes those of every dent now in the group. Either one also removes those dents' repair marks.
- An acceptance records which dents are in the group, with their outlines and depths; which of its
  five limits it breaks, with their strictest values; and which repairs are too near it, with their
  outlines. An entry that's deleted and drawn again has a new number, so it's another one.
- If any of that changes, the acceptance lapses, and the panel and the register say what changed. It
  stands again if all is put back, unless it was withdrawn or replaced for one of its dents while
  that dent was out of the group. An order never lapses.

### Repair marks

- A patch covers a dent if it's rectangular, and the rectangle around the dent lies wholly inside
  it. Their edges may meet. It's newer than the dent if it has a higher number.
- No dent is marked by itself, since one on a patch may be new damage. If a date is before the
  order's, or only older patches cover the dent, the panel says so.
- A marked dent is "Repaired", and stays so if its depth is edited. Its patch counts for other dents
  as any repair does. It's in no group, so its mark has to be taken back before its order can be
  withdrawn or replaced.
- It's "Repair required" again if the mark is taken back, or while that patch is gone or doesn't
  cover it. Another patch doesn't count until the dent is marked again.
- A chart whose mark names an older patch or an earlier date still opens. That dent is "Repair
  required", with the reason in its panel and its line, and can be marked again.

### The register

- Its order is Engineer review (!), Repair required (✕), Depth missing (?), Accepted (△), Within
  limits (✓), Repaired (■), and then old repairs, until a heading is pressed to sort it. The
  spreadsheet stays in order of number.
- For each broken limit, even an accepted one, a line's reason gives the worst dent, its figure, any
  rivet row or repair, the limit and its zone. Figures that round alike are tied. Ties go to the
  lowest entry number, for dents and for repairs, and to crown, then side, then belly.
- Each line gives its own dent's decision, so a dent that joined a group later has none. A repaired
  dent's line keeps its depth, its order, the patch and the date, and has no clearances.
- Printing gives the register, whichever screen is showing and whatever dialog is open.

### Typing

- A depth, or a limit on one, is 0.01 to 99.99 mm, in digits with a point or a comma. Anything else
  in a dent's field, including 0 or an exponent, makes its depth missing.
- A limit, a position or a size takes effect at Enter, or when its field is left. One that isn't
  valid is turned down, and the old one stays. One that's typed but not entered is lost at a reload.
- A decision's name, date or note, or a repair date, stays while its dent is chosen, through a look
  at Limits or the Register. It isn't saved, and is no step of Undo. Recording a decision empties
  the name and the note, and keeps the date.
- Those fields start afresh when the dent is left or the page is reloaded. They also do when the
  number may mean another dent: when the chart is replaced, when that's undone or redone, and when
  another tab changes the dent's outline.

### Saving, files and Undo

- Undo goes back 200 steps. What's typed in one field without leaving it is one step, and so is each
  recording, withdrawing, marking or taking back. A reload, or a change in another tab, clears it.
- If another tab has changed the chart unseen, no decision or mark is recorded until it's shown.
- A saved chart outlasts a crash of the browser. If one can't be read, the example shows with a
  warning, which offers the saved text as a download. The first change takes its place, and Undo
  doesn't bring the warning or the download back.
- A chart is checked each time it's opened or read from the browser, and refused if its numbers,
  sizes, depths, limits, names or dates aren't valid.
- A blank chart keeps the limits. The example, or an opened file, brings its own. Decisions are
  saved and downloaded with the chart, and charts from before there were any open with none.
- **A file isn't signed.** Editing a dent in it makes its acceptance lapse, but nothing can tell if
  the decision itself was forged, or edited to match.

### The drawing and the keys

- Each result has its own kind of line on the drawing, and its sign in the entry's tag.
- A tag never covers another tag or another entry's dent. It moves away with a leader line, or is
  left off until zooming makes room, and the note below the drawing counts those in view that are
  left off. The chosen entry has its tag whenever it's in view, even if that must cover a dent.
- At any width from 320 pixels, all four tools show, and no button above the drawing is covered.
- A button that opens an entry moves the focus to its panel. "All entries", or Escape in the panel,
  puts the focus on that entry in the list.
- The Delete key deletes the chosen entry even while a menu is open, and the menu stays open.

## Speed

The whole chart is assessed again at each key, and at each move of a drag. With 200 dents in one
group, a key took 0.15 to 0.45 seconds, or 1 to 2.8 with the spacing limit at its greatest. An
acceptance of all 200 made it no slower. The largest chart that was tried, with 100 accepted traces
among 100 repairs, saves as 1.3 MB.

A trace's width takes a search, which is made when the trace changes or its chart opens. Opening 200
traces of 48 corners took under a second. Hairlines are slowest: it took 3 seconds if each was a
280 mm zigzag that encloses nothing, and 27 to 40 if each was the largest such zigzag. On that
chart, a key took 6 seconds.

A trace's corners are chosen again at each move. That took about 6 ms after 2,000 moves, and 60 ms
after 20,000, which is over five minutes of tracing without letting go.

## The code

The code is in site/src. Its rules/ folder has plain functions and their claims.

| To see | Read, in rules/ |
|-|-|
| How a chart is assessed, which is the place to start | assessment.stet |
| What's promised of the register, from the chart to its lines | promises.stet |
| What "close" means in the claims | edges.stet, polygons.stet |
| What a drag does, and how a path becomes a trace | gesture.stet, tracing.stet, spots.stet |
| How decisions are recorded, and what they come to | deciding.stet, standing.stet |
| When a repair mark counts, or is refused | patches.stet |
| The five limits, and their names | verdict.stet |
| The panel's rows, and the register's lines | checks.stet, register.stet |
| The sentences | reason.stet, decision_words.stet, switched_off.stet, wording.stet |
| The lemmas | proofs/ |

The state/ folder has what the page remembers. There, logbook.stet saves the chart and its history,
and session.stet opens it and keeps its assessment. preview.stet shows a drag that's under way, and
decision_form.stet holds a half-typed decision. drawing/ has the SVG, and views/ has the rest.

Tests are beside what they test, and those of presses and drags are in state/pointer.tests. Their
helpers are in steps.tests, rules/shapes.tests and rules/cases.tests. The slow register is in
rules/model.tests and rules/decision_model.tests.

The page uses Stet's look, icons, data_table, gestures, undo, uploads, dialog, menus, tabs, toasts,
tooltips and shortcuts. It leaves out three parts that might have fitted:

- **zoomable** is for a picture with edges, and takes drags for panning. This sheet rolls without
  end and is drawn on, so it uses gestures, as zoomable's guide advises.
- **panes** would add a divider, but the panel's fields suit one width, and the drawing zooms.
- **data_table's grid** hides a field until its cell is opened. The fifteen limits are plain fields
  in a data_table, so that it's clear they can be changed.
