# Aircraft Dent Chart

A page on which hangar trainees chart the dents and patches on an invented fuselage, which is cut
along its keel and laid flat. It locates each one by frames and stringers, measures a dent's
clearance to rivet rows and old repairs, and prints a register of what needs an engineer's review.
The aircraft and its limits are made up, so it's only for practice.

It's written in Stet, whose pages are experimental. It has been tried only in Chromium.

    stet run --watch    # serves the page, and prints its address
    stet test           # runs the tests, which need Chromium
    stet prove          # proves the claims
    stet release        # writes the site to site/dist

## Using it

It opens on an example. Try dragging D5 out of its chain, giving D9 a depth, or dragging the bare
skin until D7 and D8 meet in the middle.

1. Choose **Dent**, **Trace** or **Repair**, and drag on the skin.
2. Enter the depth and any remarks. The panel shows each figure beside its limit.
3. Change the table under **Limits**, and the verdicts follow.
4. Record the engineer's decision in the panel, and mark a dent repaired once a new patch covers it.
5. Read the **Register**, and print it or download it as a spreadsheet.

If an entry was marked with the wrong tool, press **Change to a repair** or **Change to a dent** in
its panel. It keeps its number, center, size and remarks, and loses any depth or trace. A dent that
has its own repair order, repaired or not, can't be changed.

The chart is saved in the browser, and can be downloaded and opened elsewhere. `?` lists the keys.

## Rules that must always hold

- Distances wrap around the fuselage, and never from nose to tail.
- Dents that are closer than the spacing limit are one group, and so are chains of them. A repaired
  dent is in no group, and links no chain.
- A missing depth never yields a pass, for a dent or for its group.
- A traced dent has the outline that was drawn, as nearly as 48 corners allow, however slowly it was
  drawn and whichever way its tails and tips point. The pointer never makes an oval with Trace.
- A traced dent never measures wider than the largest circle inside it.
- A dent on a door or a window sends its group to an engineer, whatever the limits are.
- Every figure that the register gives as a cause really breaks the limit beside it, and no broken
  limit is left out.
- The register lists every entry, and has no filter that could leave one off a printout.
- An acceptance never covers damage that differs from what it recorded, or a missing depth, even in
  a file that was edited by hand.
- A repair order stays open until it's withdrawn or replaced, or its dent is deleted or marked
  repaired under a patch that covers it.
- No dent is "Repaired" by a patch with a lower number, or on a date before its order, even in a
  file that was edited by hand.
- Nothing that's typed for one dent's decision shows up in another's fields.
- A chart without decisions has just the results that its limits, doors and windows give it.
- An entry that's changed to a repair or a dent keeps its number, center, size and remarks. No other
  entry changes, and nor do the limits. One Undo gives back exactly the chart that was there before.

## Decisions and repairs

- When the limits, a door or a window send a group to an engineer, its panel can record **Accept as
  is** or **Repair required**, with the engineer's name or stamp, a date and an optional note. A
  blank name or an invalid date is refused. A date starts as today, and may be earlier or later.
- A name, date, note or repair date that's typed stays while its dent is chosen, through a look at
  Limits or the Register. Leaving the dent, replacing the chart or reloading starts them afresh. So
  does undoing a replacement, or another tab's change to that dent's outline, after which it may not
  be the same dent. They aren't saved, and are no step of Undo.
- A decision names every dent then in the group, and replaces their earlier decisions. **Withdraw**
  removes those of every dent now in the group. Either one also removes those dents' repair marks.
- Accepting is refused while any of the group's depths is missing. An accepted group is "Accepted",
  and its reason still gives the broken limits.
- An acceptance stands only while these are as they were: which dents are in the group, and each
  one's outline and depth; which limits it breaks, and their values; and which repairs are too near
  it, and their outlines. Otherwise it has lapsed, the result is what it would be without it, and
  the panel and the register say what changed. If all is put back, it stands again.
- There, a limit is one of the group's five, at the strictest value of the zones that it touches. A
  dent or a repair that's deleted and drawn again has a new number, so it's a different one.
- An acceptance that was withdrawn or replaced for one of its dents, while that dent was out of the
  group, stays lapsed when the dent comes back.
- An order never lapses. A group is "Repair required" while any of its dents has one.
- A dent that has an order can be **marked repaired**, with a date, once the rectangle around it
  lies wholly inside one rectangular repair that has a higher number. Their edges may meet, and it
  takes the lowest-numbered of those. If only older patches cover it, the panel says that it needs a
  new one. This never happens by itself, since a dent on a patch may be new damage.
- A repair date before the order's date is refused, and the panel says why. The same day is allowed.
- A marked dent is "Repaired". Its line keeps its depth, its order, the patch and the date, and has
  no clearances. The patch counts for other dents as any repair does. It's in no group, so its mark
  has to be taken back before its order can be withdrawn or replaced.
- While that patch is gone or doesn't cover it, or if the mark is taken back, the dent is "Repair
  required" again. Another patch that covers it doesn't count until the dent is marked again.
- A chart whose mark names an older patch or an earlier date still opens. That dent is "Repair
  required", with the reason in its panel and its line, and can be marked again.
- **A dent that has its own order can't be changed to a repair** until the order is withdrawn or
  replaced, since the change would close it. Nor can a repaired dent, whose order has to reopen if
  its patch goes.
- An accepted dent can be changed. Its acceptance doesn't show on the repair, and is a lapsed one if
  it's changed back, until all is put back. A patch that's changed to a dent counts as gone.
- The register's order is Engineer review (!), Repair required (✕), Depth missing (?), Accepted (△),
  Within limits (✓), Repaired (■), and then old repairs. The spreadsheet stays in order of number.
  On the drawing, each result has that sign in its tag, and its own kind of line.
- Each line gives its own dent's decision, so a dent that joined a group later has none. "To
  measure", in the summary, lists the unrepaired dents that have no depth.
- Recording, withdrawing, marking and taking a mark back are each one step of Undo. Decisions are
  saved and downloaded with the chart. Older charts open with none.
- If another tab has changed the chart unseen, nothing is recorded until it has been shown.
- A file isn't signed. Editing a dent in it makes its acceptance lapse, but nothing can tell if the
  decision itself was forged.

## Other rules that a user would notice

- A missing depth is a third result, "Depth missing", which the trainee clears by measuring. If
  another limit is already broken, the result is "Engineer review".
- A group has the worst depth, sharpness and clearances of its dents, the span of them all, and the
  strictest limits of the zones that they touch.
- Old repairs are located and listed, but get no verdict, and don't link dents into a chain.
  Clearance is to a patch's edge, and its own rivets aren't a rivet row.
- A dent that's less than 1 mm from the edge of a door or a window counts as on it. The panel
  names the group's lowest-numbered such dent, and one opening that it's on.
- A minimum of 0 switches that limit off, even for a dent on a patch or across a frame. The register
  says so whenever one is 0, and its spreadsheet gains a last column that does.
- An oval is the 32-sided outline that's drawn. It lies inside the true curve, by up to 0.5% of its
  longer radius plus 0.15 mm. So before rounding, a gap is never less than a true curve's, and can
  be more by that much for each oval: up to 1.3 mm between two 200 mm circles, and 10.3 mm between
  two of the largest. A span can be less by as much. Gaps to frames and stringers are exact.
- An oval's or a rectangle's width is its shorter side. A trace's is the diameter of the largest
  circle that fits inside it without crossing any line of its outline, and may read 1 mm less. So
  **a broad dent with a thin tail goes by its broad part,** however sharp the tail is.
- A trace's ends are joined by a straight line, so a curved crease has to be traced out and back.
- A trace that encloses nothing, such as one straight stroke, is 0 wide.
- A drag of only a few pixels counts as a click. With Trace, a click marks nothing and leaves Trace
  in hand, and the page says to zoom in. With Dent it makes an 80 × 80 oval, and with Repair a
  200 × 150 rectangle. The panel then asks for the measured size, until the size is changed or the
  entry is left.
- Gaps are measured edge to edge along the skin, and to the center line of a rivet row. The edge of
  a window or a door counts as a rivet row, and a dent that's anywhere on one measures 0 mm to it.
- Zones, frames and stringers go by the rectangle around an outline. A trace that was edited by hand
  so as not to fill its rectangle still opens, and its size, location and rivet rows go by that too.
- Tracing needs a pointer. Enter marks only ovals and rectangles, of those usual sizes.
- A trace keeps at most 48 corners, which are chosen from the whole of its path. It always keeps its
  farthest reach fore, aft and each way around. In tests at any speed, a shape of up to 44 straight
  sides keeps them all to within 2 mm, and a 600 mm round dent with four thin tails is within 5 mm.
- **A more detailed shape loses its slightest bends first.** Its curves become straight edges, and
  its shortest tails, tips and notches can go, since a thin tail takes three corners. A 600 mm round
  dent with 16 tails kept every tip, and lost 8 mm of its curve. With 24, it lost tails of 10 mm, or
  up to 52 mm of its curve between longer ones. Its gaps, span and width can be out by as much. The
  drawing shows just what's kept and measured.
- Gaps, widths and ratios round down to whole numbers, and spans round up.
- A figure that equals its limit passes. Dents at exactly the spacing limit are apart.
- A depth is 0.01 to 99.99 mm, in digits with a point or a comma. Anything else in its field,
  including 0 or an exponent, makes it missing. A depth limit is written in the same way.
- A limit, a position or a size takes effect at Enter, or when its field is left. One that isn't
  valid is turned down, and the old one stays. One that's typed but not entered is lost at a reload.
- An outline that would stick out past the nose or the tail is moved back onto the skin.
- A tag never covers another tag or another entry's dent. It moves away with a leader line, or is
  left off until zooming makes room. The note below the drawing counts those in view that are left
  off. The chosen entry has its tag whenever it's in view, even if that must cover a dent.
- At any width from 320 pixels, all four tools show, and no button above the drawing is covered.
- A press on the blank board around the skin only moves the view.
- The crown is above the S3 stringers, and the belly is below the S6s. A border is in both zones.
- An outline is 5 to 2,000 mm each way, and a trace stays within 1,000 mm of its start each way. One
  that's drawn smaller is stretched to 5 mm, and is measured as it then shows.
- A chart holds 200 entries. Dents and repairs share one run of numbers, and a deleted entry's
  number isn't used again. Undoing an entry's creation does free its number.
- A changed entry is a rectangular repair or an oval dent, with no depth. It uses up no number, so a
  full chart allows it.
- Escape, a second finger or an interrupted touch drops a drag, and leaves the chart as it was.
- A button that opens an entry moves the focus to its panel. "All entries", or Escape in the panel,
  puts the focus on that entry in the list.
- Undo goes back 200 steps, and what's typed in one field without leaving it is one step. A reload,
  or a change in another tab, clears its history.
- A saved chart outlasts a crash of the browser. If one can't be read, the example shows with a
  warning, which offers the saved text as a download until the first change takes its place.
- A blank chart keeps the limits. The example, or an opened file, brings its own.
- A line's reason goes on, for each broken limit, to the worst dent, its figure, any rivet row or
  repair, the limit and the zone that sets it. Figures that round alike are tied. Ties go to the
  lowest entry number, for dents and for repairs, and to crown, then side, then belly.
- Printing gives the register, whichever screen is showing and whatever dialog is open.

## How the rules are checked

### Proved

These hold for every chart whose assessment finishes, including one from a file that was edited by
hand. They're about the answers that are worked out. Showing those on the page is only tested.

Measuring:

- **Distances wrap around the fuselage,** and not from nose to tail. A gap is the shortest distance
  between two outlines, directly or across the seam, rounded down. It's 0 if they overlap.
- A dent's clearance to repairs is its gap to the nearest one. Its clearance to rivets is its gap to
  the nearest frame, stringer, door or window.
- A group's span is the distance between its two farthest corners, by the shorter way, rounded up.
- **A trace never measures wider than the largest circle inside it.** A width that's remembered from
  before a change is the same as one that's measured afresh.
- The frames and stringers that are found for an entry are the nearest ones on either side of it.

Judging by the limits, before any decision:

- **Dents that are closer than the spacing limit are one group, and so are chains of them.** A group
  has no other dents, and only repaired dents are in no group.
- **A group goes to an engineer if it's known to break a limit of a zone that it touches, or has a
  dent on a door or a window.** Any other group passes, once it has all its depths.
- **A missing depth never yields a pass or an acceptance,** for that dent or any other in its group.
  "To measure" lists the unrepaired dents that have no depth, and no others.
- A group has a check for each of the five limits, which fails if that limit is broken, and only
  then. A dent on a door or a window adds a sixth, failed check.
- **The causes that are found for a group are true, and none is left out.** Each gives the worst
  dent's figure, and the limit that it breaks in the strictest zone that the group touches.

Decisions:

- **A group is "Accepted" if all of its dents have the same engineer's acceptance, with the same
  date and note, and nothing that it recorded has changed.** It records the dents, their outlines
  and depths, the broken limits and the repairs that are too near. Any other acceptance has lapsed,
  and changes no result.
- **A dent that has an order is "Repair required", and so is its whole group,** until it's
  "Repaired". It's that only while it's marked, and the patch that its mark names covers it.
- **No dent is "Repaired" by a patch with a lower number, or on a date before its order.**
- **Without decisions, no dent's result is better than its group's verdict by the limits.** That
  it's never worse is only tested.
- Only a group that's sent to an engineer takes a decision, and only one with all its depths takes
  an acceptance. Recording or withdrawing applies to all of the group's dents, and to no others.
- Marking a dent repaired keeps its order, and changes no other entry. When it can be marked, and
  that it takes the lowest-numbered patch, are only tested.

The register:

- **It has one line for each entry,** with that entry's number, location and remarks. A dent's line
  has the same result as the drawing and the totals are given, and a repair's has none.
- An unrepaired dent's line has its group's result and span, its own depth and clearances, and the
  engineer, date and note of its own decision.

Changing the chart:

- No two entries have the same number. A new dent has no depth. Adding, changing or deleting an
  entry leaves the others, and the limits, alone. No drag changes a decision.
- The corners that are chosen for a trace are places on its path, and reach as far as the path does
  fore, aft and each way around. That's after the path has been kept on the skin and near its start.
  How closely they follow the rest of it is only tested.
- Whatever is drawn with Trace is a trace, and a click with it marks nothing. Telling a click from a
  drag is only tested.
- **An entry that's changed to a repair or a dent keeps its number, center, size and remarks,** and
  any acceptance. It becomes a rectangular repair or an oval dent, with no depth, and uses up no
  number. Only a dent that has its own order is refused.
- **Changing an entry's kind closes no order, and gives the new dent no pass.** Every dent that had
  its own order is still "Repair required" or "Repaired". A repair that has just been changed to a
  dent is neither "Within limits" nor "Accepted".

### Only tested

- **All that the page shows and does:** the drawing and its tags, the panel, the register's table
  and its printout, dragging, typing, Undo, files, saving and a second tab. That includes reading a
  typed depth, turning a drag into an outline, keeping a decision while a field is typed in,
  keeping what's typed for just its own dent, and acting on the right chart, group or entry.
  Printing is tested by its styles, and PDFs were looked over by hand. That a chart outlasts a crash
  was tried by hand, and the tests check only where it's saved.
- **Words and names:** a result's label, its reason, the wording of a location or a decision, which
  changes a lapse names, why a mark doesn't count, the panel's figures and the spreadsheet's text.
  So are the names of entries, groups, frames, stringers, rivet rows, doors and windows.
- The size and the center on a line of the register, and the depth, order, patch and date on a
  repaired dent's line.
- **That a trace's width is at most 1 mm short.** It's compared with a slow search, with the largest
  circles in triangles, and with what a caliper would read. An oval's or a rectangle's width is only
  tested too, and so is that one corner is enough to tell whether an outline lies inside another.
- **What the proofs take as given,** since they share it with the code:
  - where an outline's corners are, and the frames, stringers, zones, doors and windows
  - which column of the limits table is a zone's, and which figure and limit go with each check
  - copying a dent's figures to be judged, and reading an acceptance, an order or a mark out of a
    saved decision

The whole register, with the words of its causes, is also compared with a slow one, on generated
charts of rectangles. So are its results through generated runs of decisions, marks and changes.

A chart that's opened or read from the browser is checked at run time, and refused if its numbers,
sizes, depths, limits, names or dates aren't valid. It isn't proved that the code never panics.

### Speed

The whole chart is assessed again at each key, and each move of a drag. With 200 dents in one group,
a key took about 0.2 seconds, or 2.4 seconds with the spacing limit at its greatest. Widths are
remembered, so only a trace that has changed is searched again, but all are searched when a chart
opens. With 200 traces of 48 corners, that took under a second. It's slowest for hairlines: 3
seconds if each is a 280 mm zigzag that encloses nothing, and 40 seconds if each is the largest such
zigzag. An acceptance of all 200 made a key no slower. The largest chart that was tried, with 100
accepted traces among 100 repairs, saves as 1.3 MB.

A trace's corners are chosen again at each move. That took about 6 ms after 2,000 moves, and 60 ms
after 20,000, which is over five minutes of tracing without letting go.

## The code

In site/src, rules/ has plain functions and their claims, and rules/assessment.stet is the place to
start. rules/promises.stet has the claims that go from a chart to its register, edges.stet and
polygons.stet define "close", and rules/proofs/ has their lemmas. rules/deciding.stet records
decisions, and rules/standing.stet says what they come to. rules/tracing.stet chooses a trace's
corners. state/ has what the page remembers, drawing/ has the SVG, and views/ has the rest.

It uses Stet's look, icons, data_table, gestures, undo, uploads, dialog, menus, tabs, toasts,
tooltips and shortcuts. It leaves out three parts that might have fitted:

- **zoomable** is for a picture with edges, and takes drags for panning. This sheet rolls without
  end and is drawn on, so it uses gestures, as zoomable's guide advises.
- **panes** would add a divider, but the panel's fields suit one width, and the drawing zooms.
- **data_table's grid** hides a field until its cell is opened. The fifteen limits are plain fields
  in a data_table, so that it's clear they can be changed.
