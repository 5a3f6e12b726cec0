# Aircraft Dent Chart

A page on which hangar trainees chart the dents and patches on an invented fuselage, which is cut
along its keel and laid flat. It locates each one by frames and stringers, measures a dent's
clearance to rivet rows and old repairs, and prints a register of what needs an engineer's review.
The aircraft and its limits are made up, so it's only for practice.

It's written in Stet, whose pages are experimental. It has been tried only in Chromium.

    stet run --watch    # serves the page, and prints its address
    stet test           # runs the tests, which need Chromium
    stet prove          # proves the claims
    stet release        # writes the site to site/dist

## Using it

It opens on an example. Try dragging D5 out of its chain, giving D9 a depth, or dragging the bare
skin until D7 and D8 meet in the middle.

1. Choose **Dent**, **Trace** or **Repair**, and drag on the skin.
2. Enter the depth and any remarks. The panel shows each figure beside its limit.
3. Change the table under **Limits**, and the verdicts follow.
4. Read the **Register**, and print it or download it as a spreadsheet.

The chart is saved in the browser, and can be downloaded and opened elsewhere. `?` lists the keys.

## The rules, and how they're checked

These are proved for every chart, whenever its assessment finishes:

- **A missing depth never yields a pass,** for that dent or for any other in its group.
- **Dents that measure closer than the spacing limit are one group, and so are chains of them.** No
  dent is left out, and no group has a dent that its chain doesn't reach.
- **Distances wrap around the fuselage.** Two outlines measure closer than a limit whenever a corner
  of each is that close, whether directly or across the seam. The rest of measuring a gap, such as
  edges, overlaps and the exact figure, is only tested.
- A group passes only if its measurements meet every limit of every zone that it touches.
- A rivet clearance is never more than the distance to any frame or stringer. That it's no less, and
  the clearance to windows and doors, are only tested.
- The frames and stringers that locate an entry are the nearest ones on either side of it. Their
  names are only tested.
- No two entries have the same number.

These are only tested:

- Widths, spans and the clearance to repairs. Gaps and spans are also compared with slow searches.
- That a group in several zones gets limits no stricter than theirs.
- All that the page shows and does: the drawing, the panel, the register and its printout, dragging,
  typing, Undo, files, saving and a second tab. Printing is tested by its styles, and not on paper.

The whole chart is assessed again at each move of a drag. With 180 dents in one group, a test build
managed about four frames a second.

## The code

In site/src, rules/ has plain functions and their claims, and rules/assessment.stet is the place to
start. state/ has what the page remembers, drawing/ has the SVG, and views/ has the rest.

It uses Stet's look, icons, data_table, gestures, undo, uploads, dialog, menus, tabs, toasts,
tooltips and shortcuts. It leaves out three parts that might have fitted:

- **zoomable** is for a picture with edges, and takes drags for panning. This sheet rolls without
  end and is drawn on, so it uses gestures, as zoomable's guide advises.
- **panes** would add a divider, but the panel's fields suit one width, and the drawing zooms.
- **data_table's grid** hides a field until its cell is opened. The fifteen limits are plain fields
  in a data_table, so that it's clear they can be changed.
