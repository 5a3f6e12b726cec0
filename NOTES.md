# Notes

## Open questions about the spec

The first three can let a dent pass that perhaps shouldn't, so settle them before a release.

- **How wide is a bent crease?** Here a width is the narrowest caliper that fits over the whole
  outline. So a V whose arms are 10 mm wide is "160 mm wide", and passes at 2 mm deep, though either
  arm alone is too sharp. The largest circle that fits inside would catch it, and would also make
  most other traces narrower.
- **Should a limit of 0 pass a dent that's on a patch, or across a rivet row?** Here it does, since 0
  switches that limit off. It could go to an engineer whatever the limit, as a dent on a door does.
- **Is a 32-sided polygon near enough for an oval?** Here an oval is drawn and measured as one. Its
  sides are up to 0.5% of the radius inside the curve, so two 200 mm circles that are 99.5 mm apart
  can measure 100, and be assessed apart. A polygon outside the curve would err the strict way.
- **Does a missing depth need an engineer?** Here it's a third result, "Depth missing", which the
  trainee clears by measuring. If another limit is already broken, the result is "Engineer review".
- **How is a group assessed as one?** Here it has the worst depth, sharpness and clearances of its
  dents, the span of them all, and the strictest limits of the zones that they touch.
- **Are old repairs assessed?** Here they're located and listed, but get no verdict, and don't link
  dents into a chain. Clearance is to a patch's edge, and its own rivets aren't a rivet row.
- **What about a dent on a door or a window?** Here it goes to an engineer whatever the limits are,
  since they're for plain skin. A dent that's less than 1 mm from the edge counts as on it. With
  the rivet limit at 0, all five limits can be ticked, and only the banner says why. The panel could
  have a sixth row.
- **May Undo free a number?** Here undoing an entry's creation does, so a D14 on an old printout can
  be another dent than today's. Otherwise each undone slip would leave a hole in the numbers.
- **Does tracing have to work without a pointer?** Here the keys mark only ovals and rectangles, so
  they can't enter a slanting crease. Enter could drop one corner at a time.
- **Should a file be refused if a trace doesn't fill its rectangle?** Only editing by hand makes one.
  Here it opens, and its size, location, zones and rivet rows go by the rectangle. That can only make
  its verdict stricter.

## Rules that must always hold

- Distances wrap around the fuselage, and never from nose to tail.
- Dents that are closer than the spacing limit are one group, and so are chains of them.
- A missing depth never yields a pass, for a dent or for its group.
- A dent on a door or a window sends its group to an engineer, whatever the limits are.
- The register lists every entry, and has no filter that could leave one off a printout.

## Other rules that a user would notice

- Gaps are measured edge to edge along the skin, and to the center line of a rivet row. The edge of
  a window or a door counts as a rivet row, and a dent that's anywhere on one measures 0 mm to it.
- Zones, frames and stringers go by the rectangle around an outline.
- A trace keeps at most 48 corners. It drops its slightest bends first, and keeps a thin tail.
- Gaps, widths and ratios round down to whole numbers, and spans round up.
- A figure that equals its limit passes. Dents at exactly the spacing limit are apart.
- A depth is 0.01 to 99.99 mm, in digits with a point or a comma. Anything else in its field,
  including 0 or an exponent, makes it missing. A depth limit is written in the same way.
- A limit, a position or a size takes effect at Enter, or when its field is left. One that isn't
  valid is turned down, and the old one stays.
- An outline that would stick out past the nose or the tail is moved back onto the skin.
- A press on the blank board around the skin only moves the view.
- The crown is above the S3 stringers, and the belly is below the S6s. A border is in both zones.
- An outline is 5 to 2,000 mm each way, and a trace stays within 1,000 mm of its start each way.
- A chart holds 200 entries. Dents and repairs share one run of numbers, and a deleted entry's
  number isn't used again.
- Escape, a second finger or an interrupted touch drops a drag, and leaves the chart as it was.
- Undo goes back 200 steps, and what's typed in one field without leaving it is one step. A reload,
  or a change in another tab, clears its history.
- A saved chart outlasts a crash of the browser. If one can't be read, the example shows with a
  warning, and the first change takes its place.
- A blank chart keeps the limits. The example, or an opened file, brings its own.
- Printing gives the register, whichever screen is showing. An open dialog is printed in its place.
