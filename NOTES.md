# Notes

## Open questions about the spec

- **Does a missing depth need an engineer?** Here it's a third result, "Depth missing", which the
  trainee clears by measuring. If another limit is already broken, the result is "Engineer review".
- **How is a group assessed as one?** Here it has the worst depth, sharpness and clearances of its
  dents, the span of them all, and the strictest limits of the zones that they touch.
- **Are old repairs assessed?** Here they're located and listed, but get no verdict, and don't link
  dents into a chain. Clearance is to a patch's edge, and its own rivets aren't a rivet row.
- **What about a dent on a door or a window?** Here it goes to an engineer whatever the limits are,
  since they're for plain skin. A dent that's less than 1 mm from the edge counts as on it.

## Rules that must always hold

- Distances wrap around the fuselage, and never from nose to tail.
- Dents that are closer than the spacing limit are one group, and so are chains of them.
- A missing depth never yields a pass, for a dent or for its group.
- A dent on a door or a window sends its group to an engineer, whatever the limits are.
- The register lists every entry, and has no filter that could leave one off a printout.

## Other rules that a user would notice

- Gaps are measured edge to edge along the skin, and to the center line of a rivet row. The edge of
  a window or a door counts as a rivet row, and a dent that's anywhere on one measures 0 mm to it.
- An oval is drawn and measured as a 32-sided polygon.
- Zones, frames and stringers go by the rectangle around an outline. A trace in a file that was
  edited by hand may not fill its rectangle, and then measures nearer to them than it's drawn.
- Gaps, widths and ratios round down to whole numbers, and spans round up.
- A figure that equals its limit passes. Dents at exactly the spacing limit are apart.
- A depth is 0.01 to 99.99 mm, in digits with a point or a comma. Anything else in its field,
  including 0 or an exponent, makes it missing.
- A limit, a position or a size that isn't valid is turned down, and the old one stays.
- The crown is above the S3 stringers, and the belly is below the S6s. A border is in both zones.
- An outline is 5 to 2,000 mm each way, and a trace stays within 1,000 mm of its start each way.
- A chart holds 200 entries. Dents and repairs share one run of numbers, and a deleted entry's
  number isn't used again. Undoing an entry's creation does free its number.
- Escape, a second finger or an interrupted touch drops a drag, and leaves the chart as it was.
- Undo goes back 200 steps. A reload, or a change in another tab, clears its history.
- A blank chart keeps the limits. The example, or an opened file, brings its own.
- Printing gives the register, whichever screen is showing.
