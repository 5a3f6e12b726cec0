// Explains the drawing, the rules and the keys.
import widgets/dialog
import widgets/shortcuts
import ../rules/status { Status }
import ../rules/structure { frame_pitch, stringer_pitch }
import ../state/commands

pub view Help(on.close) {
  <dialog.Dialog aria-label="How the chart works" class="help" on.close={on.close()}>
    <header class="row">
      <h2>"How the chart works"</h2>
      <button class="end" on.click={on.close()}>"Close"</button>
    </header>
    <div class="columns">
      <div>
        <h3>"The drawing"</h3>
        <p>
          "The fuselage is slit along its keel and laid flat, so the top and bottom edges are the "
          "same line. Frames (FR) are the rings under the skin, every {frame_pitch} mm. Stringers "
          "(S) are the lengthwise ribs, every {stringer_pitch} mm, numbered down the left and right "
          "from the crown. Rivets run along both, and around the windows and doors."
        </p>
        <h3>"Tracing"</h3>
        <p>
          "A trace's ends are joined by a straight line, so a curved crease has to be traced out "
          "and back. A click or a very short drag with Trace marks nothing, so zoom in on a small "
          "dent."
        </p>
        <h3>"The wrong tool"</h3>
        <p>
          "In an entry's panel, Change to a repair or Change to a dent keeps its number, center, "
          "size and remarks, and drops any depth or trace. A dent that has its own repair order "
          "can't be changed, even once it's repaired."
        </p>
        <h3>"Groups"</h3>
        <p>
          "Dents whose halos overlap are closer than the spacing limit. They share one verdict, "
          "which goes by the worst of their figures and by the span of them all."
        </p>
        <h3>"Width"</h3>
        <p>
          "A traced dent's width is the diameter of the largest circle that fits inside it without "
          "crossing its outline, rounded down to whole millimeters. It may read 1 mm less, but "
          "never more. A trace that encloses nothing is 0 wide. An oval's or a rectangle's width "
          "is its shorter side."
        </p>
        <h3>"Verdicts"</h3>
        <p>
          "Any broken limit needs an engineer's review, and so does a dent on a door or a window. "
          "Nothing passes until every dent in its group has a depth. The aircraft and its limits "
          "are made up, so use this only to practice."
        </p>
        <p>
          "The tags show: "
          {Status.all.map(given => "{given.sign}\u{a0}{given.label}").join(", ")}
        </p>
      </div>
      <div>
        <h3>"Keys"</h3>
        <shortcuts.Sheet commands={commands.all}/>
        <p>
          "On the drawing, Enter marks the middle with the tool in hand, and + and − zoom. The "
          "arrows move the chosen entry by 5 mm, or 50 mm with Shift, and otherwise move the view."
        </p>
        <Decisions/>
      </div>
    </div>
  </dialog.Dialog>
}

view Decisions() {
  <h3>"Decisions"</h3>
  <p>
    "When a group is sent to an engineer, its panel can record Accept as is or Repair required, "
    "with a name or stamp and a date. That names every dent then in the group, and replaces their "
    "earlier decisions. Withdraw removes those of every dent now in the group."
  </p>
  <p>
    "An acceptance needs every depth. It lapses if any of these changes: which dents are in the "
    "group, or their outlines or depths; which limits it breaks, or their values; or which repairs "
    "are too near it, or their outlines. If all is put back, it stands again."
  </p>
  <p>
    "A repair order never lapses, and holds any dent that joins the group. A dent that has one can "
    "be marked repaired once the rectangle around it lies wholly inside one repair with a higher "
    "number, on the order's date or later. It's then in no group. While that patch is gone or "
    "doesn't cover it, or if the mark is taken back, its repair is required again."
  </p>
}
