// The damage register, as it's printed.
import locale
import ../drawing/lettering { LeftOff }
import ../drawing/marks { tone }
import ../drawing/sheet { Sheet }
import ../rules/camera { Camera }
import ../rules/status { Status }
import ../rules/switched_off
import ../rules/tags
import ../rules/wording
import ../state/session
import ./limits_table { LimitsTable }
import ./register_table { RegisterTable }

const whole_sheet = Camera { width: 860.0, height: 610.0 }

pub view Report() {
  live limits_off = switched_off.note(session.book.saved.limits)

  <article class="report">
    <Heading/>
    <dl class="summary">
      for given in Status.all {
        dents = session.assessed.judged(given)
        <div class={tone(given)}>
          <dt>"{given.sign} {given.label} ({dents.size})"</dt>
          <dd>{wording.tags(dents)}</dd>
        </div>
      }
      <div class="to-measure incomplete">
        <dt>"To measure"</dt>
        <dd>{wording.tags(session.assessed.to_measure())}</dd>
      </div>
    </dl>
    if not @limits_off.is_empty() { <p class="alert warning limits-off">{@limits_off}</p> }
    <RegisterTable/>
    <div class="appendix">
      <WholeChart/>
      <section>
        <AppliedLimits/>
        <p class="signature">"Trainee's signature"</p>
        <p class="signature">"Engineer's signature"</p>
      </section>
    </div>
  </article>
}

view Heading() {
  var today = locale.local_date(Clock.now())

  task keep_date {
    loop {
      await sleep(1m)
      @today = locale.local_date(Clock.now())
    }
  }

  <header>
    <hgroup>
      <h2>"Damage register"</h2>
      <p>
        if @today is some(day) { "{locale.date(day)} · " }
        "Lengths in millimeters · For training only, with made-up limits"
      </p>
    </hgroup>
    <label>
      "Aircraft"
      <input
        value={session.book.saved.aircraft}
        on.input={session.book.change(it => it.aircraft = copy value, is_keystroke: true)}
      />
    </label>
    <label>
      "Inspected by"
      <input
        value={session.book.saved.inspector}
        on.input={session.book.change(it => it.inspector = copy value, is_keystroke: true)}
      />
    </label>
  </header>
}

view WholeChart() {
  live layout = tags.place(session.book.saved.entries, whole_sheet)

  <figure>
    <Sheet
      role="img"
      aria-label="The whole chart"
      chart={session.book.saved}
      assessed={session.assessed}
      camera={whole_sheet}
      layout={@layout}
    />
    <LeftOff layout={@layout}/>
  </figure>
}

view AppliedLimits() {
  live applied = session.book.saved.limits

  <h3>"Limits applied"</h3>
  <LimitsTable>
    view figure(row, zone) { {wording.limit_amount(@applied.for_zone(zone), row.rule)} }
  </LimitsTable>
  <p class="spacing">"Dents closer than {@applied.spacing} mm are assessed as one group."</p>
}
