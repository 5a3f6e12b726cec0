// A group's verdict, and the figures that it rests on.
import ../drawing/marks { tone }
import ../rules/findings
import ../rules/survey { Group }
import ../state/selection

pub view Banner(group: Group) {
  <div class="banner {tone(group.verdict)}">
    <div role="status">
      <strong>{group.verdict.label}</strong>
      <p>{findings.reason(group)}</p>
    </div>
    if group.dents.size > 1 {
      <div class="members">
        <small>"Assessed as one:"</small>
        for dent in group.dents key dent.entry.number {
          <button
            class="plain entry-tag"
            aria-label="Open {dent.entry.tag()}"
            on.click={
              selection.choose(dent.entry.number)
              selection.focus_panel()
            }
          >
            {dent.entry.tag()}
          </button>
        }
      </div>
    }
  </div>
}

pub view Checks(group: Group) {
  <section>
    <h3>{findings.limits_used(group)}</h3>
    <ul class="checks">
      for check in findings.checks(group) key check.label() {
        <li class={tone(check.outcome)}>
          <b class="sign" role="img" aria-label={check.outcome.label}>{check.outcome.sign}</b>
          <span>{check.label()} <small>{check.source}</small></span>
          <span class="figure">{check.measured} <small>{check.limit}</small></span>
        </li>
      }
    </ul>
  </section>
}
