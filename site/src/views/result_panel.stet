// The chosen dent's result, and the figures that it rests on.
import ../drawing/marks { tone }
import ../rules/chart { Entry }
import ../rules/checks
import ../rules/decision { Mark }
import ../rules/decision_words
import ../rules/reason
import ../rules/standing { Standing }
import ../rules/status
import ../rules/survey { Group }
import ../state/selection

pub view Banner(group: Group, standing: Standing, entries: [Entry]) {
  <div class="banner {tone(standing.status)}">
    <div role="status">
      <strong>{standing.status.label}</strong>
      <p>{reason.in_brief(group)}</p>
      for i, sentence in decision_words.on_group(group, standing, entries) key i {
        <p>{sentence}</p>
      }
    </div>
    if group.dents.size > 1 {
      <div class="members">
        <small>"Assessed as one:"</small>
        for dent in group.dents key dent.entry.number {
          <button
            class="plain entry-tag"
            aria-label="Open {dent.entry.tag()}"
            on.click={
              selection.choose(dent.entry.number)
              selection.focus_panel()
            }
          >
            {dent.entry.tag()}
          </button>
        }
      </div>
    }
  </div>
}

pub view RepairedBanner(mark: Mark) {
  <div class="banner repaired">
    <div role="status">
      <strong>{status.Status.repaired.label}</strong>
      <p>{decision_words.repaired_reason(mark)}</p>
    </div>
  </div>
}

pub view Checks(group: Group) {
  <section>
    <h3>{checks.heading(group)}</h3>
    <ul class="checks">
      for check in checks.of(group) key check.label() {
        outcome = status.of(check.outcome)
        <li class={tone(outcome)}>
          <b class="sign" role="img" aria-label={outcome.label}>{outcome.sign}</b>
          <span>{check.label()} <small>{check.source}</small></span>
          <span class="figure">{check.measured} <small>{check.limit}</small></span>
        </li>
      }
    </ul>
  </section>
}
