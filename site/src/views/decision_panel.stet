// The chosen dent's decision, and the fields that record one for its group.
import locale
import time
import ../rules/chart { Entry }
import ../rules/deciding
import ../rules/decision { Name, Signature }
import ../rules/findings
import ../rules/standing { Standing }
import ../rules/survey { Group }
import ../state/decisions

pub view DecisionPanel(entry: Entry, group: Group, standing: Standing) {
  is_decided = group.dents.any(dent => dent.entry.decision is not none)

  if not is_decided and not deciding.can_decide(group) { return }

  // With a tabindex, this takes the focus from a button that goes as it's pressed.
  <section class="decision stack" tabindex="-1">
    <h3>"Engineer's decision"</h3>
    if is_decided {
      <div class="row">
        <Recorded entry={entry} label={findings.own_decision(entry, standing)}/>
        <button on.click={decisions.withdraw(entry.number)}>"Withdraw"</button>
      </div>
    }
    if deciding.can_decide(group) { <DecisionFields number={entry.number} group={group}/> }
  </section>
}

view Recorded(entry: Entry, label: Str) {
  <p class="given">
    if entry.decision?.signature is some(signature) {
      <strong>{label}</strong>
      "{signature.engineer}, {locale.date(signature.date)}"
      <small>{signature.note}</small>
    } else {
      "No decision names {entry.tag()} itself."
    }
  </p>
}

// This isn't a form, since Enter in a field mustn't choose between the two decisions.
view DecisionFields(number: Int, group: Group) {
  var engineer = ""
  var date = locale.local_date(Clock.now())
  var note = ""
  var was_refused = false

  live lacks_name = @was_refused and @engineer.is_blank()

  fn sign(record: fn(Signature) -> Bool) {
    @was_refused = true
    name = Name.of(@engineer.trim()) else return Window.focus("engineer")
    day = @date else return Window.focus("decision-date")
    if record(Signature { engineer: name, date: day, note: @note.trim() }) {
      (@engineer, @note, @was_refused) = ("", "", false)
    }
  }

  <div>
    <label>
      "Engineer's name or stamp"
      <input
        id="engineer"
        aria-invalid={@lacks_name}
        aria-describedby="engineer-problem"
        value={edit @engineer}
      />
    </label>
    <small id="engineer-problem" class="danger">
      if @lacks_name { "Enter a name or a stamp." }
    </small>
  </div>
  <DateField id="decision-date" label="Date" date={edit @date} was_refused={@was_refused}/>
  <label>"Note (optional)" <textarea rows="1" value={edit @note}></textarea></label>
  <div class="row">
    <button
      disabled={not deciding.can_accept(group)}
      on.click={sign(signature => decisions.accept(number, signature))}
    >
      "Accept as is"
    </button>
    <button on.click={sign(signature => decisions.order_repair(number, signature))}>
      "Repair required"
    </button>
  </div>
  if not deciding.can_accept(group) { <small class="refusal">{findings.refusal(group)}</small> }
}

view DateField(id: Literal, label: Str, edit date: time.Date?, was_refused: Bool) {
  live is_wrong = was_refused and @date is none

  <div>
    <label>
      {label}
      <input
        id={id}
        type="date"
        aria-invalid={@is_wrong}
        aria-describedby="{id}-problem"
        value={edit @date}
      />
    </label>
    <small id="{id}-problem" class="danger">
      if @is_wrong { "Enter a valid date." }
    </small>
  </div>
}
