// The chosen dent's decision, and the fields that record one or mark the dent repaired.
import locale
import time
import ../rules/chart { Entry }
import ../rules/deciding
import ../rules/decision { Name, Signature }
import ../rules/decision_words
import ../rules/patches
import ../rules/survey { Group }
import ../state/decision_form { Fields }
import ../state/decisions
import ../state/preview
import ../state/session

const invalid_date = "Enter a valid date."

// A repaired dent is in no group.
pub view DecisionPanel(entry: Entry, group: Group?) {
  live label = decision_words.own_decision(entry, preview.assessed.status_on(entry.number))

  can_withdraw = group is some(shown) and shown.dents.any(dent => dent.entry.decision is not none)
  can_decide = group is some(shown) and deciding.can_decide(shown)

  if not (can_withdraw or can_decide or entry.has_order()) { return }

  // With a tabindex, this takes the focus from a button that goes as it's pressed.
  <section class="decision stack" tabindex="-1">
    <h3>"Engineer's decision"</h3>
    if can_withdraw or entry.has_order() {
      <div class="row">
        <Recorded entry={entry} label={@label}/>
        if can_withdraw {
          <button on.click={decisions.withdraw(entry.number)}>"Withdraw"</button>
        }
      </div>
    }
    if entry.has_order() and entry.decision is some(order) {
      <Marking entry={entry} ordered_on={order.signature.date}/>
    }
    if can_decide and group is some(shown) {
      if can_withdraw { <h3 class="again">"Replace the decision"</h3> }
      <DecisionFields number={entry.number} group={shown}/>
    }
  </section>
}

view Recorded(entry: Entry, label: Str) {
  <p class="given">
    if entry.decision?.signature is some(signature) {
      <strong>{label}</strong>
      "{signature.engineer}, {locale.date(signature.date)}"
      <small>{signature.note}</small>
    } else {
      "No decision names {entry.tag()} itself."
    }
  </p>
}

view Marking(entry: Entry, ordered_on: time.Date) {
  var today = locale.local_date(Clock.now())
  var was_refused = false

  live date = decision_form.fields_for(entry.number).repair_date.date(@today)
  live problem: Text? = match @date.map(day => patches.new_mark(entry, day, preview.shown)) {
    none => invalid_date
    some(:refused(fault)) => why_refused(fault, ordered_on)
    some(:allowed(_) | :no_open_order) => none
  }

  fn mark_repaired() {
    @was_refused = @problem is not none
    if @date is some(day) and not @was_refused {
      decisions.mark_repaired(entry.number, day)
    } else {
      Window.focus("repair-date")
    }
  }

  if entry.mark() is some(mark) {
    <div class="row">
      <p class="marked">
        "Marked repaired by {decision_words.patch_tag(mark)}, {locale.date(mark.date)}"
      </p>
      <button on.click={decisions.take_back_mark(entry.number)}>"Take back"</button>
    </div>
  }

  // No rule refuses the order's own date, so this asks only whether there's a patch that will do.
  match patches.new_mark(entry, ordered_on, preview.shown) {
    :allowed(mark) => {
      <DateField
        id="repair-date"
        label="Date repaired"
        date={@date}
        on.enter={type_in(entry.number, it => it.repair_date = :entered(value))}
        problem={if @was_refused { @problem } else { none }}
      />
      <div class="row">
        <button on.click={mark_repaired()}>"Mark repaired"</button>
        <small>"{decision_words.patch_tag(mark)} covers it."</small>
      </div>
    }
    :refused(fault) => <small>{why_refused(fault, ordered_on)}</small>
    :no_open_order => {}
  }
}

fn why_refused(fault: patches.Fault, ordered_on: time.Date) -> Text {
  match fault {
    :old_patch => "It needs a new patch. One that's older than the dent can't repair it."
    :early_date => "A repair can't be dated before its order, which is {locale.date(ordered_on)}."
    :uncovered =>
      "It can be marked repaired once the rectangle around it lies wholly inside one new repair."
  }
}

// This isn't a form, since Enter in a field mustn't choose between the two decisions.
view DecisionFields(number: Int, group: Group) {
  var today = locale.local_date(Clock.now())
  var was_refused = false

  live typed = decision_form.fields_for(number)
  live date = @typed.date.date(@today)
  live lacks_name = @was_refused and @typed.engineer.is_blank()

  fn sign(record: fn(Signature) -> Bool) {
    @was_refused = true
    name = Name.of(@typed.engineer.trim()) else return Window.focus("engineer")
    day = @date else return Window.focus("decision-date")
    if record(Signature { engineer: name, date: day, note: @typed.note.trim() }) {
      type_in(number, it => (it.engineer, it.note) = ("", ""))
      @was_refused = false
    }
  }

  <div>
    <label>
      "Engineer's name or stamp"
      <input
        id="engineer"
        aria-invalid={@lacks_name}
        aria-describedby="engineer-problem"
        value={@typed.engineer}
        on.input={type_in(number, it => it.engineer = copy value)}
      />
    </label>
    <small id="engineer-problem" class="danger">
      if @lacks_name { "Enter a name or a stamp." }
    </small>
  </div>
  <DateField
    id="decision-date"
    label="Date"
    date={@date}
    on.enter={type_in(number, it => it.date = :entered(value))}
    problem={if @was_refused and @date is none { invalid_date } else { none }}
  />
  <label>
    "Note (optional)"
    <textarea
      rows="1"
      value={@typed.note}
      on.input={type_in(number, it => it.note = copy value)}
    ></textarea>
  </label>
  <div class="row">
    <button
      disabled={not deciding.can_accept(group)}
      on.click={sign(signature => decisions.accept(number, signature))}
    >
      "Accept as is"
    </button>
    <button on.click={sign(signature => decisions.order_repair(number, signature))}>
      "Repair required"
    </button>
  </div>
  if not deciding.can_accept(group) { <small>{decision_words.why_not_accepted(group)}</small> }
}

fn type_in(number: Int, make_change: fn(edit Fields)) {
  decision_form.change(session.book.saved, number, make_change)
}

view DateField(id: Literal, label: Str, date: time.Date?, problem: Text?, on.enter: time.Date?) {
  // Only a field that's tied to a var reports an invalid date, rather than keep the last good one.
  var in_field = date

  task follow_date {
    restart on date

    @in_field = date
  }

  <div>
    <label>
      {label}
      <input
        id={id}
        type="date"
        aria-invalid={problem is not none}
        aria-describedby="{id}-problem"
        value={edit @in_field}
        on.input={on.enter(@in_field)}
      />
    </label>
    <small id="{id}-problem" class="danger">{problem else ""}</small>
  </div>
}
