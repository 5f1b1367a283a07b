// What can be done with a pending claim, and what was done with a decided one.
import icons { Icon }
import ../desk
import ../drafting
import ../rules/ledger { Entry }
import ../rules/line { Line }
import ../rules/reasons { reason_for }
import ./taking_off { TakeOffDialog }
import ./warnings { OverLimit, PaidAlready }

pub view Deciding(line: Line) {
  var is_taking_off = false

  live excess = drafting.excess(line.expense)
  live paid_copy = desk.review.ledger.paid_copy_of(line.expense)

  note = drafting.note_on(line)

  <section class="panel deciding" aria-label="Your decision">
    if @paid_copy is some(id) {
      <div class="paid-already">
        <PaidAlready line={line} by={id}>
          <button class="primary" on.click={drafting.decide(line, :reject, duplicate_of: id)}>
            "Reject as a duplicate"
          </button>
        </PaidAlready>
      </div>
    }
    <OverLimit excess={@excess} of="this"/>
    <label>
      "Reason or question"
      <textarea
        id="note"
        rows="2"
        aria-invalid={note.problem != ""}
        value={note.text}
        on.input={drafting.write(line, value)}
      ></textarea>
    </label>
    if note.problem != "" { <p class="danger" role="alert">{note.problem}</p> }
    <div class="buttons">
      <button
        class.primary={@excess == 0 and @paid_copy is none}
        on.click={drafting.decide(line, :approve)}
      >
        <Icon name={icons.check}/>"Approve"
      </button>
      <button
        class.primary={@excess > 0 and @paid_copy is none}
        disabled={@excess == 0}
        on.click={drafting.trim(line)}
      >
        <Icon name={icons.scissors}/>
        if @excess > 0 { "Trim to {desk.money(line.expense.amount - @excess)}" } else { "Trim" }
      </button>
      <button on.click={@is_taking_off = true}><Icon name={icons.circle_minus}/>"Take off"</button>
      <button on.click={drafting.decide(line, :reject)}><Icon name={icons.x}/>"Reject"</button>
      <button disabled={line.status() == :asked} on.click={drafting.ask(line)}>
        <Icon name={icons.message_circle}/>"Ask"
      </button>
    </div>
  </section>
  if @is_taking_off {
    <TakeOffDialog line={line} paid_copy={@paid_copy} on.close={@is_taking_off = false}/>
  }
}

pub view Outcome(line: Line, entry: Entry) {
  reason = reason_for(entry, desk.review.policy_in(line.closed_in))

  <section class="panel decided" aria-label="Your decision">
    <h3>
      "{desk.money(line.approved())} to repay"
      if line.refused() > 0 { ", {desk.money(line.refused())} refused" }
    </h3>
    if reason != "" { <p>{reason}</p> }
    if line.closed_in is some(month) {
      <p class="muted">"It closed with {desk.name_of(month)}, so it can’t be changed."</p>
    } else {
      <button disabled={desk.is_moving_on} on.click={desk.reopen(line.id)}>
        <Icon name={icons.rotate_ccw}/>"Reopen"
      </button>
    }
  </section>
}
