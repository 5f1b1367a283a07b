// The doubts about a claim, each with the related claims that raise it.
import avatar { Avatar }
import icons { Icon }
import locale
import ../desk
import ../frame
import ../rules/doubts/doubt { Doubt }
import ../rules/line { Line }
import ../rules/repayment { remark_on }

pub view Doubts(line: Line, doubts: [Doubt]) {
  for doubt in doubts key doubt.kind {
    <section class="panel doubt tone-{doubt.kind.tone}">
      <h3><Icon name={icons.triangle_alert}/>{doubt.kind.label}</h3>
      <p>{doubt.detail}</p>
      for id in doubt.others(desk.review, line) {
        <Related id={id} shows_reason={doubt.kind == :refused_before}/>
      }
    </section>
  }
  if doubts.is_empty() {
    <section class="panel doubt tone-success">
      <h3><Icon name={icons.circle_check}/>"No doubts"</h3>
      <p>"It’s within the limits, and no other claim calls it into question."</p>
    </section>
  }
}

// Another claim in brief, which opens when it's pressed.
pub view Related(id: Size, shows_reason: Bool = false) {
  line = desk.review.lines.get(id) else return
  expense = line.expense

  <button class="plain related" on.click={frame.go_to_claim(id)}>
    <Avatar name={expense.claimant} aria-hidden="true"/>
    <span class="about">
      <b>"{line.number()} {expense.merchant}"</b>
      <small class="muted">
        "{expense.claimant} · {locale.date(expense.date, :month_and_day)}"
      </small>
      if line.closed_in is some(month) {
        <small class="closed-in">
          <Icon name={icons.lock} aria-label="Closed in"/>{desk.name_of(month)}
        </small>
      }
      if expense.is_shared() {
        <small class="muted">"With {locale.list(line.guests())}"</small>
      }
      if expense.note != "" { <small class="muted">"“{expense.note}”"</small> }
      if shows_reason {
        <small class="reason danger">
          {remark_on(line, desk.review.policy_in(line.closed_in))}
        </small>
      }
    </span>
    <span class="outcome">
      <b class="money">{desk.money(expense.amount)}</b>
      <span class="badge {line.status().tone}">
        if line.status() == :trimmed {
          "Trimmed to {desk.money(line.approved())}"
        } else {
          {line.status().label}
        }
      </span>
      if line.status() == :part_paid {
        <small class="money muted">"{desk.money(line.approved())} approved"</small>
      }
    </span>
  </button>
}
