// One claim, drawn as a receipt, with a stamp once something has been done about it.
import locale
import ../desk
import ../rules/line { Line }

pub view Receipt(line: Line) {
  expense = line.expense

  <div class="receipt">
    <header>
      <p class="eyebrow">"Claim {line.number()} · {expense.category.label}"</p>
      <h2>{expense.merchant}</h2>
      <p class="muted">{locale.date(expense.date, :full)}</p>
    </header>
    <dl>
      <dt>"From"</dt><dd>{expense.claimant}</dd>
      if expense.is_shared() {
        <dt>"{line.shares.size} diners"</dt>
        <dd>{line.shares.map((allowance, _) => allowance.person).join(", ")}</dd>
      }
      if expense.category == :hotel { <dt>"Nights"</dt><dd>"{expense.nights}"</dd> }
      if expense.note != "" { <dt>"For"</dt><dd>{expense.note}</dd> }
    </dl>
    <p class="total">
      "Total"
      if line.status() != :waiting {
        <span class="stamp {line.status().tone}">{line.status().label}</span>
      }
      <b class="money">{desk.money(expense.amount)}</b>
    </p>
  </div>
}
