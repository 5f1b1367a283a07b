// One claim, drawn as a receipt, with a stamp once something has been done about it.
import icons { Icon }
import locale
import ../desk
import ../rules/line { Line }
import ./guests { GuestsDialog }

pub view Receipt(line: Line) {
  var is_correcting = false

  expense = line.expense

  <div id="receipt" class="receipt">
    <header>
      <p class="eyebrow">"Claim {line.number()} · {expense.category.label}"</p>
      <h2>{expense.merchant}</h2>
      <p class="muted">{locale.date(expense.date, :full)}</p>
      if expense.category == :meal and line.is_pending() {
        <button
          class="ghost icon"
          aria-label="Correct the guests"
          data-tip="Correct the guests"
          on.click={@is_correcting = true}
        >
          <Icon name={icons.user_pen}/>
        </button>
      }
    </header>
    <dl>
      <dt>"From"</dt><dd>{expense.claimant}</dd>
      if expense.is_shared() {
        <dt>"{line.shares.size} diners"</dt>
        <dd>{line.shares.map((allowance, _) => allowance.person).join(", ")}</dd>
      }
      if expense.category == :hotel { <dt>"Nights"</dt><dd>"{expense.nights}"</dd> }
      if expense.note != "" { <dt>"For"</dt><dd>{expense.note}</dd> }
    </dl>
    <p class="total">
      "Total"
      if line.status() != :waiting {
        <span class="stamp {line.status().tone}">{line.status().label}</span>
      }
      <b class="money">{desk.money(expense.amount)}</b>
    </p>
  </div>
  if @is_correcting {
    <GuestsDialog line={line} on.close={@is_correcting = false}/>
  }
}
