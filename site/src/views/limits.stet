// The dialog for the three limits, which says beforehand what a change would reopen.
import widgets/dialog
import ../desk
import ../frame
import ../loading/cells { read_amount }
import ../rules/expense { Policy }
import ../rules/money { Currency, plain }

pub view LimitsDialog() {
  var meal = plain(desk.review.policy().meal)
  var hotel = plain(desk.review.policy().hotel)
  var purchase = plain(desk.review.policy().purchase)
  var currency = desk.review.policy().currency

  live policy = read_policy(@meal, @hotel, @purchase, @currency)
  live reopened = @policy.map(wanted => desk.books.count_reopened_by(wanted)) else 0

  fn save() {
    if desk.set_policy(@policy else return) { frame.close() }
  }

  <dialog.Dialog aria-label="Set the limits" on.close={frame.close()}>
    <form on.submit={save()}>
      <h2>"Set the limits"</h2>
      <LimitField
        label="Meals"
        hint="For one person for a day, whoever paid."
        currency={@currency}
        text={edit @meal}
      />
      <LimitField
        label="Hotels"
        hint="For one person for a night."
        currency={@currency}
        text={edit @hotel}
      />
      <LimitField
        label="Single purchases"
        hint="For anything else. The parts of a split purchase count together."
        currency={@currency}
        text={edit @purchase}
      />
      <label>
        "Currency"
        <select aria-label="Currency" disabled={desk.has_past} value={edit @currency}>
          for choice in Currency.all { <option value={choice.name}>{choice.code}</option> }
        </select>
        <small>
          if desk.has_past {
            "This can’t be changed while there’s a closed month."
          } else {
            "This changes the sign, and converts nothing."
          }
        </small>
      </label>
      if @reopened > 0 {
        <p class="alert warning" role="status">
          "This sends {@reopened.with_noun("decided claim", "decided claims")} back to the queue."
        </p>
      }
      <footer>
        <button type="button" on.click={frame.close()}>"Cancel"</button>
        <button class="primary" disabled={@policy is none}>"Save limits"</button>
      </footer>
    </form>
  </dialog.Dialog>
}

view LimitField(label: Str, hint: Str, currency: Currency, edit text: Text) {
  is_wrong = read_amount(@text, currency) is none

  <label>
    {label}
    <span class="input">
      <span>{currency.sign}</span>
      <input inputmode="decimal" aria-label={label} aria-invalid={is_wrong} value={edit @text}/>
    </span>
    <small class.danger={is_wrong}>
      if is_wrong { "Enter an amount from 0.01 to 10,000,000." } else { {hint} }
    </small>
  </label>
}

fn read_policy(meal: Str, hotel: Str, purchase: Str, currency: Currency) -> Policy? {
  Policy {
    meal: try read_amount(meal, currency),
    hotel: try read_amount(hotel, currency),
    purchase: try read_amount(purchase, currency),
    currency,
  }
}
