// The dialog that takes an amount off a claim, and says beforehand what that leaves to repay.
import widgets/dialog
import ../desk
import ../drafting
import ../loading/cells { read_amount }
import ../rules/decision { Item }
import ../rules/line { Line }
import ./warnings { OverLimit, PaidAlready }

pub view TakeOffDialog(line: Line, paid_copy: Size?, on.close) {
  var amount = ""
  var item: Item? = none
  var problem = ""

  live cents = read_amount(@amount, desk.review.policy().currency)
  live rest = line.expense.less(try @cents)
  live excess = @rest.map(bill => drafting.excess(bill)) else 0

  fn confirm() {
    taken = @cents else return complain("Enter an amount of at least a cent, such as 12.50.")
    chosen = @item else return complain("Choose what that was for.")
    drafting.submit(line, :take_off(taken, chosen)) catch refusal { complain(refusal.message) }
  }

  // On a phone the problem may be below the edge of the dialog.
  fn complain(problem: Str) {
    @problem = problem
    Window.scroll_into_view("take-off-buttons")
  }

  <dialog.Dialog aria-label="Take off part of the claim" on.close={on.close()}>
    <form on.submit={confirm()} on.input={@problem = ""}>
      <h2>"Take off part of {desk.money(line.expense.amount)}"</h2>
      <label>
        "Amount"
        <span class="input">
          <span>{desk.review.policy().currency.sign}</span>
          <input inputmode="decimal" aria-label="Amount" autofocus value={edit @amount}/>
        </span>
        <small role="status">
          if @rest is some(bill) {
            "That leaves " <b>{desk.money(bill.amount)}</b> " to repay."
          } else {
            "At least a cent, and less than the claim."
          }
        </small>
      </label>
      <fieldset>
        <legend>"What was it for?"</legend>
        for choice in Item.all {
          <label>
            <input type="radio" name="item" checked={@item == choice} on.change={@item = choice}/>
            {choice.label}
          </label>
        }
      </fieldset>
      if paid_copy is some(id) { <PaidAlready line={line} by={id}/> }
      <OverLimit excess={@excess} of="the rest"/>
      <label>
        "Reason or note"
        <textarea
          rows="2"
          value={drafting.note_on(line).text}
          on.input={drafting.write(line, value)}
        ></textarea>
      </label>
      if @problem != "" { <p class="danger" role="alert">{@problem}</p> }
      <footer id="take-off-buttons">
        <button type="button" on.click={on.close()}>"Cancel"</button>
        <button class="primary">"Confirm"</button>
      </footer>
    </form>
  </dialog.Dialog>
}
