// The dialog that closes the month. It says what will close, and asks for a name.
import widgets/dialog
import widgets/toasts
import ../desk
import ../frame

pub view CloseDialog() {
  live closing = desk.open_lines.filter(line => not line.is_pending())

  var name = desk.books.past.suggest_name(@closing.map(line => line.expense.date)) else ""
  var problem = ""

  fn close() {
    is_closed = desk.close_month(@name) catch refusal { return complain(refusal.message) }
    if not is_closed { return }
    toasts.show("Closed. Its repayment list is under “Past months”.", kind: :success)
    frame.close()
  }

  fn complain(problem: Str) {
    @problem = problem
    Window.focus("month-name")
  }

  closes = @closing.size.with_noun("claim closes", "claims close")
  carried = (desk.open_lines.size - @closing.size).with_noun("claim carries", "claims carry")

  <dialog.Dialog aria-label="Close the month" on.close={frame.close()}>
    <form on.submit={close()}>
      <h2>"Close the month"</h2>
      <p>"{closes}, repaying {desk.money(desk.review.totals.approved)}. {carried} over."</p>
      <p class="muted">
        "A closed claim can’t be reopened or corrected. What it was paid still counts against later claims."
      </p>
      <label>
        "Name"
        <input
          id="month-name"
          autofocus
          aria-invalid={@problem != ""}
          value={edit @name}
          on.input={@problem = ""}
        />
      </label>
      if @problem != "" { <p class="danger" role="alert">{@problem}</p> }
      <footer>
        <button type="button" on.click={frame.close()}>"Cancel"</button>
        <button class="primary">"Close it"</button>
      </footer>
    </form>
  </dialog.Dialog>
}
