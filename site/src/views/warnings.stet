// What the manager is told before a payment that needs a tick or a reason, on the claim's page and
// in the dialog that takes something off.
import ../desk
import ../drafting
import ../rules/line { Line }

// The children come between the warning and the tick.
pub view PaidAlready(line: Line, by: Size, children: view() = view() {}) {
  <p><b class="danger">"Claim {desk.review.lines[by].number()} already pays for this bill."</b></p>
  children()
  <label>
    <input
      type="checkbox"
      checked={drafting.note_on(line).is_separate_bill}
      on.change={drafting.mark_separate(line, checked)}
    />
    "It’s a separate bill"
  </label>
}

pub view OverLimit(excess: Int, of: Str) {
  if excess > 0 {
    <p class="excess">
      <b class="warning">"{desk.money(excess)} of {of} is over the limit."</b>
      " Approving it needs a reason."
    </p>
  }
}
