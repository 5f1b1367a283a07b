// The month's totals, written as the sum that they are.
import ../desk
import ../rules/line { Totals }

pub view Tally(totals: Totals) {
  <section class="tally" aria-label="Totals">
    <dl>
      <div><dt class="eyebrow">"Claimed"</dt><dd>{desk.money(totals.claimed)}</dd></div>
      <div>
        <dt class="eyebrow swatch is-approved">"Approved"</dt><dd>{desk.money(totals.approved)}</dd>
      </div>
      <div>
        <dt class="eyebrow swatch is-refused">"Refused"</dt><dd>{desk.money(totals.refused)}</dd>
      </div>
      <div>
        <dt class="eyebrow swatch is-pending">"Pending"</dt><dd>{desk.money(totals.pending)}</dd>
      </div>
    </dl>
    <div class="bar" aria-hidden="true">
      <span class="is-approved" style.flex-grow="{totals.approved}"></span>
      <span class="is-refused" style.flex-grow="{totals.refused}"></span>
      <span class="is-pending" style.flex-grow="{totals.pending}"></span>
    </div>
  </section>
}
