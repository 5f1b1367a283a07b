// The queue: every open claim, in the pile where it belongs.
import ../desk
import ../rules/queue { Pile, Place }

pub view Piles() {
  <nav class="piles" aria-label="Queue" tabindex="-1">
    for pile in Pile.all {
      places = desk.places.filter(place => place.pile == pile)
      if places.is_empty() or pile == :closed { continue }
      <section class="pile-{pile.name}">
        <header>
          <h2 class="eyebrow">"{pile.label} · {places.size}"</h2>
          if pile == :clear {
            <button class="small" on.click={desk.approve_clear_claims()}>"Approve all"</button>
          }
        </header>
        for place in places { <Stub place={place}/> }
      </section>
    }
  </nav>
}

view Stub(place: Place) {
  line = desk.review.lines.get(place.id) else return

  <button
    class="plain stub"
    id="stub-{place.id + 1}"
    aria-current={if desk.current == place.id { "true" }}
    on.click={desk.show(place.id)}
  >
    <b class="clipped">{line.expense.merchant}</b>
    <span class="money">{desk.money(line.expense.amount)}</span>
    <small class="clipped muted">"{line.number()} {line.expense.claimant}"</small>
    if line.status() != :waiting {
      <small class={line.status().tone}>{line.status().label}</small>
    } else if place.doubts.first() is some(doubt) {
      <small class={doubt.kind.tone}>{doubt.kind.label}</small>
    }
  </button>
}
