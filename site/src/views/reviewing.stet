// The main screen: the queue, and one claim from it.
import icons { Icon }
import ../desk
import ../drafting
import ../frame
import ../rules/doubts/doubt { Doubt }
import ../rules/line { Line }
import ./deciding { Deciding, Outcome }
import ./evidence { Doubts }
import ./gauges { Gauges }
import ./piles { Piles }
import ./questions { Questions }
import ./receipt { Receipt }

pub view Reviewing() {
  <div class="reviewing">
    <div id="claim" tabindex="-1">
      if desk.current is some(id) {
        line = desk.review.lines[id]
        // Another tab may put a different claim at this id, which mustn't inherit an open dialog.
        <OneClaim key={drafting.claim_key_of(line)} line={line} doubts={desk.places[id].doubts}/>
      } else {
        <Finished/>
      }
    </div>
    <Piles/>
  </div>
}

view OneClaim(line: Line, doubts: [Doubt]) {
  <article aria-label="Claim {line.number()}">
    // The guests dialog closes if another tab decides the claim or corrects it first.
    <div class="paper"><Receipt key={(copy line.expense, line.is_pending())} line={line}/></div>
    <div class="evidence">
      <Questions line={line}/>
      <Doubts line={line} doubts={doubts}/>
      <Gauges line={line}/>
    </div>
    <div class="actions">
      if line.entry is some(entry) {
        <Outcome line={line} entry={entry}/>
      } else {
        <Deciding line={line}/>
      }
    </div>
  </article>
}

view Finished() {
  asked = desk.places.count(place => place.pile == :asked)

  <section class="panel finished">
    <Icon name={icons.badge_check} class="seal"/>
    <h2>
      if asked == 0 { "Every claim is decided." } else { "That’s all for now." }
    </h2>
    <p class="muted">
      "You’ve approved {desk.money(desk.review.totals.approved)} and refused {desk.money(desk.review.totals.refused)}."
      if asked > 0 {
        " You’re waiting to hear about {asked.with_noun("claim", "claims")}."
      }
    </p>
    <button class="primary" on.click={frame.go_to(:repayment)}>"See the repayment list"</button>
  </section>
}
