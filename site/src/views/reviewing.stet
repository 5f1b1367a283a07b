// The main screen: the queue, and one claim from it.
import ../desk
import ../rules/line { Line }
import ./piles { Piles }
import ./receipt { Receipt }

pub view Reviewing() {
  <div class="reviewing">
    <div id="claim" tabindex="-1">
      if desk.current is some(id) {
        <OneClaim key={id} line={desk.review.lines[id]}/>
      }
    </div>
    <Piles/>
  </div>
}

view OneClaim(line: Line) {
  <article aria-label="Claim {line.number()}">
    <div class="paper"><Receipt line={line}/></div>
  </article>
}
