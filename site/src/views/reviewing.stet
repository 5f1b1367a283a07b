// The main screen: the queue, and one claim from it.
import ../desk
import ../rules/doubts { Doubt }
import ../rules/line { Line }
import ./deciding { Deciding, Outcome }
import ./evidence { Doubts }
import ./gauges { Gauges }
import ./piles { Piles }
import ./questions { Questions }
import ./receipt { Receipt }

pub view Reviewing() {
  <div class="reviewing">
    <div id="claim" tabindex="-1">
      if desk.current is some(id) {
        <OneClaim key={id} line={desk.review.lines[id]} doubts={desk.places[id].doubts}/>
      }
    </div>
    <Piles/>
  </div>
}

view OneClaim(line: Line, doubts: [Doubt]) {
  <article aria-label="Claim {line.number()}">
    <div class="paper"><Receipt line={line}/></div>
    <div class="evidence">
      <Questions line={line}/>
      <Doubts doubts={doubts}/>
      <Gauges line={line}/>
    </div>
    <div class="actions">
      if line.entry is some(entry) {
        <Outcome line={line} entry={entry}/>
      } else {
        <Deciding line={line}/>
      }
    </div>
  </article>
}
