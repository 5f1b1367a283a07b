// The first screen, for as long as the open month has no lines.
import ../desk
import ../frame
import ../loading/sample

pub view Welcome() {
  <section class="welcome">
    if desk.is_unreadable {
      <p class="alert danger">
        "The month that was saved here can’t be read. Load its lines again."
      </p>
    }
    <p class="eyebrow">"Expense claim approvals"</p>
    <h2>"Every claim looks fine " <em>"on its own."</em></h2>
    <p class="lead">
      "Load your team’s expenses, and see each one beside the claims that make it doubtful. "
      "You finish with a repayment list that has a reason for every cut."
    </p>
    <div class="row">
      <button class="primary" on.click={_ = desk.start_month(sample.as_sheet())}>
        "Try a sample month"
      </button>
      <button on.click={frame.open(:loader)}>"Load your expenses"</button>
    </div>
    <small class="muted">"Nothing leaves this browser."</small>
    <ul class="catches">
      <Catch title="A split purchase" slips={[("Monitor", "$389.00"), ("Arm and dock", "$274.50")]}>
        "Each is under the $500 limit. They’re from one shop, on one day."
      </Catch>
      <Catch
        title="A meal claimed twice"
        slips={[("Ana, with Ben", "$248.00"), ("Ben, with Ana", "$248.00")]}
      >
        "Two colleagues hand in the same dinner, with the same guests."
      </Catch>
      <Catch
        title="A limit crossed in steps"
        slips={[("Her own two meals", "$45.15"), ("Dinner, as a guest", "$48.50")]}
      >
        "No meal comes near the $75 daily limit, but the day is over it."
      </Catch>
    </ul>
  </section>
}

// The sample isn't offered here, since its claims would count with the real ones.
pub view NextMonth() {
  <section class="welcome">
    <h2>"Ready for the next month."</h2>
    <p class="lead">
      "Load the next file. Its claims are checked against all that the closed months paid."
    </p>
    <div class="row">
      <button class="primary" on.click={frame.open(:loader)}>"Load the next file"</button>
      <button on.click={frame.go_to(:past_months)}>"See past months"</button>
    </div>
  </section>
}

view Catch(title: Str, slips: [(Text, Text)], children: view()) {
  <li>
    <div class="slips">
      for (what, amount) in slips key what { <p><span>{what}</span><b>{amount}</b></p> }
    </div>
    <h3>{title}</h3>
    <p class="muted">children()</p>
  </li>
}
