// The repayment list: a statement for each person, to read, print or download.
import avatar { Avatar }
import browser
import icons { Icon }
import locale
import ../desk
import ../frame
import ../rules/expense { Policy }
import ../rules/line { Line }
import ../rules/repayment { Statement }

// With no `month`, it's the open one's.
pub view Repaying(month: Size? = none) {
  live list = repayment.list_of(desk.review, month)
  live statements = in_name_order(repayment.statements_for(@list.lines))
  live dates = @list.lines.map(line => line.expense.date)
  live pending = @list.lines.count(line => line.is_pending())

  first = @dates.min() else return
  last = @dates.max() else return

  // Two closed months may end on one day, and their files mustn't be mistaken for each other.
  name = month.map(at => desk.name_of(at))
  suffix = name else "{last}"

  <div class="repaying">
    <header class="row">
      <hgroup>
        <h2>
          "Repayment list" if name is some(closed) { ": {closed}" }
        </h2>
        <p class="muted">"{locale.date(first)} to {locale.date(last)}"</p>
      </hgroup>
      <div class="row end exports">
        <button class="ghost" on.click={Window.print()}><Icon name={icons.printer}/>"Print"</button>
        <button
          class="ghost"
          on.click={download(repayment.payments_csv(@list), "payments-{suffix}.csv")}
        >
          <Icon name={icons.download}/>"Totals only"
        </button>
        <button
          class="primary"
          on.click={download(repayment.details_csv(@list), "repayment-list-{suffix}.csv")}
        >
          <Icon name={icons.download}/>"Download with reasons"
        </button>
        if month is none and @pending < @list.lines.size {
          <button on.click={frame.open(:closing)}>
            <Icon name={icons.lock}/>"Close the month"
          </button>
        }
      </div>
    </header>
    if @pending > 0 {
      <p class="alert warning">
        "This isn’t final, with {@pending.with_noun("claim", "claims")} for {desk.money(desk.review.totals.pending)} still pending."
      </p>
    }
    for statement in @statements {
      <PersonsStatement statement={statement} policy={@list.policy}/>
    }
  </div>
}

view PersonsStatement(statement: Statement, policy: Policy) {
  totals = statement.totals

  <section class="panel statement" aria-label={statement.person}>
    <header>
      <Avatar name={statement.person} aria-hidden="true"/>
      <div>
        <h3>{statement.person}</h3>
        <small class="muted">
          "{desk.money(totals.claimed)} claimed · {desk.money(totals.refused)} refused · {desk.money(totals.pending)} pending"
        </small>
      </div>
      <p class="due">
        <span class="eyebrow">"Repay"</span><b class="money">{desk.money(totals.approved)}</b>
      </p>
    </header>
    <ul>
      for line in statement.lines key line.id { <Item line={line} policy={policy}/> }
    </ul>
  </section>
}

view Item(line: Line, policy: Policy) {
  remark = repayment.remark_on(line, policy)

  <li class.cut={line.refused() > 0}>
    <span class="muted">{locale.date(line.expense.date, :month_and_day)}</span>
    <div>
      <button class="plain" on.click={frame.go_to_claim(line.id)}>
        "{line.number()} {line.expense.merchant}"
      </button>
      if remark != "" { <p class="remark">{remark}</p> }
    </div>
    <span class="money amounts">
      if line.refused() > 0 { <del class="muted">{desk.money(line.expense.amount)}</del> }
      if line.is_pending() {
        <span class="muted">"{desk.money(line.pending())} pending"</span>
      } else {
        <span>{desk.money(line.approved())}</span>
      }
    </span>
  </li>
}

fn in_name_order(take statements: List<Statement>) -> List<Statement> {
  locale.sort_by(edit statements, statement => statement.person)
  statements
}

// Excel needs the byte-order mark to read the file as UTF-8.
fn download(text: Str, name: Str) { Files.download(File(["\u{feff}{text}"], name)) }
