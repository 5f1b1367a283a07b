// Everyone's meal or hotel allowance for every day that the open month draws on.
import fields
import locale
import time { Date }
import extra/data_table { Column }
import ../desk
import ../rules/expense { Category }
import ../rules/usage { allowances_in, usage_of }
import ../rules/shares { Allowance }
import ./evidence { Related }
import ./gauges { Gauge, balance, percent }

data Person { name: Text, is_guest: Bool }
pub Person is fields.Fields

pub view Allowances() {
  var category = Category.meal
  var picked: Allowance? = none

  live used = allowances_in(desk.open_lines, @category)
  live table = data_table.table(
    people_in(@used),
    person => person.name,
    columns_for(@used),
    default_sort: "name",
    is_paged: false,
  )
  live shown: Allowance? = if @picked is some(one) and @used.has(one) {
    one
  } else {
    fullest(@used)
  }

  <div class="allowances">
    <section class="panel">
      <div class="row">
        <div class="segmented" role="group" aria-label="Kind of allowance">
          for choice in [Category.meal, :hotel] {
            <button aria-pressed={@category == choice} on.click={@category = choice}>
              "{choice.label}s"
            </button>
          }
        </div>
        <small class="swatch is-approved end">"Approved"</small>
        <small class="swatch is-pending">"Pending (+)"</small>
        <small class="swatch is-refused">
          "Together over the {desk.money(desk.review.policy().limit(@category))} limit"
        </small>
      </div>
      <data_table.Table
        table={@table}
        label="Allowances"
        empty="There are no such claims this month."
        cards={false}
        class="pin-first"
        style.max-height="65vh"
      >
        view cell(person, field) {
          if field.to_int() is some(day) {
            allowance = Allowance { category: @category, person: person.name, day }
            if @used.has(allowance) {
              <Day
                allowance={allowance}
                is_shown={@shown == allowance}
                on.pick={@picked = allowance}
              />
            }
          } else {
            {person.name}
            if person.is_guest { <small class="muted">" guest"</small> }
          }
        }
      </data_table.Table>
    </section>
    if @shown is some(allowance) { <Breakdown allowance={allowance}/> }
  </div>
}

view Day(allowance: Allowance, is_shown: Bool, on.pick) {
  usage = usage_of(desk.review, allowance)
  full = max(usage.limit, usage.total())

  <button
    class="plain day"
    class.crossed={usage.total() > usage.limit}
    aria-pressed={is_shown}
    aria-label="{allowance.person}, {short_date(allowance.day)}: {balance(usage)}"
    on.click={on.pick()}
  >
    <span class="balance">{balance(usage)}</span>
    <span class="level">
      <span class="is-approved" style.width="{percent(usage.approved(), full)}%"></span>
      <span class="is-pending" style.width="{percent(usage.pending(), full)}%"></span>
    </span>
    if usage.pending() > 0 { <small>"+{desk.money(usage.pending())}"</small> }
  </button>
}

view Breakdown(allowance: Allowance) {
  <section class="panel breakdown">
    <h2>{locale.date(Date.from_day_number(allowance.day), :full)}</h2>
    <Gauge usage={usage_of(desk.review, allowance)}/>
    for id in desk.review.ids_on(allowance.day, line => line.shares.has(allowance)) {
      <Related id={id}/>
    }
  </section>
}

fn people_in(used: [Allowance]) -> List<Person> {
  team = desk.review.claimants
  Map
    .of(used, one => (one.person, Person { name: one.person, is_guest: not team.has(one.person) }))
    .values()
}

// A day's column is named by its number.
fn columns_for(used: [Allowance]) -> List<Column> {
  var columns: List<Column> = [data_table.column("name", "Person", width: 130)]
  for day in Set.of(used.map(one => one.day).sorted()) {
    columns.push(
      data_table.column(
        "{day}",
        short_date(day),
        width: 86,
        cell_class: "day-cell",
        has_data: false,
      )
    )
  }

  columns
}

fn fullest(used: [Allowance]) -> Allowance? {
  used.max_by(one => usage_of(desk.review, one).total())
}

fn short_date(day: Int) -> Text { locale.date(Date.from_day_number(day), :month_and_day) }
