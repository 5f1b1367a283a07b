// Allowances as bars: what's approved, what this claim would add, and what else is waiting.
import locale
import time { Date }
import ../desk
import ../rules/expense { Category }
import ../rules/line { Line }
import ../rules/load { Load, Part, loads_for }

table scope(category: Category) -> Str {
  :meal     => "a person a day"
  :hotel    => "a night"
  :purchase => "for one purchase, in all its parts"
}

pub view Gauges(line: Line) {
  category = line.expense.category

  <section class="panel">
    <h3 class="eyebrow">
      "Allowance · {desk.money(desk.review.policy().limit(category))} {scope(category)}"
    </h3>
    for at, load in loads_for(desk.review, line) key at { <Gauge load={load} in_view={line.id}/> }
  </section>
}

pub view Gauge(load: Load, in_view: Size? = none) {
  // The bar has room past the limit, so that going over it shows.
  full = max(load.limit * 5 / 4, load.total())

  <div class="gauge">
    <p>
      <b class="clipped">{owner(load)}</b>
      <span class="money left" class.danger={load.left() < 0}>{balance(load)}</span>
    </p>
    <div class="track" aria-hidden="true">
      for part in load.parts {
        <span class="part {fill(part, in_view)}" style.width="{percent(part.cents, full)}%"></span>
      }
      if load.total() > load.limit {
        <span
          class="overflow"
          style.left="{percent(load.limit, full)}%"
          style.right="{percent(full - load.total(), full)}%"
        ></span>
      }
      <span class="beyond" style.width="{percent(full - load.limit, full)}%"></span>
    </div>
    <ul>
      for part in load.parts {
        <li class="swatch {fill(part, in_view)}">{caption(part, in_view)}</li>
      }
    </ul>
  </div>
}

pub fn balance(load: Load) -> Text {
  "{desk.money(load.left().abs())} {if load.left() < 0 { "over" } else { "left" }}"
}

fn owner(load: Load) -> Text {
  match load.allowance.category {
    :meal => load.allowance.person
    :hotel => "Night of {locale.date(Date.from_day_number(load.allowance.day), :month_and_day)}"
    :purchase => load.allowance.merchant
  }
}

fn caption(part: Part, in_view: Size?) -> Text {
  name = if part.id == in_view { "This claim" } else { "#{part.id + 1}" }
  "{name}: {desk.money(part.cents)} {if part.is_pending { "pending" } else { "approved" }}"
}

fn fill(part: Part, in_view: Size?) -> Literal {
  if not part.is_pending {
    "is-approved"
  } else if part.id == in_view {
    "is-this-claim"
  } else {
    "is-pending"
  }
}

pub fn percent(cents: Int, full: Int) -> F64 { F64(cents * 1000 / full) / 10.0 }
