// Allowances as bars: what's approved, what this claim would add, and what else is waiting.
import locale
import time { Date }
import ../desk
import ../rules/expense { Category }
import ../rules/line { Line }
import ../rules/usage { Usage, Part, usages_for }

table scope(category: Category) -> Str {
  :meal     => "a person a day"
  :hotel    => "a night"
  :purchase => "for one purchase, in all its parts"
}

pub view Gauges(line: Line) {
  category = line.expense.category

  <section class="panel">
    <h3 class="eyebrow">
      "Allowance · {desk.money(desk.review.policy().limit(category))} {scope(category)}"
    </h3>
    for at, usage in usages_for(desk.review, line) key at {
      <Gauge usage={usage} in_view={line.id}/>
    }
  </section>
}

pub view Gauge(usage: Usage, in_view: Size? = none) {
  // The bar has room past the limit, so that going over it shows.
  full = max(usage.limit * 5 / 4, usage.total())

  <div class="gauge">
    <p>
      <b class="clipped">{owner(usage)}</b>
      <span class="money left" class.danger={usage.left() < 0}>{balance(usage)}</span>
    </p>
    <div class="track" aria-hidden="true">
      for part in usage.parts {
        <span class="part {fill(part, in_view)}" style.width="{percent(part.cents, full)}%"></span>
      }
      if usage.total() > usage.limit {
        <span
          class="overflow"
          style.left="{percent(usage.limit, full)}%"
          style.right="{percent(full - usage.total(), full)}%"
        ></span>
      }
      <span class="beyond" style.width="{percent(full - usage.limit, full)}%"></span>
    </div>
    <ul>
      for part in usage.parts {
        <li class="swatch {fill(part, in_view)}">{caption(part, in_view)}</li>
      }
    </ul>
  </div>
}

pub fn balance(usage: Usage) -> Text {
  "{desk.money(usage.left().abs())} {if usage.left() < 0 { "over" } else { "left" }}"
}

fn owner(usage: Usage) -> Text {
  match usage.allowance.category {
    :meal => usage.allowance.person
    :hotel => "Night of {locale.date(Date.from_day_number(usage.allowance.day), :month_and_day)}"
    :purchase => usage.allowance.merchant
  }
}

fn caption(part: Part, in_view: Size?) -> Text {
  name = if part.id == in_view { "This claim" } else { "#{part.id + 1}" }
  "{name}: {desk.money(part.cents)} {if part.is_pending { "pending" } else { "approved" }}"
}

fn fill(part: Part, in_view: Size?) -> Literal {
  if not part.is_pending {
    "is-approved"
  } else if part.id == in_view {
    "is-this-claim"
  } else {
    "is-pending"
  }
}

pub fn percent(cents: Int, full: Int) -> F64 { F64(cents * 1000 / full) / 10.0 }
