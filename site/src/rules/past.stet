// The closed months. Their claims stay among the month's expenses, and so keep their numbers. This
// records what became of each, so that no later limit or decision has a say in it.
import json { Json }
import time { Date }
import unicode
import ./decision { Decision, Words }
import ./expense { Expense, Policy }
import ./ledger { Entry }
import ./shares { Shares, shares_of }

// The limits are those that it closed under, which its reasons name.
pub data ClosedMonth { name: Words, policy: Policy }

pub data ClosedClaim {
  // Its position among the closed months.
  month: Size,
  decision: Decision,
  // The cents of each share that its allowance had room for, in the order of the shares.
  fitted: List<Size>,
}

// Returns none if the record can't be this expense's.
pub fn ClosedClaim.fitted_for(self, expense: Expense) -> Shares? {
  allowances = shares_of(expense).keys()
  if allowances.size != @fitted.size { return none }

  var fitted = Shares()
  for at, allowance in allowances { fitted[allowance] = @fitted[at] }

  fitted
}

pub type Past {
  // The oldest is first.
  pub readonly months: List<ClosedMonth> = [],
  // Since this is a map by their ids, no claim can be in two months.
  pub readonly claims: Map<Size, ClosedClaim> = Map(),
  // How many lines there were at the last closing. Those that didn't close were carried over.
  pub readonly line_count: Size = 0,
}
  claim every id, closed in @claims {
    closed.decision.id == id and id < @line_count and closed.month < @months.size
  }

pub Past is Json

pub fn Past.new() -> Past { Past {} }

pub fn Past.has(self, id: Size) -> Bool { @claims.has(id) }

pub spec fn Past.decisions(self) -> [Decision] { @claims.values().map(closed => closed.decision) }

pub fn Past.has_name(self, name: Str) -> Bool {
  @months.any(month => key_of(month.name) == key_of(name))
}

// Two names that look alike on the page are one.
fn key_of(name: Str) -> Text { unicode.name_key(name).words().list().join(" ") }

// The calendar month that has most of the dates, or the latest on a tie. It's numbered if it's
// used.
pub fn Past.suggest_name(self, dates: [Date]) -> Text? {
  var counts = Map<(Int, Int), Int>()
  for date in dates { counts.increment((date.year, date.month)) }

  (year, month) = try counts.keys().max_by(key => (counts[key], key))
  plain = "{time.month_names[month - 1]} {year}"
  var name = plain, number = 1
  while @has_name(name) {
    number += 1
    name = "{plain} ({number})"
  }

  name
}

pub fn Past.add(edit self, month: ClosedMonth, entries: [Entry], line_count: Size) {
  require line_count >= @line_count
  require every entry in entries { entry.decision.id < line_count }

  @line_count = line_count
  @months.push(month)
  for entry in entries {
    fitted = shares_of(entry.expense).keys().map(allowance => Size(entry.fitted[allowance]))
    @claims[entry.decision.id] = ClosedClaim {
      month: @months.size - 1,
      decision: entry.decision,
      fitted,
    }
  }
}
