// The closed months. Their claims stay among the books' expenses, and so keep their numbers. This
// records what became of each, so that no later limit or decision has a say in it.
import json { Json }
import time { Date }
import unicode
import ./decision { Decision, Words }
import ./expense { Expense, Policy }
import ./ledger { Entry, decisions_in }
import ./lookup { ids_differ }
import ./shares { Allowance, Shares, draws_on, shares_of }

// The limits are those that it closed under, which its reasons name.
pub data ClosedMonth { name: Words, policy: Policy }

pub data ClosedClaim {
  // Its position among the closed months.
  month: Size,
  decision: Decision,
  // The cents of each share that its allowance had room for, in the order of the shares.
  fitted: List<Size>,
}

// Returns none if the record can't be this expense's.
pub fn ClosedClaim.fitted_for(self, expense: Expense) -> Shares? {
  claim (result is none) == (shares_of(expense).size != @fitted.size)
  claim if result is some(fitted) {
    (every allowance: Allowance { fitted.has(allowance) == draws_on(expense, allowance) })
      and every at, allowance in shares_of(expense).keys() {
        fitted.get(allowance) == Int(@fitted[at])
      }
  }

  allowances = shares_of(expense).keys()
  if allowances.size != @fitted.size { return none }

  var fitted = Shares()
  for at, allowance in allowances { fitted[allowance] = @fitted[at] }

  fitted
}

pub spec fn ClosedClaim.is_record_of(self, entry: Entry) -> Bool {
  @decision == entry.decision
    and shares_of(entry.expense) returns _
    and @fitted.size == shares_of(entry.expense).size
    and every at, allowance in shares_of(entry.expense).keys() {
      entry.fitted.get(allowance) == Int(@fitted[at])
    }
}

pub type Past {
  // The oldest is first.
  pub readonly months: List<ClosedMonth> = [],
  // Since this is a map by their ids, no claim can be in two months.
  pub readonly claims: Map<Size, ClosedClaim> = Map(),
  // How many lines there were at the last closing. Those that didn't close were carried over.
  pub readonly line_count: Size = 0,
}
  claim every id, closed in @claims {
    closed.decision.id == id and id < @line_count and closed.month < @months.size
  }

pub Past is Json

pub fn Past.new() -> Past { Past {} }

pub fn Past.has(self, id: Size) -> Bool { @claims.has(id) }

pub spec fn Past.decisions(self) -> [Decision] { @claims.values().map(closed => closed.decision) }

// Whether an entry is a closed claim's, just as it was recorded.
pub spec fn Past.records(self, entry: Entry) -> Bool {
  @claims.get(entry.decision.id) is some(closed) and closed.is_record_of(entry)
}

// No closed month has lost or gained a claim since `earlier`, or had one changed.
pub spec fn Past.keeps(self, earlier: Past) -> Bool {
  @months.starts_with(earlier.months)
    and (every id, closed in earlier.claims { @claims.get(id) == closed })
    and every id, closed in @claims { earlier.has(id) or closed.month >= earlier.months.size }
}

pub fn Past.has_name(self, name: Str) -> Bool {
  @months.any(month => month_key_of(month.name) == month_key_of(name))
}

// Two names that look alike on the page are one.
fn month_key_of(name: Str) -> Text { unicode.name_key(name).words().list().join(" ") }

// The calendar month that has most of the dates, or the latest on a tie. It's numbered if it's
// used.
pub fn Past.suggest_name(self, dates: [Date]) -> Text? {
  var counts = Map<(Int, Int), Int>()
  for date in dates { counts.increment((date.year, date.month)) }

  (year, month) = try counts.keys().max_by(key => (counts[key], key))
  plain = "{time.month_names[month - 1]} {year}"
  var name = plain, number = 1
  while @has_name(name) {
    number += 1
    name = "{plain} ({number})"
  }

  name
}

pub fn Past.add(edit self, month: ClosedMonth, entries: [Entry], line_count: Size) {
  require line_count >= @line_count
  proved require ids_differ(entries)
  proved require every entry in entries {
    entry.decision.id < line_count and not @has(entry.decision.id)
  }

  claim @keeps(old self) and @months == old @months + [month] and @line_count == line_count
  claim @decisions() == (old self).decisions() + decisions_in(entries)
  claim every entry in entries { @records(entry) }

  @line_count = line_count
  @months.push(month)
  for at, entry in entries {
    invariant @decisions() == (old self).decisions() + decisions_in(entries[..at])
    invariant every one in entries[at..] { not @claims.has(one.decision.id) }

    @claims[entry.decision.id] = record_of(entry, @months.size - 1)
  }
}

fn record_of(entry: Entry, month: Size) -> ClosedClaim {
  claim result.month == month and result.is_record_of(entry)

  fitted = shares_of(entry.expense).keys().map(allowance => Size(entry.fitted[allowance]))
  ClosedClaim { month, decision: entry.decision, fitted }
}
