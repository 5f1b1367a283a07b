// A month laid out for looking things up: each claim with its outcome and its neighbors.
import ./expense { Expense, Policy }
import ./ledger { Ledger }
import ./line { Line, Totals, totals_of }
import ./month { Month }
import ./split

// The ids of a purchase and those that count with it, leaving out any that was refused in full.
// `standing` is their approved and pending amounts together.
pub data Group { parts: List<Size>, approved: Int, standing: Int }

pub type Review {
  pub readonly ledger: Ledger,
  // A line's position here is its id.
  pub readonly lines: List<Line>,
  pub readonly totals: Totals,
  // Each line's group, by its id. A meal's or a stay's is empty.
  pub readonly groups: List<Group>,
  ids_by_day: Map<Int, List<Size>>,
}

pub fn Review.new(month: Month) -> Review {
  claim result.lines.map(line => line.expense) == month.expenses
  claim result.totals.claimed == month.expenses.sum(expense => expense.amount)

  // A line's outcome is the ledger's own, and none of those is left out.
  claim every id, line in result.lines {
    line.entry == result.ledger.entries.first_where(entry => entry.decision.id == id)
  }

  ledger = month.ledger()
  lines = List.filled_by(month.expenses.size, id => Line(id, ledger, month.questions))
  ids_by_day = index_by_day(lines)
  groups = lines.map(line => group_of(line.expense, lines, ids_by_day))
  Review { totals: totals_of(lines), groups, ids_by_day, ledger, lines }
}

fn group_of(expense: Expense, lines: [Line], ids_by_day: Map<Int, List<Size>>) -> Group {
  var parts = List<Size>()
  if expense.category == :purchase {
    for offset in -split.max_days_apart..=split.max_days_apart {
      ids = ids_by_day.get(expense.day() + offset) else continue
      parts += ids.filter(
        id => lines[id].standing() > 0 and split.may_be_one_purchase(expense, lines[id].expense)
      )
    }
  }

  Group {
    approved: parts.sum(id => lines[id].approved()),
    standing: parts.sum(id => lines[id].standing()),
    parts,
  }
}

// A stay is listed under each of its nights.
fn index_by_day(lines: [Line]) -> Map<Int, List<Size>> {
  var ids = Map<Int, List<Size>>()
  for line in lines {
    for day in Set.of(line.shares.map((allowance, _) => allowance.day)) {
      ids.get_or_insert(day, []).push(line.id)
    }
  }

  ids
}

pub fn Review.ids_on(self, day: Int, wanted: fn(Line) -> Bool) -> List<Size> {
  ids = @ids_by_day.get(day) else return []
  ids.filter(id => wanted(@lines[id]))
}

pub fn Review.policy(self) -> Policy { @ledger.spending.policy }

pub fn Review.money(self, cents: Int) -> Text { @policy().currency.show(cents) }
