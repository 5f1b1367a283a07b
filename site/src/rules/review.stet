// A month laid out for looking things up: each claim with its outcome and its neighbors.
import ./expense { Policy }
import ./ledger { Ledger }
import ./line { Line, Totals, totals_of }
import ./month { Month }

pub type Review {
  pub readonly ledger: Ledger,
  // A line's position here is its id.
  pub readonly lines: List<Line>,
  pub readonly totals: Totals,
  ids_by_day: Map<Int, List<Size>>,
}

pub fn Review.new(month: Month) -> Review {
  claim result.lines.map(line => line.expense) == month.expenses
  claim result.totals.claimed == month.expenses.sum(expense => expense.amount)

  // A line's outcome is the ledger's own, and none of those is left out.
  claim every id, line in result.lines {
    line.entry == result.ledger.entries.first_where(entry => entry.decision.id == id)
  }

  ledger = month.ledger()
  lines = List.filled_by(month.expenses.size, id => Line(id, ledger, month.questions))
  Review { totals: totals_of(lines), ids_by_day: index_by_day(lines), ledger, lines }
}

// A stay is listed under each of its nights.
fn index_by_day(lines: [Line]) -> Map<Int, List<Size>> {
  var ids = Map<Int, List<Size>>()
  for line in lines {
    for day in Set.of(line.shares.map((allowance, _) => allowance.day)) {
      ids.get_or_insert(day, []).push(line.id)
    }
  }

  ids
}

pub fn Review.ids_on(self, day: Int, wanted: fn(Line) -> Bool) -> List<Size> {
  ids = @ids_by_day.get(day) else return []
  ids.filter(id => wanted(@lines[id]))
}

pub fn Review.policy(self) -> Policy { @ledger.spending.policy }

pub fn Review.money(self, cents: Int) -> Text { @policy().currency.show(cents) }
