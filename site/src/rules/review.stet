// The months laid out for looking things up: each claim with its outcome and its neighbors.
import ./books { Books }
import ./expense { Expense, Policy }
import ./ids { distinct }
import ./ledger { Ledger }
import ./line { Line, Totals, totals_of }
import ./outsiders { are_days_of, days_without_outsiders, weight_without_outsiders }
import ./proofs/sums { sum_within }
import ./shares { Allowance, Shares }
import ./split

part proofs/review

// The ids of a purchase and those that count with it, leaving out any that was refused in full.
// `standing` is their approved and pending amounts together.
pub data Group { parts: List<Size>, approved: Int, standing: Int }

// The ids are those of the wanted lines, once each.
pub spec fn lists(ids: [Size], lines: [Line], wanted: fn(Line) -> Bool) -> Bool {
  (every later, id in ids {
    every earlier in 0..later { ids[earlier] != id }
  })
    and (every id in ids { id < lines.size and wanted(lines[id]) })
    and every line in lines { ids.has(line.id) or not wanted(line) }
}

pub spec fn counts_with(purchase: Expense, line: Line) -> Bool {
  line.standing() > 0 and split.may_be_one_purchase(purchase, line.expense)
}

pub spec fn Group.is_that_of(self, purchase: Expense, lines: [Line]) -> Bool {
  lists(@parts, lines, line => counts_with(purchase, line))
    and @approved
      == lines.sum(line => if counts_with(purchase, line) { line.approved() } else { 0 })
    and @standing == standing_with(purchase, lines)
}

pub spec fn standing_with(purchase: Expense, lines: [Line]) -> Int {
  lines.sum(line => if counts_with(purchase, line) { line.standing() } else { 0 })
}

pub spec fn falls_on(line: Line, day: Int) -> Bool {
  line.expense.day() <= day <= line.expense.last_day()
}

pub spec fn are_numbered(lines: [Line]) -> Bool {
  every id, line in lines { line.id == id }
}

spec fn is_index_of(ids_by_day: Map<Int, List<Size>>, lines: [Line]) -> Bool {
  every day: Int {
    lists(ids_by_day.get(day) else [], lines, line => falls_on(line, day))
  }
}

spec fn are_claimants_of(claimants: Set<Text>, lines: [Line]) -> Bool {
  opaque

  every person: Text {
    claimants.has(person) == any line in lines { line.expense.claimant == person }
  }
}

pub type Review {
  pub readonly ledger: Ledger,
  // Every month's lines. A line's position here is its id.
  pub readonly lines: List<Line>,
  // The open month's totals.
  pub readonly totals: Totals,
  // Each line's group, by its id. A meal's or a stay's is empty.
  pub readonly groups: List<Group>,
  pub readonly claimants: Set<Text>,
  without_outsiders: Shares,
  ids_by_day: Map<Int, List<Size>>,
}
  claim are_numbered(@lines) and @lines.size == @ledger.expenses.size == @groups.size
  // A line's outcome is the ledger's own, and none of those is left out.
  claim every id, line in @lines {
    line.expense == @ledger.expenses[id]
      and identical(line.entry, @ledger.entries.first_where(entry => entry.decision.id == id))
      and line.closed_in == @ledger.past.claims.get(id)?.month
  }
  claim every id, line in @lines { @groups[id].is_that_of(line.expense, @lines) }
  claim are_claimants_of(@claimants, @lines)
  claim are_days_of(@without_outsiders, @lines, @claimants)
  claim is_index_of(@ids_by_day, @lines)

pub spec fn Review.holds(self, line: Line) -> Bool {
  line.id < @lines.size and identical(@lines[line.id], line)
}

pub fn Review.new(books: Books) -> Review {
  claim result.lines.map(line => line.expense) == books.expenses
  claim result.totals.claimed == result.lines_in(none).sum(line => line.expense.amount)
  claim result.totals == totals_of(result.lines_in(none))
  claim result.ledger.expenses == books.expenses and result.policy() == books.policy
  claim identical(result.ledger, books.ledger()) and identical(result.ledger.past, books.past)
  claim result.ledger.decisions() == books.past.decisions() + books.standing()
  claim every id, line in result.lines {
    line.questions == books.questions.filter(question => question.id == id)
      and line.take_offs == books.take_offs.filter(taken => taken.id == id)
  }

  ledger = books.ledger()
  questions = books.questions.group_by(question => question.id)
  take_offs = books.take_offs.group_by(taken => taken.id)
  lines = List.filled_by(books.expenses.size, id => {
    Line(id, ledger, questions.get(id) else [], take_offs.get(id) else [])
  })

  ids_by_day = index_by_day(lines)
  groups = lines.map(line => group_of(line.expense, lines, ids_by_day))
  claimants = Set.of(lines.map(line => line.expense.claimant))
  without_outsiders = days_without_outsiders(lines, claimants)
  totals = totals_of(lines.filter(line => line.closed_in is none))
  Review { ledger, lines, totals, groups, claimants, without_outsiders, ids_by_day }
}

fn group_of(expense: Expense, lines: [Line], ids_by_day: Map<Int, List<Size>>) -> Group {
  proved require are_numbered(lines) and is_index_of(ids_by_day, lines)
  claim result.is_that_of(expense, lines)

  var parts = List<Size>()
  if expense.category == :purchase {
    for day in expense.day() - split.max_days_apart..expense.day() + split.max_days_apart + 1 {
      invariant lists(parts, lines, line => counts_with(expense, line) and line.expense.day() < day)

      prove lists(ids_by_day.get(day) else [], lines, line => falls_on(line, day))
      ids = ids_by_day.get(day) else continue
      found = ids.filter(
        id => lines[id].standing() > 0 and split.may_be_one_purchase(expense, lines[id].expense)
      )
      prove lists(found, lines, line => counts_with(expense, line) and line.expense.day() == day)
      parts += found
    }
  }

  proof sum_of_listed(parts, lines, line => counts_with(expense, line), line => line.approved())
  proof sum_of_listed(parts, lines, line => counts_with(expense, line), line => line.standing())
  Group {
    approved: parts.sum(id => lines[id].approved()),
    standing: parts.sum(id => lines[id].standing()),
    parts,
  }
}

// A stay is listed under each of its nights.
fn index_by_day(lines: [Line]) -> Map<Int, List<Size>> {
  proved require are_numbered(lines)
  claim is_index_of(result, lines)

  var ids = Map<Int, List<Size>>()
  for at, line in lines {
    invariant is_index_of(ids, lines[..at])

    list_under(edit ids, line.id, line.expense.day(), line.expense.last_day())
  }

  ids
}

fn list_under(edit ids: Map<Int, List<Size>>, id: Size, first_day: Int, last_day: Int) {
  claim every day: Int {
    earlier = (old ids).get(day) else []
    (ids.get(day) else []) == if first_day <= day <= last_day { earlier + [id] } else { earlier }
  }

  for day in first_day..last_day + 1 { ids.get_or_insert(day, []).push(id) }
}

pub fn Review.ids_on(self, day: Int, wanted: fn(Line) -> Bool) -> List<Size> {
  claim lists(result, @lines, line => falls_on(line, day) and wanted(line))

  prove lists(@ids_by_day.get(day) else [], @lines, line => falls_on(line, day))
  ids = @ids_by_day.get(day) else return []
  ids.filter(id => wanted(@lines[id]))
}

// The same for several days, with the earliest day's first. A stay is listed just once.
pub fn Review.ids_between(
  self,
  first_day: Int,
  last_day: Int,
  wanted: fn(Line) -> Bool,
) -> List<Size> {
  require first_day <= last_day
  claim lists(result, @lines, line => {
    wanted(line) and line.expense.day() <= last_day and first_day <= line.expense.last_day()
  })

  var found = List<Size>()
  for day in first_day..last_day + 1 {
    invariant every id in found { id < @lines.size }
    invariant every line in @lines {
      found.has(line.id)
        == (wanted(line)
          and max(first_day, line.expense.day()) < day
          and first_day <= line.expense.last_day())
    }

    found += @ids_on(day, wanted)
  }

  distinct(found)
}

// What a claimant's day of meals would come to, if only claimants shared them.
pub fn Review.day_without_outsiders(self, day: Allowance) -> Int {
  claim result == @lines.sum(line => weight_without_outsiders(day, line, @claimants))

  @without_outsiders.get(day) else 0
}

// The lines of a closed month, or with none, those of the open one.
pub fn Review.lines_in(self, month: Size?) -> List<Line> {
  @lines.filter(line => line.closed_in == month)
}

pub fn Review.policy(self) -> Policy { @ledger.spending.policy }

// A closed month's reasons name the limits that it closed under.
pub fn Review.policy_in(self, month: Size?) -> Policy {
  if month is some(at) { @ledger.past.months[at].policy } else { @policy() }
}

pub fn Review.money(self, cents: Int) -> Text { @policy().currency.show(cents) }
