// The doubts that another claim may be for the same thing: one bill, one party or one night.
import ../expense { Expense }
import ../grounds
import ../line { Line }
import ../review { Review, lists }
import ../same_bill { max_days_between_copies, may_be_same_bill }
import ./doubt { Doubt }
import ./wording

pub fn claimed_twice(review: Review, line: Line) -> Doubt? {
  claim (result is not none) == grounds.has_copy(review, line)
  claim if result is some(doubt) {
    doubt.kind == :claimed_twice
      and lists(doubt.related, review.lines, other => grounds.is_copy(line, other))
  }

  related = others_within(max_days_between_copies, review, line, other => {
    may_be_same_bill(line.expense, other)
  })

  other = review.lines[try related.first()].expense
  Doubt { kind: :claimed_twice, detail: wording.claimed_twice(line.expense, other), related }
}

pub fn same_guests(review: Review, line: Line) -> Doubt? {
  proved require line.expense.category == :meal
  claim (result is not none) == any other in review.lines { grounds.shares_guests(line, other) }
  claim if result is some(doubt) {
    doubt.kind == :same_guests
      and lists(doubt.related, review.lines, other => grounds.shares_guests(line, other))
  }

  related = others_within(0, review, line, other => {
    in_common = line.shares.count((allowance, _) => other.has_diner(allowance.person))
    in_common >= 2
      and other.claimant != line.expense.claimant
      and not may_be_same_bill(line.expense, other)
  })

  if related.is_empty() { return none }
  Doubt { kind: :same_guests, detail: wording.same_guests, related }
}

pub fn same_night(review: Review, line: Line) -> Doubt? {
  proved require line.expense.category == :hotel
  claim (result is not none) == any other in review.lines { grounds.shares_a_night(line, other) }
  claim if result is some(doubt) {
    doubt.kind == :same_night
      and lists(doubt.related, review.lines, other => grounds.shares_a_night(line, other))
  }

  related = others_within(0, review, line, other => {
    other.category == :hotel
      and other.claimant == line.expense.claimant
      and not may_be_same_bill(line.expense, other)
  })

  if related.is_empty() { return none }
  Doubt { kind: :same_night, detail: wording.same_night(line.expense), related }
}

// Returns the ids of the wanted claims within some days of this one's.
fn others_within(days: Int, review: Review, line: Line, wanted: fn(Expense) -> Bool) -> List<Size> {
  require days >= 0
  claim lists(result, review.lines, other => {
    grounds.is_other(line, other)
      and wanted(other.expense)
      and other.expense.day() <= line.expense.last_day() + days
      and line.expense.day() <= other.expense.last_day() + days
  })

  review.ids_between(line.expense.day() - days, line.expense.last_day() + days, other => {
    other.id != line.id and other.standing() > 0 and wanted(other.expense)
  })
}
