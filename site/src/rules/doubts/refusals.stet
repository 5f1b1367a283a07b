// The doubts that paying a claim would repay something that the manager has refused.
import ../grounds
import ../ids { distinct }
import ../line { Line }
import ../review { Review, lists }
import ../same_bill { may_be_same_bill, may_be_same_visit }
import ./doubt { Doubt }
import ./wording

pub fn refused_before(review: Review, line: Line) -> Doubt? {
  claim (result is not none)
    == any other in review.lines { grounds.was_refused_before(line, other) }
  claim if result is some(doubt) {
    doubt.kind == :refused_before
      and lists(doubt.related, review.lines, other => grounds.was_refused_before(line, other))
  }

  if not line.is_pending() { return none }
  day = line.expense.day()
  copies = refused_copies(review, line, day - 1)
    + refused_copies(review, line, day)
    + refused_copies(review, line, day + 1)
  visits = review.ids_on(day, other => {
    other.id < line.id and other.refused() > 0 and may_be_same_visit(line.expense, other.expense)
  })

  prove lists(visits, review.lines, other => grounds.follows_refusal(line, other))
  prove every id in copies { id < review.lines.size }
  prove every other in review.lines {
    copies.has(other.id) == grounds.copies_closed_refusal(line, other)
  }

  related = distinct(copies + visits)
  if related.is_empty() { return none }

  detail = if copies.is_empty() { wording.follows_refusal } else { wording.copies_closed_refusal }
  Doubt { kind: :refused_before, detail, related }
}

fn refused_copies(review: Review, line: Line, day: Int) -> List<Size> {
  review.ids_on(day, other => {
    other.is_closed() and other.approved() == 0 and may_be_same_bill(line.expense, other.expense)
  })
}

pub fn taken_off_before(review: Review, line: Line) -> Doubt? {
  claim (result is not none) == grounds.was_taken_off_before(line)
  claim if result is some(doubt) { doubt.kind == :taken_off_before }

  if not line.is_pending() { return none }
  Doubt {
    kind: :taken_off_before,
    detail: wording.taken_off_before(review, try line.take_offs.last()),
  }
}
