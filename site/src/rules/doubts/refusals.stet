// The doubts that paying a claim would repay something that the manager has refused.
import ../grounds
import ../ids { distinct }
import ../line { Line }
import ../review { Review, lists }
import ../same_bill { max_days_between_copies, may_be_same_bill, may_be_same_visit }
import ./doubt { Doubt }
import ./wording

// Two rules raise this one doubt. If both do, it has the closed copies first, and their sentence.
pub fn refused_before(review: Review, line: Line) -> Doubt? {
  claim (result is not none)
    == any other in review.lines { grounds.was_refused_before(line, other) }
  claim if result is some(doubt) {
    doubt.kind == :refused_before
      and lists(doubt.related, review.lines, other => grounds.was_refused_before(line, other))
  }

  if not line.is_pending() { return none }
  copies = closed_refused_copies(review, line)
  visits = earlier_cut_visits(review, line)
  related = distinct(copies + visits)
  if related.is_empty() { return none }

  detail = if copies.is_empty() { wording.follows_refusal } else { wording.copies_closed_refusal }
  Doubt { kind: :refused_before, detail, related }
}

// The claims that a closed month refused in full, and that may be the same bill as this one.
fn closed_refused_copies(review: Review, line: Line) -> List<Size> {
  claim lists(result, review.lines, other => grounds.copies_closed_refusal(line, other))

  day = line.expense.day()
  review.ids_between(day - max_days_between_copies, day + max_days_between_copies, other => {
    other.is_closed() and other.approved() == 0 and may_be_same_bill(line.expense, other.expense)
  })
}

// The lower-numbered claims, open or closed, that were cut and may be from the same visit.
fn earlier_cut_visits(review: Review, line: Line) -> List<Size> {
  claim lists(result, review.lines, other => grounds.follows_refusal(line, other))

  review.ids_on(line.expense.day(), other => {
    other.id < line.id and other.refused() > 0 and may_be_same_visit(line.expense, other.expense)
  })
}

pub fn taken_off_before(review: Review, line: Line) -> Doubt? {
  claim (result is not none) == grounds.was_taken_off_before(line)
  claim if result is some(doubt) { doubt.kind == :taken_off_before }

  if not line.is_pending() { return none }
  Doubt {
    kind: :taken_off_before,
    detail: wording.taken_off_before(review, try line.take_offs.last()),
  }
}
