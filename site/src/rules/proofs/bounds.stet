// Bounds a usage's total by sums over all of the lines.
import ../expense { Expense }
import ../grounds
import ../review { Review }
import ../same_bill { may_be_same_bill }
import ../shares { Allowance }
import ../usage { Part, Usage, are_true_parts, weight_on }
import ./sums { sum_within }

pub proof fn counts_at_least(review: Review, allowance: Allowance, counted: Usage) {
  require counted.is_true_to(review, allowance)
  claim grounds.asked_at_least(review, allowance) <= counted.parts.sum(part => part.cents)
  claim every line in review.lines {
    if grounds.sure_weight_on(allowance, review, line) > 0 {
      any part in counted.parts { part.id == line.id }
    }
  }

  prove every a: Expense {
    every b: Expense { may_be_same_bill(a, b) == may_be_same_bill(b, a) }
  }

  sum_within(
    review.lines,
    line => Int(line.id),
    line => grounds.sure_weight_on(allowance, review, line),
    counted.parts,
    part => Int(part.id),
    part => part.cents,
  )
}

pub proof fn counts_at_most(review: Review, allowance: Allowance, parts: [Part]) {
  require are_true_parts(parts, allowance, review.lines)
  claim parts.sum(part => part.cents) <= grounds.asked_at_most(review, allowance)

  sum_within(
    parts,
    part => Int(part.id),
    part => part.cents,
    review.lines,
    line => Int(line.id),
    line => weight_on(allowance, line),
  )
}
