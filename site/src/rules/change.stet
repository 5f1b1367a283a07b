// Says which decisions a change to the books has to leave alone. None of this is built.
import ./decision { Decision }
import ./expense { Expense }
import ./proofs/sums { sum_within }
import ./shares { Allowance, draws_on }
import ./split { may_be_one_purchase }
import ./terms { Terms }

part proofs/change

pub spec data Change { before: Terms, after: Terms, reopened: Size? }

// A line that's changed is reopened if it was approved, trimmed or part paid, since that was about
// other allowances. A rejection used none, so it isn't.
pub spec fn Change.reopens(self, decision: Decision) -> Bool {
  is_same = @after.expenses.get(decision.id) == @before.expenses.get(decision.id)
  decision.id == @reopened or not (is_same or decision.verdict == :reject)
}

// Of the decisions that `stood`, every one that the change has no cause to undo is `kept`.
pub spec fn Change.spares_the_rest(self, stood: [Decision], kept: [Decision]) -> Bool {
  every at, decision in stood {
    kept.has(decision) or @reopens(decision) or @may_unsettle(stood[..at], decision, kept)
  }
}

pub spec fn Change.may_unsettle(
  self,
  earlier: [Decision],
  decision: Decision,
  kept: [Decision],
) -> Bool {
  expense = @before.expenses.get(decision.id) else return false
  rise = @after.policy.limit(expense.category) - @before.policy.limit(expense.category)
  match decision.verdict {
    :reject => loses_original(decision, earlier, kept)
    :approve | :take_off(_, _) => rise < 0 and not decision.excuses_excess()
    :trim(_) => rise != 0
      or any one in earlier { not kept.has(one) and may_crowd(@before, one, expense) }
  }
}

// It's a rejection as a duplicate, and the claim that it names has gone back to the queue.
pub spec fn loses_original(decision: Decision, stood: [Decision], kept: [Decision]) -> Bool {
  any one in stood { one.id == decision.original() and not kept.has(one) }
}

// Whether a payment can have left less room for an expense.
pub spec fn may_crowd(terms: Terms, decision: Decision, expense: Expense) -> Bool {
  other = terms.expenses.get(decision.id) else return false
  if decision.verdict == :reject or other.category != expense.category { return false }
  match expense.category {
    :meal => other.day() == expense.day()
      and any diner in [other.claimant] + other.guests { expense.has_diner(diner) }
    :hotel => other.claimant == expense.claimant
      and other.day() < expense.day() + expense.nights
      and expense.day() < other.day() + other.nights
    // Two purchases in one group can be this far apart.
    :purchase => other.merchant == expense.merchant and (other.day() - expense.day()).abs() <= 4
  }
}
