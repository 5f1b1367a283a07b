// Says in full when a decision stands, from nothing but the limits, the expenses and the decisions
// that were `made` before it, which begin with those of the closed months. None of this is built.
// The ledger is proved to agree with it.
import ./decision { Decision }
import ./expense { Expense, Policy }
import ./past { Past }
import ./same_bill { may_be_same_bill }
import ./shares { Allowance, draws_on, shares_of }
import ./split { may_be_one_purchase }

pub spec data Terms { policy: Policy, expenses: [Expense], past: Past }

// The open month's decisions that stand, when each is judged after the earlier ones that do.
pub spec fn Terms.standing(self, decisions: [Decision]) -> [Decision] {
  claim @all_stand(result)
  claim every decision in result { decisions.has(decision) }

  last = decisions.last() else return []
  made = @standing(decisions[..decisions.size - 1])
  if @allows(@past.decisions() + made, last) { made + [last] } else { made }
}

pub spec fn Terms.all_stand(self, decisions: [Decision]) -> Bool {
  every at, decision in decisions { @allows(@past.decisions() + decisions[..at], decision) }
}

pub spec fn Terms.allows(self, made: [Decision], decision: Decision) -> Bool {
  opaque

  claim if result {
    decision.id < @expenses.size and is_pending(made, decision.id)
  }

  expense = @expenses.get(decision.id) else return false
  is_pending(made, decision.id)
    and not @pays_twice(made, expense, decision)
    and match decision.verdict {
      :approve => decision.excuses_excess() or @fits(made, expense)
      :trim(to) => 0 <= to < expense.amount and @is_most_that_fits(made, expense, to)
      // What it was for explains the cut, and is no reason for the rest to go over a limit.
      :take_off(cents, _) =>
        expense.less(cents) is some(rest) and (decision.excuses_excess() or @fits(made, rest))
      :reject => decision.reason is not none
        and if decision.duplicate_of is some(original) { @is_paid(made, original) }
    }
}

pub spec fn is_pending(made: [Decision], id: Int) -> Bool {
  every one in made { one.id != id }
}

pub spec fn Terms.is_paid(self, made: [Decision], id: Size) -> Bool {
  @expenses.get(id) is some(expense)
    and any one in made { one.id == id and one.repays(expense) > 0 }
}

pub spec fn Terms.pays_twice(self, made: [Decision], expense: Expense, decision: Decision) -> Bool {
  decision.repays(expense) > 0
    and not (decision.is_separate_bill and decision.reason is not none)
    and any one in made { @pays_for(one, expense) }
}

pub spec fn Terms.pays_for(self, decision: Decision, bill: Expense) -> Bool {
  @expenses.get(decision.id) is some(paid)
    and decision.repays(paid) > 0
    and may_be_same_bill(paid, bill)
}

pub spec fn Terms.fits(self, made: [Decision], expense: Expense) -> Bool {
  opaque

  if expense.category == :purchase { return @groups_have_room(made, expense, expense.amount) }
  every allowance, _ in shares_of(expense) { share(expense, allowance) <= @left(made, allowance) }
}

pub spec fn Terms.is_most_that_fits(self, made: [Decision], expense: Expense, cents: Int) -> Bool {
  opaque

  if expense.category == :purchase {
    return (cents == 0 or @groups_have_room(made, expense, cents))
      and not @groups_have_room(made, expense, cents + 1)
  }

  cents == shares_of(expense)
    .entry_list()
    .sum(one => min(share(expense, one.key), @left(made, one.key)))
}

pub spec fn share(expense: Expense, allowance: Allowance) -> Int {
  if draws_on(expense, allowance) { max(0, shares_of(expense).get(allowance) else 0) } else { 0 }
}

// What's left of a day's meals or a night's hotel.
pub spec fn Terms.left(self, made: [Decision], allowance: Allowance) -> Int {
  opaque

  claim result >= 0

  max(0, @policy.limit(allowance.category) - made.sum(one => @takes(one, allowance)))
}

// A share that's trimmed leaves nothing of its allowance, so it may as well count in full. Once
// it's closed the limit may rise, so then it counts for just what was paid.
pub spec fn Terms.takes(self, decision: Decision, allowance: Allowance) -> Int {
  expense = @expenses.get(decision.id) else return 0
  if decision.verdict is :trim(_) and @past.claims.get(decision.id) is some(closed) {
    return max(0, closed.fitted_for(expense)?.get(allowance) else 0)
  }

  match decision.verdict {
    :approve | :trim(_) => share(expense, allowance)
    :take_off(cents, _) => if expense.less(cents) is some(rest) {
      share(rest, allowance)
    } else {
      0
    }
    :reject => 0
  }
}

// A payment has to fit its own group, and that of each paid purchase that it counts with.
pub spec fn Terms.groups_have_room(self, made: [Decision], purchase: Expense, cents: Int) -> Bool {
  opaque

  @group_total(made, purchase) + cents <= @policy.purchase and every one in made {
    if @pays_toward(one, purchase) > 0 and @expenses.get(one.id) is some(other) {
      @group_total(made, other) + cents <= @policy.purchase
    }
  }
}

pub spec fn Terms.group_total(self, made: [Decision], purchase: Expense) -> Int {
  made.sum(one => @pays_toward(one, purchase))
}

pub spec fn Terms.pays_toward(self, decision: Decision, purchase: Expense) -> Int {
  paid = @expenses.get(decision.id) else return 0
  if may_be_one_purchase(paid, purchase) { max(0, decision.repays(paid)) } else { 0 }
}

pub proof fn replay_keeps_all(terms: Terms, decisions: [Decision]) {
  require terms.all_stand(decisions)
  claim terms.standing(decisions) == decisions

  if decisions.size > 0 { replay_keeps_all(terms, decisions[..decisions.size - 1]) }
}
