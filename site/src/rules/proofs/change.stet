// Shows that a replay after a change spares what it should. Fewer decisions never leave less room.
part of change

// What `Month.revise` keeps.
pub spec fn Change.outcome(self, stood: [Decision]) -> [Decision] {
  claim @after.all_stand(result)
  claim every decision in result { stood.has(decision) and not @reopens(decision) }

  @after.standing(stood.filter(decision => not @reopens(decision)))
}

spec fn ids_differ(decisions: [Decision]) -> Bool {
  every later, decision in decisions {
    every earlier in 0..later { decisions[earlier].id != decision.id }
  }
}

pub proof fn replay_spares_the_rest(change: Change, stood: [Decision]) {
  require change.before.all_stand(stood) and change.keeps_closed()
  require change.after.expenses.size >= change.before.expenses.size
  claim change.spares_the_rest(stood, change.outcome(stood))

  last = stood.last() else return
  earlier = stood[..stood.size - 1]
  kept = change.outcome(earlier)
  now = change.outcome(stood)
  replay_spares_the_rest(change, earlier)
  prove every one in earlier { now.has(one) == kept.has(one) }

  if not change.reopens(last) and not change.may_unsettle(earlier, last, kept) {
    stands_after_closed(change, earlier, last, kept)
  }
}

pub spec fn Change.keeps_closed(self) -> Bool {
  identical(@after.past, @before.past)
    and every id, _ in @before.past.claims { @after.expenses.get(id) == @before.expenses.get(id) }
}

spec fn Change.keeps_line_of(self, decision: Decision) -> Bool {
  decision.verdict == :reject
    or @after.expenses.get(decision.id) == @before.expenses.get(decision.id)
}

// The closed months' decisions come before both, and they're all kept.
proof fn stands_after_closed(
  change: Change,
  earlier: [Decision],
  decision: Decision,
  kept: [Decision],
) {
  spec closed = change.before.past.decisions()

  require change.keeps_closed() and change.after.expenses.size >= change.before.expenses.size
  require change.before.all_stand(earlier) and change.after.all_stand(kept)
  require every one in kept { earlier.has(one) and not change.reopens(one) }
  require change.before.allows(closed + earlier, decision)
  require not change.reopens(decision) and not change.may_unsettle(earlier, decision, kept)

  claim change.after.allows(closed + kept, decision)

  still_stands(change, closed + earlier, decision, closed + kept)
}

proof fn still_stands(change: Change, earlier: [Decision], decision: Decision, kept: [Decision]) {
  require identical(change.after.past, change.before.past)
  require every one in kept { earlier.has(one) and change.keeps_line_of(one) }
  require change.after.expenses.size >= change.before.expenses.size
  require change.before.allows(earlier, decision)
  require not change.reopens(decision) and not change.may_unsettle(earlier, decision, kept)
  require ids_differ(earlier) and ids_differ(kept)
  claim change.after.allows(kept, decision)

  if decision.verdict == :reject { return }
  (before, after) = (change.before, change.after)
  expense = before.expenses[decision.id]

  if decision.excuses_excess() { return }
  if decision.verdict is :take_off(cents, _) and expense.less(cents) is some(rest) {
    leaves_as_much(after, kept, before, earlier, rest)
    return
  }

  leaves_as_much(after, kept, before, earlier, expense)
  if decision.verdict is :trim(to) {
    leaves_as_much(before, earlier, after, kept, expense)
    same_trim(before, earlier, after, kept, expense, to)
  }
}

// If all that crowds an expense among the `few` does so among the `many`, the few leave as much
// room.
proof fn leaves_as_much(
  loose: Terms,
  few: [Decision],
  tight: Terms,
  many: [Decision],
  expense: Expense,
) {
  require ids_differ(few) and identical(loose.past, tight.past)
  require every one in few {
    if may_crowd(loose, one, expense) {
      many.has(one) and tight.expenses.get(one.id) == loose.expenses.get(one.id)
    }
  }

  require loose.policy.limit(expense.category) >= tight.policy.limit(expense.category)
  claim has_as_much_room(loose, few, tight, many, expense)
  claim if tight.fits(many, expense) { loose.fits(few, expense) }

  if expense.category != :purchase {
    prove every allowance: Allowance {
      if draws_on(expense, allowance) { loose.left(few, allowance) >= tight.left(many, allowance) }
    } by {
      sum_within(
        few,
        id_of,
        one => loose.takes(one, allowance),
        many,
        id_of,
        one => tight.takes(one, allowance),
      )
    }

    return
  }

  prove every other: Expense {
    if may_be_one_purchase(other, expense) {
      loose.group_total(few, other) <= tight.group_total(many, other)
    }
  } by {
    sum_within(
      few,
      id_of,
      one => loose.pays_toward(one, other),
      many,
      id_of,
      one => tight.pays_toward(one, other),
    )
  }

  prove every one in few {
    if loose.pays_toward(one, expense) > 0 {
      may_crowd(loose, one, expense) and tight.pays_toward(one, expense) > 0
    }
  }
}

spec fn id_of(decision: Decision) -> Int { decision.id }

spec fn has_as_much_room(
  loose: Terms,
  few: [Decision],
  tight: Terms,
  many: [Decision],
  expense: Expense,
) -> Bool {
  if expense.category == :purchase {
    every cents in 0..=expense.amount {
      if tight.groups_have_room(many, expense, cents) {
        loose.groups_have_room(few, expense, cents)
      }
    }
  } else {
    every allowance: Allowance {
      if draws_on(expense, allowance) { loose.left(few, allowance) >= tight.left(many, allowance) }
    }
  }
}

proof fn same_trim(
  before: Terms,
  earlier: [Decision],
  after: Terms,
  kept: [Decision],
  expense: Expense,
  to: Int,
) {
  require has_as_much_room(before, earlier, after, kept, expense)
  require has_as_much_room(after, kept, before, earlier, expense)
  require 0 <= to < expense.amount and before.is_most_that_fits(earlier, expense, to)
  claim after.is_most_that_fits(kept, expense, to)
}

pub proof fn same_limit_keeps_all(change: Change, stood: [Decision], kept: [Decision]) {
  require change.spares_the_rest(stood, kept)
    and every decision in stood { not change.reopens(decision) }
  claim every decision in stood {
    if has_same_limit(change, decision) {
      kept.has(decision) or loses_original(decision, stood, kept)
    }
  }
}

spec fn has_same_limit(change: Change, decision: Decision) -> Bool {
  change.before.expenses.get(decision.id) is some(expense)
    and change.after.policy.limit(expense.category) == change.before.policy.limit(expense.category)
}

pub proof fn no_cause_keeps_all(change: Change, stood: [Decision]) {
  require change.before.all_stand(stood) and change.after.policy == change.before.policy
  require change.keeps_closed()
  require change.after.expenses.size >= change.before.expenses.size
  claim if every decision in stood { not change.reopens(decision) } {
    change.outcome(stood) == stood
  }

  last = stood.last() else return
  if stood.any(decision => change.reopens(decision)) { return }
  earlier = stood[..stood.size - 1]
  no_cause_keeps_all(change, earlier)
  stands_after_closed(change, earlier, last, earlier)
}

// A duplicate that stands has a decision about its original, and there was only ever one of those.
pub proof fn duplicates_keep_originals(terms: Terms, stood: [Decision], kept: [Decision]) {
  require terms.all_stand(stood) and terms.all_stand(kept)
  require every decision in kept { stood.has(decision) }
  claim every decision in kept { not loses_original(decision, stood, kept) }
}
