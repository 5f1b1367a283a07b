// Shows that claims which are beyond doubt can all be approved together.
part of queue

spec fn are_beyond_doubt(review: Review, approvals: [Decision]) -> Bool {
  every later, one in approvals {
    one.id < review.lines.size
      and one.verdict == :approve
      and review.lines[one.id].is_pending()
      and is_beyond_doubt(review, review.lines[one.id])
      and every earlier in 0..later { approvals[earlier].id != one.id }
  }
}

// Each decision is about a line of its own, and repays what's standing on it.
spec fn repay_what_stands(review: Review, made: [Decision]) -> Bool {
  every later, one in made {
    one.id < review.lines.size
      and one.repays(review.lines[one.id].expense) == review.lines[one.id].standing()
      and every earlier in 0..later { made[earlier].id != one.id }
  }
}

spec fn line_id(line: Line) -> Int { line.id }

spec fn decision_id(decision: Decision) -> Int { decision.id }

proof fn clear_claims_stand(review: Review, places: [Place], approvals: [Decision]) {
  require are_places_in(review, places)
  require approvals
    == places.filter(place => place.pile == :clear).map(place => plain_approval(place.id))
  claim every at, decision in approvals {
    review.ledger.terms().allows(review.ledger.decisions() + approvals[..at], decision)
  }

  clear = places.filter(place => place.pile == :clear)
  prove every later, place in clear {
    every earlier in 0..later { clear[earlier].id != place.id }
  }

  prove every place in clear {
    place.id < review.lines.size
      and review.lines[place.id].is_pending()
      and is_beyond_doubt(review, review.lines[place.id])
  }

  prove every at, decision in approvals {
    review.ledger.terms().allows(review.ledger.decisions() + approvals[..at], decision)
  } by {
    approval_stands(review, approvals[..at], decision)
  }
}

// An approval stands after any `earlier` ones from the pile, since its doubts allowed for them.
proof fn approval_stands(review: Review, earlier: [Decision], approval: Decision) {
  require are_beyond_doubt(review, earlier + [approval])
  claim review.ledger.terms().allows(review.ledger.decisions() + earlier, approval)

  line = review.lines[approval.id]
  made = review.ledger.decisions() + earlier
  prove repay_what_stands(review, made) and is_pending(made, line.id)
  no_copy_is_paid(review, made, line)
  if line.expense.category == :purchase {
    purchase_fits(review, made, line)
  } else {
    shares_fit(review, earlier, approval, line.expense)
  }
}

proof fn entries_have_lines(review: Review) {
  claim every entry in review.ledger.entries {
    entry.decision.id < review.lines.size and review.lines[entry.decision.id].entry == entry
  }
}

proof fn no_copy_is_paid(review: Review, made: [Decision], line: Line) {
  require review.holds(line) and is_beyond_doubt(review, line)
  require repay_what_stands(review, made) and is_pending(made, line.id)
  claim every one in made { not review.ledger.terms().pays_for(one, line.expense) } by {
    same_bill.order_does_not_matter(line.expense, review.lines[one.id].expense)
  }
}

// Either the purchase is alone, or all that's standing in each of its groups is within the limit.
proof fn purchase_fits(review: Review, made: [Decision], line: Line) {
  require review.holds(line) and is_beyond_doubt(review, line)
  require line.is_pending() and line.expense.category == :purchase
  require repay_what_stands(review, made) and is_pending(made, line.id)
  claim review.ledger.terms().fits(made, line.expense)

  (rules, own) = (review.ledger.terms(), line.expense)
  prove every one in made {
    if rules.pays_toward(one, own) > 0 { counts_with(own, review.lines[one.id]) }
  }

  if not review.lines.any(other => other.id != line.id and counts_with(own, other)) {
    prove every one in made { rules.pays_toward(one, own) == 0 }
    return
  }

  prove counts_with(own, line)
  prove every part in review.lines {
    if counts_with(own, part) {
      rules.group_total(made, part.expense) + own.amount <= review.policy().purchase
    }
  } by {
    prove not grounds.is_in_crossed_group(review, line, part)
    paid_at_most_what_stands(review, made + [plain_approval(line.id)], part.expense)
  }
}

proof fn paid_at_most_what_stands(review: Review, made: [Decision], purchase: Expense) {
  require repay_what_stands(review, made)
  claim review.ledger.terms().group_total(made, purchase) <= standing_with(purchase, review.lines)

  sum_within(
    made,
    decision_id,
    one => review.ledger.terms().pays_toward(one, purchase),
    review.lines,
    line_id,
    line => if counts_with(purchase, line) { line.standing() } else { 0 },
  )
}

proof fn shares_fit(review: Review, earlier: [Decision], approval: Decision, expense: Expense) {
  require are_beyond_doubt(review, earlier + [approval])
  require review.lines.get(approval.id)?.expense == expense and expense.category != :purchase
  claim review.ledger.terms().fits(review.ledger.decisions() + earlier, expense)

  line = review.lines[approval.id]
  (rules, made) = (review.ledger.terms(), review.ledger.decisions() + earlier)
  prove every allowance: Allowance { line.share(allowance) <= rules.left(made, allowance) } by {
    if line.share(allowance) > 0 { share_fits(review, earlier, approval, allowance) }
  }
}

// What's asked of the allowance is within its limit, and includes all of these approvals.
proof fn share_fits(review: Review, earlier: [Decision], approval: Decision, allowance: Allowance) {
  require are_beyond_doubt(review, earlier + [approval]) and approval.id < review.lines.size

  spec cents = review.lines[approval.id].share(allowance)

  require cents > 0 and allowance.category != :purchase

  claim cents <= review.ledger.terms().left(review.ledger.decisions() + earlier, allowance)

  asked_within_limit(review, review.lines[approval.id], allowance)
  approvals_were_asked(review, earlier + [approval], allowance)
  last_one_fits(review.ledger.terms(), review.ledger.decisions(), earlier, approval, allowance)
}

proof fn last_one_fits(
  rules: Terms,
  made: [Decision],
  earlier: [Decision],
  last: Decision,
  allowance: Allowance,
) {
  require (earlier + [last]).sum(one => rules.takes(one, allowance)) <= rules.left(made, allowance)
  claim rules.takes(last, allowance) <= rules.left(made + earlier, allowance)
}

proof fn asked_within_limit(review: Review, line: Line, allowance: Allowance) {
  require review.holds(line) and is_beyond_doubt(review, line)
  require line.is_pending() and line.expense.category != :purchase
  require share(line.expense, allowance) > 0
  claim grounds.asked_at_least(review, allowance) <= review.policy().limit(allowance.category)

  prove 0 < weight_on(allowance, line) <= review.policy().limit(allowance.category)

  if line.expense.category == :meal { return }

  // Nobody else asks for this night.
  prove every other in review.lines { other.id == line.id or weight_on(allowance, other) == 0 }
}

proof fn approvals_were_asked(review: Review, approvals: [Decision], allowance: Allowance) {
  require are_beyond_doubt(review, approvals)
  claim review.ledger.spending.used(allowance)
      + approvals.sum(one => review.ledger.terms().takes(one, allowance))
    <= grounds.asked_at_least(review, allowance)

  entries_have_lines(review)
  sum_within(
    review.ledger.entries,
    entry => Int(entry.decision.id),
    entry => entry.charge(allowance),
    review.lines,
    line_id,
    line => if line.is_pending() { 0 } else { grounds.sure_weight_on(allowance, review, line) },
  )
  sum_within(
    approvals,
    decision_id,
    one => review.ledger.terms().takes(one, allowance),
    review.lines,
    line_id,
    line => if line.is_pending() { grounds.sure_weight_on(allowance, review, line) } else { 0 },
  )
}

// No meal counts for less once the outsiders are left out, and this one counts as it's `struck`.
proof fn fits_without_outsiders(review: Review, line: Line, struck: Expense, allowance: Allowance) {
  require review.holds(line) and line.is_pending() and is_beyond_doubt(review, line)
  require line.expense.category == :meal and struck != line.expense
  require struck == Expense { ..line.expense, guests: struck.guests }
  require struck.guests == line.expense.guests.filter(guest => grounds.is_claimant(review, guest))
  require draws_on(struck, allowance)
  claim grounds.asked_at_most(review, allowance) - line.share(allowance) + share(struck, allowance)
    <= review.policy().meal

  prove every guest: Text {
    review.claimants.has(guest) == grounds.is_claimant(review, guest)
  }

  prove review.claimants.has(allowance.person) and line.shares.has(allowance)
  prove any guest in line.expense.guests { not grounds.is_claimant(review, guest) }
  prove review.lines.sum(meal => weight_without_outsiders(allowance, meal, review.claimants))
    <= review.policy().meal
  prove every meal in review.lines {
    weight_on(allowance, meal) <= weight_without_outsiders(allowance, meal, review.claimants)
  }

  prove share(struck, allowance) <= weight_without_outsiders(allowance, line, review.claimants)

  sum_le_apart_from(
    review.lines,
    line.id,
    meal => weight_on(allowance, meal),
    meal => weight_without_outsiders(allowance, meal, review.claimants),
  )
}
