// Shows that the ledger's running totals give the answers that terms.stet asks for.
part of ledger

proof fn finds_earlier_decisions(ledger: Ledger, bill: Expense, id: Size) {
  claim ledger.is_pending(id) == is_pending(ledger.decisions(), id)
  claim ledger.has_paid_for(bill)
    == any one in ledger.decisions() { ledger.terms().pays_for(one, bill) }
}

proof fn groups_agree(ledger: Ledger) {
  claim every purchase: Expense {
    paid_into_group(ledger.entries, purchase)
      == ledger.terms().group_total(ledger.decisions(), purchase)
  }

  claim every purchase: Expense {
    every at, entry in ledger.entries {
      entry.pays_toward(purchase) == ledger.terms().pays_toward(ledger.decisions()[at], purchase)
    }
  }
}

proof fn fits_allowances(
  terms: Terms,
  made: [Decision],
  spending: Spending,
  expense: Expense,
  shares: Shares,
  fitted: Shares,
) {
  require expense.category != :purchase
  require shares_of(expense) returns _ and identical(shares, shares_of(expense))
  require spending.is_fitting(fitted, shares, none)
  require every allowance: Allowance {
    if allowance.category != :purchase {
      spending.remaining(allowance) == terms.left(made, allowance)
    }
  }

  claim (fitted == shares) == terms.fits(made, expense)
  claim every cents: Int {
    (fitted.values().sum() == cents) == terms.is_most_that_fits(made, expense, cents)
  }

  prove every allowance: Allowance { share(expense, allowance) == (shares.get(allowance) else 0) }
  prove every allowance, cents in shares {
    fitted.get(allowance) == min(cents, terms.left(made, allowance))
  }

  sum_same(
    shares.entry_list(),
    one => min(one.value, spending.remaining(one.key)),
    one => min(share(expense, one.key), terms.left(made, one.key)),
  )
}

// So a purchase's own allowance never has less left than its group.
proof fn group_covers_allowance(entries: [Entry], purchase: Expense, allowance: Allowance) {
  require purchase.category == :purchase and draws_on(purchase, allowance)
  claim charged(entries, allowance) <= paid_into_group(entries, purchase)

  sum_le(entries, entry => entry.charge(allowance), entry => entry.pays_toward(purchase))
}

proof fn fits_one_share(spending: Spending, shares: Shares, fitted: Shares, room: Int) {
  require shares.size == 1 and spending.is_fitting(fitted, shares, room)
  require room <= spending.remaining(shares.entry_list()[0].key)
  claim (fitted == shares) == (shares.values().sum() <= room)
  claim fitted.values().sum() == min(shares.values().sum(), room)
}

proof fn judges_its_rest(
  ledger: Ledger,
  decision: Decision,
  expense: Expense,
  rest: Expense,
  fitted: Shares,
) {
  spec (terms, made) = (ledger.terms(), ledger.decisions())

  require ledger.expenses.get(decision.id) == expense and decision.verdict.rest(expense) == rest
  require is_pending(made, decision.id) and not terms.pays_twice(made, expense, decision)
  require if decision.original() is some(original) { ledger.is_paid(original) }
  require ledger.fitting(rest) returns _ and identical(fitted, ledger.fitting(rest))

  claim terms.allows(made, decision) == match decision.verdict {
    :approve | :take_off(_, _) => fitted == shares_of(rest) or decision.excuses_excess()
    :trim(to) => 0 <= to < expense.amount and to == fitted.values().sum()
    :reject => decision.reason is not none
  }
}

proof fn takes_its_rest(ledger: Ledger, decision: Decision, rest: Expense) {
  require ledger.expenses.get(decision.id) is some(expense)
    and decision.verdict.rest(expense) == rest
  require is_pending(ledger.decisions(), decision.id)
  claim every allowance: Allowance {
    ledger.terms().takes(decision, allowance)
      == if decision.verdict == :reject { 0 } else { share(rest, allowance) }
  }

  prove not ledger.past.has(decision.id)
}

proof fn one_more_taken(terms: Terms, made: [Decision], decision: Decision) {
  claim every allowance: Allowance {
    terms.left(made + [decision], allowance)
      == max(0, terms.left(made, allowance) - terms.takes(decision, allowance))
  }
}

proof fn fits_what_remains(ledger: Ledger, meal: Expense) {
  require meal.category == :meal
  claim ledger.terms().fits(ledger.decisions(), meal)
    == every allowance, cents in shares_of(meal) { cents <= ledger.spending.remaining(allowance) }

  prove every allowance, cents in shares_of(meal) {
    share(meal, allowance) == cents
      and ledger.spending.remaining(allowance) == ledger.terms().left(ledger.decisions(), allowance)
  }
}
