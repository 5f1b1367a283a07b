// Says what adding a file has to do, and what it may never do. None of this is built.
import ../rules/expense { Expense }
import ../rules/ledger { Ledger }
import ../rules/money { Amount }
import ./names { is_only_match, person_key_of }

pub spec fn differ_only_in_names(a: Expense, b: Expense) -> Bool {
  a == Expense { ..b, claimant: a.claimant, merchant: a.merchant, guests: a.guests }
}

pub spec fn is_respelling(now: Expense, was: Expense) -> Bool {
  now == Expense { ..was, guests: now.guests }
    and now.guests.size == was.guests.size
    and every at, guest in was.guests { person_key_of(now.guests[at]) == person_key_of(guest) }
}

pub spec fn claimants_in(expenses: [Expense]) -> [Text] {
  expenses.map(expense => expense.claimant)
}

// Whatever tick or reason the closed months' payments called for, they still call for `now`.
pub spec fn needs_as_much(paid: Ledger, now: Expense, was: Expense) -> Bool {
  (if paid.has_paid_for(was) { paid.has_paid_for(now) })
    and paid.most_that_fits(now) <= paid.most_that_fits(was)
    // Taking something off can leave any smaller amount.
    and every amount: Amount {
      if was.category == :meal
          and amount <= was.amount
          and paid.terms().fits(paid.decisions(), Expense { ..now, amount }) {
        paid.terms().fits(paid.decisions(), Expense { ..was, amount })
      }
    }
}

pub spec fn are_matched(was: Expense, now: Expense, known: [Text], claimants: [Text]) -> Bool {
  opaque

  now == Expense { ..was, guests: now.guests }
    and now.guests.size == was.guests.size
    and every at, guest in was.guests { is_matched(guest, now.guests[at], known, claimants) }
}

pub spec fn is_matched(guest: Text, now: Text, known: [Text], claimants: [Text]) -> Bool {
  opaque

  (now == guest or (is_only_match(guest, now, claimants) and not known.has(now)))
    and every name in claimants {
      if is_only_match(guest, name, claimants) and not known.has(name) { now == name }
    }
}
