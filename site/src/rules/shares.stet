// All three limits work in one way: an expense is divided among the allowances that it draws on.
import ./expense { Category, Expense }
import ./money { Amount }

part proofs/shares

// What one person may spend on a day's meals, on a night's hotel, or at one merchant in a day.
// Only a purchase's allowance names a merchant. The day is a date's `day_number`.
pub data Allowance { category: Category, person: Text, day: Int, merchant: Text = "" }

// Cents, by the allowance that they count against. Since it's a map, none can be charged twice.
pub type Shares = Map<Allowance, Int>

// Says which allowances an expense has to count against.
pub spec fn draws_on(expense: Expense, allowance: Allowance) -> Bool {
  Allowance { category, person, day, merchant } = allowance
  category == expense.category and match category {
    :meal => expense.has_diner(person) and day == expense.day() and merchant == ""
    :hotel =>
      person == expense.claimant and 0 <= day - expense.day() < expense.nights and merchant == ""
    :purchase =>
      person == expense.claimant and day == expense.day() and merchant == expense.merchant
  }
}

pub fn shares_of(expense: Expense) -> Shares {
  // Each diner, or each night, has one share, and nobody else has any.
  claim every allowance: Allowance { result.has(allowance) == draws_on(expense, allowance) }
  claim result.values().sum() == expense.amount
  claim if expense.category == :purchase { result.size == 1 }

  // Nobody carries more than a cent over anyone else.
  claim every _, one in result {
    every _, other in result { 0 <= one <= other + 1 }
  }

  divide(expense.amount, allowances_of(expense))
}

// The most that a bill for the same diners or nights could come to, up to this one's amount, and
// still have every share within its `room`.
pub fn largest_within(expense: Expense, room: fn(Allowance) -> Int) -> Int {
  claim every amount: Amount {
    bill = Expense { ..expense, amount }
    if amount <= expense.amount and shares_of(bill) returns shares {
      (amount <= result) == every allowance, cents in shares { cents <= room(allowance) }
    }
  }

  // Cents are dealt out in turn, so each allowance has had its fill after that many rounds.
  allowances = allowances_of(expense).keys()
  var most = Int(expense.amount)
  for turn, allowance in allowances {
    invariant most <= expense.amount and every amount in 1..=expense.amount {
      (amount <= most)
        == every done in 0..turn { amount <= room(allowances[done]) * allowances.size + done }
    }

    most = min(most, room(allowance) * allowances.size + turn)
  }

  prove every amount: Amount {
    bill = Expense { ..expense, amount }
    if amount <= expense.amount and shares_of(bill) returns shares {
      (amount <= most) == every allowance, cents in shares { cents <= room(allowance) }
    }
  } by {
    fits_in_turn(expense, amount, room)
  }

  most
}

fn allowances_of(expense: Expense) -> Set<Allowance> {
  claim result.size > 0
  claim every allowance: Allowance { result.has(allowance) == draws_on(expense, allowance) }

  own = Allowance { category: expense.category, person: expense.claimant, day: expense.day() }
  var found = Set<Allowance>()
  match expense.category {
    :meal => {
      found.add(own)
      for at, guest in expense.guests {
        // The claimant and the guests so far have a share. This keeps the proof's search short.
        invariant every one: Allowance {
          found.has(one)
            == (one == own
              or (one == Allowance { ..own, person: one.person }
                and expense.guests[..at].has(one.person)))
        }

        found.add(Allowance { ..own, person: guest })
      }
    }
    :hotel => for night in 0..expense.nights {
      found.add(Allowance { ..own, day: own.day + night })
    }
    :purchase => { found.add(Allowance { ..own, merchant: expense.merchant }) }
  }

  found
}

// The odd cents go to the first allowances, which begin with the claimant's own.
fn divide(amount: Amount, allowances: Set<Allowance>) -> Shares {
  require allowances.size > 0
  claim every allowance: Allowance { result.has(allowance) == allowances.has(allowance) }
  claim result.values().sum() == amount
  claim is_dealt(result, amount, allowances.keys())
  claim every _, cents in result { 0 <= cents - amount / allowances.size <= 1 }

  (even, odd) = (amount / allowances.size, amount % allowances.size)
  var shares = Shares()
  for allowance in allowances {
    invariant every one: Allowance {
      shares.has(one) == (allowances.has(one) and not _rest.has(one))
    }

    invariant shares.keys() == allowances.keys()[..shares.size]
    invariant every turn, one in shares.entry_list() {
      one.value == if turn < odd { even + 1 } else { even }
    }

    invariant shares.size + _rest.size() == allowances.size
    invariant shares.values().sum() == shares.size * even + min(shares.size, odd)

    shares[allowance] = if shares.size < odd { even + 1 } else { even }
  }

  shares
}
