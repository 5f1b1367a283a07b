// An outsider is a guest who isn't a claimant in any month, and so may be nobody at all. This works
// out what each claimant's day would come to without them. It changes no allowance.
import ./expense { Expense }
import ./line { Line }
import ./usage { weight_on }
import ./money { Amount }
import ./shares { Allowance, Shares, shares_of }

// Shares what's approved or pending on a meal among just those of its diners who are claimants.
fn shares_without_outsiders(line: Line, claimants: Set<Text>) -> Shares {
  claim result.values().sum() == if line.expense.category == :meal { line.standing() } else { 0 }
  claim every allowance: Allowance {
    result.has(allowance)
      == (line.expense.category == :meal
        and line.standing() > 0
        and line.shares.has(allowance)
        and (allowance.person == line.expense.claimant or claimants.has(allowance.person)))
  }

  claim every _, one in result {
    every _, other in result { one <= other + 1 }
  }

  if line.expense.category != :meal { return Shares() }
  amount = Amount.of(line.standing()) else return Shares()
  guests = line.expense.guests.filter(guest => claimants.has(guest))
  shares_of(Expense { ..line.expense, amount, guests })
}

// A trim may charge one diner more than an even share, and then that's what counts.
pub spec fn weight_without_outsiders(
  allowance: Allowance,
  line: Line,
  claimants: Set<Text>,
) -> Int {
  if allowance.category != :meal or not claimants.has(allowance.person) { return 0 }
  even = shares_without_outsiders(line, claimants).get(allowance) else 0
  max(even, weight_on(allowance, line))
}

pub spec fn are_days_of(days: Shares, lines: [Line], claimants: Set<Text>) -> Bool {
  opaque

  every allowance: Allowance {
    (days.get(allowance) else 0)
      == lines.sum(line => weight_without_outsiders(allowance, line, claimants))
  }
}

// Every copy of a bill counts here.
pub fn days_without_outsiders(lines: [Line], claimants: Set<Text>) -> Shares {
  proved require every line in lines { claimants.has(line.expense.claimant) }
  claim are_days_of(result, lines, claimants)

  var days = Shares()
  for line in lines { add_meal(edit days, line, claimants) }

  days
}

fn add_meal(edit days: Shares, line: Line, claimants: Set<Text>) {
  proved require claimants.has(line.expense.claimant)
  claim every one: Allowance {
    (days.get(one) else 0)
      == ((old days).get(one) else 0) + weight_without_outsiders(one, line, claimants)
  }

  for allowance, even in shares_without_outsiders(line, claimants) {
    days.get_or_insert(allowance, 0) += max(even, line.weight(allowance))
  }
}
