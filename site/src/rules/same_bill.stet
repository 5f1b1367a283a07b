// Tells when two lines may be one bill that has been handed in twice.
import time
import ./expense { Expense }

pub fn may_be_same_bill(a: Expense, b: Expense) -> Bool {
  claim if a == b { result }

  // Whichever of a meal's guests hands it in again, and whomever they list, it's caught.
  claim if a.category == :meal
      and b.category == :meal
      and a.date == b.date
      and a.merchant == b.merchant
      and a.claimant != b.claimant
      and a.guests.has(b.claimant) {
    result
  }

  // No choice of category hides a bill that one person had a part in both times.
  claim every person: Text {
    if (a.date, a.merchant, a.amount) == (b.date, b.merchant, b.amount)
        and (a.claimant == person or a.has_diner(person))
        and (b.claimant == person or b.has_diner(person)) {
      result
    }
  }

  // The whole rule, as README.md gives it.
  spec alike = [a.date == b.date, a.merchant == b.merchant, a.amount == b.amount].count_of(true)
  spec diners = [a.claimant] + a.guests
  spec others = [b.claimant] + b.guests
  claim result
    == ((a.claimant == b.claimant and a.category == b.category and alike == 3)
      or (a.category == :meal
        and b.category == :meal
        and (diners.any(one => one != a.claimant) or others.any(one => one != b.claimant))
        and diners.any(one => others.has(one))
        and alike >= 2
        and -1 <= time.days_between(a.date, b.date) <= 1))

  a.category == b.category and (is_repeated_line(a, b) or is_same_shared_meal(a, b))
}

fn is_repeated_line(a: Expense, b: Expense) -> Bool {
  a.amount == b.amount
    and a.date == b.date
    and a.claimant == b.claimant
    and a.merchant == b.merchant
}

// Two of the day, the place and the amount are enough, since a card may post a day late, a place
// has many spellings, and one copy may leave out the tip.
fn is_same_shared_meal(a: Expense, b: Expense) -> Bool {
  is_alike = if a.date == b.date {
    a.amount == b.amount or a.merchant == b.merchant
  } else {
    a.amount == b.amount and a.merchant == b.merchant and (a.day() - b.day()).abs() == 1
  }

  is_alike and (a.is_shared() or b.is_shared()) and have_diner_in_common(a, b)
}

fn have_diner_in_common(a: Expense, b: Expense) -> Bool {
  b.has_diner(a.claimant) or a.guests.any(guest => b.has_diner(guest))
}

// So it doesn't matter which of the two the manager comes to first.
pub proof fn order_does_not_matter(a: Expense, b: Expense) {
  claim may_be_same_bill(a, b) == may_be_same_bill(b, a)
}
