// Tells when two purchases may be the parts of one, which are then held to one limit together.
// A purchase's group is itself and those that may be one with it. Groups overlap, since two
// purchases can each count with a third, and not with each other.
import time
import ./expense { Expense }

pub const max_days_apart = 2

// A purchase can be split over a few days, or between colleagues on one day.
pub fn may_be_one_purchase(a: Expense, b: Expense) -> Bool {
  spec days = time.days_between(a.date, b.date)
  claim result
    == (a.category == :purchase
      and b.category == :purchase
      and a.merchant == b.merchant
      and (days == 0 or (a.claimant == b.claimant and -2 <= days <= 2)))

  if a.category != :purchase or b.category != :purchase or a.merchant != b.merchant { return false }
  if a.claimant == b.claimant {
    (a.day() - b.day()).abs() <= max_days_apart
  } else {
    a.date == b.date
  }
}
