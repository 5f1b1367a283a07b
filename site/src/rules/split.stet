// Tells when two purchases may be the parts of one, which are then held to one limit together.
// A purchase's group is itself and those that may be one with it. Groups overlap, since two
// purchases can each count with a third, and not with each other.
import ./expense { Expense }

pub const max_days_apart = 2

// A purchase can be split over a few days, or between colleagues on one day.
pub fn may_be_one_purchase(a: Expense, b: Expense) -> Bool {
  if a.category != :purchase or b.category != :purchase or a.merchant != b.merchant { return false }
  if a.claimant == b.claimant {
    (a.day() - b.day()).abs() <= max_days_apart
  } else {
    a.date == b.date
  }
}
