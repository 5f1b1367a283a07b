// Tells when two lines may be one bill that has been handed in twice.
import time
import ./expense { Expense }

// A card may post a day late, so a bill's copy is looked for on the days either side too.
pub const max_days_between_copies = 1

pub fn may_be_same_bill(a: Expense, b: Expense) -> Bool {
  // The whole rule, as README.md gives it.
  spec alike = [a.date == b.date, a.merchant == b.merchant, a.amount == b.amount].count_of(true)
  spec people = if a.category == :meal { [a.claimant] + a.guests } else { [a.claimant] }
  spec others = if b.category == :meal { [b.claimant] + b.guests } else { [b.claimant] }
  claim result
    == (people.any(one => others.has(one))
      and (alike == 3
        or (a.category == :meal
          and b.category == :meal
          and (people.any(one => one != a.claimant) or others.any(one => one != b.claimant))
          and alike == 2
          and -1 <= time.days_between(a.date, b.date) <= 1)))

  (is_repeated_line(a, b) or is_like_shared_meal(a, b)) and have_person_in_common(a, b)
}

// Whatever their amounts and categories, one of these may be all or part of the other's bill.
pub fn may_be_same_visit(a: Expense, b: Expense) -> Bool {
  spec people = if a.category == :meal { [a.claimant] + a.guests } else { [a.claimant] }
  spec others = if b.category == :meal { [b.claimant] + b.guests } else { [b.claimant] }
  claim result
    == (a.date == b.date and a.merchant == b.merchant and people.any(one => others.has(one)))

  a.date == b.date and a.merchant == b.merchant and have_person_in_common(a, b)
}

fn is_repeated_line(a: Expense, b: Expense) -> Bool {
  a.amount == b.amount and a.date == b.date and a.merchant == b.merchant
}

// Two of the day, the place and the amount are enough, since a card may post a day late, a place
// has many spellings, and one copy may leave out the tip.
fn is_like_shared_meal(a: Expense, b: Expense) -> Bool {
  if a.category != :meal or b.category != :meal { return false }
  is_alike = if a.date == b.date {
    a.amount == b.amount or a.merchant == b.merchant
  } else {
    a.amount == b.amount
      and a.merchant == b.merchant
      and (a.day() - b.day()).abs() <= max_days_between_copies
  }

  is_alike and (a.is_shared() or b.is_shared())
}

fn have_person_in_common(a: Expense, b: Expense) -> Bool {
  has_part_in(a.claimant, b)
    or (a.category == :meal and a.guests.any(guest => has_part_in(guest, b)))
}

fn has_part_in(person: Text, expense: Expense) -> Bool {
  person == expense.claimant or expense.has_diner(person)
}

// So it doesn't matter which of the two the manager comes to first.
pub proof fn order_does_not_matter(a: Expense, b: Expense) {
  claim may_be_same_bill(a, b) == may_be_same_bill(b, a)
}

// These follow from the rule as it is today. They're here so that no change to it can hide a copy.
pub proof fn no_plain_copy_is_missed(a: Expense, b: Expense) {
  // Whichever of a meal's guests hands it in again, and whomever they list, it's caught.
  claim if a.category == :meal
      and b.category == :meal
      and a.date == b.date
      and a.merchant == b.merchant
      and a.claimant != b.claimant
      and a.guests.has(b.claimant) {
    may_be_same_bill(a, b)
  }

  // No choice of category hides a bill that one person had a part in both times.
  claim every person: Text {
    if (a.date, a.merchant, a.amount) == (b.date, b.merchant, b.amount)
        and (a.claimant == person or a.has_diner(person))
        and (b.claimant == person or b.has_diner(person)) {
      may_be_same_bill(a, b)
    }
  }
}
