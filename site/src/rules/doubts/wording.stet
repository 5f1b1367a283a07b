// The sentence that explains each doubt. Nothing here decides whether one is raised.
import ../decision { TakeOff }
import ../expense { Category, Expense }
import ../line { Line }
import ../reasons { in_quotes }
import ../review { Review }
import ../usage { Usage }

pub fn claimed_twice(bill: Expense, other: Expense) -> Text {
  alike =
    likeness(other.date == bill.date, other.merchant == bill.merchant, other.amount == bill.amount)
  who = if other.claimant == bill.claimant {
    "from the same person"
  } else if other.category == bill.category {
    "with diners in common"
  } else {
    "with a person in common"
  }

  "Another claim {who} has the same {alike}."
}

// Copies of a bill always agree in at least two of these.
table likeness(day: Bool, place: Bool, amount: Bool) -> Str {
  true  | true  | true  => "day, place and amount"
  true  | true  | false => "day and place"
  true  | false | _     => "day and amount"
  false | _     | _     => "place and amount, a day apart"
}

pub const same_guests = "A colleague lists some of the same people at another meal that day."

pub fn same_night(stay: Expense) -> Text {
  "{stay.claimant} claims another room on a night of this stay."
}

pub const follows_refusal =
  "An earlier claim with the same day, place and a person in common was rejected or cut."

pub const copies_closed_refusal =
  "This may be the same bill as one that a closed month refused in full."

pub fn taken_off_before(review: Review, taken: TakeOff) -> Text {
  "{review.money(taken.cents)} was taken off this claim for {taken.item.label}. Approving it now repays that too."
}

pub fn over_limit(review: Review, line: Line, largest_share: Int) -> Text {
  category = line.expense.category
  each = if line.shares.size == 1 { "" } else if category == :meal { " a head" } else { " a night" }
  "It comes to {review.money(largest_share)}{each}, {overshoot(review, category, largest_share)}."
}

pub fn adds_up(review: Review, day: Usage) -> Text {
  meals = "{day.allowance.person}’s {day.parts.size} meals that day"
  "{meals} {come_to(review, :meal, day.total())}."
}

pub fn check_guests(review: Review, outsiders: [Text], diner: Str, total: Int) -> Text {
  names = in_quotes(outsiders)
  who = if outsiders.size == 1 { "{names} isn’t a claimant" } else { "{names} aren’t claimants" }
  meals = "Shared among claimants alone, {diner}’s meals that day"
  "{who} this month. {meals} {come_to(review, :meal, total)}."
}

pub fn split_purchase(review: Review, purchase: Expense, count: Int, total: Int) -> Text {
  "{count} purchases at {purchase.merchant} {come_to(review, :purchase, total)}."
}

fn come_to(review: Review, category: Category, total: Int) -> Text {
  "come to {review.money(total)}, {overshoot(review, category, total)}"
}

fn overshoot(review: Review, category: Category, cents: Int) -> Text {
  limit = review.policy().limit(category)
  "which is {review.money(cents - limit)} over the {review.money(limit)} {category.limit_name}"
}
