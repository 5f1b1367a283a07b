// The doubts that a claim goes over a limit: alone, with others, or once its outside guests are
// left out.
import ../grounds
import ../ids { distinct }
import ../line { Line }
import ../proofs/bounds { counts_at_least, counts_at_most }
import ../review { Review, counts_with, lists }
import ../same_bill { may_be_same_bill }
import ../shares { Allowance }
import ../usage { Usage, usage_of, weight_on }
import ./doubt { Doubt }
import ./wording

pub fn over_limit(review: Review, line: Line) -> Doubt? {
  claim (result is not none) == grounds.is_over_limit(review, line)
  claim if result is some(doubt) { doubt.kind == :over_limit }

  largest = try line.shares.values().max()
  if largest <= review.policy().limit(line.expense.category) { return none }
  Doubt { kind: :over_limit, detail: wording.over_limit(review, line, largest) }
}

pub fn adds_up(review: Review, line: Line) -> Doubt? {
  proved require review.holds(line) and line.expense.category == :meal
  claim if result is some(doubt) {
    doubt.kind == :adds_up and grounds.may_add_up(review, line)
  } else {
    not grounds.surely_adds_up(review, line)
  }

  crossed = crossed_usages(review, line)
  worst = try crossed.max_by(usage => usage.total())
  related = distinct(crossed.flat_map(usage => usage.parts.map(part => part.id)))
    .filter(id => id != line.id)

  Doubt { kind: :adds_up, detail: wording.adds_up(review, worst), related }
}

fn crossed_usages(review: Review, line: Line) -> List<Usage> {
  proved require review.holds(line) and line.expense.category == :meal
  claim if result.is_empty() {
    not grounds.surely_adds_up(review, line)
  } else {
    grounds.may_add_up(review, line)
  }

  var crossed = List<Usage>()
  for allowance, _ in line.shares {
    if crossed_usage(review, line, allowance) is some(usage) { crossed.push(usage) }
  }

  crossed
}

// Returns a diner's meals that day, if there are several and they come to more than the limit.
fn crossed_usage(review: Review, line: Line, allowance: Allowance) -> Usage? {
  proved require review.holds(line)
  spec limit = review.policy().limit(allowance.category)
  spec own = weight_on(allowance, line)
  claim if result is not none { grounds.asked_at_most(review, allowance) > limit }
  claim if result is none and own > 0 and not grounds.has_copy_in_category(review, line) {
    grounds.asked_at_least(review, allowance) <= max(own, limit)
  }

  var meals = usage_of(review, allowance, in_view: line.id)
  spec counted = meals.parts
  proof counts_at_least(review, allowance, meals)

  // A paid copy of this claim has its own doubt, and isn't another meal.
  meals.parts.retain(
    part => part.id == line.id or not may_be_same_bill(line.expense, review.lines[part.id].expense)
  )
  prove if own > 0 and not grounds.has_copy_in_category(review, line) { meals.parts == counted }
  proof counts_at_most(review, allowance, meals.parts)
  if meals.parts.size > 1 and meals.total() > meals.limit { meals } else { none }
}

// It comes after the other doubts, and doesn't repeat the claims that those have `shown`.
pub fn check_guests(review: Review, line: Line, shown: [Size]) -> Doubt? {
  proved require review.holds(line) and line.expense.category == :meal
  claim (result is not none) == grounds.leans_on_outsiders(review, line)
  claim if result is some(doubt) { doubt.kind == :check_guests }

  outsiders = line.guests().filter(guest => not review.claimants.has(guest))
  prove every guest: Text {
    review.claimants.has(guest) == grounds.is_claimant(review, guest)
  }

  prove outsiders.is_empty() == every guest in line.expense.guests { review.claimants.has(guest) }
  if outsiders.is_empty() or not line.is_pending() { return none }

  crossed =
    line.shares.keys().filter(day => review.day_without_outsiders(day) > review.policy().meal)
  worst = try crossed.max_by(day => review.day_without_outsiders(day))
  total = review.day_without_outsiders(worst)
  known = Set.of(shown)
  related = review.ids_on(worst.day, other => {
    other.id != line.id
      and other.standing() > 0
      and crossed.any(day => other.expense.has_diner(day.person))
      and not known.has(other.id)
  })

  Doubt {
    kind: :check_guests,
    detail: wording.check_guests(review, outsiders, worst.person, total),
    related,
  }
}

// A purchase is in its own group, and in that of each other part of it.
pub fn split_purchase(review: Review, line: Line) -> Doubt? {
  proved require review.holds(line)
  claim (result is not none) == grounds.is_split(review, line)
  claim if result is some(doubt) {
    doubt.kind == :split_purchase and every part in review.lines {
      doubt.groups.has(part.id) == grounds.is_in_crossed_group(review, line, part)
    }
  }

  neighbors = review.groups[line.id].parts.filter(id => id != line.id)
  prove lists(
    neighbors,
    review.lines,
    other => other.id != line.id and counts_with(line.expense, other),
  )
  if neighbors.is_empty() { return none }

  // As with the other doubts, a claim that's been cut still shows what it would have come to.
  groups = ([line.id] + neighbors).filter(
    id => review.groups[id].standing + line.refused() > review.policy().purchase
  )
  prove every part in review.lines {
    groups.has(part.id) == grounds.is_in_crossed_group(review, line, part)
  }

  worst = review.groups[try groups.max_by(id => review.groups[id].standing)]
  total = worst.standing + line.refused()
  count = worst.parts.count(id => id != line.id) + 1
  Doubt {
    kind: :split_purchase,
    detail: wording.split_purchase(review, line.expense, count, total),
    groups,
  }
}
