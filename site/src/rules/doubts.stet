// Finds what makes a claim doubtful. A doubt only informs the manager. It's the ledger that
// refuses.
import ./expense { Category, Expense }
import ./grounds
import ./line { Line }
import ./usage { Usage, Part, are_true_parts, usage_of, weight_on }
import ./proofs/sums { sum_within }
import ./reasons { in_quotes }
import ./review { Review, counts_with, lists }
import ./same_bill { may_be_same_bill, may_be_same_visit }
import ./shares { Allowance }

part proofs/doubts

pub table Kind     | label: Str         | tone: Literal {
  claimed_twice    | "Claimed twice?"   | "danger"
  refused_before   | "Refused before"   | "warning"
  taken_off_before | "Taken off before" | "warning"
  split_purchase   | "Split purchase?"  | "danger"
  over_limit       | "Over the limit"   | "warning"
  adds_up          | "Adds up"          | "warning"
  same_night       | "Same night"       | "warning"
  same_guests      | "Same guests"      | "warning"
  check_guests     | "Check the guests" | "warning"
}

// `related` has the ids of the other claims that raise the doubt. A split purchase has the ids of
// its `groups` instead, since merging their parts for every claim in the queue would be slow.
pub data Doubt { kind: Kind, detail: Text, related: List<Size> = [], groups: List<Size> = [] }

// The ids of the claims to show beside the one that's in doubt.
pub fn Doubt.others(self, review: Review, line: Line) -> List<Size> {
  claim every other in review.lines {
    result.has(other.id)
      == (@related.has(other.id)
        or (other.id != line.id and any id in @groups {
          review.groups.get(id) is some(group) and group.parts.has(other.id)
        }))
  }

  parts = distinct(@groups.flat_map(id => review.groups[id].parts))
  @related + parts.filter(id => id != line.id)
}

spec fn raises(doubts: [Doubt], kind: Kind) -> Bool {
  any doubt in doubts { doubt.kind == kind }
}

// Each doubt is raised whenever there are grounds for it, and only then.
pub spec fn are_right(doubts: [Doubt], review: Review, line: Line) -> Bool {
  opaque

  claim if result and doubts.is_empty() { grounds.is_beyond_doubt(review, line) }

  raises(doubts, :claimed_twice) == grounds.has_copy(review, line)
    and raises(doubts, :refused_before)
      == (any other in review.lines { grounds.was_refused_before(line, other) })
    and raises(doubts, :taken_off_before) == grounds.was_taken_off_before(line)
    and raises(doubts, :over_limit) == grounds.is_over_limit(review, line)
    and raises(doubts, :split_purchase) == grounds.is_split(review, line)
    and raises(doubts, :same_night)
      == (any other in review.lines { grounds.shares_a_night(line, other) })
    and raises(doubts, :same_guests)
      == (any other in review.lines { grounds.shares_guests(line, other) })
    and raises(doubts, :check_guests) == grounds.leans_on_outsiders(review, line)
    and if raises(doubts, :adds_up) {
      grounds.may_add_up(review, line)
    } else {
      not grounds.surely_adds_up(review, line)
    }
}

pub fn doubts_about(review: Review, line: Line) -> List<Doubt> {
  proved require review.holds(line)
  claim are_right(result, review, line)

  var found = List<Doubt>()
  raise(edit found, claimed_twice(review, line))
  raise(edit found, refused_before(review, line))
  raise(edit found, taken_off_before(review, line))
  raise(edit found, over_limit(review, line))
  match line.expense.category {
    :meal => {
      raise(edit found, adds_up(review, line))
      raise(edit found, same_guests(review, line))
      shown = found.flat_map(doubt => doubt.related)
      raise(edit found, check_guests(review, line, shown))
    }
    :hotel => raise(edit found, same_night(review, line))
    :purchase => raise(edit found, split_purchase(review, line))
  }

  found
}

fn raise(edit found: List<Doubt>, take doubt: Doubt?) {
  claim every kind: Kind {
    raises(found, kind) == (raises(old found, kind) or (old doubt)?.kind == kind)
  }

  found.push(doubt else return)
}

fn claimed_twice(review: Review, line: Line) -> Doubt? {
  claim (result is not none) == grounds.has_copy(review, line)
  claim if result is some(doubt) {
    doubt.kind == :claimed_twice
      and lists(doubt.related, review.lines, other => grounds.is_copy(line, other))
  }

  related = others_within(1, review, line, other => may_be_same_bill(line.expense, other))
  other = review.lines[try related.first()].expense
  alike = likeness(
    other.date == line.expense.date,
    other.merchant == line.expense.merchant,
    other.amount == line.expense.amount,
  )
  who = if other.claimant == line.expense.claimant {
    "from the same person"
  } else if other.category == line.expense.category {
    "with diners in common"
  } else {
    "with a person in common"
  }

  Doubt { kind: :claimed_twice, detail: "Another claim {who} has the same {alike}.", related }
}

// Copies of a bill always agree in at least two of these.
table likeness(day: Bool, place: Bool, amount: Bool) -> Str {
  true  | true  | true  => "day, place and amount"
  true  | true  | false => "day and place"
  true  | false | _     => "day and amount"
  false | _     | _     => "place and amount, a day apart"
}

fn refused_before(review: Review, line: Line) -> Doubt? {
  claim (result is not none)
    == any other in review.lines { grounds.was_refused_before(line, other) }
  claim if result is some(doubt) {
    doubt.kind == :refused_before
      and lists(doubt.related, review.lines, other => grounds.was_refused_before(line, other))
  }

  if not line.is_pending() { return none }
  day = line.expense.day()
  copies = refused_copies(review, line, day - 1)
    + refused_copies(review, line, day)
    + refused_copies(review, line, day + 1)
  visits = review.ids_on(day, other => {
    other.id < line.id and other.refused() > 0 and may_be_same_visit(line.expense, other.expense)
  })

  prove lists(visits, review.lines, other => grounds.follows_refusal(line, other))
  prove every id in copies { id < review.lines.size }
  prove every other in review.lines {
    copies.has(other.id) == grounds.copies_closed_refusal(line, other)
  }

  related = distinct(copies + visits)
  if related.is_empty() { return none }

  detail = if copies.is_empty() {
    "An earlier claim with the same day, place and a person in common was rejected or cut."
  } else {
    "This may be the same bill as one that a closed month refused in full."
  }

  Doubt { kind: :refused_before, detail, related }
}

fn refused_copies(review: Review, line: Line, day: Int) -> List<Size> {
  review.ids_on(day, other => {
    other.is_closed() and other.approved() == 0 and may_be_same_bill(line.expense, other.expense)
  })
}

fn taken_off_before(review: Review, line: Line) -> Doubt? {
  claim (result is not none) == grounds.was_taken_off_before(line)
  claim if result is some(doubt) { doubt.kind == :taken_off_before }

  if not line.is_pending() { return none }
  taken = try line.take_offs.last()
  Doubt {
    kind: :taken_off_before,
    detail: "{review.money(taken.cents)} was taken off this claim for {taken.item.label}. Approving it now repays that too.",
  }
}

fn over_limit(review: Review, line: Line) -> Doubt? {
  claim (result is not none) == grounds.is_over_limit(review, line)
  claim if result is some(doubt) { doubt.kind == :over_limit }

  category = line.expense.category
  limit = review.policy().limit(category)
  largest = try line.shares.values().max()
  if largest <= limit { return none }

  each = if line.shares.size == 1 { "" } else if category == :meal { " a head" } else { " a night" }
  Doubt {
    kind: :over_limit,
    detail: "It comes to {review.money(largest)}{each}, {overshoot(review, category, largest)}.",
  }
}

fn adds_up(review: Review, line: Line) -> Doubt? {
  proved require review.holds(line) and line.expense.category == :meal
  claim if result is some(doubt) {
    doubt.kind == :adds_up and grounds.may_add_up(review, line)
  } else {
    not grounds.surely_adds_up(review, line)
  }

  crossed = crossed_usages(review, line)
  worst = try crossed.max_by(usage => usage.total())
  related = distinct(crossed.flat_map(usage => usage.parts.map(part => part.id)))
    .filter(id => id != line.id)

  meals = "{worst.allowance.person}’s {worst.parts.size} meals that day"
  Doubt {
    kind: :adds_up,
    detail: "{meals} come to {review.money(worst.total())}, {overshoot(review, :meal, worst.total())}.",
    related,
  }
}

fn crossed_usages(review: Review, line: Line) -> List<Usage> {
  proved require review.holds(line) and line.expense.category == :meal
  claim if result.is_empty() {
    not grounds.surely_adds_up(review, line)
  } else {
    grounds.may_add_up(review, line)
  }

  var crossed = List<Usage>()
  for allowance, _ in line.shares {
    if crossed_usage(review, line, allowance) is some(usage) { crossed.push(usage) }
  }

  crossed
}

// Returns a diner's meals that day, if there are several and they come to more than the limit.
fn crossed_usage(review: Review, line: Line, allowance: Allowance) -> Usage? {
  proved require review.holds(line)
  spec limit = review.policy().limit(allowance.category)
  spec own = weight_on(allowance, line)
  claim if result is not none { grounds.asked_at_most(review, allowance) > limit }
  claim if result is none and own > 0 and not grounds.has_copy_in_category(review, line) {
    grounds.asked_at_least(review, allowance) <= max(own, limit)
  }

  var meals = usage_of(review, allowance, in_view: line.id)
  spec counted = meals.parts
  proof counts_at_least(review, allowance, meals)

  // A paid copy of this claim has its own doubt, and isn't another meal.
  meals.parts.retain(
    part => part.id == line.id or not may_be_same_bill(line.expense, review.lines[part.id].expense)
  )
  prove if own > 0 and not grounds.has_copy_in_category(review, line) { meals.parts == counted }
  proof counts_at_most(review, allowance, meals.parts)
  if meals.parts.size > 1 and meals.total() > meals.limit { meals } else { none }
}

fn same_guests(review: Review, line: Line) -> Doubt? {
  proved require line.expense.category == :meal
  claim (result is not none) == any other in review.lines { grounds.shares_guests(line, other) }
  claim if result is some(doubt) {
    doubt.kind == :same_guests
      and lists(doubt.related, review.lines, other => grounds.shares_guests(line, other))
  }

  related = others_within(0, review, line, other => {
    in_common = line.shares.count((allowance, _) => other.has_diner(allowance.person))
    in_common >= 2
      and other.claimant != line.expense.claimant
      and not may_be_same_bill(line.expense, other)
  })

  if related.is_empty() { return none }

  Doubt {
    kind: :same_guests,
    detail: "A colleague lists some of the same people at another meal that day.",
    related,
  }
}

// It comes after the other doubts, and doesn't repeat the claims that those have `shown`.
fn check_guests(review: Review, line: Line, shown: [Size]) -> Doubt? {
  proved require review.holds(line) and line.expense.category == :meal
  claim (result is not none) == grounds.leans_on_outsiders(review, line)
  claim if result is some(doubt) { doubt.kind == :check_guests }

  outsiders = line.guests().filter(guest => not review.claimants.has(guest))
  prove every guest: Text {
    review.claimants.has(guest) == grounds.is_claimant(review, guest)
  }

  prove outsiders.is_empty() == every guest in line.expense.guests { review.claimants.has(guest) }
  if outsiders.is_empty() or not line.is_pending() { return none }

  crossed =
    line.shares.keys().filter(day => review.day_without_outsiders(day) > review.policy().meal)
  worst = try crossed.max_by(day => review.day_without_outsiders(day))
  total = review.day_without_outsiders(worst)
  known = Set.of(shown)
  related = review.ids_on(worst.day, other => {
    other.id != line.id
      and other.standing() > 0
      and crossed.any(day => other.expense.has_diner(day.person))
      and not known.has(other.id)
  })

  names = in_quotes(outsiders)
  who = if outsiders.size == 1 { "{names} isn’t a claimant" } else { "{names} aren’t claimants" }
  meals = "Shared among claimants alone, {worst.person}’s meals that day"
  Doubt {
    kind: :check_guests,
    detail: "{who} this month. {meals} come to {review.money(total)}, {overshoot(review, :meal, total)}.",
    related,
  }
}

fn same_night(review: Review, line: Line) -> Doubt? {
  proved require line.expense.category == :hotel
  claim (result is not none) == any other in review.lines { grounds.shares_a_night(line, other) }
  claim if result is some(doubt) {
    doubt.kind == :same_night
      and lists(doubt.related, review.lines, other => grounds.shares_a_night(line, other))
  }

  related = others_within(0, review, line, other => {
    other.category == :hotel
      and other.claimant == line.expense.claimant
      and not may_be_same_bill(line.expense, other)
  })

  if related.is_empty() { return none }

  Doubt {
    kind: :same_night,
    detail: "{line.expense.claimant} claims another room on a night of this stay.",
    related,
  }
}

// A purchase is in its own group, and in that of each other part of it.
fn split_purchase(review: Review, line: Line) -> Doubt? {
  proved require review.holds(line)
  claim (result is not none) == grounds.is_split(review, line)
  claim if result is some(doubt) {
    doubt.kind == :split_purchase and every part in review.lines {
      doubt.groups.has(part.id) == grounds.is_in_crossed_group(review, line, part)
    }
  }

  neighbors = review.groups[line.id].parts.filter(id => id != line.id)
  prove lists(
    neighbors,
    review.lines,
    other => other.id != line.id and counts_with(line.expense, other),
  )
  if neighbors.is_empty() { return none }

  // As with the other doubts, a claim that's been cut still shows what it would have come to.
  groups = ([line.id] + neighbors).filter(
    id => review.groups[id].standing + line.refused() > review.policy().purchase
  )
  prove every part in review.lines {
    groups.has(part.id) == grounds.is_in_crossed_group(review, line, part)
  }

  worst = review.groups[try groups.max_by(id => review.groups[id].standing)]
  total = worst.standing + line.refused()

  purchases = "{worst.parts.count(id => id != line.id) + 1} purchases at {line.expense.merchant}"
  Doubt {
    kind: :split_purchase,
    detail: "{purchases} come to {review.money(total)}, {overshoot(review, :purchase, total)}.",
    groups,
  }
}

// Returns the ids of the wanted claims within some days of this one's.
fn others_within(days: Int, review: Review, line: Line, wanted: fn(Expense) -> Bool) -> List<Size> {
  require days >= 0
  claim lists(result, review.lines, other => {
    grounds.is_other(line, other)
      and wanted(other.expense)
      and other.expense.day() <= line.expense.last_day() + days
      and line.expense.day() <= other.expense.last_day() + days
  })

  var found = List<Size>()
  first_day = line.expense.day() - days
  for day in first_day..line.expense.last_day() + days + 1 {
    invariant every id in found { id < review.lines.size }
    invariant every other in review.lines {
      found.has(other.id)
        == (grounds.is_other(line, other)
          and wanted(other.expense)
          and max(first_day, other.expense.day()) < day
          and first_day <= other.expense.last_day())
    }

    found += review.ids_on(day, other => {
      other.id != line.id and other.standing() > 0 and wanted(other.expense)
    })
  }

  distinct(found)
}

fn distinct(ids: [Size]) -> List<Size> {
  claim every id: Size { result.has(id) == ids.has(id) }
  claim every later, id in result {
    every earlier in 0..later { result[earlier] != id }
  }

  var seen = Set<Size>(), found = List<Size>()
  for at, id in ids {
    invariant every one: Size {
      seen.has(one) == ids[..at].has(one) and found.has(one) == seen.has(one)
    }

    if seen.add(id) { found.push(id) }
  }

  found
}

fn overshoot(review: Review, category: Category, cents: Int) -> Text {
  limit = review.policy().limit(category)
  "which is {review.money(cents - limit)} over the {review.money(limit)} {category.limit_name}"
}
