// Finds what makes a claim doubtful. A doubt only informs the manager. It's the ledger that
// refuses.
import ./expense { Category, Expense }
import ./line { Line }
import ./load { Load, loads_for }
import ./review { Review }
import ./same_bill { may_be_same_bill }

pub table Kind   | label: Str        | tone: Literal {
  claimed_twice  | "Claimed twice?"  | "danger"
  split_purchase | "Split purchase?" | "danger"
  over_limit     | "Over the limit"  | "warning"
  adds_up        | "Adds up"         | "warning"
  same_night     | "Same night"      | "warning"
  same_guests    | "Same guests"     | "warning"
}

// `related` has the ids of the other claims that raise the doubt. A split purchase has the ids of
// its `groups` instead, since merging their parts for every claim in the queue would be slow.
pub data Doubt { kind: Kind, detail: Text, related: List<Size> = [], groups: List<Size> = [] }

// The ids of the claims to show beside the one that's in doubt.
pub fn Doubt.others(self, review: Review, line: Line) -> List<Size> {
  parts = distinct(@groups.flat_map(id => review.groups[id].parts))
  @related + parts.filter(id => id != line.id)
}

// A claim that was refused in full casts no doubt on any other.
pub fn doubts_about(review: Review, line: Line) -> List<Doubt> {
  var found: List<Doubt?> = [claimed_twice(review, line), over_limit(review, line)]
  match line.expense.category {
    :meal => found += [adds_up(review, line), same_guests(review, line)]
    :hotel => found.push(same_night(review, line))
    :purchase => found.push(split_purchase(review, line))
  }

  found.filter_map(doubt => doubt)
}

fn claimed_twice(review: Review, line: Line) -> Doubt? {
  related = others_within(1, review, line, other => may_be_same_bill(line.expense, other))
  other = review.lines[try related.first()].expense
  alike = likeness(
    other.date == line.expense.date,
    other.merchant == line.expense.merchant,
    other.amount == line.expense.amount,
  )
  who = if other.claimant == line.expense.claimant {
    "from the same person"
  } else {
    "with diners in common"
  }

  Doubt { kind: :claimed_twice, detail: "Another claim {who} has the same {alike}.", related }
}

// Copies of a bill always agree in at least two of these.
table likeness(day: Bool, place: Bool, amount: Bool) -> Str {
  true  | true  | true  => "day, place and amount"
  true  | true  | false => "day and place"
  true  | false | _     => "day and amount"
  false | _     | _     => "place and amount, a day apart"
}

fn over_limit(review: Review, line: Line) -> Doubt? {
  category = line.expense.category
  limit = review.policy().limit(category)
  largest = try line.shares.values().max()
  if largest <= limit { return none }

  each = if line.shares.size == 1 { "" } else if category == :meal { " a head" } else { " a night" }
  Doubt {
    kind: :over_limit,
    detail: "It comes to {review.money(largest)}{each}, {overshoot(review, category, largest)}.",
  }
}

fn adds_up(review: Review, line: Line) -> Doubt? {
  crossed = loads_for(review, line)
    .map(load => without_copies(review, line, load))
    .filter(load => load.parts.size > 1 and load.total() > load.limit)
  worst = try crossed.max_by(load => load.total())
  related =
    distinct(crossed.flat_map(load => load.parts.map(part => part.id))).filter(id => id != line.id)

  meals = "{worst.allowance.person}’s {worst.parts.size} meals that day"
  Doubt {
    kind: :adds_up,
    detail: "{meals} come to {review.money(worst.total())}, {overshoot(review, :meal, worst.total())}.",
    related,
  }
}

// A paid copy of this claim has its own doubt, and isn't another meal.
fn without_copies(review: Review, line: Line, take load: Load) -> Load {
  load.parts.retain(
    part => part.id == line.id or not may_be_same_bill(line.expense, review.lines[part.id].expense)
  )
  load
}

fn same_guests(review: Review, line: Line) -> Doubt? {
  related = others_within(0, review, line, other => {
    in_common = line.shares.count((allowance, _) => other.has_diner(allowance.person))
    in_common >= 2
      and other.claimant != line.expense.claimant
      and not may_be_same_bill(line.expense, other)
  })

  if related.is_empty() { return none }

  Doubt {
    kind: :same_guests,
    detail: "A colleague lists some of the same people at another meal that day.",
    related,
  }
}

fn same_night(review: Review, line: Line) -> Doubt? {
  related = others_within(0, review, line, other => {
    other.claimant == line.expense.claimant and not may_be_same_bill(line.expense, other)
  })

  if related.is_empty() { return none }

  Doubt {
    kind: :same_night,
    detail: "{line.expense.claimant} claims another room on a night of this stay.",
    related,
  }
}

// A purchase is in its own group, and in that of each other part of it.
fn split_purchase(review: Review, line: Line) -> Doubt? {
  neighbors = review.groups[line.id].parts.filter(id => id != line.id)
  if neighbors.is_empty() { return none }

  // As with the other doubts, a claim that's been cut still shows what it would have come to.
  groups = ([line.id] + neighbors).filter(
    id => review.groups[id].standing + line.refused() > review.policy().purchase
  )
  worst = review.groups[try groups.max_by(id => review.groups[id].standing)]
  total = worst.standing + line.refused()

  purchases = "{worst.parts.count(id => id != line.id) + 1} purchases at {line.expense.merchant}"
  Doubt {
    kind: :split_purchase,
    detail: "{purchases} come to {review.money(total)}, {overshoot(review, :purchase, total)}.",
    groups,
  }
}

// Returns the ids of the wanted claims in the same category, within some days of this one's.
fn others_within(days: Int, review: Review, line: Line, wanted: fn(Expense) -> Bool) -> List<Size> {
  var found = List<Size>()
  for day in line.expense.day() - days..=line.expense.last_day() + days {
    found += review.ids_on(day, other => {
      other.id != line.id
        and other.expense.category == line.expense.category
        and other.standing() > 0
        and wanted(other.expense)
    })
  }

  distinct(found)
}

fn distinct(ids: [Size]) -> List<Size> {
  var seen = Set<Size>()
  ids.filter(id => seen.add(id))
}

fn overshoot(review: Review, category: Category, cents: Int) -> Text {
  limit = review.policy().limit(category)
  "which is {review.money(cents - limit)} over the {review.money(limit)} {category.limit_name}"
}
