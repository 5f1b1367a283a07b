// What's approved against an allowance, and what more is being asked of it.
import ./expense { Category }
import ./line { Line }
import ./review { Review }
import ./same_bill { may_be_same_bill }
import ./shares { Allowance }

pub data Part { key id: Size, cents: Int, is_pending: Bool }

pub data Load { allowance: Allowance, limit: Int, parts: List<Part> }

pub fn Load.total(self) -> Int { @parts.sum(part => part.cents) }

pub fn Load.approved(self) -> Int {
  @parts.sum(part => if part.is_pending { 0 } else { part.cents })
}

pub fn Load.pending(self) -> Int { @total() - @approved() }

// This is negative once something has been approved over the limit.
pub fn Load.left(self) -> Int { @limit - @approved() }

// A bill that was handed in twice counts once. That's the copy that was paid if there is one, or
// else the largest. The claim that's `in_view` always counts, to show what paying it would do.
pub fn load_on(review: Review, allowance: Allowance, in_view: Size? = none) -> Load {
  var candidates = review
    .ids_on(allowance.day, line => line.shares.has(allowance))
    .map(id => part_of(review.lines[id], allowance))
    .filter(part => part.cents > 0)
  candidates.sort_by(part => (part.is_pending, part.id != in_view, -part.cents))

  var parts = List<Part>()
  for part in candidates {
    expense = review.lines[part.id].expense
    is_copy = parts.any(other => may_be_same_bill(review.lines[other.id].expense, expense))
    if not part.is_pending or part.id == in_view or not is_copy { parts.push(part) }
  }

  Load { allowance, limit: review.ledger.spending.limit(allowance), parts }
}

pub fn loads_for(review: Review, line: Line) -> List<Load> {
  line.shares.map((allowance, _) => match allowance.category {
    :meal | :hotel => load_on(review, allowance, in_view: line.id)
    :purchase => Load {
      allowance,
      limit: review.policy().purchase,
      parts: parts_of_purchase(review, line),
    }
  })
}

// Every allowance in a category that any claim draws on, once each.
pub fn allowances_in(review: Review, category: Category) -> List<Allowance> {
  var seen = Set<Allowance>()
  review.lines
    .flat_map(line => line.shares.keys())
    .filter(one => one.category == category and seen.add(one))
}

// Of the groups that a payment has to fit, this is the one with the least left.
fn parts_of_purchase(review: Review, line: Line) -> List<Part> {
  var fullest = line.id
  for id in review.groups[line.id].parts {
    is_fuller = review.groups[id].approved > review.groups[fullest].approved
    if is_fuller and not review.lines[id].is_pending() { fullest = id }
  }

  review.groups[fullest].parts
    .map(id => Part {
      id,
      cents: review.lines[id].standing(),
      is_pending: review.lines[id].is_pending(),
    })
    .sorted_by(part => (part.is_pending, part.id != line.id))
}

fn part_of(line: Line, allowance: Allowance) -> Part {
  cents = line.entry?.charge(allowance) else line.share(allowance)
  Part { id: line.id, cents, is_pending: line.is_pending() }
}
