// What's approved against an allowance, and what more is being asked of it.
import ./expense { Category }
import ./line { Line }
import ./review { Review }
import ./same_bill { may_be_same_bill }
import ./shares { Allowance, draws_on }

pub data Part { key id: Size, cents: Int, is_pending: Bool }

pub data Usage { allowance: Allowance, limit: Int, parts: List<Part> }

pub fn Usage.total(self) -> Int { @parts.sum(part => part.cents) }

pub fn Usage.approved(self) -> Int {
  @parts.sum(part => if part.is_pending { 0 } else { part.cents })
}

pub fn Usage.pending(self) -> Int { @total() - @approved() }

// This is negative once something has been approved over the limit.
pub fn Usage.left(self) -> Int { @limit - @approved() }

// What a line has been paid from an allowance, or asks of it while it's pending.
pub spec fn weight_on(allowance: Allowance, line: Line) -> Int {
  claim result >= 0
  claim if result > 0 { draws_on(line.expense, allowance) and line.standing() > 0 }

  if line.entry is some(entry) { entry.charge(allowance) } else { line.share(allowance) }
}

// No line is counted twice, and each for its own weight.
pub spec fn are_true_parts(parts: [Part], allowance: Allowance, lines: [Line]) -> Bool {
  (every later, part in parts {
    every earlier in 0..later { parts[earlier].id != part.id }
  })
    and every part in parts {
      part.id < lines.size
        and part.cents == weight_on(allowance, lines[part.id])
        and part.cents > 0
        and part.is_pending == lines[part.id].is_pending()
    }
}

// A line is only left out if it's pending, and a copy of it is counted.
pub spec fn stand_for(parts: [Part], line: Line, lines: [Line]) -> Bool {
  any part in parts {
    part.id == line.id
      or (line.is_pending()
        and part.id < lines.size
        and may_be_same_bill(lines[part.id].expense, line.expense))
  }
}

pub spec fn Usage.is_true_to(self, review: Review, allowance: Allowance) -> Bool {
  @allowance == allowance
    and @limit == review.policy().limit(allowance.category)
    and are_true_parts(@parts, allowance, review.lines)
    and every line in review.lines {
      weight_on(allowance, line) == 0 or stand_for(@parts, line, review.lines)
    }
}

// A bill that was handed in twice counts once. That's the copy that was paid if there is one, or
// else the largest. The claim that's `in_view` always counts, to show what paying it would do.
pub fn usage_of(review: Review, allowance: Allowance, in_view: Size? = none) -> Usage {
  claim result.is_true_to(review, allowance)

  var candidates = parts_on(review, allowance)
  candidates.sort_by(part => (part.is_pending, part.id != in_view, -part.cents))
  prove are_true_parts(candidates, allowance, review.lines)

  var parts = List<Part>()
  for at, part in candidates {
    invariant every one in parts { candidates[..at].has(one) }
    invariant every one in candidates[..at] { stand_for(parts, review.lines[one.id], review.lines) }

    expense = review.lines[part.id].expense
    is_copy = parts.any(other => may_be_same_bill(review.lines[other.id].expense, expense))
    if not part.is_pending or part.id == in_view or not is_copy { parts.push(part) }
  }

  Usage { allowance, limit: review.ledger.spending.limit(allowance), parts }
}

fn parts_on(review: Review, allowance: Allowance) -> List<Part> {
  claim are_true_parts(result, allowance, review.lines)
  claim every line in review.lines {
    weight_on(allowance, line) == 0 or any part in result { part.id == line.id }
  }

  review
    .ids_on(allowance.day, line => line.shares.has(allowance))
    .map(id => part_of(review.lines[id], allowance))
    .filter(part => part.cents > 0)
}

pub fn usages_for(review: Review, line: Line) -> List<Usage> {
  line.shares.map((allowance, _) => match allowance.category {
    :meal | :hotel => usage_of(review, allowance, in_view: line.id)
    :purchase => Usage {
      allowance,
      limit: review.policy().purchase,
      parts: parts_of_purchase(review, line),
    }
  })
}

// Every allowance in a category that any of the lines draws on, once each.
pub fn allowances_in(lines: [Line], category: Category) -> List<Allowance> {
  var seen = Set<Allowance>()
  lines
    .flat_map(line => line.shares.keys())
    .filter(one => one.category == category and seen.add(one))
}

// Of the groups that a payment has to fit, this is the one with the least left.
fn parts_of_purchase(review: Review, line: Line) -> List<Part> {
  var fullest = line.id
  for id in review.groups[line.id].parts {
    is_fuller = review.groups[id].approved > review.groups[fullest].approved
    if is_fuller and not review.lines[id].is_pending() { fullest = id }
  }

  review.groups[fullest].parts
    .map(id => Part {
      id,
      cents: review.lines[id].standing(),
      is_pending: review.lines[id].is_pending(),
    })
    .sorted_by(part => (part.is_pending, part.id != line.id))
}

fn part_of(line: Line, allowance: Allowance) -> Part {
  Part { id: line.id, cents: line.weight(allowance), is_pending: line.is_pending() }
}
