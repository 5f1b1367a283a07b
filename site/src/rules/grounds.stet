// Says when each doubt has to be raised, by looking at every line. None of this is built.
import ./doubts/doubt { Doubt, Kind }
import ./line { Line }
import ./outsiders { weight_without_outsiders }
import ./review { Review, counts_with, standing_with }
import ./same_bill { may_be_same_bill, may_be_same_visit }
import ./shares { Allowance }
import ./usage { weight_on }

pub spec fn raises(doubts: [Doubt], kind: Kind) -> Bool {
  any doubt in doubts { doubt.kind == kind }
}

// Each doubt is raised whenever there are grounds for it, and only then.
pub spec fn are_right(doubts: [Doubt], review: Review, line: Line) -> Bool {
  opaque

  claim if result and doubts.is_empty() { is_beyond_doubt(review, line) }

  raises(doubts, :claimed_twice) == has_copy(review, line)
    and raises(doubts, :refused_before)
      == (any other in review.lines { was_refused_before(line, other) })
    and raises(doubts, :taken_off_before) == was_taken_off_before(line)
    and raises(doubts, :over_limit) == is_over_limit(review, line)
    and raises(doubts, :split_purchase) == is_split(review, line)
    and raises(doubts, :same_night) == (any other in review.lines { shares_a_night(line, other) })
    and raises(doubts, :same_guests) == (any other in review.lines { shares_guests(line, other) })
    and raises(doubts, :check_guests) == leans_on_outsiders(review, line)
    and if raises(doubts, :adds_up) {
      may_add_up(review, line)
    } else {
      not surely_adds_up(review, line)
    }
}

// A claim that was refused in full casts no doubt on any other, apart from "Refused before".
pub spec fn is_other(line: Line, other: Line) -> Bool {
  other.id != line.id and other.standing() > 0
}

pub spec fn is_copy(line: Line, other: Line) -> Bool {
  is_other(line, other) and may_be_same_bill(line.expense, other.expense)
}

pub spec fn has_copy(review: Review, line: Line) -> Bool {
  any other in review.lines { is_copy(line, other) }
}

pub spec fn was_refused_before(line: Line, other: Line) -> Bool {
  line.is_pending() and (copies_closed_refusal(line, other) or follows_refusal(line, other))
}

pub spec fn copies_closed_refusal(line: Line, other: Line) -> Bool {
  other.is_closed() and other.approved() == 0 and may_be_same_bill(line.expense, other.expense)
}

pub spec fn follows_refusal(line: Line, other: Line) -> Bool {
  other.id < line.id
    and other.status() is :rejected | :trimmed | :part_paid
    and may_be_same_visit(line.expense, other.expense)
}

pub spec fn was_taken_off_before(line: Line) -> Bool {
  line.is_pending() and not line.take_offs.is_empty()
}

// A copy in another category has its own limit, and so can't stand in for this line.
pub spec fn has_copy_in_category(review: Review, line: Line) -> Bool {
  any other in review.lines {
    is_copy(line, other) and other.expense.category == line.expense.category
  }
}

pub spec fn is_over_limit(review: Review, line: Line) -> Bool {
  any _, cents in line.shares { cents > review.policy().limit(line.expense.category) }
}

pub spec fn shares_a_night(line: Line, other: Line) -> Bool {
  (stay, second) = (line.expense, other.expense)
  stay.category == :hotel
    and second.category == :hotel
    and is_other(line, other)
    and not is_copy(line, other)
    and second.claimant == stay.claimant
    and second.day() < stay.day() + stay.nights
    and stay.day() < second.day() + second.nights
}

pub spec fn shares_guests(line: Line, other: Line) -> Bool {
  (meal, second) = (line.expense, other.expense)
  meal.category == :meal
    and second.category == :meal
    and is_other(line, other)
    and not is_copy(line, other)
    and second.claimant != meal.claimant
    and second.day() == meal.day()
    and line.shares.count((allowance, _) => second.has_diner(allowance.person)) >= 2
}

// It counts with another purchase, and one of the groups that it's in comes to more than the limit.
pub spec fn is_split(review: Review, line: Line) -> Bool {
  (any other in review.lines { other.id != line.id and counts_with(line.expense, other) })
    and any part in review.lines { is_in_crossed_group(review, line, part) }
}

// The line is in `part`'s group, and that comes to more than the limit.
pub spec fn is_in_crossed_group(review: Review, line: Line, part: Line) -> Bool {
  (part.id == line.id or counts_with(line.expense, part))
    and standing_with(part.expense, review.lines) + line.refused() > review.policy().purchase
}

// Only one of a bill's pending copies counts against an allowance, so what's asked of it lies
// between this and `asked_at_most`. With no such copies, they're equal.
pub spec fn asked_at_least(review: Review, allowance: Allowance) -> Int {
  opaque

  review.lines.sum(line => sure_weight_on(allowance, review, line))
}

pub spec fn sure_weight_on(allowance: Allowance, review: Review, line: Line) -> Int {
  if line.is_pending() and has_copy_in_category(review, line) {
    0
  } else {
    weight_on(allowance, line)
  }
}

pub spec fn asked_at_most(review: Review, allowance: Allowance) -> Int {
  opaque

  review.lines.sum(line => weight_on(allowance, line))
}

pub spec fn surely_adds_up(review: Review, line: Line) -> Bool {
  line.expense.category == :meal
    and not has_copy_in_category(review, line)
    and any allowance, _ in line.shares {
      own = weight_on(allowance, line)
      own > 0 and asked_at_least(review, allowance) > max(own, review.policy().meal)
    }
}

pub spec fn may_add_up(review: Review, line: Line) -> Bool {
  line.expense.category == :meal
    and any allowance, _ in line.shares { asked_at_most(review, allowance) > review.policy().meal }
}

pub spec fn is_claimant(review: Review, person: Text) -> Bool {
  any line in review.lines { line.expense.claimant == person }
}

// It's a pending meal with a guest who isn't a claimant, and without such guests the day of one of
// its diners is over the limit.
pub spec fn leans_on_outsiders(review: Review, line: Line) -> Bool {
  opaque

  line.expense.category == :meal
    and line.is_pending()
    and (any guest in line.expense.guests { not is_claimant(review, guest) })
    and any allowance, _ in line.shares {
      review.lines.sum(meal => weight_without_outsiders(allowance, meal, review.claimants))
        > review.policy().meal
    }
}

pub spec fn is_beyond_doubt(review: Review, line: Line) -> Bool {
  opaque

  not (has_copy(review, line)
      or was_taken_off_before(line)
      or is_over_limit(review, line)
      or is_split(review, line)
      or surely_adds_up(review, line)
      or leans_on_outsiders(review, line))
    and every other in review.lines {
      not (was_refused_before(line, other)
        or shares_a_night(line, other)
        or shares_guests(line, other))
    }
}
