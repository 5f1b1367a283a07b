// Says what closing a month may never do. None of this is built.
import ./books { Books }
import ./decision { Decision }
import ./ledger { Entry, Ledger, charged }
import ./line { Line }
import ./past { Past }
import ./review { Review }
import ./shares { Allowance, shares_of }
import ./terms { Terms }

part proofs/closing

// All that a list says about a decided claim comes from these, and from its month's limits.
spec fn have_same_outcome(one: Line, other: Line) -> Bool {
  one.id == other.id and one.expense == other.expense and one.entry == other.entry
}

// Each change to the books claims that it `keeps_closed`.
pub proof fn a_closed_list_never_changes(earlier: Books, later: Books, month: Size) {
  require later.keeps_closed(earlier) and month < earlier.past.months.size
  claim if Review(earlier) returns before and Review(later) returns after {
    after.policy_in(month) == before.policy_in(month) and has_same_list(before, after, month)
  }

  if Review(earlier) returns before and Review(later) returns after {
    closed_lines_stay(before, after, month)
  }
}

spec fn has_same_list(before: Review, after: Review, month: Size) -> Bool {
  (every line in before.lines {
    if line.closed_in == month {
      after.lines.get(line.id) is some(now)
        and now.closed_in == month
        and have_same_outcome(now, line)
    }
  })
    and every line in after.lines {
      if line.closed_in == month { before.lines.get(line.id)?.closed_in == month }
    }
}

// A month's list has just the lines that name it, so each line is on exactly one.
pub proof fn each_claim_has_a_month(review: Review) {
  claim every line in review.lines {
    if line.closed_in is some(month) {
      month < review.ledger.past.months.size and not line.is_pending()
    }
  }

  closed_lines_are_recorded(review)
}

// The decided claims move to the new month just as they were, so no total over all months changes.
pub proof fn closing_changes_no_outcome(earlier: Books, later: Books) {
  require later.is_closing_of(earlier)
  claim if Review(earlier) returns before and Review(later) returns after {
    has_closed_the_decided(before, after)
  }

  if Review(earlier) returns before and Review(later) returns after {
    same_entries(before.ledger, after.ledger)
    decided_lines_close(before, after)
  }
}

spec fn has_closed_the_decided(before: Review, after: Review) -> Bool {
  after.lines.size == before.lines.size and every id, line in before.lines {
    stays = line.is_closed() or line.is_pending()
    have_same_outcome(after.lines[id], line)
      and after.lines[id].closed_in
        == if stays { line.closed_in } else { before.ledger.past.months.size }
  }
}

// So a tick or a reason that a claim needed before is needed after.
pub proof fn closing_allows_just_the_same(earlier: Books, later: Books, decision: Decision) {
  require later.is_closing_of(earlier)
  claim if earlier.ledger() returns _ and later.ledger() returns _ {
    later.accepts([decision]) == earlier.accepts([decision])
  }

  if earlier.ledger() returns before and later.ledger() returns after {
    same_entries(before, after)
    same_room(before, after)
    same_answer(earlier.terms(), later.terms(), after.decisions(), decision)
  }
}
