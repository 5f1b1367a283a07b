// Finds what makes a claim doubtful, in the order that it's shown. A doubt only informs the
// manager. It's the ledger that refuses. Each doubt's rule is in doubts/, and grounds.stet says
// when it has to be raised.
import ./doubts/doubt { Doubt, Kind }
import ./doubts/excess { adds_up, check_guests, over_limit, split_purchase }
import ./doubts/overlaps { claimed_twice, same_guests, same_night }
import ./doubts/refusals { refused_before, taken_off_before }
import ./grounds { are_right, raises }
import ./line { Line }
import ./review { Review }

pub fn doubts_about(review: Review, line: Line) -> List<Doubt> {
  proved require review.holds(line)
  claim are_right(result, review, line)

  var found = List<Doubt>()
  raise(edit found, claimed_twice(review, line))
  raise(edit found, refused_before(review, line))
  raise(edit found, taken_off_before(review, line))
  raise(edit found, over_limit(review, line))
  match line.expense.category {
    :meal => {
      raise(edit found, adds_up(review, line))
      raise(edit found, same_guests(review, line))
      shown = found.flat_map(doubt => doubt.related)
      raise(edit found, check_guests(review, line, shown))
    }
    :hotel => raise(edit found, same_night(review, line))
    :purchase => raise(edit found, split_purchase(review, line))
  }

  found
}

fn raise(edit found: List<Doubt>, take doubt: Doubt?) {
  claim every kind: Kind {
    raises(found, kind) == (raises(old found, kind) or (old doubt)?.kind == kind)
  }

  found.push(doubt else return)
}
