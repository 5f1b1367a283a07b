// A closed month's guests keep their names for good. So renaming an open meal's guest can part it
// from a closed payment for the same guest, and then it no longer looks like a copy of that bill,
// or has a fresh allowance. Whatever renames a guest during loading asks here first.
import ../rules/expense { Expense }
import ../rules/ledger { Ledger }
import ../rules/money { Amount }
import ./promises { needs_as_much }

// Whether new names would let a meal be paid without the tick for a separate bill, be trimmed to
// more, or have a larger rest approved without a reason.
pub fn spares_tick_or_reason(closed: Ledger, renamed: Expense, was: Expense) -> Bool {
  proved require renamed == Expense { ..was, guests: renamed.guests }
  claim result
    == (not closed.past.claims.is_empty()
      and renamed != was
      and not needs_as_much(closed, renamed, was))

  if closed.past.claims.is_empty() or renamed == was { return false }
  if closed.has_paid_for(was) and not closed.has_paid_for(renamed) { return true }
  if closed.most_that_fits(renamed) > closed.most_that_fits(was) { return true }
  if was.category != :meal { return false }

  (before, now) = (closed.largest_in_full(was), closed.largest_in_full(renamed))
  prove if now > before {
    closed.terms().fits(closed.decisions(), Expense { ..renamed, amount: Amount(now) })
      and not closed.terms().fits(closed.decisions(), Expense { ..was, amount: Amount(now) })
  }

  now > before
}
