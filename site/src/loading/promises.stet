// Says what adding a file has to do, and what it may never do. None of this is built.
import ../rules/books { Books }
import ../rules/expense { Expense }
import ../rules/ledger { Ledger }
import ../rules/money { Amount }
import ./names { is_only_match, person_key_of }
import ./sheet { Sheet }
import ./skipping { new_lines }
import ./spelling { with_own_spellings }

// Each promise is about the books `after` the sheet has been added to those from `before`.
pub spec data Addition { before: Books, sheet: Sheet }

// The books once the open meals' guests have the new claimants' spellings, which decides nothing.
spec fn Addition.respelled(self) -> Books {
  Books { ..@before, expenses: with_own_spellings(@before, @sheet.expenses) }
}

pub spec fn Addition.decides_nothing(self, after: Books) -> Bool {
  after.is_revision_of(@respelled(), none)
    and after.policy == @before.policy
    and after.keeps_closed(@before)
}

// Every earlier line keeps its place, and all but the names of its guests.
pub spec fn Addition.keeps_earlier_lines(self, after: Books) -> Bool {
  after.expenses.size >= @before.expenses.size and every id, was in @before.expenses {
    now = after.expenses[id]
    now == Expense { ..was, guests: now.guests } and now.guests.size == was.guests.size
  }
}

// The lines after those come from the file, and keep their amounts and categories.
pub spec fn Addition.adds_only_the_files_lines(self, after: Books) -> Bool {
  after.expenses.size >= @before.expenses.size
    and every line in after.expenses[@before.expenses.size..] {
      any source in @sheet.expenses { differ_only_in_names(line, source) }
    }
}

// A first month has every line of its file, once.
pub spec fn Addition.fills_a_first_month(self, after: Books) -> Bool {
  if @before.expenses.is_empty() {
    after.expenses.size == @sheet.expenses.size
      and every at, line in after.expenses { differ_only_in_names(line, @sheet.expenses[at]) }
  }
}

// A guest becomes a new claimant who's the only one that they may be, and nobody else. Only a
// closed claim is left out, or one that the match would part from a closed payment.
pub spec fn Addition.matches_earlier_guests(self, after: Books) -> Bool {
  (respelled, paid) = (@respelled(), @before.closed_ledger())
  (earlier, all) = (claimants_in(respelled.expenses), claimants_in(after.expenses))
  after.expenses.size >= respelled.expenses.size and every id, was in respelled.expenses {
    after.past.has(id) or are_matched_if_safe(was, after.expenses[id], earlier, all, paid)
  }
}

// That's by respelling or matching its guests.
pub spec fn Addition.spares_no_earlier_line_a_tick_or_reason(self, after: Books) -> Bool {
  paid = @before.closed_ledger()
  after.expenses.size >= @before.expenses.size and every id, was in @before.expenses {
    after.past.claims.is_empty()
      or after.expenses[id] == was
      or needs_as_much(paid, after.expenses[id], was)
  }
}

// That's by matching its own guests.
pub spec fn Addition.spares_no_new_line_a_tick_or_reason(self, after: Books) -> Bool {
  (earlier, paid) = (@respelled().expenses, @before.closed_ledger())
  every at, was in new_lines(earlier, @sheet) {
    after.expenses.get(earlier.size + at) is some(now)
      and (after.past.claims.is_empty() or now == was or needs_as_much(paid, now, was))
  }
}

pub spec fn differ_only_in_names(a: Expense, b: Expense) -> Bool {
  a == Expense { ..b, claimant: a.claimant, merchant: a.merchant, guests: a.guests }
}

pub spec fn is_respelling(now: Expense, was: Expense) -> Bool {
  now == Expense { ..was, guests: now.guests }
    and now.guests.size == was.guests.size
    and every at, guest in was.guests { person_key_of(now.guests[at]) == person_key_of(guest) }
}

pub spec fn claimants_in(expenses: [Expense]) -> [Text] {
  expenses.map(expense => expense.claimant)
}

// Only its guests' names have changed, and that has spared it no tick or reason.
pub spec fn is_safe_renaming(paid: Ledger, now: Expense, was: Expense) -> Bool {
  now == Expense { ..was, guests: now.guests }
    and now.guests.size == was.guests.size
    and (paid.past.claims.is_empty() or now == was or needs_as_much(paid, now, was))
}

// Whatever tick or reason the closed months' payments called for, they still call for `now`.
pub spec fn needs_as_much(paid: Ledger, now: Expense, was: Expense) -> Bool {
  (if paid.has_paid_for(was) { paid.has_paid_for(now) })
    and paid.most_that_fits(now) <= paid.most_that_fits(was)
    // Taking something off can leave any smaller amount.
    and every amount: Amount {
      if was.category == :meal
          and amount <= was.amount
          and paid.terms().fits(paid.decisions(), Expense { ..now, amount }) {
        paid.terms().fits(paid.decisions(), Expense { ..was, amount })
      }
    }
}

pub spec fn are_matched_if_safe(
  was: Expense,
  now: Expense,
  known: [Text],
  claimants: [Text],
  paid: Ledger,
) -> Bool {
  opaque

  are_matched(was, now, known, claimants)
    or (now == was and not paid.past.claims.is_empty() and any matched: Expense {
      are_matched(was, matched, known, claimants) and not needs_as_much(paid, matched, was)
    })
}

pub spec fn are_matched(was: Expense, now: Expense, known: [Text], claimants: [Text]) -> Bool {
  opaque

  now == Expense { ..was, guests: now.guests }
    and now.guests.size == was.guests.size
    and every at, guest in was.guests { is_matched(guest, now.guests[at], known, claimants) }
}

pub spec fn is_matched(guest: Text, now: Text, known: [Text], claimants: [Text]) -> Bool {
  opaque

  (now == guest or (is_only_match(guest, now, claimants) and not known.has(now)))
    and every name in claimants {
      if is_only_match(guest, name, claimants) and not known.has(name) { now == name }
    }
}
