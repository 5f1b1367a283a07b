// Adds a file's lines to the books.
import ../rules/books { Books }
import ../rules/expense { Expense }
import ./matching { with_guests_matched }
import ./promises { are_matched, claimants_in, differ_only_in_names, needs_as_much }
import ./sheet { Sheet }
import ./skipping { new_lines }
import ./spelling { with_own_spellings }

pub fn add_lines(edit books: Books, sheet: Sheet) {
  spec incoming = sheet.expenses
  spec respelled = Books { ..old books, expenses: with_own_spellings(old books, incoming) }
  claim books.is_revision_of(respelled, none) and books.policy == (old books).policy
  claim books.keeps_closed(old books)

  // Every earlier line keeps its place, and all but the names of its guests.
  claim books.expenses.size >= (old books).expenses.size
  claim every id, was in (old books).expenses {
    now = books.expenses[id]
    now == Expense { ..was, guests: now.guests } and now.guests.size == was.guests.size
  }

  // The lines after those come from the file, and keep their amounts and categories.
  claim every line in books.expenses[(old books).expenses.size..] {
    any source in incoming { differ_only_in_names(line, source) }
  }

  // A first month has every line of its file, once.
  claim if (old books).expenses.is_empty() {
    books.expenses.size == incoming.size
      and every at, line in books.expenses { differ_only_in_names(line, incoming[at]) }
  }

  // A guest becomes a new claimant who's the only one that they may be, and nobody else. Only a
  // closed claim is left out, or one that the match would part from a closed payment.
  spec paid = (old books).closed_ledger()
  claim every id, was in respelled.expenses {
    (earlier, all) = (claimants_in(respelled.expenses), claimants_in(books.expenses))
    are_matched(was, books.expenses[id], earlier, all)
      or books.past.has(id)
      or (books.expenses[id] == was and not books.past.claims.is_empty() and any matched: Expense {
        are_matched(was, matched, earlier, all) and not needs_as_much(paid, matched, was)
      })
  }

  // So no match spares a line a tick or a reason that the closed months' payments call for.
  claim every id, was in (old books).expenses {
    books.past.claims.is_empty()
      or books.expenses[id] == was
      or needs_as_much(paid, books.expenses[id], was)
  }

  // Nor is a new line spared one by the matching of its own guests.
  claim every at, was in new_lines(respelled.expenses, sheet) {
    now = books.expenses[respelled.expenses.size + at]
    books.past.claims.is_empty() or now == was or needs_as_much(paid, now, was)
  }

  closed = books.closed_ledger()
  books.expenses = with_own_spellings(books, sheet.expenses)
  added = new_lines(books.expenses, sheet)
  books.set_expenses(with_guests_matched(books.expenses, added, closed))
}
