// Adds a file's lines to the books. Each step has a file of its own, and promises.stet says what
// they have to come to.
import ../rules/books { Books }
import ./matching { with_guests_matched }
import ./promises { Addition }
import ./sheet { Sheet }
import ./skipping { new_lines }
import ./spelling { with_own_spellings }

pub fn add_lines(edit books: Books, sheet: Sheet) {
  spec adding = Addition { before: old books, sheet }
  claim adding.decides_nothing(books)
  claim adding.keeps_earlier_lines(books)
  claim adding.adds_only_the_files_lines(books)
  claim adding.fills_a_first_month(books)
  claim adding.matches_earlier_guests(books)
  claim adding.spares_no_earlier_line_a_tick_or_reason(books)
  claim adding.spares_no_new_line_a_tick_or_reason(books)

  closed = books.closed_ledger()
  books.expenses = with_own_spellings(books, sheet.expenses)
  added = new_lines(books.expenses, sheet)
  books.set_expenses(with_guests_matched(books.expenses, added, closed))
}
