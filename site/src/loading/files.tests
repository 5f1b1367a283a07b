// Loads lines as a file of just those would, for tests that needn't write the file.
import ../rules/books { Books }
import ../rules/expense { Expense }
import ./merging
import ./sheet { Sheet }
import ./skipping

pub fn load(edit books: Books, lines: [Expense]) {
  merging.add_lines(edit books, Sheet { expenses: lines })
}

// The lines that a file adds to those that are loaded, with their names as they're then written.
pub fn added_to(loaded: [Expense], lines: [Expense]) -> List<Expense> {
  var books = Books { expenses: loaded }
  load(edit books, lines)
  books.expenses[loaded.size..]
}

// The same, but before any guest is matched.
pub fn new_to(loaded: [Expense], lines: [Expense]) -> List<Expense> {
  skipping.new_lines(loaded, Sheet { expenses: lines })
}
