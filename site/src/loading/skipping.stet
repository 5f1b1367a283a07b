// Tells which of a file's lines are already loaded, so that loading it twice adds nothing.
import ../rules/books { Books }
import ../rules/expense { Expense }
import ./promises { differ_only_in_names }
import ./sheet { Sheet }
import ./spelling { respell }

// Returns the lines that aren't loaded yet, spelled as the loaded ones are. A line that's repeated
// within a file is kept, since that's something for the manager to see.
pub fn new_lines(loaded: [Expense], sheet: Sheet) -> List<Expense> {
  // Only names are changed, so a line keeps the limit that the preview showed for it.
  claim every line in result {
    any source in sheet.expenses { differ_only_in_names(line, source) }
  }

  // A new month has every line of its file, once.
  claim if loaded.is_empty() {
    result.size == sheet.expenses.size
      and every at, line in result { differ_only_in_names(line, sheet.expenses[at]) }
  }

  lines = respell(sheet.expenses, loaded)
  if loaded.is_empty() { return lines }

  var unpaired = Map<Expense, Int>()
  for expense in loaded { unpaired.increment(identity(expense)) }

  // Exact copies are paired off first, so that another line's old reading can't take their place.
  var inexact = List<Size>(), found = List<Expense>()
  for at, line in lines {
    if not pair_off(edit unpaired, line) { inexact.push(at) }
  }

  for at in inexact {
    line = lines[at]
    is_loaded = sheet.old_readings.of(sheet.expenses[at]) is some(saved)
      and pair_off(edit unpaired, Expense {
        ..saved,
        claimant: line.claimant,
        merchant: line.merchant,
      })

    if not is_loaded { found.push(line) }
  }

  found
}

// How many of the file's lines the closed months have. They're paired off before the open one's.
pub fn count_closed(books: Books, sheet: Sheet) -> Int {
  if books.past.claims.is_empty() { return 0 }
  sheet.expenses.size - new_lines(books.closed_expenses(), sheet).size
}

// Uses up one loaded copy of a line, and returns false if there's none left.
fn pair_off(edit unpaired: Map<Expense, Int>, expense: Expense) -> Bool {
  copies = unpaired.get(identity(expense)) else 0
  if copies == 0 { return false }
  unpaired[identity(expense)] = copies - 1
  true
}

// The guests are left out, since the manager may have corrected them.
fn identity(expense: Expense) -> Expense { Expense { ..expense, guests: [] } }
