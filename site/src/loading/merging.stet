// Fits new lines in with those that are already loaded. The rules compare names exactly, so this is
// where "ana ruiz" becomes the "Ana Ruíz" that the month already knows.
import ../rules/books { Books }
import ../rules/expense { Expense }
import ./closed_payments { spares_tick_or_reason }
import ./matching { with_guests_matched }
import ./names { merchant_key_of, person_key_of }
import ./promises { are_matched, claimants_in, differ_only_in_names, is_respelling, needs_as_much }
import ./sheet { Sheet }

pub type Spellings { people: Map<Text, Text>, places: Map<Text, Text> }

// The first spelling of a name wins, and people's own come before a guest list's.
pub fn Spellings.new(expenses: [Expense]) -> Spellings {
  var spellings = Spellings { people: Map(), places: Map() }
  spellings.learn(expenses)
  spellings
}

fn Spellings.learn(edit self, expenses: [Expense]) {
  for expense in expenses { _ = @of(expense.claimant) }
  for expense in expenses { _ = @respell(expense) }
}

pub fn Spellings.of(edit self, name: Str) -> Text {
  @people.get_or_insert(person_key_of(name), name)
}

fn Spellings.respell(edit self, expense: Expense) -> Expense {
  claim differ_only_in_names(result, expense)

  Expense {
    ..expense,
    claimant: @of(expense.claimant),
    merchant: copy @places.get_or_insert(merchant_key_of(expense.merchant), expense.merchant),
    guests: expense.guests.map(guest => @of(guest)),
  }
}

pub fn add_lines(edit books: Books, sheet: Sheet) {
  spec incoming = sheet.expenses
  spec respelled = Books { ..old books, expenses: with_own_spellings(old books, incoming) }
  claim books.is_revision_of(respelled, none) and books.policy == (old books).policy
  claim books.keeps_closed(old books)

  // Every earlier line keeps its place, and all but the names of its guests.
  claim books.expenses.size >= (old books).expenses.size
  claim every id, was in (old books).expenses {
    now = books.expenses[id]
    now == Expense { ..was, guests: now.guests } and now.guests.size == was.guests.size
  }

  // The lines after those come from the file, and keep their amounts and categories.
  claim every line in books.expenses[(old books).expenses.size..] {
    any source in incoming { differ_only_in_names(line, source) }
  }

  // A first month has every line of its file, once.
  claim if (old books).expenses.is_empty() {
    books.expenses.size == incoming.size
      and every at, line in books.expenses { differ_only_in_names(line, incoming[at]) }
  }

  // A guest becomes a new claimant who's the only one that they may be, and nobody else. Only a
  // closed claim is left out, or one that the match would part from a closed payment.
  spec paid = (old books).closed_ledger()
  claim every id, was in respelled.expenses {
    (earlier, all) = (claimants_in(respelled.expenses), claimants_in(books.expenses))
    are_matched(was, books.expenses[id], earlier, all)
      or books.past.has(id)
      or (books.expenses[id] == was and not books.past.claims.is_empty() and any matched: Expense {
        are_matched(was, matched, earlier, all) and not needs_as_much(paid, matched, was)
      })
  }

  // So no match spares a line a tick or a reason that the closed months' payments call for.
  claim every id, was in (old books).expenses {
    books.past.claims.is_empty()
      or books.expenses[id] == was
      or needs_as_much(paid, books.expenses[id], was)
  }

  // Nor is a new line spared one by the matching of its own guests.
  claim every at, was in new_lines(respelled.expenses, sheet) {
    now = books.expenses[respelled.expenses.size + at]
    books.past.claims.is_empty() or now == was or needs_as_much(paid, now, was)
  }

  closed = books.closed_ledger()
  books.expenses = with_own_spellings(books, sheet.expenses)
  added = new_lines(books.expenses, sheet)
  books.set_expenses(with_guests_matched(books.expenses, added, closed))
}

// A new claimant's own spelling replaces the one that they had as a guest, unless a closed month
// has that. They're the same diner, so unlike a match this reopens nothing.
fn with_own_spellings(books: Books, incoming: [Expense]) -> List<Expense> {
  spec after = Books { ..books, expenses: result }
  claim after.standing() == books.standing() and after.keeps_closed(books)
  claim result.size == books.expenses.size
  claim every id, was in books.expenses {
    is_respelling(result[id], was)
      and (books.past.claims.is_empty()
        or result[id] == was
        or needs_as_much(books.closed_ledger(), result[id], was))
  }

  var settled = Set.of(books.expenses.map(expense => person_key_of(expense.claimant)))
  for expense in books.closed_expenses() {
    for guest in expense.guests { settled.add(person_key_of(guest)) }
  }

  var own = Map<Text, Text>()
  for expense in incoming {
    invariant every known, name in own { person_key_of(name) == known }

    key = person_key_of(expense.claimant)
    if settled.add(key) { own[key] = expense.claimant }
  }

  expenses = List.filled_by(books.expenses.size, id => {
    was = books.expenses[id]
    if books.past.has(id) { return was }
    Expense { ..was, guests: was.guests.map(guest => own.get(person_key_of(guest)) else guest) }
  })

  if expenses == books.expenses { return expenses }

  // An earlier version may have saved one guest under two spellings, and so as two diners.
  closed = books.closed_ledger()
  for id, was in books.expenses {
    if spares_tick_or_reason(closed, expenses[id], was) { return books.expenses }
  }

  stands = Books { ..books, expenses }.standing_decisions() == books.standing_decisions()
  if stands { expenses } else { books.expenses }
}

// How many of the incoming lines the closed months have. They're paired off before the open one's.
pub fn count_closed(books: Books, sheet: Sheet) -> Int {
  if books.past.claims.is_empty() { return 0 }
  sheet.expenses.size - new_lines(books.closed_expenses(), sheet).size
}

// Returns the incoming lines that aren't loaded yet, so loading a file twice adds nothing. A line
// that's repeated within a file is kept, since that's something for the manager to see.
pub fn new_lines(loaded: [Expense], sheet: Sheet) -> List<Expense> {
  // Only names are changed, so a line keeps the limit that the preview showed for it.
  claim every line in result {
    any source in sheet.expenses { differ_only_in_names(line, source) }
  }

  // A new month has every line of its file, once.
  claim if loaded.is_empty() {
    result.size == sheet.expenses.size
      and every at, line in result { differ_only_in_names(line, sheet.expenses[at]) }
  }

  var spellings = Spellings(loaded), unmatched = Map<Expense, Int>()
  spellings.learn(sheet.expenses)
  for expense in loaded { unmatched.increment(identity(expense)) }

  // Exact copies are paired off first, so that another line's former reading can't take their
  // place.
  var inexact = List<Expense>(), lines = List<Expense>()
  for at, expense in sheet.expenses {
    invariant every one in inexact { sheet.expenses.has(one) }
    invariant if loaded.is_empty() { unmatched.is_empty() and inexact == sheet.expenses[..at] }

    if not pair_off(edit unmatched, spellings.respell(expense)) { inexact.push(expense) }
  }

  for at, expense in inexact {
    invariant if loaded.is_empty() {
      unmatched.is_empty()
        and lines.size == at
        and every done, line in lines { differ_only_in_names(line, sheet.expenses[done]) }
    }

    if sheet.old_readings.of(expense) is some(former)
        and pair_off(edit unmatched, spellings.respell(former)) {
      continue
    }

    lines.push(spellings.respell(expense))
  }

  lines
}

// Uses up one loaded copy of a line, and returns false if there's none left.
fn pair_off(edit unmatched: Map<Expense, Int>, expense: Expense) -> Bool {
  claim if (old unmatched).is_empty() { unmatched.is_empty() and not result }

  copies = unmatched.get(identity(expense)) else 0
  if copies == 0 { return false }
  unmatched[identity(expense)] = copies - 1
  true
}

// The guests are left out, since the manager may have corrected them.
fn identity(expense: Expense) -> Expense { Expense { ..expense, guests: [] } }
