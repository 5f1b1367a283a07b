// Fits new lines in with those that are already loaded. The rules compare names exactly, so this is
// where "ana ruiz" becomes the "Ana Ruíz" that the month already knows.
import ../rules/books { Books }
import ../rules/expense { Expense }
import ../rules/ledger { Ledger }
import ../rules/money { Amount }
import ./names { Team, is_only_match, merchant_key_of, person_key_of }
import ./sheet { Sheet }

pub type Spellings { people: Map<Text, Text>, places: Map<Text, Text> }

// The first spelling of a name wins, and people's own come before a guest list's.
pub fn Spellings.new(expenses: [Expense]) -> Spellings {
  var spellings = Spellings { people: Map(), places: Map() }
  spellings.learn(expenses)
  spellings
}

fn Spellings.learn(edit self, expenses: [Expense]) {
  for expense in expenses { _ = @of(expense.claimant) }
  for expense in expenses { _ = @respell(expense) }
}

pub fn Spellings.of(edit self, name: Str) -> Text {
  @people.get_or_insert(person_key_of(name), name)
}

fn Spellings.respell(edit self, expense: Expense) -> Expense {
  claim differ_only_in_names(result, expense)

  Expense {
    ..expense,
    claimant: @of(expense.claimant),
    merchant: copy @places.get_or_insert(merchant_key_of(expense.merchant), expense.merchant),
    guests: expense.guests.map(guest => @of(guest)),
  }
}

pub fn add_lines(edit books: Books, sheet: Sheet) {
  spec incoming = sheet.expenses
  spec respelled = Books { ..old books, expenses: with_own_spellings(old books, incoming) }
  claim books.is_revision_of(respelled, none) and books.policy == (old books).policy
  claim books.keeps_closed(old books)

  // Every earlier line keeps its place, and all but the names of its guests.
  claim books.expenses.size >= (old books).expenses.size
  claim every id, was in (old books).expenses {
    now = books.expenses[id]
    now == Expense { ..was, guests: now.guests } and now.guests.size == was.guests.size
  }

  // The lines after those come from the file, and keep their amounts and categories.
  claim every line in books.expenses[(old books).expenses.size..] {
    any source in incoming { differ_only_in_names(line, source) }
  }

  // A first month has every line of its file, once.
  claim if (old books).expenses.is_empty() {
    books.expenses.size == incoming.size
      and every at, line in books.expenses { differ_only_in_names(line, incoming[at]) }
  }

  // A guest becomes a new claimant who's the only one that they may be, and nobody else. Only a
  // closed claim is left out, or one that the match would part from a closed payment.
  spec paid = closed_payments(old books)
  claim every id, was in respelled.expenses {
    (earlier, all) = (claimants_in(respelled.expenses), claimants_in(books.expenses))
    are_matched(was, books.expenses[id], earlier, all)
      or books.past.has(id)
      or (books.expenses[id] == was and not books.past.claims.is_empty() and any matched: Expense {
        are_matched(was, matched, earlier, all) and not needs_as_much(paid, matched, was)
      })
  }

  // So no match spares a line a tick or a reason that the closed months' payments call for.
  claim every id, was in (old books).expenses {
    books.past.claims.is_empty()
      or books.expenses[id] == was
      or needs_as_much(paid, books.expenses[id], was)
  }

  // Nor is a new line spared one by the matching of its own guests.
  claim every at, was in new_lines(respelled.expenses, sheet) {
    now = books.expenses[respelled.expenses.size + at]
    books.past.claims.is_empty() or now == was or needs_as_much(paid, now, was)
  }

  closed = closed_payments(books)
  books.expenses = with_own_spellings(books, sheet.expenses)
  added = new_lines(books.expenses, sheet)
  known = books.expenses.map(expense => expense.claimant)
  team = Team(known + added.map(expense => expense.claimant))

  // Only a new claimant is matched to earlier guests, so that a manager's correction isn't undone.
  renamed = books.expenses.map(expense => with_full_names(expense, team, except: known))
  kept = List.filled_by(renamed.size, id => {
    was = books.expenses[id]
    if closed.past.has(id) or spares(closed, renamed[id], was) { was } else { renamed[id] }
  })

  books.set_expenses(kept + added.map(line => with_safe_matches(line, team, closed)))

  prove claimants_in(books.expenses) == team.claimants
  prove every id, was in respelled.expenses {
    are_matched(was, renamed[id], claimants_in(respelled.expenses), claimants_in(books.expenses))
  }

  prove every id, was in respelled.expenses {
    books.expenses[id] == renamed[id]
      or books.past.has(id)
      or (books.expenses[id] == was
        and not books.past.claims.is_empty()
        and not needs_as_much(paid, renamed[id], was))
  }
}

// Matches a new line's guests, apart from any whose match would spare it a tick or a reason.
fn with_safe_matches(line: Expense, team: Team, closed: Ledger) -> Expense {
  claim result == Expense { ..line, guests: result.guests }
  claim closed.past.claims.is_empty() or result == line or needs_as_much(closed, result, line)

  matched = with_full_names(line, team)
  if not spares(closed, matched, line) { return matched }

  var safe = line
  for at, guest in line.guests {
    guests = safe.guests.map(one => if one == guest { matched.guests[at] } else { one })
    tried = Expense { ..line, guests }
    if not spares(closed, tried, line) { safe = tried }
  }

  safe
}

// A new claimant's own spelling replaces the one that they had as a guest, unless a closed month
// has that. They're the same diner, so unlike a match this reopens nothing.
fn with_own_spellings(books: Books, incoming: [Expense]) -> List<Expense> {
  spec after = Books { ..books, expenses: result }
  claim after.standing() == books.standing() and after.keeps_closed(books)
  claim result.size == books.expenses.size
  claim every id, was in books.expenses {
    is_respelling(result[id], was)
      and (books.past.claims.is_empty()
        or result[id] == was
        or needs_as_much(closed_payments(books), result[id], was))
  }

  var settled = Set.of(books.expenses.map(expense => person_key_of(expense.claimant)))
  for expense in closed_lines(books) {
    for guest in expense.guests { settled.add(person_key_of(guest)) }
  }

  var own = Map<Text, Text>()
  for expense in incoming {
    invariant every known, name in own { person_key_of(name) == known }

    key = person_key_of(expense.claimant)
    if settled.add(key) { own[key] = expense.claimant }
  }

  expenses = List.filled_by(books.expenses.size, id => {
    was = books.expenses[id]
    if books.past.has(id) { return was }
    Expense { ..was, guests: was.guests.map(guest => own.get(person_key_of(guest)) else guest) }
  })

  if expenses == books.expenses { return expenses }

  // An earlier version may have saved one guest under two spellings, and so as two diners.
  closed = closed_payments(books)
  for id, was in books.expenses {
    if spares(closed, expenses[id], was) { return books.expenses }
  }

  stands = Books { ..books, expenses }.standing_decisions() == books.standing_decisions()
  if stands { expenses } else { books.expenses }
}

spec fn is_respelling(now: Expense, was: Expense) -> Bool {
  now == Expense { ..was, guests: now.guests }
    and now.guests.size == was.guests.size
    and every at, guest in was.guests { person_key_of(now.guests[at]) == person_key_of(guest) }
}

fn closed_lines(books: Books) -> List<Expense> {
  books.past.claims.keys().sorted().map(id => books.expenses[id])
}

fn closed_payments(books: Books) -> Ledger {
  Ledger(books.policy, books.expenses, past: books.past)
}

// Whether new names for a meal's guests would part it from a closed payment for the same guest, and
// so spare it a tick or a reason.
fn spares(closed: Ledger, matched: Expense, was: Expense) -> Bool {
  proved require matched == Expense { ..was, guests: matched.guests }
  claim result
    == (not closed.past.claims.is_empty()
      and matched != was
      and not needs_as_much(closed, matched, was))

  if closed.past.claims.is_empty() or matched == was { return false }
  if closed.has_paid_for(was) and not closed.has_paid_for(matched) { return true }
  if closed.most_that_fits(matched) > closed.most_that_fits(was) { return true }
  if was.category != :meal { return false }

  (before, now) = (closed.largest_in_full(was), closed.largest_in_full(matched))
  prove if now > before {
    closed.terms().fits(closed.decisions(), Expense { ..matched, amount: Amount(now) })
      and not closed.terms().fits(closed.decisions(), Expense { ..was, amount: Amount(now) })
  }

  now > before
}

// How many of the incoming lines the closed months have. They're paired off before the open one's.
pub fn count_closed(books: Books, sheet: Sheet) -> Int {
  if books.past.claims.is_empty() { return 0 }
  sheet.expenses.size - new_lines(closed_lines(books), sheet).size
}

spec fn claimants_in(expenses: [Expense]) -> [Text] { expenses.map(expense => expense.claimant) }

spec fn needs_as_much(paid: Ledger, now: Expense, was: Expense) -> Bool {
  (if paid.has_paid_for(was) { paid.has_paid_for(now) })
    and paid.most_that_fits(now) <= paid.most_that_fits(was)
    // Taking something off can leave any smaller amount.
    and every amount: Amount {
      if was.category == :meal
          and amount <= was.amount
          and paid.terms().fits(paid.decisions(), Expense { ..now, amount }) {
        paid.terms().fits(paid.decisions(), Expense { ..was, amount })
      }
    }
}

spec fn are_matched(was: Expense, now: Expense, known: [Text], claimants: [Text]) -> Bool {
  opaque

  now == Expense { ..was, guests: now.guests }
    and now.guests.size == was.guests.size
    and every at, guest in was.guests { is_matched(guest, now.guests[at], known, claimants) }
}

spec fn is_matched(guest: Text, now: Text, known: [Text], claimants: [Text]) -> Bool {
  opaque

  (now == guest or (is_only_match(guest, now, claimants) and not known.has(now)))
    and every name in claimants {
      if is_only_match(guest, name, claimants) and not known.has(name) { now == name }
    }
}

// Returns the incoming lines that aren't loaded yet, so loading a file twice adds nothing. A line
// that's repeated within a file is kept, since that's something for the manager to see.
pub fn new_lines(loaded: [Expense], sheet: Sheet) -> List<Expense> {
  // Only names are changed, so a line keeps the limit that the preview showed for it.
  claim every line in result {
    any source in sheet.expenses { differ_only_in_names(line, source) }
  }

  // A new month has every line of its file, once.
  claim if loaded.is_empty() {
    result.size == sheet.expenses.size
      and every at, line in result { differ_only_in_names(line, sheet.expenses[at]) }
  }

  var spellings = Spellings(loaded), unmatched = Map<Expense, Int>()
  spellings.learn(sheet.expenses)
  for expense in loaded { unmatched.increment(identity(expense)) }

  // Exact copies are paired off first, so that another line's former reading can't take their
  // place.
  var inexact = List<Expense>(), lines = List<Expense>()
  for at, expense in sheet.expenses {
    invariant every one in inexact { sheet.expenses.has(one) }
    invariant if loaded.is_empty() { unmatched.is_empty() and inexact == sheet.expenses[..at] }

    if not pair_off(edit unmatched, spellings.respell(expense)) { inexact.push(expense) }
  }

  for at, expense in inexact {
    invariant if loaded.is_empty() {
      unmatched.is_empty()
        and lines.size == at
        and every done, line in lines { differ_only_in_names(line, sheet.expenses[done]) }
    }

    if sheet.old_readings.of(expense) is some(former)
        and pair_off(edit unmatched, spellings.respell(former)) {
      continue
    }

    lines.push(spellings.respell(expense))
  }

  lines
}

pub spec fn differ_only_in_names(a: Expense, b: Expense) -> Bool {
  a == Expense { ..b, claimant: a.claimant, merchant: a.merchant, guests: a.guests }
}

// Uses up one loaded copy of a line, and returns false if there's none left.
fn pair_off(edit unmatched: Map<Expense, Int>, expense: Expense) -> Bool {
  claim if (old unmatched).is_empty() { unmatched.is_empty() and not result }

  copies = unmatched.get(identity(expense)) else 0
  if copies == 0 { return false }
  unmatched[identity(expense)] = copies - 1
  true
}

fn with_full_names(expense: Expense, team: Team, except: [Text] = []) -> Expense {
  claim result == Expense { ..expense, guests: result.guests }
  claim result.guests.size == expense.guests.size
  claim every at, guest in expense.guests {
    is_matched(guest, result.guests[at], except, team.claimants)
  }

  guests = expense.guests.map(guest => match team.find(guest) {
    some(name) if not except.has(name) => name
    else => guest
  })

  Expense { ..expense, guests }
}

// The guests are left out, since the manager may have corrected them.
fn identity(expense: Expense) -> Expense { Expense { ..expense, guests: [] } }
