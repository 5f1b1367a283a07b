// Fits new lines in with those that are already loaded. The rules compare names exactly, so this is
// where "ana ruiz" becomes the "Ana Ruíz" that the month already knows.
import ../rules/expense { Expense }
import ../rules/ledger { Ledger }
import ../rules/month { Month }
import ./names { Team, is_only_match, key_of, merchant_key_of }

pub type Spellings { people: Map<Text, Text>, places: Map<Text, Text> }

// The first spelling of a name wins, and people's own come before a guest list's.
pub fn Spellings.new(expenses: [Expense]) -> Spellings {
  var spellings = Spellings { people: Map(), places: Map() }
  spellings.learn(expenses)
  spellings
}

fn Spellings.learn(edit self, expenses: [Expense]) {
  for expense in expenses { _ = @of(expense.claimant) }
  for expense in expenses { _ = @respell(expense) }
}

pub fn Spellings.of(edit self, name: Str) -> Text { @people.get_or_insert(key_of(name), name) }

fn Spellings.respell(edit self, expense: Expense) -> Expense {
  claim differ_only_in_names(result, expense)

  Expense {
    ..expense,
    claimant: @of(expense.claimant),
    merchant: copy @places.get_or_insert(merchant_key_of(expense.merchant), expense.merchant),
    guests: expense.guests.map(guest => @of(guest)),
  }
}

pub fn add_lines(edit month: Month, incoming: [Expense], formerly: Map<Expense, Expense> = Map()) {
  claim month.is_revision_of(old month, none) and month.policy == (old month).policy

  // Every earlier line keeps its place, and all but the names of its guests.
  claim month.expenses.size >= (old month).expenses.size
  claim every id, was in (old month).expenses {
    now = month.expenses[id]
    now == Expense { ..was, guests: now.guests } and now.guests.size == was.guests.size
  }

  // The lines after those come from the file, and keep their amounts and categories.
  claim every line in month.expenses[(old month).expenses.size..] {
    any source in incoming { differ_only_in_names(line, source) }
  }

  // A first month has every line of its file, once.
  claim if (old month).expenses.is_empty() {
    month.expenses.size == incoming.size
      and every at, line in month.expenses { differ_only_in_names(line, incoming[at]) }
  }

  // A guest becomes a new claimant who's the only one that they may be, and nobody else. Only a
  // closed claim is left out, or one that the match would part from a closed payment.
  spec paid = Ledger((old month).policy, (old month).expenses, past: (old month).past)
  claim every id, was in (old month).expenses {
    (earlier, all) = (claimants_in((old month).expenses), claimants_in(month.expenses))
    are_matched(was, month.expenses[id], earlier, all)
      or month.past.has(id)
      or (month.expenses[id] == was and not month.past.claims.is_empty() and any matched: Expense {
        are_matched(was, matched, earlier, all) and not needs_as_much(paid, matched, was)
      })
  }

  // So no match spares a line a tick or a reason that the closed months' payments call for.
  claim every id, was in (old month).expenses {
    month.past.claims.is_empty()
      or month.expenses[id] == was
      or needs_as_much(paid, month.expenses[id], was)
  }

  known = month.expenses.map(expense => expense.claimant)
  lines = month.expenses + new_lines(month.expenses, incoming, formerly: formerly)

  // Only a new claimant is matched to earlier guests, so that a manager's correction isn't undone.
  team = Team(lines.map(expense => expense.claimant))
  closed = Ledger(month.policy, month.expenses, past: month.past)
  renamed = lines.map(expense => with_full_names(expense, team, except: known))
  month.set_expenses(List.filled_by(lines.size, id => {
    if keeps_guests(closed, id, renamed[id]) { lines[id] } else { renamed[id] }
  }))

  prove claimants_in(month.expenses) == claimants_in(lines)
  prove every id, was in (old month).expenses {
    are_matched(was, renamed[id], claimants_in((old month).expenses), claimants_in(month.expenses))
  }

  prove every id, was in (old month).expenses {
    month.expenses[id] == renamed[id]
      or month.past.has(id)
      or (month.expenses[id] == was
        and not month.past.claims.is_empty()
        and not needs_as_much(paid, renamed[id], was))
  }
}

// A closed claim's guests are never matched. Nor are an open one's, if that would part it from a
// closed payment for the same guest, and so spare it a tick or a reason.
fn keeps_guests(closed: Ledger, id: Size, matched: Expense) -> Bool {
  if closed.past.has(id) { return true }
  was = closed.expenses.get(id) else return false
  if closed.past.claims.is_empty() or matched == was { return false }
  (closed.has_paid_for(was) and not closed.has_paid_for(matched))
    or closed.fitting(matched).values().sum() > closed.fitting(was).values().sum()
}

// How many of the incoming lines the closed months have. They're paired off before the open one's.
pub fn count_closed(month: Month, incoming: [Expense], formerly: Map<Expense, Expense>) -> Int {
  if month.past.claims.is_empty() { return 0 }
  closed = month.past.claims.keys().sorted().map(id => month.expenses[id])
  incoming.size - new_lines(closed, incoming, formerly: formerly).size
}

spec fn claimants_in(expenses: [Expense]) -> [Text] { expenses.map(expense => expense.claimant) }

spec fn needs_as_much(paid: Ledger, now: Expense, was: Expense) -> Bool {
  (if paid.has_paid_for(was) { paid.has_paid_for(now) })
    and paid.fitting(now).values().sum() <= paid.fitting(was).values().sum()
}

spec fn are_matched(was: Expense, now: Expense, known: [Text], claimants: [Text]) -> Bool {
  opaque

  now == Expense { ..was, guests: now.guests }
    and now.guests.size == was.guests.size
    and every at, guest in was.guests { is_matched(guest, now.guests[at], known, claimants) }
}

spec fn is_matched(guest: Text, now: Text, known: [Text], claimants: [Text]) -> Bool {
  opaque

  (now == guest or (is_only_match(guest, now, claimants) and not known.has(now)))
    and every name in claimants {
      if is_only_match(guest, name, claimants) and not known.has(name) { now == name }
    }
}

// Returns the incoming lines that aren't loaded yet, so loading a file twice adds nothing. A line
// that's repeated within a file is kept, since that's something for the manager to see.
pub fn new_lines(
  loaded: [Expense],
  incoming: [Expense],
  formerly: Map<Expense, Expense> = Map(),
) -> List<Expense> {
  // Only names are changed, so a line keeps the limit that the preview showed for it.
  claim every line in result {
    any source in incoming { differ_only_in_names(line, source) }
  }

  // A new month has every line of its file, once.
  claim if loaded.is_empty() {
    result.size == incoming.size
      and every at, line in result { differ_only_in_names(line, incoming[at]) }
  }

  var spellings = Spellings(loaded), unmatched = Map<Expense, Int>()
  spellings.learn(incoming)
  team = Team((loaded + incoming).map(expense => spellings.of(expense.claimant)))
  for expense in loaded { unmatched.increment(identity(expense)) }

  // Exact copies are paired off first, so that another line's former reading can't take their
  // place.
  var inexact = List<Expense>(), lines = List<Expense>()
  for at, expense in incoming {
    invariant every one in inexact { incoming.has(one) }
    invariant if loaded.is_empty() { unmatched.is_empty() and inexact == incoming[..at] }

    if not pair_off(edit unmatched, spellings.respell(expense)) { inexact.push(expense) }
  }

  for at, expense in inexact {
    invariant if loaded.is_empty() {
      unmatched.is_empty()
        and lines.size == at
        and every done, line in lines { differ_only_in_names(line, incoming[done]) }
    }

    if formerly.get(expense) is some(former)
        and pair_off(edit unmatched, spellings.respell(former)) {
      continue
    }

    lines.push(with_full_names(spellings.respell(expense), team))
  }

  lines
}

pub spec fn differ_only_in_names(a: Expense, b: Expense) -> Bool {
  a == Expense { ..b, claimant: a.claimant, merchant: a.merchant, guests: a.guests }
}

// Uses up one loaded copy of a line, and returns false if there's none left.
fn pair_off(edit unmatched: Map<Expense, Int>, expense: Expense) -> Bool {
  claim if (old unmatched).is_empty() { unmatched.is_empty() and not result }

  copies = unmatched.get(identity(expense)) else 0
  if copies == 0 { return false }
  unmatched[identity(expense)] = copies - 1
  true
}

fn with_full_names(expense: Expense, team: Team, except: [Text] = []) -> Expense {
  claim result == Expense { ..expense, guests: result.guests }
  claim result.guests.size == expense.guests.size
  claim every at, guest in expense.guests {
    is_matched(guest, result.guests[at], except, team.claimants)
  }

  guests = expense.guests.map(guest => match team.find(guest) {
    some(name) if not except.has(name) => name
    else => guest
  })

  Expense { ..expense, guests }
}

// The guests are left out, since the manager may have corrected them.
fn identity(expense: Expense) -> Expense { Expense { ..expense, guests: [] } }
