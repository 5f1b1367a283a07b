// Gives each person and merchant one spelling. The rules compare names exactly, so this is where
// "ana ruiz" becomes the "Ana Ruíz" that the books already know.
import ../rules/books { Books }
import ../rules/expense { Expense }
import ./closed_payments { spares_tick_or_reason }
import ./names { merchant_key_of, person_key_of }
import ./promises { differ_only_in_names, is_respelling, needs_as_much }

data Spelling { name: Text, is_new_claimant: Bool }

// Decides whose spelling of each person wins: it's the first to be listed below. The `fixed` lines
// are those of the loaded ones whose guests won't be respelled.
fn winners(loaded: [Expense], incoming: [Expense], fixed: [Expense]) -> Map<Text, Spelling> {
  claim every key, spelling in result { person_key_of(spelling.name) == key }

  var people = Map<Text, Spelling>()
  learn(edit people, claimants_of(loaded) + guests_of(fixed))
  learn(edit people, claimants_of(incoming), is_new_claimant: true)
  learn(edit people, guests_of(loaded) + guests_of(incoming))
  people
}

fn learn(edit people: Map<Text, Spelling>, names: [Text], is_new_claimant: Bool = false) {
  for name in Set.of(names) {
    _ = people.get_or_insert(person_key_of(name), Spelling { name, is_new_claimant })
  }
}

fn claimants_of(lines: [Expense]) -> List<Text> { lines.map(line => line.claimant) }

fn guests_of(lines: [Expense]) -> List<Text> { lines.flat_map(line => line.guests) }

// Spells the incoming lines as the loaded ones are, and alike among themselves. A merchant's first
// spelling wins.
pub fn respell(incoming: [Expense], loaded: [Expense]) -> List<Expense> {
  claim result.size == incoming.size
  claim every at, line in result { differ_only_in_names(line, incoming[at]) }

  people = winners(loaded, incoming, fixed: loaded)
  var places = Map<Text, Text>()
  for name in Set.of(loaded.map(line => line.merchant) + incoming.map(line => line.merchant)) {
    _ = places.get_or_insert(merchant_key_of(name), name)
  }

  incoming.map(line => Expense {
    ..line,
    claimant: people[person_key_of(line.claimant)].name,
    merchant: places[merchant_key_of(line.merchant)],
    guests: line.guests.map(guest => people[person_key_of(guest)].name),
  })
}

// Returns the books' lines, with each open meal's guest respelled if a new claimant's spelling has
// won. They're the same diner, so unlike a match this reopens nothing.
pub fn with_own_spellings(books: Books, incoming: [Expense]) -> List<Expense> {
  spec after = Books { ..books, expenses: result }
  claim after.standing() == books.standing() and after.keeps_closed(books)
  claim result.size == books.expenses.size
  claim every id, was in books.expenses {
    is_respelling(result[id], was)
      and (books.past.claims.is_empty()
        or result[id] == was
        or needs_as_much(books.closed_ledger(), result[id], was))
  }

  people = winners(books.expenses, incoming, fixed: books.closed_expenses())
  expenses = List.filled_by(books.expenses.size, id => {
    was = books.expenses[id]
    if books.past.has(id) { return was }
    Expense { ..was, guests: was.guests.map(guest => own_spelling(guest, people)) }
  })

  if expenses == books.expenses { return expenses }

  // An earlier version may have saved one guest under two spellings, and so as two diners.
  closed = books.closed_ledger()
  for id, was in books.expenses {
    if spares_tick_or_reason(closed, expenses[id], was) { return books.expenses }
  }

  stands = Books { ..books, expenses }.standing_decisions() == books.standing_decisions()
  if stands { expenses } else { books.expenses }
}

fn own_spelling(guest: Text, people: Map<Text, Spelling>) -> Text {
  winner = people[person_key_of(guest)]
  if winner.is_new_claimant { winner.name } else { guest }
}
