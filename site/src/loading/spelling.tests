import unicode
import ../rules/examples { approve, meal, purchase, reject, take_off, trim }
import ./files { load, new_to }

test "a name takes the spelling that the month knows, or else its owner's" {
  loaded = [meal("Ana Ruíz", 5_00, at: "Joe's Café")]
  incoming = [meal("ANA RUIZ", 9_00, guests: ["ben"], at: "JOES CAFE"), meal("Ben", 7_00)]
  expect new_to(loaded, incoming)
    == [meal("Ana Ruíz", 9_00, guests: ["Ben"], at: "Joe's Café"), meal("Ben", 7_00)]
}

const colleagues: List<Text> = ["Ana Ruiz", "Ben Okafor", "Jean-Luc Roy", "Zoë O’Neil"]

type Pick = Int where 0 <= it <= 3
type Outcome = approved | trimmed | part_paid | rejected | pending

fn misspelled(who: Pick, how: Pick) -> Text {
  name = colleagues[who]
  match how {
    0 => unicode.lower(name).replace(" ", ".")
    1 => "- {name}"
    2 => unicode.upper(name)
    else => name
  }
}

data Party { guests: [(Pick, Pick); 2], size: Pick, outcome: Outcome }

// What each diner was paid for each decided claim, whatever they're called.
fn payments_in(books: Books) -> List<List<Int>> {
  books.ledger().entries.map(entry => entry.paid.values())
}

test "a claimant's spelling beats any open guest's, and no decision or payment changes" (
  parties: [Party; 4],
  closed_count: Pick,
) {
  var books = Books {}
  for id, party in parties {
    guests = party.guests.map(((who, how)) => misspelled(who, how))
    load(edit books, [
      meal("Host {id}", 70_01 * (party.size + 1), guests: guests, at: "Place {id}"),
    ])
    fits = books.ledger().most_that_fits(books.expenses[id])
    decision = match party.outcome {
      :approved => approve(id, because: "Agreed")
      :trimmed => trim(id, fits)
      :part_paid => take_off(id, 50_00)
      :rejected => reject(id)
      :pending => approve(id)
    }

    _ = books.decide([decision]) catch _ {}
    if id < closed_count and not books.decisions.is_empty() { books.close_month("Month {id}") }
  }

  before = books
  closed_guests = books.past.claims.keys().flat_map(id => books.expenses[id].guests)
  load(edit books, colleagues.map(name => purchase(name, 5_00)))
  expect books.decisions == before.decisions and payments_in(books) == payments_in(before)

  names = colleagues.map(own => {
    closed_guests.first_where(guest => person_key_of(guest) == person_key_of(own)) else own
  })

  expect books.expenses[parties.size..].map(expense => expense.claimant) == names
  for id, party in parties {
    expect books.expenses[id].guests == party.guests.map(((who, _)) => names[who])
  }
}

test "two spellings that were saved as two diners stay, if making them one would undo a decision" {
  var books = Books { expenses: [meal("Ana", 210_00, guests: ["ben.okafor", "BEN OKAFOR"])] }
  books.decide([approve(0)])
  expect with_own_spellings(books, [purchase("Ben Okafor", 5_00)]) == books.expenses
}

test "a claimant isn't repaid under the name of a restaurant" {
  loaded = [meal("Ana", 9_00, at: "Wendy's")]
  expect new_to(loaded, [purchase("Wendy S.", 30_00)]) == [purchase("Wendy S.", 30_00)]
}

test "people and places never take each other's spellings" (
  drawn: List<(Pick, Pick, Pick)>,
  first_file: u8,
) {
  people: List<Text> = ["Wendy S.", "Ana", "Dell", "Li Na"]
  places: List<Text> = ["Wendy's", "ANA", "DELL", "Lina"]
  meals = drawn.map(((host, guest, place)) => {
    meal(people[host], 9_00, guests: [people[guest]], at: places[place])
  })

  var books = Books {}
  load(edit books, meals[..first_file % (meals.size + 1)])
  load(edit books, meals)
  expect books.expenses == meals
}
