import ../rules/books { Books }
import ../rules/decision { Decision }
import ../rules/examples { after_closing, approve, meal, purchase, take_off }
import ../rules/expense { Policy }
import ../rules/ledger { Refusal }
import ./files { load }

// Ana's dinner with Dee is paid and closed, and a meal of Cy's with Dee is carried over.
fn after_dee_arrives(carried: Expense) -> Books {
  var books = after_closing([meal("Ana", 120_00, guests: ["Dee"]), carried], [approve(0)])
  load(edit books, [purchase("Dee Park", 5_00)])
  books
}

test "a later claimant is matched to a carried meal's guest, and not to a closed one's" {
  books = after_dee_arrives(meal("Cy", 30_00, guests: ["Dee"], at: "Deli", day: each(2, 3)))
  expect books.expenses[..2].map(expense => expense.guests) == [["Dee"], ["Dee Park"]]
}

test "but no match spares a carried meal the tick or the reason that it needed" {
  var copied = after_dee_arrives(meal("Cy", 120_00, guests: ["Dee"], day: 3))
  expect copied.decide([approve(1)]) fails Refusal.paid_twice
  var crowded = after_dee_arrives(meal("Cy", 30_02, guests: ["Dee"], at: "Deli"))
  expect crowded.decide([approve(1)]) fails Refusal.over_limit
}

test "nor is a meal spared its tick by coming in the same file as the claimant" {
  var books = after_closing([meal("Ana", 120_00, guests: ["Dee"])], [approve(0)])
  load(edit books, [
    meal("Cy", 120_00, guests: ["Dee", "Ben"], day: 3),
    purchase("Dee Park", 5_00),
    purchase("Ben Okafor", 5_00),
  ])
  expect books.decide([approve(1)]) fails Refusal.paid_twice
  expect books.expenses[1].guests == ["Dee", "Ben Okafor"]
}

test "but a carried meal's guests are matched all together or not at all" {
  var books = after_closing(
    [meal("Ana", 120_00, guests: ["Dee"]), meal("Cy", 120_00, guests: ["Dee", "Ben"], day: 3)],
    [approve(0)],
  )
  load(edit books, [purchase("Dee Park", 5_00), purchase("Ben Okafor", 5_00)])
  expect books.expenses[1].guests == ["Dee", "Ben"]
}

const diners: List<Text> = ["Dee", "Dee Park", "Cy", "Tom"]

type Pick = Int where 0 <= it <= 3

// The amounts are a few cents, so that every rest can be tried and the odd cents count.
type Cents = Int where 1 <= it <= 24
data Snack { guests: [Pick?; 3], cents: Cents }

fn snack_of(host: Str, snack: Snack) -> Expense {
  guests = snack.guests.filter_map(guest => guest.map(who => diners[who]))
  meal(host, snack.cents, guests: guests)
}

// Whether a line needs the tick, and whether each payment of it, from a cent up to all of it, needs
// a reason for going over.
fn needs_of(books: Books, id: Size) -> List<Bool> {
  amount = books.expenses[id].amount
  are_over = List.filled_by(amount, taken => {
    var tried = copy books
    payment = if taken == 0 { approve(id) } else { take_off(id, taken) }
    tried.decide([
      Decision { ..payment, reason: "Two cards", is_separate_bill: true, is_exception: false },
    ]) catch _ {
      return true
    }

    false
  })

  [books.ledger().has_paid_for(books.expenses[id])] + are_over
}

fn is_spared(before: Books, after: Books, id: Size) -> Bool {
  (needed, needs) = (needs_of(before, id), needs_of(after, id))
  (any at, was_needed in needed { was_needed and not needs[at] })
    or after.ledger().most_that_fits(after.expenses[id])
      > before.ledger().most_that_fits(before.expenses[id])
}

test "whatever is taken off, a guest is matched unless that would spare a tick or a reason" (
  closed: Snack,
  open: Snack,
  is_same_place: Bool,
  is_in_one_file: Bool,
) {
  set_time_limit(120s)
  var books = Books { policy: Policy { meal: 4 }, expenses: [snack_of("Ana", closed)] }
  books.decide([approve(0, because: "Agreed")])
  books.close_month("March")
  line = Expense { ..snack_of("Ben", open), merchant: if is_same_place { "Luca" } else { "Fork" } }
  unmatched = Books { ..books, expenses: books.expenses + [line] }

  if not is_in_one_file { load(edit books, [line]) }
  load(edit books, [line, purchase("Dee Park", 5_00)])

  var matched = copy unmatched
  matched.expenses[1].guests =
    line.guests.map(guest => if guest == "Dee" { diners[1] } else { guest })
  expect books.expenses[1]
    == if is_spared(unmatched, matched, 1) { line } else { matched.expenses[1] }
}
