import unicode
import ../rules/decision { Decision }
import ../rules/examples { after_closing, approve, meal, purchase, reject, take_off, trim }
import ../rules/expense { Policy }
import ../rules/ledger { Refusal }
import ../rules/review { Review }
import ./files { added_to, load, new_to }

test "a name takes the spelling that the month knows, or else its owner's" {
  loaded = [meal("Ana Ruíz", 5_00, at: "Joe's Café")]
  incoming = [meal("ANA RUIZ", 9_00, guests: ["ben"], at: "JOES CAFE"), meal("Ben", 7_00)]
  expect new_to(loaded, incoming)
    == [meal("Ana Ruíz", 9_00, guests: ["Ben"], at: "Joe's Café"), meal("Ben", 7_00)]
}

test "a repeat within a file is kept, and one that's already loaded isn't" {
  lunch = meal("Ana", 9_00)
  expect new_to([], [lunch, lunch]) == [lunch, lunch]
  expect new_to([lunch], [lunch, lunch]) == [lunch]
}

test "loading anything twice adds nothing" (expenses: List<Expense>) {
  first = new_to([], expenses)
  expect first.map(expense => expense.amount) == expenses.map(expense => expense.amount)
  expect new_to(first, expenses).is_empty()
}

test "a guest's first name is completed only if just one claimant has it" {
  team = [meal("Ben Okafor", 1), meal("Cy Li", 2), meal("Cy Wu", 3)]
  added = added_to(team, [meal("Ana Ruiz", 4, guests: ["ben", "Cy", "Ana", "Ben Hale"])])
  expect added[0].guests == ["Ben Okafor", "Cy", "Ana Ruiz", "Ben Hale"]
}

test "a late match also reopens the trim that the meal had caused" {
  var books = Books {
    expenses: [meal("Ana Ruiz", 140_00, guests: ["BEN"]), meal("Ana Ruiz", 9_00, at: "Cafe")],
  }

  books.decide([approve(0), trim(1, 5_00)])
  load(edit books, [meal("Ben Okafor", 70_00, at: "Fork")])
  expect books.decisions.is_empty()
}

test "a guest who was corrected to another Ben isn't matched again by more of Ben's lines" {
  var books = Books {}
  load(edit books, [meal("Ana Ruiz", 140_00, guests: ["Ben"]), meal("Ben Okafor", 5_00, day: 5)])
  books.set_guests(0, ["Ben"])
  load(edit books, [meal("Ben Okafor", 6_00, day: 6)])
  expect books.expenses[0].guests == ["Ben"]
}

test "a saved decision about no claim doesn't decide a line that's added later" {
  var books = Books {
    expenses: [meal("Ana", 9_00)],
    decisions: [approve(0), approve(1, because: "Agreed")],
  }

  load(edit books, [meal("Ben", 900_00)])
  expect books.decisions == [approve(0)]
}

const staff: List<Text> = ["Ana Ruiz", "Ben Okafor", "Ben Stone", "Cy Li"]
const guest_names: List<Text> = ["Ben", "Cy", "Ben Stone", "Tom"]

type Pick = Int where 0 <= it <= 3
type Outcome = approved | trimmed | part_paid | rejected | pending
data Dinner { host: Pick, guest: Pick, file: Pick, outcome: Outcome }

// The first file to give a guest any namesake among the claimants settles who they are for good.
fn true_guest(dinner: Dinner, dinners: [Dinner], last_file: Int) -> Text {
  written = guest_names[dinner.guest]
  for file in dinner.file..=last_file {
    namesakes = staff.filter(name => {
      name.starts_with("{written} ")
        and dinners.any(one => one.file <= file and staff[one.host] == name)
    })

    if not namesakes.is_empty() {
      return if namesakes.size == 1 { namesakes[0] } else { written }
    }
  }

  written
}

test "however the files come, a meal counts against its true diners, and was paid for just those" (
  drawn: [Dinner; 6],
) {
  dinners = drawn.sorted_by(dinner => dinner.file)

  // Each is on its own day, so that no decision depends on another.
  meals = List.filled_by(dinners.size, id => {
    meal(staff[dinners[id].host], 200_00, guests: [guest_names[dinners[id].guest]], day: 1 + 2 * id)
  })

  var books = Books {}
  for file in 0..=3 {
    earlier = Review(books).lines
    loaded = dinners.count(dinner => dinner.file <= file)
    load(edit books, meals[earlier.size..loaded])
    for line in Review(books).lines {
      dinner = dinners[line.id]
      expect Set.of(line.shares.map((allowance, _) => allowance.person))
        == Set.of([staff[dinner.host], true_guest(dinner, dinners, file)])

      if earlier.get(line.id) is some(was) {
        stands = was.shares == line.shares or was.status() == :rejected
        expect line.status() == if stands { was.status() } else { :waiting }
        continue
      }

      match dinner.outcome {
        :approved => books.decide([approve(line.id, because: "Agreed")])
        :trimmed => books.decide([trim(line.id, 75_00 * line.shares.size)])
        :part_paid => books.decide([take_off(line.id, 130_00)])
        :rejected => books.decide([reject(line.id)])
        :pending => {}
      }
    }
  }

  expect books.expenses.size == dinners.size
}

const colleagues: List<Text> = ["Ana Ruiz", "Ben Okafor", "Jean-Luc Roy", "Zoë O’Neil"]

data Mention {
  who: Pick,
  is_first_name: Bool,
  has_aside: Bool,
  is_capitals: Bool,
  is_plain: Bool,
  has_full_stop: Bool,
}

fn as_written(mention: Mention) -> Text {
  var name = colleagues[mention.who]
  if mention.is_first_name {
    name = Text(name.cut(' ').0)
  } else if mention.has_aside {
    name += " (Sales (EU), Leeds)"
  }

  if mention.is_plain {
    name = name.replace("-", " ").replace("’", "'").replace("ë", "e")
  }

  if mention.is_capitals { name = unicode.upper(name) }
  if mention.has_full_stop { name + "." } else { name }
}

test "however colleagues are written as guests, each has one share and nobody else has any" (
  dinners: [(Pick, List<Mention>); 3],
) {
  meals = List.filled_by(dinners.size, id => {
    (host, mentions) = dinners[id]
    meal(colleagues[host], 90_00, guests: mentions.map(mention => as_written(mention)), day: 1 + id)
  })

  var books = Books {}
  load(edit books, meals + colleagues.map(name => purchase(name, 5_00)))
  for id, (host, mentions) in dinners {
    expect Set.of(Review(books).lines[id].shares.map((allowance, _) => allowance.person))
      == Set.of([colleagues[host]] + mentions.map(mention => colleagues[mention.who]))
  }
}

test "however a guest is written, they become the colleague whose own file comes later" (
  mention: Mention,
) {
  var books = Books {}
  load(edit books, [meal("Dee Wu", 90_00, guests: [as_written(mention)])])
  books.decide([approve(0)])
  load(edit books, colleagues.map(name => purchase(name, 5_00)))

  expect books.expenses[1..].map(expense => expense.claimant) == colleagues
  expect books.expenses[0].guests == [colleagues[mention.who]]
  expect books.decisions.is_empty() == (mention.is_first_name or mention.has_aside)
}

fn misspelled(who: Pick, how: Pick) -> Text {
  name = colleagues[who]
  match how {
    0 => unicode.lower(name).replace(" ", ".")
    1 => "- {name}"
    2 => unicode.upper(name)
    else => name
  }
}

data Party { guests: [(Pick, Pick); 2], size: Pick, outcome: Outcome }

// What each diner was paid for each decided claim, whatever they're called.
fn payments_in(books: Books) -> List<List<Int>> {
  books.ledger().entries.map(entry => entry.paid.values())
}

test "a claimant's spelling beats any open guest's, and no decision or payment changes" (
  parties: [Party; 4],
  closed_count: Pick,
) {
  var books = Books {}
  for id, party in parties {
    guests = party.guests.map(((who, how)) => misspelled(who, how))
    load(edit books, [
      meal("Host {id}", 70_01 * (party.size + 1), guests: guests, at: "Place {id}"),
    ])
    fits = books.ledger().most_that_fits(books.expenses[id])
    decision = match party.outcome {
      :approved => approve(id, because: "Agreed")
      :trimmed => trim(id, fits)
      :part_paid => take_off(id, 50_00)
      :rejected => reject(id)
      :pending => approve(id)
    }

    _ = books.decide([decision]) catch _ {}
    if id < closed_count and not books.decisions.is_empty() { books.close_month("Month {id}") }
  }

  before = books
  closed_guests = books.past.claims.keys().flat_map(id => books.expenses[id].guests)
  load(edit books, colleagues.map(name => purchase(name, 5_00)))
  expect books.decisions == before.decisions and payments_in(books) == payments_in(before)

  names = colleagues.map(own => {
    closed_guests.first_where(guest => person_key_of(guest) == person_key_of(own)) else own
  })

  expect books.expenses[parties.size..].map(expense => expense.claimant) == names
  for id, party in parties {
    expect books.expenses[id].guests == party.guests.map(((who, _)) => names[who])
  }
}

test "two spellings that were saved as two diners stay, if making them one would undo a decision" {
  var books = Books { expenses: [meal("Ana", 210_00, guests: ["ben.okafor", "BEN OKAFOR"])] }
  books.decide([approve(0)])
  expect with_own_spellings(books, [purchase("Ben Okafor", 5_00)]) == books.expenses
}

test "brackets that tell two people apart still do" {
  team = [meal("Ben Okafor", 1), meal("Cy Li (IT)", 2), meal("Cy Li (Sales)", 3)]
  guests: List<Text> = ["Ben (Northwind)", "Cy Li (IT)", "Cy Li", "Tom (Acme)", "Tom (Zeta)"]
  expect added_to(team, [meal("Ana Ruiz", 4, guests: guests)])[0].guests == guests
}

test "a claimant isn't repaid under the name of a restaurant" {
  loaded = [meal("Ana", 9_00, at: "Wendy's")]
  expect new_to(loaded, [purchase("Wendy S.", 30_00)]) == [purchase("Wendy S.", 30_00)]
}

test "people and places never take each other's spellings" (
  drawn: List<(Pick, Pick, Pick)>,
  first_file: u8,
) {
  people: List<Text> = ["Wendy S.", "Ana", "Dell", "Li Na"]
  places: List<Text> = ["Wendy's", "ANA", "DELL", "Lina"]
  meals = drawn.map(((host, guest, place)) => {
    meal(people[host], 9_00, guests: [people[guest]], at: places[place])
  })

  var books = Books {}
  load(edit books, meals[..first_file % (meals.size + 1)])
  load(edit books, meals)
  expect books.expenses == meals
}

// The letters L, I, N and A, with a gap or none after each of the first three.
data Lettering { gaps: [Pick?; 3], is_capitals: Bool, has_accent: Bool, has_unseen_marks: Bool }

fn lettered(how: Lettering) -> Text {
  gaps: List<Text> = [" ", "-", "’", ". \u{a0}"]
  var name = "L"
  for at, letter in [if how.has_accent { "í" } else { "i" }, "n", "a"] {
    if how.has_unseen_marks { name += "\u{200b}" }
    if how.gaps[at] is some(gap) { name += gaps[gap] }
    name += letter
  }

  if how.is_capitals { unicode.upper(name) } else { name }
}

fn have_same_words(one: Lettering, other: Lettering) -> Bool {
  one.gaps.map(gap => gap is none) == other.gaps.map(gap => gap is none)
}

test "the same letters are one person only if they make the same words, but always one merchant" (
  one: Lettering,
  other: Lettering,
) {
  (first, second) = (lettered(one), lettered(other))
  loaded = [purchase(first, 5_00, at: first)]
  expect new_to(loaded, [purchase(second, 9_00, at: second)])
    == [purchase(if have_same_words(one, other) { first } else { second }, 9_00, at: first)]
}

test "a guest is a claimant only if their names have the same words, apart from any in brackets" (
  one: Lettering,
  other: Lettering,
) {
  claimant = "Dee {lettered(one)}"
  guest = "Dee{each(" ", "-", "(Sales)", " (Sales) ")}{lettered(other)}"
  added = added_to([purchase(claimant, 5_00)], [meal("Ana Ruiz", 9_00, guests: [guest])])
  expect added[0].guests == [if have_same_words(one, other) { claimant } else { guest }]
}

test "a guest has a claimant's first name only if it has the same words" (
  one: Lettering,
  other: Lettering,
) {
  claimant = "{lettered(one).replace(" ", "-")} Berg"
  guest = lettered(other)
  added = added_to([purchase(claimant, 5_00)], [meal("Ana Ruiz", 9_00, guests: [guest])])
  expect added[0].guests == [if have_same_words(one, other) { claimant } else { guest }]
}

// Ana's dinner with Dee is paid and closed, and a meal of Cy's with Dee is carried over.
fn after_dee_arrives(carried: Expense) -> Books {
  var books = after_closing([meal("Ana", 120_00, guests: ["Dee"]), carried], [approve(0)])
  load(edit books, [purchase("Dee Park", 5_00)])
  books
}

test "a later claimant is matched to a carried meal's guest, and not to a closed one's" {
  books = after_dee_arrives(meal("Cy", 30_00, guests: ["Dee"], at: "Deli", day: each(2, 3)))
  expect books.expenses[..2].map(expense => expense.guests) == [["Dee"], ["Dee Park"]]
}

test "but no match spares a carried meal the tick or the reason that it needed" {
  var copied = after_dee_arrives(meal("Cy", 120_00, guests: ["Dee"], day: 3))
  expect copied.decide([approve(1)]) fails Refusal.paid_twice
  var crowded = after_dee_arrives(meal("Cy", 30_02, guests: ["Dee"], at: "Deli"))
  expect crowded.decide([approve(1)]) fails Refusal.over_limit
}

test "a line that's in a closed month and the open one is counted for the closed one first" {
  lunch = meal("Ana", 9_00)
  books = after_closing([lunch, lunch], [approve(1)])
  retyped = meal("ANA", 9_00, guests: ["Tom"], at: "luca")
  expect count_closed(books, Sheet { expenses: List.filled(each(1, 2, 3), retyped) }) == 1
  expect new_to(books.expenses, [lunch, lunch, lunch]) == [lunch]
}

test "nor is a meal spared its tick by coming in the same file as the claimant" {
  var books = after_closing([meal("Ana", 120_00, guests: ["Dee"])], [approve(0)])
  load(edit books, [
    meal("Cy", 120_00, guests: ["Dee", "Ben"], day: 3),
    purchase("Dee Park", 5_00),
    purchase("Ben Okafor", 5_00),
  ])
  expect books.decide([approve(1)]) fails Refusal.paid_twice
  expect books.expenses[1].guests == ["Dee", "Ben Okafor"]
}

const diners: List<Text> = ["Dee", "Dee Park", "Cy", "Tom"]

// The amounts are a few cents, so that every rest can be tried and the odd cents count.
type Cents = Int where 1 <= it <= 24
data Snack { guests: [Pick?; 3], cents: Cents }

fn snack_of(host: Str, snack: Snack) -> Expense {
  guests = snack.guests.filter_map(guest => guest.map(who => diners[who]))
  meal(host, snack.cents, guests: guests)
}

// Whether a line needs the tick, and whether each payment of it, from a cent up to all of it, needs
// a reason for going over.
fn needs_of(books: Books, id: Size) -> List<Bool> {
  amount = books.expenses[id].amount
  are_over = List.filled_by(amount, taken => {
    var tried = copy books
    payment = if taken == 0 { approve(id) } else { take_off(id, taken) }
    tried.decide([
      Decision { ..payment, reason: "Two cards", is_separate_bill: true, is_exception: false },
    ]) catch _ {
      return true
    }

    false
  })

  [books.ledger().has_paid_for(books.expenses[id])] + are_over
}

fn is_spared(before: Books, after: Books, id: Size) -> Bool {
  (needed, needs) = (needs_of(before, id), needs_of(after, id))
  (any at, was_needed in needed { was_needed and not needs[at] })
    or after.ledger().most_that_fits(after.expenses[id])
      > before.ledger().most_that_fits(before.expenses[id])
}

test "whatever is taken off, a guest is matched unless that would spare a tick or a reason" (
  closed: Snack,
  open: Snack,
  is_same_place: Bool,
  is_in_one_file: Bool,
) {
  set_time_limit(120s)
  var books = Books { policy: Policy { meal: 4 }, expenses: [snack_of("Ana", closed)] }
  books.decide([approve(0, because: "Agreed")])
  books.close_month("March")
  line = Expense { ..snack_of("Ben", open), merchant: if is_same_place { "Luca" } else { "Fork" } }
  unmatched = Books { ..books, expenses: books.expenses + [line] }

  if not is_in_one_file { load(edit books, [line]) }
  load(edit books, [line, purchase("Dee Park", 5_00)])

  var matched = copy unmatched
  matched.expenses[1].guests =
    line.guests.map(guest => if guest == "Dee" { diners[1] } else { guest })
  expect books.expenses[1]
    == if is_spared(unmatched, matched, 1) { line } else { matched.expenses[1] }
}
