import unicode
import ../rules/books { Books }
import ../rules/examples { approve, meal, purchase, reject, take_off, trim }
import ../rules/review { Review }
import ./files { added_to, load }

test "a guest's first name is completed only if just one claimant has it" {
  team = [meal("Ben Okafor", 1), meal("Cy Li", 2), meal("Cy Wu", 3)]
  added = added_to(team, [meal("Ana Ruiz", 4, guests: ["ben", "Cy", "Ana", "Ben Hale"])])
  expect added[0].guests == ["Ben Okafor", "Cy", "Ana Ruiz", "Ben Hale"]
}

test "a late match also reopens the trim that the meal had caused" {
  var books = Books {
    expenses: [meal("Ana Ruiz", 140_00, guests: ["BEN"]), meal("Ana Ruiz", 9_00, at: "Cafe")],
  }

  books.decide([approve(0), trim(1, 5_00)])
  load(edit books, [meal("Ben Okafor", 70_00, at: "Fork")])
  expect books.decisions.is_empty()
}

test "a guest who was corrected to another Ben isn't matched again by more of Ben's lines" {
  var books = Books {}
  load(edit books, [meal("Ana Ruiz", 140_00, guests: ["Ben"]), meal("Ben Okafor", 5_00, day: 5)])
  books.set_guests(0, ["Ben"])
  load(edit books, [meal("Ben Okafor", 6_00, day: 6)])
  expect books.expenses[0].guests == ["Ben"]
}

test "brackets that tell two people apart still do" {
  team = [meal("Ben Okafor", 1), meal("Cy Li (IT)", 2), meal("Cy Li (Sales)", 3)]
  guests: List<Text> = ["Ben (Northwind)", "Cy Li (IT)", "Cy Li", "Tom (Acme)", "Tom (Zeta)"]
  expect added_to(team, [meal("Ana Ruiz", 4, guests: guests)])[0].guests == guests
}

const staff: List<Text> = ["Ana Ruiz", "Ben Okafor", "Ben Stone", "Cy Li"]
const guest_names: List<Text> = ["Ben", "Cy", "Ben Stone", "Tom"]

type Pick = Int where 0 <= it <= 3
type Outcome = approved | trimmed | part_paid | rejected | pending
data Dinner { host: Pick, guest: Pick, file: Pick, outcome: Outcome }

// The first file to give a guest any namesake among the claimants settles who they are for good.
fn true_guest(dinner: Dinner, dinners: [Dinner], last_file: Int) -> Text {
  written = guest_names[dinner.guest]
  for file in dinner.file..=last_file {
    namesakes = staff.filter(name => {
      name.starts_with("{written} ")
        and dinners.any(one => one.file <= file and staff[one.host] == name)
    })

    if not namesakes.is_empty() {
      return if namesakes.size == 1 { namesakes[0] } else { written }
    }
  }

  written
}

test "however the files come, a meal counts against its true diners, and was paid for just those" (
  drawn: [Dinner; 6],
) {
  dinners = drawn.sorted_by(dinner => dinner.file)

  // Each is on its own day, so that no decision depends on another.
  meals = List.filled_by(dinners.size, id => {
    meal(staff[dinners[id].host], 200_00, guests: [guest_names[dinners[id].guest]], day: 1 + 2 * id)
  })

  var books = Books {}
  for file in 0..=3 {
    earlier = Review(books).lines
    loaded = dinners.count(dinner => dinner.file <= file)
    load(edit books, meals[earlier.size..loaded])
    for line in Review(books).lines {
      dinner = dinners[line.id]
      expect Set.of(line.shares.map((allowance, _) => allowance.person))
        == Set.of([staff[dinner.host], true_guest(dinner, dinners, file)])

      if earlier.get(line.id) is some(was) {
        stands = was.shares == line.shares or was.status() == :rejected
        expect line.status() == if stands { was.status() } else { :waiting }
        continue
      }

      match dinner.outcome {
        :approved => books.decide([approve(line.id, because: "Agreed")])
        :trimmed => books.decide([trim(line.id, 75_00 * line.shares.size)])
        :part_paid => books.decide([take_off(line.id, 130_00)])
        :rejected => books.decide([reject(line.id)])
        :pending => {}
      }
    }
  }

  expect books.expenses.size == dinners.size
}

const colleagues: List<Text> = ["Ana Ruiz", "Ben Okafor", "Jean-Luc Roy", "Zoë O’Neil"]

data Mention {
  who: Pick,
  is_first_name: Bool,
  has_aside: Bool,
  is_capitals: Bool,
  is_plain: Bool,
  has_full_stop: Bool,
}

fn as_written(mention: Mention) -> Text {
  var name = colleagues[mention.who]
  if mention.is_first_name {
    name = Text(name.cut(' ').0)
  } else if mention.has_aside {
    name += " (Sales (EU), Leeds)"
  }

  if mention.is_plain {
    name = name.replace("-", " ").replace("’", "'").replace("ë", "e")
  }

  if mention.is_capitals { name = unicode.upper(name) }
  if mention.has_full_stop { name + "." } else { name }
}

test "however colleagues are written as guests, each has one share and nobody else has any" (
  dinners: [(Pick, List<Mention>); 3],
) {
  meals = List.filled_by(dinners.size, id => {
    (host, mentions) = dinners[id]
    meal(colleagues[host], 90_00, guests: mentions.map(mention => as_written(mention)), day: 1 + id)
  })

  var books = Books {}
  load(edit books, meals + colleagues.map(name => purchase(name, 5_00)))
  for id, (host, mentions) in dinners {
    expect Set.of(Review(books).lines[id].shares.map((allowance, _) => allowance.person))
      == Set.of([colleagues[host]] + mentions.map(mention => colleagues[mention.who]))
  }
}

test "however a guest is written, they become the colleague whose own file comes later" (
  mention: Mention,
) {
  var books = Books {}
  load(edit books, [meal("Dee Wu", 90_00, guests: [as_written(mention)])])
  books.decide([approve(0)])
  load(edit books, colleagues.map(name => purchase(name, 5_00)))

  expect books.expenses[1..].map(expense => expense.claimant) == colleagues
  expect books.expenses[0].guests == [colleagues[mention.who]]
  expect books.decisions.is_empty() == (mention.is_first_name or mention.has_aside)
}
