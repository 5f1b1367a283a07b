import ./books { Books }
import ./decision { Decision }
import ./examples { approve, hotel, meal, purchase, reject, take_off, trim }

test "a reason says how much was over which limit, and for whom" {
  var books = Books {
    expenses: [
      meal("Ben", 20_00, at: "Deli"),
      meal("Ana", 140_00, guests: ["Ben"]),
      hotel("Ana", 450_00, nights: 2),
      purchase("Cy", 510_00),
      meal("Cy", 5_00),
    ],
  }

  books.decide([
    approve(0),
    trim(1, 125_00),
    Decision { ..trim(2, 400_00), reason: "Book earlier." },
    approve(3, because: "Agreed"),
    reject(4),
  ])
  expect books.ledger().entries.map(entry => reason_for(entry, books.policy)) == [
    "",
    "$15.00 over the $75.00 daily meal limit for Ben, counting claims already approved.",
    "$50.00 over the $200.00 nightly hotel limit across 2 nights. Book earlier.",
    "$10.00 over the $500.00 single purchase limit. Allowed: Agreed",
    "No receipt",
  ]
}

test "a part-paid claim's reason says what was taken off, and then why the rest was approved" {
  var books = Books {
    expenses: [
      meal("Ben", 20_00, at: "Deli"),
      meal("Ana", 160_00, guests: ["Ben"]),
      hotel("Ana", 450_00, nights: 2),
      purchase("Cy", 90_00),
      purchase("Cy", 90_00),
    ],
  }

  books.decide([
    take_off(0, 3_00, item: :tip),
    take_off(1, 30_00, because: "A client came."),
    take_off(2, 40_00, item: :minibar, because: "Nothing else was free."),
    take_off(3, 1, item: :personal_items, because: "A stamp"),
    Decision { ..take_off(4, 9_00, because: "Two cards"), is_separate_bill: true },
  ])
  expect books.ledger().entries.map(entry => reason_for(entry, books.policy)) == [
    "$3.00 taken off: Tip.",
    "$30.00 taken off: Alcohol. $7.00 over the $75.00 daily meal limit for Ben, counting claims already approved. Allowed: A client came.",
    "$40.00 taken off: Minibar. $10.00 over the $200.00 nightly hotel limit across 2 nights. Allowed: Nothing else was free.",
    "$0.01 taken off: Personal items. A stamp",
    "$9.00 taken off: Alcohol. A separate bill: Two cards",
  ]
}

type Dollars = Int where 0 <= it <= 75

test "a trimmed meal's reason names just the diners who had no room, and says if others took it" (
  lunches: [Dollars; 3],
  extra: Dollars,
) {
  diners: List<Text> = ["Ana", "Ben", "Cy"]
  head = 30 + extra
  var books = Books {}, short = List<Text>(), cut = 0, is_crowded = false
  for at, lunch in lunches {
    if lunch > 0 {
      books.expenses.push(meal(diners[at], lunch * 100, at: "Deli"))
    }

    if lunch + head <= 75 { continue }
    short.push(diners[at])
    cut += lunch + head - 75
    is_crowded = is_crowded or lunch > 0
  }

  names = match short {
    [] => return
    [one] => "{one}"
    [one, other] => "{one} and {other}"
    else => "Ana, Ben and Cy"
  }

  dinner = books.expenses.size
  books.expenses.push(meal("Ana", 3_00 * head, guests: ["Ben", "Cy"]))
  books.decide(List.filled_by(dinner, id => approve(id)) + [trim(dinner, 3_00 * head - 100 * cut)])
  ending = if is_crowded { ", counting claims already approved." } else { "." }
  expect reason_for(books.ledger().entries[dinner], books.policy)
    == "${cut}.00 over the $75.00 daily meal limit for {names}{ending}"
}
