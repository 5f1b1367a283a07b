import ./books { Books }
import ./decision { Decision }
import ./examples { after_closing, approve, hotel, meal, purchase, reject, trim }
import ./expense { Expense }

// The doubts about the first expense, each with the ids of its related claims.
fn found(expenses: List<Expense>, decisions: List<Decision> = []) -> List<Text> {
  found_in(Books { expenses, decisions })
}

fn found_in(books: Books) -> List<Text> {
  review = Review(books)
  doubts_about(review, review.lines[0]).map(doubt => {
    "{doubt.kind.name}{doubt.others(review, review.lines[0]).map(id => " {id}").join("")}"
  })
}

test "a limit may be reached, but not passed" {
  expect found([each(meal("Ana", 75_00), hotel("Ana", 400_00, nights: 2), purchase("Ana", 500_00))])
    == []
  expect found([each(meal("Ana", 75_01), hotel("Ana", 400_01, nights: 2), purchase("Ana", 500_01))])
    == ["over_limit"]
}

test "small meals add up, including one that a colleague paid for" {
  day: List<Expense> = [
    meal("Ana", 20_00, at: "Cafe"),
    meal("Ana", 25_01, at: "Deli"),
    meal("Ben", 60_00, guests: ["Ana"]),
  ]
  expect found(day) == ["adds_up 2 1"]
  expect found(day, decisions: [approve(1)]) == ["adds_up 1 2"]
  expect found(day, decisions: [reject(1)]) == []
}

test "a dinner's copy is one doubt, until it's rejected" {
  dinners: List<Expense> = [
    meal("Ana", 120_00, guests: ["Ben"]),
    meal("Ben", 120_00, guests: ["Ana"]),
  ]
  expect found(dinners) == ["claimed_twice 1"]
  expect found(dinners, decisions: [approve(1)]) == ["claimed_twice 1"]
  expect found(dinners, decisions: [reject(1)]) == []
}

test "a copy in another category is a doubt, and hides no other" {
  (dinner, visit) = (meal("Ana", 70_00), purchase("Ana", 70_00, at: "Luca"))
  expect found([dinner, visit, meal("Ana", 9_00, at: "Deli")]) == ["claimed_twice 1", "adds_up 2"]
  expect found([dinner, visit], decisions: [reject(1)]) == []
  expect found([hotel("Ana", 90_00), dinner, visit]) == []
}

test "a colleague's other meal is shown if it has two of the same people" {
  lunch = meal("Ana", 30_00, guests: ["Cy", "Dee"], at: "Deli")
  expect found([lunch, meal("Ben", 60_00, guests: ["Cy", "Dee"])]) == ["same_guests 1"]
  expect found([lunch, meal("Ben", 60_00, guests: ["Cy"])]) == []
}

test "an outside guest is a doubt once the day of any diner who's a claimant is over without them" {
  taxi = purchase("Ben", 9_00)
  expect found([meal("Ana", 150_00, guests: ["Ben", "Tom"]), taxi]) == []
  expect found([meal("Ana", 150_01, guests: ["Ben", "Tom"]), taxi]) == ["check_guests"]
  expect found([meal("Ana", 160_00, guests: ["Tom"])]) == ["over_limit", "check_guests"]

  day: List<Expense> = [meal("Ana", 60_00, guests: ["Ben", "Tom"]), meal("Ben", 50_00, at: "Deli")]
  expect found(day, decisions: [approve(1)]) == ["check_guests 1"]
  expect found(day, decisions: [reject(1)]) == []
}

test "a trim that fell on another diner leaves no room for an outside guest to hide in" {
  // The $65 is $32.50 a head, but $60 of it came out of Ana's day.
  day: List<Expense> = [
    meal("Ana", 30_00, guests: ["Tom"], at: "Cafe"),
    meal("Ben", 70_00, at: "Deli"),
    meal("Ana", 120_00, guests: ["Ben"]),
  ]
  expect found(day, decisions: [approve(1), trim(2, 65_00)]) == ["check_guests 2"]
}

test "a purchase may be split over two days either way, or between colleagues on one day" {
  first = purchase("Ana", 300_00, day: 10)
  expect found([first, purchase("Ana", 200_01, day: each(8, 10, 12))]) == ["split_purchase 1"]
  expect found([first, purchase("Ben", 200_01, day: 10)]) == ["split_purchase 1"]
  expect found([first, purchase("Ana", 200_00, day: 10)]) == []
  expect found([first, purchase("Ana", 250_00, day: each(7, 13))]) == []
  expect found([first, purchase("Ben", 250_00, day: 11)]) == []
  expect found([first, purchase("Ana", 250_00, at: "Other", day: 10)]) == []
}

test "stays overlap by their nights, and not by the day of leaving" {
  expect found([hotel("Ana", 100_00, nights: 2), hotel("Ana", 60_00, day: 3)]) == ["same_night 1"]
  expect found([hotel("Ana", 60_00, day: 3), hotel("Ana", 100_00, nights: 2)]) == ["same_night 1"]
  expect found([hotel("Ana", 100_00, nights: 2), hotel("Ana", 60_00, day: 4), hotel("Ben", 60_00)])
    == []
}

test "a bill that a closed month refused in full is a doubt, just after one that it paid" {
  dinner = meal("Ana", 160_00, guests: ["Ben"])
  late = meal("Ben", 160_00, guests: ["Ana"], day: each(1, 2, 3))
  expect found_in(after_closing([dinner, dinner, late], [trim(1, 150_00), reject(2)]))
    == ["claimed_twice 1", "refused_before 2", "over_limit"]
}

test "a trim to nothing is a refusal in full, and another bill's refusal is no doubt" {
  taxi = purchase("Ana", 45_00)
  bought: List<Expense> = [taxi, purchase("Ana", 500_00), taxi, purchase("Ana", 46_00)]
  expect found_in(after_closing(bought, [approve(1), trim(2, 0), reject(3)]))
    == ["refused_before 2", "split_purchase 1"]
}
