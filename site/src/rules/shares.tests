import ./examples { hotel, march, meal, purchase }

fn by_person(expense: Expense) -> List<Text> {
  shares_of(expense).map((allowance, cents) => "{allowance.person} {cents}")
}

test "a meal is divided among its diners, and the claimant has the odd cent" {
  expect by_person(meal("Ana", 100_00, guests: ["Ben", "Cy"]))
    == ["Ana 3334", "Ben 3333", "Cy 3333"]
}

test "a diner who is listed twice has one share" {
  expect by_person(meal("Ana", 90_00, guests: ["Ben", "Ana", "Ben"])) == ["Ana 4500", "Ben 4500"]
}

test "a stay is divided among its nights, past the end of the month" {
  shares = shares_of(hotel("Ana", 500_00, nights: 3, day: 30))
  expect shares.values() == [166_67, 166_67, 166_66]
  expect shares.keys().map(night => night.day - march(30).day_number()) == [0, 1, 2]
}

test "a purchase is the claimant's alone, whoever is listed" {
  expect by_person(Expense { ..purchase("Ana", 30_00), guests: ["Ben"] }) == ["Ana 3000"]
}
