import ./examples { hotel, meal, purchase }

fn matches_dinner(other: Expense) -> Bool {
  may_be_same_bill(meal("Ana", 180_00, guests: ["Ben", "Cy"]), other)
}

test "a colleague's copy may differ in its amount, its place or by a day" {
  expect matches_dinner(meal("Ben", 165_00, guests: ["Ana"]))
  expect matches_dinner(meal("Ben", 180_00, at: "Trattoria Luca"))
  expect matches_dinner(meal("Dee", 180_00, guests: ["Cy"], day: 3))
}

test "other meals are left alone" {
  expect not matches_dinner(meal("Ben", 60_00, guests: ["Ana", "Cy"], at: "Deli"))
  expect not matches_dinner(meal("Ben", 180_00, guests: ["Ana", "Cy"], day: 4))
  expect not matches_dinner(meal("Dee", 180_00, guests: ["Eve"]))
}

test "under another category, a copy has the same day, place and amount, and one of the people" {
  expect matches_dinner(purchase(each("Ana", "Cy"), 180_00, at: "Luca"))
  expect not matches_dinner(purchase("Dee", 180_00, at: "Luca"))
  expect not matches_dinner(purchase("Ana", 180_01, at: "Luca"))
  expect not matches_dinner(purchase("Ana", 180_00, at: "Trattoria Luca"))
  expect not matches_dinner(purchase("Ana", 180_00, at: "Luca", day: 3))

  // A stay's day is its first night, and only a meal has guests.
  stay = hotel("Ana", 300_00, nights: 2)
  expect may_be_same_bill(stay, purchase("Ana", 300_00, at: "Inn"))
  expect not may_be_same_bill(stay, purchase("Ana", 300_00, at: "Inn", day: 3))
  expect not may_be_same_bill(
    Expense { ..stay, guests: ["Ben"] },
    purchase("Ben", 300_00, at: "Inn"),
  )
}

test "a line that's repeated is caught, but not a daily coffee" {
  expect may_be_same_bill(purchase("Ana", 40_00), purchase("Ana", 40_00))
  expect not may_be_same_bill(purchase("Ana", 40_00), purchase("Ben", 40_00))
  expect not may_be_same_bill(meal("Ana", 4_50), meal("Ana", 4_50, day: 3))
  expect not may_be_same_bill(meal("Ana", 4_50), meal("Ana", 12_00))
}
