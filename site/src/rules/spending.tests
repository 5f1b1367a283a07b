import ./examples { hotel, meal }
import ./shares { shares_of }

test "a diner who has had lunch has less room for dinner" {
  var spending = Spending(Policy {})
  spending.add(shares_of(meal("Ben", 30_00)))
  dinner = shares_of(meal("Ana", 120_00, guests: ["Ben"]))
  expect spending.fitting(dinner).values() == [60_00, 45_00]
  expect spending.fitting(shares_of(meal("Ben", 90_00, day: 3))).values() == [75_00]
}

test "a night that's overspent has no room, and doesn't take any from the next" {
  var spending = Spending(Policy {})
  spending.add(shares_of(hotel("Ana", 300_00)))
  expect spending.fitting(shares_of(hotel("Ana", 380_00, nights: 2))).values() == [0, 190_00]
}
