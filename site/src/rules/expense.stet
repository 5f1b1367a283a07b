// What a claimant hands in, and the limits that it's held to.
import time { Date }
import ./money { Amount, Currency }

pub table Category | label: Str | limit_name: Str {
  meal             | "Meal"     | "daily meal limit"
  hotel            | "Hotel"    | "nightly hotel limit"
  purchase         | "Purchase" | "single purchase limit"
}

pub type Nights = Int where 1 <= it <= 366

pub data Expense {
  // For a hotel, this is the first night.
  date: Date,
  claimant: Text,
  category: Category,
  merchant: Text,
  amount: Amount,
  // Who else ate a meal. The list may repeat a name, or have the claimant's own.
  guests: List<Text> = [],
  nights: Nights = 1,
  note: Text = "",
}

pub fn Expense.day(self) -> Int {
  claim result == time.epoch_day(@date)

  @date.day_number()
}

pub fn Expense.last_day(self) -> Int {
  if @category == :hotel { @day() + @nights - 1 } else { @day() }
}

pub fn Expense.has_diner(self, person: Text) -> Bool {
  claim result == (@category == :meal and ([@claimant] + @guests).has(person))

  @category == :meal and (person == @claimant or @guests.has(person))
}

pub fn Expense.is_shared(self) -> Bool {
  @category == :meal and @guests.any(guest => guest != @claimant)
}

// The same bill for a smaller amount. Returns none if that would be less than a cent.
pub fn Expense.less(self, cents: Amount) -> Expense? {
  claim (result is none) == (cents >= @amount)
  claim if result is some(rest) {
    rest.amount + cents == @amount and rest == Expense { ..self, amount: rest.amount }
  }

  Expense { ..self, amount: try Amount.of(@amount - cents) }
}

pub data Policy {
  meal: Amount = 75_00,
  hotel: Amount = 200_00,
  purchase: Amount = 500_00,
  currency: Currency = :dollar,
}

pub fn Policy.limit(self, category: Category) -> Amount {
  claim if category == :meal { result == @meal }
  claim if category == :hotel { result == @hotel }
  claim if category == :purchase { result == @purchase }

  match category {
    :meal => @meal
    :hotel => @hotel
    :purchase => @purchase
  }
}
