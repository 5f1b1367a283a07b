import ../rules/examples { meal }

test "a name takes the spelling that the month knows, or else its owner's" {
  loaded = [meal("Ana Ruíz", 5_00, at: "Joe's Café")]
  incoming = [meal("ANA RUIZ", 9_00, guests: ["ben"], at: "JOES CAFE"), meal("Ben", 7_00)]
  expect new_lines(loaded, incoming)
    == [meal("Ana Ruíz", 9_00, guests: ["Ben"], at: "Joe's Café"), meal("Ben", 7_00)]
}

test "a repeat within a file is kept, and one that's already loaded isn't" {
  lunch = meal("Ana", 9_00)
  expect new_lines([], [lunch, lunch]) == [lunch, lunch]
  expect new_lines([lunch], [lunch, lunch]) == [lunch]
}

test "loading anything twice adds nothing" (expenses: List<Expense>) {
  first = new_lines([], expenses)
  expect first.map(expense => expense.amount) == expenses.map(expense => expense.amount)
  expect new_lines(first, expenses).is_empty()
}

test "a guest's first name is completed only if just one claimant has it" {
  team = [meal("Ben Okafor", 1), meal("Cy Li", 2), meal("Cy Wu", 3)]
  added = new_lines(team, [meal("Ana Ruiz", 4, guests: ["ben", "Cy", "Ana", "Ben Hale"])])
  expect added[0].guests == ["Ben Okafor", "Cy", "Ana Ruiz", "Ben Hale"]
}
