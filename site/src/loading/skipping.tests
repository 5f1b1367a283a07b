import ../rules/examples { after_closing, approve, meal }
import ./files { new_to }

test "a repeat within a file is kept, and one that's already loaded isn't" {
  lunch = meal("Ana", 9_00)
  expect new_to([], [lunch, lunch]) == [lunch, lunch]
  expect new_to([lunch], [lunch, lunch]) == [lunch]
}

test "loading anything twice adds nothing" (expenses: List<Expense>) {
  first = new_to([], expenses)
  expect first.map(expense => expense.amount) == expenses.map(expense => expense.amount)
  expect new_to(first, expenses).is_empty()
}

test "a line that's in a closed month and the open one is counted for the closed one first" {
  lunch = meal("Ana", 9_00)
  books = after_closing([lunch, lunch], [approve(1)])
  retyped = meal("ANA", 9_00, guests: ["Tom"], at: "luca")
  expect count_closed(books, Sheet { expenses: List.filled(each(1, 2, 3), retyped) }) == 1
  expect new_to(books.expenses, [lunch, lunch, lunch]) == [lunch]
}
