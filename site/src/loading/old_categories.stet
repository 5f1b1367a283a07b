// An earlier version didn't know the words "brunch", "supper" and "motel", so a month that it saved
// may have a supper as a purchase. If that month's file is added again, the supper is a meal, and
// would look new. This works out how that version saved each line, only so that it's still skipped.
import text_search
import ../rules/expense { Category, Expense }
import ../rules/money { Currency }
import ./cells { DateOrder }
import ./row { Row }

// These are written out, since what that version did mustn't change with today's words.
const meal_words: List<Text> = [
  "meal", "breakfast", "lunch", "dinner", "dining", "coffee", "drink", "snack", "food",
  "restaurant", "entertainment",
]

const hotel_words: List<Text> = ["hotel", "lodging", "accommodation"]

// It has just the lines that were read differently, by how they're read today.
pub type OldReadings { lines: Map<Expense, Expense> }

pub fn OldReadings.new() -> OldReadings { OldReadings { lines: Map() } }

// `line` is today's reading of the row.
pub fn OldReadings.add(edit self, line: Expense, row: Row, currency: Currency, order: DateOrder?) {
  category = old_category(row.text(:category))
  if category == line.category { return }

  // A row that the earlier version refused can't be in a saved month.
  relabeled = row.with_text(:category, category.label)
  @lines[line] = relabeled.expense(currency, order) catch _ { return }
}

pub fn OldReadings.of(self, line: Expense) -> Expense? { @lines.get(line) }

fn old_category(cell: Str) -> Category {
  folded = text_search.fold(cell)
  if meal_words.any(word => folded.contains(word)) { return :meal }
  if hotel_words.any(word => folded.contains(word)) { :hotel } else { :purchase }
}
