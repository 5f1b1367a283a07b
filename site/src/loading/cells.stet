// Reads single cells as people and their spreadsheets write them, and refuses what's ambiguous.
import json { Json }
import text_search
import time { Date }
import unicode
import ../rules/expense { Category }
import ../rules/money { Amount, Currency }
import ./names { bracket_pairs, without_asides, words_joined }

pub table DateOrder | label: Str {
  month_first       | "Month first, as in 12/31/2026"
  day_first         | "Day first, as in 31/12/2026"
}

pub DateOrder is Json

const meal_words: List<Text> = [
  "meal", "breakfast", "brunch", "lunch", "dinner", "supper", "dining", "coffee", "drink", "snack",
  "food", "restaurant", "entertainment",
]

const hotel_words: List<Text> = ["hotel", "motel", "lodging", "accommodation"]

const words_for_nobody: List<Text> = ["n/a", "none", "nobody", "alone", "self", "me", "myself"]

// Reads 1,234.50 and 1.234,50 alike. The sign of any other currency is refused.
pub fn read_amount(cell: Str, currency: Currency) -> Amount? {
  number = without_mark(without_mark(tidy(cell), currency.code), currency.sign)
  Amount.of(cents_in(number, '.', ",") else try cents_in(number, ',', "."))
}

// A mark in the middle stays, so that 4€50 isn't read as 450.
fn without_mark(text: Str, mark: Str) -> Text {
  tidy(text.strip_prefix(mark) else text.strip_suffix(mark) else text)
}

fn cents_in(number: Str, decimal_mark: u8, group_mark: Str) -> Int? {
  (whole, fraction) = number.cut(decimal_mark)

  // 1.234 might be a price with three decimals, so a point only groups before a decimal comma.
  if fraction is none and group_mark == "." { return none }
  places = fraction else "00"
  groups = whole.replace(group_mark, " ").split(' ').list().map(group => Text(group))
  if places.size is not 1..=2 or groups[1..].any(group => group.size != 3) { return none }

  // Nor do 0,450 and 1234,567 have thousands.
  if groups.size > 1 and (groups[0].size is not 1..=3 or groups[0].starts_with("0")) { return none }

  "{groups.join("")}{places.pad_end(2, fill: '0')}".parse_digits(10)
}

pub fn read_date(cell: Str, order: DateOrder?) -> Date? {
  // The order is never guessed, and makes no difference to a date that begins with its year.
  claim if order is none or Date.parse(cell) is not none { result == Date.parse(cell) }

  if Date.parse(cell) is some(date) { return date }
  if order is none { return none }
  slashed = cell.replace(".", "/")
  [first, second, year] = slashed.split('/').list() else return none
  (month, day) = if order == :month_first { (first, second) } else { (second, first) }
  full_year = match year.size {
    2 => "20{year}"
    4 => "{year}"
    else => return none
  }

  Date.of(try full_year.parse_digits(10), try month.parse_digits(10), try day.parse_digits(10))
}

pub fn has_year_last(cell: Str) -> Bool {
  read_date(cell, none) is none and DateOrder.all.any(order => read_date(cell, order) is not none)
}

// README.md's words for each limit. They're written out again here, so that a slip in the lists
// above is caught.
pub spec fn category_named(cell: Str) -> Category {
  text = text_search.fold(cell)
  if text.contains("meal")
      or text.contains("breakfast")
      or text.contains("brunch")
      or text.contains("lunch")
      or text.contains("dinner")
      or text.contains("supper")
      or text.contains("dining")
      or text.contains("coffee")
      or text.contains("drink")
      or text.contains("snack")
      or text.contains("food")
      or text.contains("restaurant")
      or text.contains("entertainment") {
    return :meal
  }

  rest = text.replace("remotely", " ")
  if rest.contains("hotel")
      or rest.contains("motel")
      or rest.contains("lodging")
      or rest.contains("accommodation") {
    return :hotel
  }

  :purchase
}

// Whatever isn't a meal or a hotel, such as a taxi, is held to the limit for single purchases.
pub fn read_category(cell: Str) -> Category {
  claim result == category_named(cell)

  folded = text_search.fold(cell)
  if has_any(folded, meal_words) { return :meal }

  // "Remotely" has "motel" inside it.
  if has_any(folded.replace("remotely", " "), hotel_words) { :hotel } else { :purchase }
}

fn has_any(text: Str, words: [Text]) -> Bool { words.any(word => text.contains(word)) }

// A comma separates names, unless they're written `like` one that has a comma, such as "Ruiz, Ana".
pub fn read_names(cell: Str, like: Str = "") -> List<Text> {
  names_in(cell, splits_at_commas: not like.has(','))
}

// Reads a list that a field has already split at its commas, even at those inside brackets.
pub fn read_typed_names(entries: [Text]) -> List<Text> {
  names_in(entries.join("\n"), splits_at_commas: false)
}

fn names_in(cell: Str, splits_at_commas: Bool = true) -> List<Text> {
  var separators: List<Text> = [";", "|", "&", "\n", " and "]
  if splits_at_commas { separators.push(",") }

  // Each word gets a plain space of its own on either side, so that every "and" is found.
  spaced = cell.lines().map(line => " {unicode.words(line).join("  ")} ").join("\n")
  split_outside_brackets(spaced, separators)
    .map(entry => tidy(entry))
    .filter(entry => is_somebody(entry))
}

fn is_somebody(entry: Str) -> Bool {
  // The slash makes "N.A." the same as "n/a", and leaves alone someone who's called Na.
  words = words_joined(without_asides(entry).lower_ascii(), by: "/")
  entry.char_list().any(unicode.is_letter) and not words_for_nobody.has(words)
}

fn split_outside_brackets(cell: Str, separators: [Text]) -> List<Text> {
  closings = bracket_pairs(cell)
  lower = cell.lower_ascii()
  var entries = List<Text>(), start = 0, at = 0
  while at < cell.size {
    if separators.first_where(one => lower.bytes[at..].starts_with(one)) is some(separator) {
      entries.push(cell[start..at])
      at += separator.size
      start = at
    } else {
      at = (closings.get(at) else at) + 1
    }
  }

  entries.push(cell[start..])
  entries
}

pub fn tidy(cell: Str) -> Text { unicode.words(cell).join(" ") }
