// Fits new lines in with those that are already loaded. The rules compare names exactly, so this is
// where "ana ruiz" becomes the "Ana Ruíz" that the month already knows.
import text_search
import unicode
import ../rules/expense { Expense }
import ../rules/month { Month }

pub type Spellings { by_key: Map<Text, Text> }

// The first spelling of a name wins, and people's own come before a guest list's.
pub fn Spellings.new(expenses: [Expense]) -> Spellings {
  var spellings = Spellings { by_key: Map() }
  spellings.learn(expenses)
  spellings
}

fn Spellings.learn(edit self, expenses: [Expense]) {
  for expense in expenses { _ = @of(expense.claimant) }
  for expense in expenses { _ = @respell(expense) }
}

// Case, accents, spaces and punctuation make no difference.
pub fn Spellings.of(edit self, name: Str) -> Text {
  folded = text_search.fold(name)
  letters = unicode.split_where(
    folded,
    c => not unicode.is_letter(c) and not unicode.is_digit(c) and unicode.mark_category(c) is none,
  )
  @by_key.get_or_insert(letters.join(""), name)
}

fn Spellings.respell(edit self, expense: Expense) -> Expense {
  Expense {
    ..expense,
    claimant: @of(expense.claimant),
    merchant: @of(expense.merchant),
    guests: expense.guests.map(guest => @of(guest)),
  }
}

pub fn add_lines(edit month: Month, incoming: [Expense]) {
  month.expenses += new_lines(month.expenses, incoming)
}

// Returns the incoming lines that aren't loaded yet, so loading a file twice adds nothing. A line
// that's repeated within a file is kept, since that's something for the manager to see.
pub fn new_lines(loaded: [Expense], incoming: [Expense]) -> List<Expense> {
  var spellings = Spellings(loaded), unmatched = Map<Expense, Int>(), added = List<Expense>()
  spellings.learn(incoming)
  team = Set.of((loaded + incoming).map(expense => spellings.of(expense.claimant)))
  for expense in loaded { unmatched.increment(identity(expense)) }
  for expense in incoming {
    var respelled = spellings.respell(expense)
    respelled.guests = respelled.guests.map(guest => full_name(guest, team))
    edit copies = unmatched.get_or_insert(identity(respelled), 0)
    if copies > 0 { copies -= 1 } else { added.push(respelled) }
  }

  added
}

// A guest called "Ben" is taken for Ben Okafor, if he's the only Ben among the claimants.
fn full_name(guest: Str, team: Set<Text>) -> Text {
  var namesakes = List<Text>()
  for name in team {
    if text_search.fold(name.cut(' ').0) == text_search.fold(guest) { namesakes.push(name) }
  }

  if namesakes is [only] { only } else { guest }
}

// The guests are left out, since the manager may have corrected them.
fn identity(expense: Expense) -> Expense { Expense { ..expense, guests: [] } }
