// Fits new lines in with those that are already loaded. The rules compare names exactly, so this is
// where "ana ruiz" becomes the "Ana Ruíz" that the month already knows.
import text_search
import unicode
import ../rules/expense { Expense }
import ../rules/month { Month }

pub type Spellings { by_key: Map<Text, Text> }

// The first spelling of a name wins, and people's own come before a guest list's.
pub fn Spellings.new(expenses: [Expense]) -> Spellings {
  var spellings = Spellings { by_key: Map() }
  spellings.learn(expenses)
  spellings
}

fn Spellings.learn(edit self, expenses: [Expense]) {
  for expense in expenses { _ = @of(expense.claimant) }
  for expense in expenses { _ = @respell(expense) }
}

// Case, accents, spaces and punctuation make no difference.
pub fn Spellings.of(edit self, name: Str) -> Text {
  folded = text_search.fold(name)
  letters = unicode.split_where(
    folded,
    c => not unicode.is_letter(c) and not unicode.is_digit(c) and unicode.mark_category(c) is none,
  )
  @by_key.get_or_insert(letters.join(""), name)
}

fn Spellings.respell(edit self, expense: Expense) -> Expense {
  claim differ_only_in_names(result, expense)

  Expense {
    ..expense,
    claimant: @of(expense.claimant),
    merchant: @of(expense.merchant),
    guests: expense.guests.map(guest => @of(guest)),
  }
}

pub fn add_lines(edit month: Month, incoming: [Expense], formerly: Map<Expense, Expense> = Map()) {
  claim month.is_revision_of(old month, none) and month.policy == (old month).policy

  // Every earlier line keeps its place, and all but the names of its guests.
  claim month.expenses.size >= (old month).expenses.size
  claim every id, was in (old month).expenses {
    now = month.expenses[id]
    now == Expense { ..was, guests: now.guests } and now.guests.size == was.guests.size
  }

  // The lines after those come from the file, and keep their amounts and categories.
  claim every line in month.expenses[(old month).expenses.size..] {
    any source in incoming { differ_only_in_names(line, source) }
  }

  // A guest becomes a new claimant who's the only one with that first name, and nobody else.
  claim every id, was in (old month).expenses {
    every at, guest in was.guests {
      is_matched(
        guest,
        month.expenses[id].guests[at],
        claimants_in((old month).expenses),
        claimants_in(month.expenses),
      )
    }
  }

  known = Set.of(month.expenses.map(expense => expense.claimant))
  lines = month.expenses + new_lines(month.expenses, incoming, formerly: formerly)

  // Only a new claimant is matched to earlier guests, so that a manager's correction isn't undone.
  var newcomers = by_first_name(lines.map(expense => expense.claimant))
  newcomers.retain((_, name) => not known.has(name))
  prove every wanted: Text {
    every name: Text {
      (newcomers.get(wanted) == name)
        == (is_only_one_called(wanted, name, claimants_in(lines))
          and not claimants_in(month.expenses).has(name))
    }
  }

  month.set_expenses(lines.map(expense => with_full_names(expense, newcomers)))
  prove claimants_in(month.expenses) == claimants_in(lines)
}

spec fn claimants_in(expenses: [Expense]) -> [Text] { expenses.map(expense => expense.claimant) }

spec fn is_matched(guest: Text, now: Text, known: [Text], claimants: [Text]) -> Bool {
  wanted = text_search.fold(guest)
  (now == guest or (is_only_one_called(wanted, now, claimants) and not known.has(now)))
    and every name in claimants {
      if is_only_one_called(wanted, name, claimants) and not known.has(name) { now == name }
    }
}

spec fn is_only_one_called(wanted: Text, name: Text, claimants: [Text]) -> Bool {
  claimants.has(name)
    and every other in claimants { (first_name_of(other) == wanted) == (other == name) }
}

// Returns the incoming lines that aren't loaded yet, so loading a file twice adds nothing. A line
// that's repeated within a file is kept, since that's something for the manager to see.
pub fn new_lines(
  loaded: [Expense],
  incoming: [Expense],
  formerly: Map<Expense, Expense> = Map(),
) -> List<Expense> {
  // Only names are changed, so a line keeps the limit that the preview showed for it.
  claim every line in result {
    any source in incoming { differ_only_in_names(line, source) }
  }

  var spellings = Spellings(loaded), unmatched = Map<Expense, Int>()
  spellings.learn(incoming)
  team = by_first_name((loaded + incoming).map(expense => spellings.of(expense.claimant)))
  for expense in loaded { unmatched.increment(identity(expense)) }

  // Exact copies are paired off first, so that another line's former reading can't take their
  // place.
  var added = incoming.filter(expense => not pair_off(edit unmatched, spellings.respell(expense)))
  added.retain(expense => {
    former = formerly.get(expense) else return true
    not pair_off(edit unmatched, spellings.respell(former))
  })

  prove every expense in added { incoming.has(expense) }
  var lines = List<Expense>()
  for expense in added {
    lines.push(with_full_names(spellings.respell(expense), team))
  }

  lines
}

pub spec fn differ_only_in_names(a: Expense, b: Expense) -> Bool {
  a == Expense { ..b, claimant: a.claimant, merchant: a.merchant, guests: a.guests }
}

// Uses up one loaded copy of a line, and returns false if there's none left.
fn pair_off(edit unmatched: Map<Expense, Int>, expense: Expense) -> Bool {
  edit copies = unmatched.get_or_insert(identity(expense), 0)
  if copies == 0 { return false }
  copies -= 1
  true
}

fn with_full_names(expense: Expense, team: Map<Text, Text>) -> Expense {
  claim result == Expense { ..expense, guests: result.guests }
  claim result.guests.size == expense.guests.size
  claim every at, guest in expense.guests {
    result.guests[at] == (team.get(text_search.fold(guest)) else guest)
  }

  Expense { ..expense, guests: expense.guests.map(guest => full_name(guest, team)) }
}

// A guest called "Ben" is taken for Ben Okafor, if he's the only Ben among the claimants.
fn full_name(guest: Str, team: Map<Text, Text>) -> Text {
  team.get(text_search.fold(guest)) else guest
}

// Those who share a first name are left out.
fn by_first_name(claimants: [Text]) -> Map<Text, Text> {
  claim every wanted: Text {
    every name: Text {
      (result.get(wanted) == name) == is_only_one_called(wanted, name, claimants)
    }
  }

  var team = Map<Text, Text>()
  namesakes = claimants.group_by(name => first_name_of(name))
  for first_name, names in namesakes {
    invariant every wanted: Text {
      every name: Text {
        (team.get(wanted) == name)
          == (is_only_one_called(wanted, name, claimants) and not _rest.has(wanted))
      }
    }

    prove every name: Text {
      names.has(name) == (claimants.has(name) and first_name_of(name) == first_name)
    }

    if names.all(name => name == names[0]) { team[first_name] = names[0] }
  }

  team
}

fn first_name_of(name: Str) -> Text { text_search.fold(name.cut(' ').0) }

// The guests are left out, since the manager may have corrected them.
fn identity(expense: Expense) -> Expense { Expense { ..expense, guests: [] } }
