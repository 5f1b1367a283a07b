// Takes a guest such as "Ben" for the one claimant whom they may be, so that a meal counts against
// his day. A match is refused if it would spare the meal a tick or a reason.
import ../rules/expense { Expense }
import ../rules/ledger { Ledger }
import ./closed_payments { spares_tick_or_reason }
import ./names { Team }
import ./promises { are_matched, are_matched_if_safe, claimants_in, is_matched, is_safe_renaming }

// Returns the loaded lines, and then the added ones.
pub fn with_guests_matched(loaded: [Expense], added: [Expense], closed: Ledger) -> List<Expense> {
  claim result.size == loaded.size + added.size
  claim every id, was in loaded {
    is_safe_renaming(closed, result[id], was)
      and if closed.past.has(id) {
        result[id] == was
      } else {
        are_matched_if_safe(was, result[id], claimants_in(loaded), claimants_in(result), closed)
      }
  }

  claim every at, was in added { is_safe_renaming(closed, result[loaded.size + at], was) }

  known = loaded.map(expense => expense.claimant)
  team = Team(known + added.map(expense => expense.claimant))
  earlier = List.filled_by(loaded.size, id => {
    if closed.past.has(id) {
      loaded[id]
    } else {
      match_all_or_none(loaded[id], team, known, closed)
    }
  })

  lines = earlier + added.map(line => match_one_by_one(line, team, closed))
  prove claimants_in(lines) == team.claimants
  lines
}

// A line that's already loaded is only matched to new claimants, so that a manager's correction
// isn't undone. Its guests have had their chance with the `known` ones, so if the match is refused
// it loses nothing that it had, and stays just as the manager saw it, with any decision.
fn match_all_or_none(line: Expense, team: Team, known: [Text], closed: Ledger) -> Expense {
  claim is_safe_renaming(closed, result, line)
  claim are_matched_if_safe(line, result, known, team.claimants, closed)

  matched = with_full_names(line, team, except: known)
  if spares_tick_or_reason(closed, matched, line) { line } else { matched }
}

// A new line has no decision to keep, and this is its only chance with the claimants so far. If one
// guest's refusal held back the others, their own copies of its bill would never be caught.
fn match_one_by_one(line: Expense, team: Team, closed: Ledger) -> Expense {
  claim is_safe_renaming(closed, result, line)

  matched = with_full_names(line, team)
  if not spares_tick_or_reason(closed, matched, line) { return matched }

  var safe = line
  for at, guest in line.guests {
    guests = safe.guests.map(one => if one == guest { matched.guests[at] } else { one })
    tried = Expense { ..line, guests }
    if not spares_tick_or_reason(closed, tried, line) { safe = tried }
  }

  safe
}

fn with_full_names(expense: Expense, team: Team, except: [Text] = []) -> Expense {
  claim result == Expense { ..expense, guests: result.guests }
  claim result.guests.size == expense.guests.size
  claim every at, guest in expense.guests {
    is_matched(guest, result.guests[at], except, team.claimants)
  }

  guests = expense.guests.map(guest => match team.find(guest) {
    some(name) if not except.has(name) => name
    else => guest
  })

  Expense { ..expense, guests }
}
