// The dialog that corrects who was at a meal, as after the claimant has answered a question.
import text_search
import widgets/combobox { MultiSelect, Option }
import widgets/dialog
import ../desk
import ../loading/cells { read_typed_names }
import ../rules/line { Line }
import ../rules/usage { allowances_in }

pub view GuestsDialog(line: Line, on.close) {
  var guests = line.guests()
  var search = ""

  live offered = known_people()
    .filter(name => name != line.expense.claimant and text_search.contains(name, @search))

  fn save() {
    desk.set_guests(line.id, @guests)
    on.close()
  }

  <dialog.Dialog aria-label="Who else was there?" on.close={on.close()}>
    <form on.submit={save()}>
      <h2>"Who else was there?"</h2>
      <p class="muted">
        "The {desk.money(line.expense.amount)} is shared equally by {line.expense.claimant} and these guests."
      </p>
      <MultiSelect
        aria-label="Guests"
        autofocus
        placeholder="Add a name"
        allows_custom={true}
        chosen={as_options(@guests)}
        options={as_options(@offered)}
        on.search={@search = value}
        on.change={@guests = read_typed_names(value.map(option => option.value))}
      />
      <footer>
        <button type="button" on.click={on.close()}>"Cancel"</button>
        <button class="primary">"Save guests"</button>
      </footer>
    </form>
  </dialog.Dialog>
}

fn known_people() -> List<Text> {
  var seen = Set<Text>()
  claimants = desk.books.expenses.map(expense => expense.claimant)
  diners = allowances_in(desk.review.lines, :meal).map(allowance => allowance.person)
  (claimants + diners).filter(name => seen.add(name))
}

fn as_options(names: [Text]) -> List<Option> {
  names.map(name => Option { value: name, label: name })
}
