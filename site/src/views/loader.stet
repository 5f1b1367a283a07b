// The dialog that loads expense lines. It shows what it has read before anything changes.
import browser
import icons { Icon }
import locale
import storage
import uploads
import widgets/dialog
import ../desk
import ../frame
import ../loading/cells { DateOrder }
import ../loading/sample
import ../loading/sheet { Sheet, read_sheet }
import ../loading/skipping
import ../rules/expense { Category, Expense }
import ../rules/reasons { in_quotes }
import ./starting_over { StartOver }

// A team's month is far smaller. This stops a wrong file from freezing the page.
const max_file_bytes = 1_000_000
const comfortable_lines = 2000
const problems_shown = 5

pub view LoadDialog() {
  // It's kept apart from the books, so that Undo and "Start over" leave it alone.
  live last_order = storage.slot<DateOrder?>("date_order", none)

  var text = ""
  var order = @last_order.value
  var file_problem = ""

  live found = read_sheet(@text, desk.review.policy().currency, @order)

  action open_files(files: List<File>) {
    restart if running

    @text = ""
    @file_problem = ""
    [file] = files else return refuse("Load one file at a time.")
    if Files.size(file) > max_file_bytes { return refuse("That file is over 1 MB.") }
    @text = await Files.read_text(file)
      else return refuse("That file isn’t text. Save it as “CSV UTF-8”, or paste its rows.")
  }

  fn choose(chosen: DateOrder?) {
    @order = chosen
    @last_order.set(chosen)
  }

  fn refuse(problem: Str) { @file_problem = problem }

  <dialog.AlertDialog class="loader" aria-label="Load expense lines" on.close={frame.close()}>
    <div class="stack">
      <h2>"Load expense lines"</h2>
      <p class="muted">
        "The columns are "
        <b>"date, claimant, category, merchant"</b>
        " and "
        <b>"amount"</b>
        ". Add "
        <b>"guests"</b>
        " for shared meals, "
        <b>"nights"</b>
        " for hotels, and a "
        <b>"note"</b>
        " if you like. "
        <button
          class="link"
          on.click={Files.download(File([sample.text()], "example-expenses.csv"))}
        >
          "Download an example"
        </button>
      </p>
      <uploads.DropZone class="drop" on.files={open_files(value)}>
        <uploads.FileButton
          autofocus
          accept=".csv,.tsv,.txt"
          multiple={false}
          on.files={open_files(value)}
        >
          <Icon name={icons.upload}/>"Choose a CSV file"
        </uploads.FileButton>
        <span class="muted">"or drop one here"</span>
      </uploads.DropZone>
      <label>
        "Or paste rows from a spreadsheet"
        <textarea
          spellcheck="false"
          placeholder="date,claimant,category,merchant,amount,guests,nights,note"
          value={edit @text}
          on.input={@file_problem = ""}
        ></textarea>
      </label>
      <select aria-label="Order of dates" value={@order} on.change={choose(value)}>
        if @order is none { <option value="">"Choose the order of dates"</option> }
        for choice in DateOrder.all { <option value={choice.name}>{choice.label}</option> }
      </select>
      if @file_problem != "" { <p class="alert danger" role="alert">{@file_problem}</p> }
      <Preview found={@found}/>
      <Choices found={@found}/>
    </div>
  </dialog.AlertDialog>
}

view Preview(found: Sheet) {
  dates = found.expenses.map(expense => expense.date)

  if found.needs_order {
    <p class="alert warning" role="status">
      "These dates have the year last, so choose their order to load them."
    </p>
  }
  if dates.min() is some(first) and dates.max() is some(last) {
    total = desk.money(found.expenses.sum(expense => Int(expense.amount)))
    counts = Category.all.map(
      category => "{category.label}s: {found.expenses.count(expense => expense.category == category)}"
    )
    <div class="found" role="status">
      <b>"{lines(found.expenses.size)} for {total}"</b>
      <p>"{locale.date(first)} to {locale.date(last)} · {counts.join(" · ")}"</p>
      if found.expenses.size > comfortable_lines { <p>"With this many, the page will be slow."</p> }
    </div>
    <ul class="categories" aria-label="The limit for each category">
      for written, category in found.categories key written {
        limit = desk.money(desk.review.policy().limit(category))
        <li><b>{written}</b>": {limit} {category.limit_name}"</li>
      }
    </ul>
  }
  if not found.unread.is_empty() {
    names = in_quotes(found.unread)
    <p class="unread" role="status">
      if found.unread.size == 1 {
        "The column {names} isn’t read."
      } else {
        "The columns {names} aren’t read."
      }
    </p>
  }
  if not found.problems.is_empty() {
    <div class="problems" role="status">
      <b>
        if found.expenses.is_empty() {
          "Nothing could be read"
        } else {
          "{lines(found.problems.size)} will be left out"
        }
      </b>
      for at in 0..min(found.problems.size, problems_shown) { <p>{found.problems[at]}</p> }
      if found.problems.size > problems_shown {
        <p>"And {found.problems.size - problems_shown} more."</p>
      }
    </div>
  }
}

view Choices(found: Sheet) {
  live new_count = skipping.new_lines(desk.books.expenses, found).size
  live closed_count = skipping.count_closed(desk.books, found)

  fn start() {
    if not desk.start_month(found) { return }
    frame.go_to(:review)
    frame.close()
  }

  fn add() {
    if desk.add_lines(found) { frame.close() }
  }

  open_count = found.expenses.size - @new_count - @closed_count

  if @closed_count > 0 {
    <p class="muted">"Closed months already have {@closed_count} of these."</p>
  }
  if open_count > 0 {
    <p class="muted">"This month already has {open_count} of these."</p>
  }
  <footer class="row">
    if not desk.books.expenses.is_empty() { <StartOver/> }
    <button class="ghost end" on.click={frame.close()}>"Cancel"</button>
    if desk.open_lines.is_empty() {
      <button class="primary" disabled={@new_count == 0} on.click={start()}>
        "Start reviewing"
      </button>
    } else {
      <button
        disabled={found.expenses.is_empty()}
        on.click={if await agrees_to_replace() { start() }}
      >
        "Replace this month"
      </button>
      <button class="primary" disabled={@new_count == 0} on.click={add()}>
        "Add {lines(@new_count)}"
      </button>
    }
  </footer>
}

fn agrees_to_replace() -> Bool {
  kept = if desk.has_past {
    "The closed months and the limits stay. So do the claims that were carried over, which will be pending again."
  } else {
    "The limits stay."
  }

  await dialog.confirm(
    "Replace this month?",
    detail: "Its claims and your decisions will go, so download the repayment list first if you need it. {kept}",
    accept: "Replace",
    decline: "Keep it",
    is_destructive: true,
  )
}

fn lines(count: Int) -> Text { count.with_noun("line", "lines") }
