<!doctype html>
<iframe src="/index.html" width="1366" height="800"></iframe>
<script type="module">
  import { all, cents, drawn, press, report, takeOff, type } from "./steps.js";

  // Pressing a button for each doubtful claim would take too long, so these come as if from another
  // tab. It approves all but the last few of the open month's claims, with a tick and a reason.
  async function approveAllBut(left) {
    const month = JSON.parse(localStorage.month);
    const decided = new Set(month.decisions.map((one) => one.id));
    const pending = [...month.expenses.keys()].slice(month.past.line_count).filter((id) => !decided.has(id));
    for (const id of pending.slice(left)) {
      month.decisions.push({ id, verdict: "approve", reason: "Agreed beforehand", is_exception: true, is_separate_bill: true });
    }

    const [, approved] = cents(".tally dd");
    localStorage.month = JSON.stringify(month);
    while (cents(".tally dd")[1] === approved) await drawn();
  }

  for (let month = 0; month <= 12; month++) {
    await press(month === 0 ? "Load your expenses" : "Load the next file");
    type(await (await fetch(`/${month}.csv`)).text());
    await press("Start reviewing");
    await press("Approve all");
    await approveAllBut(month < 12 ? 0 : 8);
    if (month < 12) for (const label of ["Repayment", "Close the month", "Close it"]) await press(label);
  }

  const decisions = [];
  while (decisions.length < 5) {
    while (all("textarea").length === 0) await drawn();
    type("No receipt");
    decisions.push(await press("Reject"));
  }

  const cuts = [];
  while (cuts.length < 3) cuts.push(await takeOff("1.25"));

  for (const label of ["Allowances", "All claims", "Repayment"]) await press(label);

  const frame = document.querySelector("iframe");
  await new Promise((done) => { frame.onload = done; frame.contentWindow.location.reload(); });
  await press("Review");
  const totals = cents(".tally dd");
  await press("Past months");
  const claimed = cents("tbody tr > :nth-child(3)");
  await press("January 2026");
  await report({ decisions, cuts, totals, claimed, repaid: cents(".due b"), characters: localStorage.month.length });
</script>
