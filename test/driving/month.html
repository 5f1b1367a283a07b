<!doctype html>
<iframe src="/index.html" width="1366" height="800"></iframe>
<script type="module">
  import { all, cents, drawn, press, report, takeOff, type } from "./steps.js";

  await press("Load your expenses");
  type(await (await fetch("/month.csv")).text());
  await press("Start reviewing");
  await press("Approve all");
  await takeOff("1.25");
  const [, , takenOff] = cents(".tally dd");
  while (all("textarea").length === 0) await drawn();
  type("No receipt");
  for (const label of ["Reject", "Allowances", "All claims", "Repayment"]) await press(label);

  await report({ takenOff, totals: cents(".tally dd"), repaid: cents(".due b") });
</script>
