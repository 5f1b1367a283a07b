<!doctype html>
<iframe src="/index.html" width="1366" height="800"></iframe>
<script type="module">
  import { cents, press, report, type } from "./steps.js";

  await press("Load your expenses");
  type(await (await fetch("/month.csv")).text());
  await press("Start reviewing");
  await press("Approve all");
  type("No receipt");
  for (const label of ["Reject", "Allowances", "All claims", "Repayment"]) await press(label);

  await report({ totals: cents(".tally dd"), repaid: cents(".due b") });
</script>
