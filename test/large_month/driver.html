<!doctype html>
<iframe src="/index.html" width="1366" height="800"></iframe>
<script type="module">
  const frame = document.querySelector("iframe");
  const all = (selector) => [...frame.contentDocument.querySelectorAll(selector)];
  const drawn = () => new Promise((done) => requestAnimationFrame(() => setTimeout(done)));
  const milliseconds = {};

  async function press(label) {
    const find = () => all("button").find((one) => one.textContent.trim() === label && !one.disabled);
    while (!find()) await drawn();
    const start = performance.now();
    find().click();
    await drawn();
    milliseconds[label] = Math.round(performance.now() - start);
  }

  function type(text) {
    const [field] = all("textarea");
    field.value = text;
    field.dispatchEvent(new Event("input", { bubbles: true }));
  }

  await press("Load your expenses");
  type(await (await fetch("/month.csv")).text());
  await press("Start reviewing");
  await press("Approve all");
  type("No receipt");
  for (const label of ["Reject", "Allowances", "All claims", "Repayment"]) await press(label);

  const cents = (selector) => all(selector).map((one) => Number(one.textContent.replace(/\D/g, "")));
  const report = { milliseconds, totals: cents(".tally dd"), repaid: cents(".due b") };
  await fetch("/report", { method: "POST", body: JSON.stringify(report) });
</script>
