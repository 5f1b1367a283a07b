<!doctype html>
<iframe src="/index.html" width="1366" height="800"></iframe>
<script type="module">
  import { all, drawn, milliseconds, press, report, type } from "./steps.js";

  async function timed(name, step) {
    const start = performance.now();
    step();
    await drawn();
    milliseconds[name] = Math.round(performance.now() - start);
  }

  await press("Load your expenses");
  const file = await (await fetch("/file.csv")).text();
  await timed("paste", () => type(file));
  await timed("choose", () => {
    const [order] = all("dialog select");
    order.value = "day_first";
    order.dispatchEvent(new Event("change", { bubbles: true }));
  });

  await report({ found: all(".found b")[0]?.textContent, problems: all(".problems").length });
</script>
