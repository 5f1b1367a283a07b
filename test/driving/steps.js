// Steps and readings on the page that's in the driver's frame.
const frame = document.querySelector("iframe");
export const all = (selector) => [...frame.contentDocument.querySelectorAll(selector)];
export const drawn = () => new Promise((done) => requestAnimationFrame(() => setTimeout(done)));
export const cents = (selector) => all(selector).map((one) => Number(one.textContent.replace(/\D/g, "")));
export const milliseconds = {};

export async function press(label) {
  const find = () => all("button").find((one) => one.textContent.trim() === label && !one.disabled);
  while (!find()) await drawn();
  const start = performance.now();
  find().click();
  await drawn();
  return (milliseconds[label] = Math.round(performance.now() - start));
}

export function type(text) {
  const [field] = all("textarea");
  field.value = text;
  field.dispatchEvent(new Event("input", { bubbles: true }));
}

export const report = (found) => fetch("/report", { method: "POST", body: JSON.stringify({ milliseconds, ...found }) });
