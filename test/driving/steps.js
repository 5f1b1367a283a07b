// Steps and readings on the page that's in the driver's frame.
const frame = document.querySelector("iframe");
export const all = (selector) => [...frame.contentDocument.querySelectorAll(selector)];
export const drawn = () => new Promise((done) => requestAnimationFrame(() => setTimeout(done)));
export const cents = (selector) => all(selector).map((one) => Number(one.textContent.replace(/\D/g, "")));
export const milliseconds = {};

export async function press(label) {
  const find = () => all("button").find((one) => one.textContent.trim() === label && !one.disabled);
  while (!find()) await drawn();
  const start = performance.now();
  find().click();
  await drawn();
  return (milliseconds[label] = Math.round(performance.now() - start));
}

export function type(text, selector = "textarea") {
  const [field] = all(selector);
  field.value = text;
  field.dispatchEvent(new Event("input", { bubbles: true }));
}

// The reason and any tick let it through, whatever the claim in view is doubted for.
export async function takeOff(amount) {
  await press("Take off");
  type(amount, "dialog [inputmode]");
  type("Agreed", "dialog textarea");
  for (const box of all("dialog [type=checkbox], dialog [type=radio]")) box.click();
  return press("Confirm");
}

export const report = (found) => fetch("/report", { method: "POST", body: JSON.stringify({ milliseconds, ...found }) });
