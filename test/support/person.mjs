// Uses the built page as a person does, with keys and clicks that go through the browser.
import { setTimeout as sleep } from "node:timers/promises";
import { withPage } from "./chromium.mjs";
import { readPages } from "./pdf.mjs";

const jobsKey = "stet-account/:unsent/jobs";
const modifierBits = { alt: 1, ctrl: 2, meta: 4, shift: 8 };
const keyCodes = { Backspace: 8, Tab: 9, Enter: 13, Escape: 27, End: 35 };

// These two run in the page. A target is a control's whole label, or a selector that starts with a dot.
const labelOf = (control) => control.ariaLabel ?? control.labels[0]?.textContent ?? control.textContent;

async function find(target) {
  const matches = () => target.startsWith(".")
    ? [...document.querySelectorAll(target)]
    : [...document.querySelectorAll("button, input, textarea")].filter((it) => labelOf(it) === target);
  for (let tries = 0; tries < 200; tries++) {
    const found = matches().find((it) => it.checkVisibility());
    if (found) return found;
    await new Promise((resolve) => setTimeout(resolve, 50));
  }
  throw new Error(`the page has no "${target}"`);
}

class Person {
  constructor(page) {
    this.page = page;
  }

  // Runs a function in the page, once that has drawn what came before.
  async run(inPage, ...args) {
    const expression = `{
      const labelOf = ${labelOf}, find = ${find};
      new Promise(requestAnimationFrame).then(() => (${inPage})(...${JSON.stringify(args)}));
    }`;
    return (await this.page("Runtime.evaluate", { expression, awaitPromise: true, returnByValue: true })).result.value;
  }

  waitForDrawing() {
    return this.run(() => {});
  }

  // Scrolls to a target, and returns its middle.
  aim(target) {
    return this.run(async (wanted) => {
      const element = await find(wanted);
      element.scrollIntoView({ block: "nearest", behavior: "instant" });
      const { x, y, width, height } = element.getBoundingClientRect();
      return { x: x + width / 2, y: y + height / 2 };
    }, target);
  }

  async clickAt(point, clickCount = 1) {
    for (const type of ["mousePressed", "mouseReleased"]) {
      await this.page("Input.dispatchMouseEvent", { type, ...point, button: "left", clickCount });
    }
  }

  async click(...targets) {
    for (const target of targets) await this.clickAt(await this.aim(target));
  }

  // The page is drawn again between the two clicks, but the pointer stays where it is.
  async doubleClick(target) {
    const point = await this.aim(target);
    await this.clickAt(point);
    await this.waitForDrawing();
    await this.clickAt(point, 2);
  }

  // The browser makes the clicks, and goes by these times to count the taps in a row.
  async tap(target, count = 1) {
    await this.page("Emulation.setTouchEmulationEnabled", { enabled: true }); // This changes the layout.
    const point = await this.aim(target);
    let timestamp = Date.now() / 1000;
    for (const type of Array(count).fill(["touchStart", "touchEnd"]).flat()) {
      await this.page("Input.dispatchTouchEvent", { type, touchPoints: type === "touchStart" ? [point] : [], timestamp });
      await sleep(60);
      timestamp += 0.06;
    }
    await sleep(500); // A tap that came sooner would be one more in the row.
  }

  resize(width, height) {
    return this.page("Emulation.setDeviceMetricsOverride", { width, height, deviceScaleFactor: 1, mobile: false });
  }

  // Presses a key such as "Backspace" or "ctrl+shift+z". `extra` is for DevTools' key event.
  async press(chord, extra = {}) {
    const names = chord.split("+"), key = names.pop();
    const modifiers = names.reduce((bits, name) => bits | modifierBits[name], 0);
    const isLetter = /^[a-z]$/i.test(key);
    const event = {
      key, modifiers,
      code: isLetter ? `Key${key.toUpperCase()}` : undefined,
      windowsVirtualKeyCode: isLetter ? key.toUpperCase().charCodeAt(0) : keyCodes[key],
    };
    const text = modifiers ? undefined : key.length === 1 ? key : { Enter: "\r" }[key];
    await this.page("Input.dispatchKeyEvent", { type: "keyDown", ...event, text, ...extra });
    await this.page("Input.dispatchKeyEvent", { type: "keyUp", ...event });
  }

  async typeOver(box, text) {
    await this.click(box);
    for (const key of ["ctrl+a", ...text]) await this.press(key);
  }

  // Like typeOver, but all at once, as a phone's keyboard may. The page is drawn just once for it.
  async fill(box, text) {
    await this.click(box);
    await this.press("ctrl+a");
    await (text === "" ? this.press("Backspace") : this.page("Input.insertText", { text }));
  }

  // A step is a button to click, or a box and what to fill it with. steps.mjs makes the usual ones.
  async follow(steps) {
    for (const step of steps) await (Array.isArray(step) ? this.fill(...step) : this.click(step));
  }

  // Prints to PDF, and returns the sheets as pdf.mjs reads them.
  async print() {
    await this.waitForDrawing();
    const { data } = await this.page("Page.printToPDF", { preferCSSPageSize: true });
    return readPages(Buffer.from(data, "base64"));
  }

  async backspaceAway(box) {
    await this.click(box);
    await this.press("End");
    for (const _ of await this.value(box)) await this.press("Backspace");
  }

  async reload() {
    await this.run(() => document.querySelector(".app").classList.add("left"));
    await this.page("Page.reload");
    const isBack = () => this.run(() => Boolean(document.querySelector(".app:not(.left)"))).catch(() => false);
    while (!(await isBack()));
  }

  savedJobs() {
    return this.run((key) => JSON.parse(localStorage[key]), jobsKey);
  }

  // Comes back to the page, with these jobs saved.
  async open(jobs) {
    await this.run((key, text) => localStorage.setItem(key, text), jobsKey, JSON.stringify(jobs));
    await this.reload();
  }

  value(box) {
    return this.run(async (wanted) => (await find(wanted)).value, box);
  }

  isDisabled(button) {
    return this.run(async (wanted) => (await find(wanted)).disabled, button);
  }

  // The target for each control that matches, and that can be used.
  labels(selector) {
    return this.run((wanted) => {
      return [...document.querySelectorAll(wanted)].filter((it) => !it.disabled).map(labelOf);
    }, selector);
  }

  // The text of each match that shows.
  texts(selector) {
    return this.run((wanted) => {
      return [...document.querySelectorAll(wanted)].filter((it) => it.checkVisibility()).map((it) => it.textContent);
    }, selector);
  }
}

// The ways, besides Ctrl+Z, to ask for the browser's own undo or redo. A menu sends a command, as a
// key may, and an extension calls execCommand.
export function browsersOwnUndos(she) {
  return [
    ...["ctrl+y", "ctrl+shift+z", "alt+Backspace"].map((chord) => () => she.press(chord)),
    ...["undo", "redo"].flatMap((command) => [
      () => she.press("Unidentified", { commands: [command] }),
      () => she.run((name) => document.execCommand(name), command),
    ]),
  ];
}

// Gives each visit a person at the page, and a function that kills her browser. The first finds a
// fresh sample in meters, and each later one finds what the browser had saved.
export function inSample(title, ...visits) {
  console.log(title);
  return withPage(process.env.SITE, ...visits.map((visit) => async (page, kill) => {
    const she = new Person(page);
    await she.resize(1280, 900);
    await she.click("Drawing");
    await visit(she, kill);
  }));
}
