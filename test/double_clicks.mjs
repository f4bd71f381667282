#!/usr/bin/env node
// Double-clicks the buttons that remove something. What the second click lands on depends on the layout.
import assert from "node:assert/strict";
import { setTimeout as sleep } from "node:timers/promises";
import { inSample } from "./support/person.mjs";

const count = async (she, selector) => (await she.texts(selector)).length;
const rows = (she) => count(she, ".chart-line:not(.heads)");
const setups = (she) => count(she, ".setups .setup-choice");

await inSample("Double-clicking a row's ✕, a load's, and Remove this setup", async (she) => {
  await she.click("Chart");
  await she.doubleClick("Remove row 3");
  assert.deepEqual([await rows(she), (await she.texts(".reach"))[0]], [9, "8 m"]);
  await she.click("Undo");
  assert.equal(await rows(she), 10);
  await she.doubleClick("Remove row 10");
  assert.deepEqual([await rows(she), await she.value("Radius 9")], [9, "18"]);

  await she.click("Loads");
  await she.doubleClick("Remove load 1");
  assert.deepEqual(await she.texts(".reaches .load-name"), ["1Rooftop chiller", "2Roof trusses", "3Bronze whale"]);

  await she.click("Add a setup", "Add a setup", "Add a setup");
  await she.doubleClick("Remove this setup");
  assert.equal(await setups(she), 3);
  for (const left of [2, 1]) {
    await sleep(1000);
    await she.click("Remove this setup");
    assert.equal(await setups(she), left);
  }
});

const size = ({ metric: job }) => job.loads.length + job.setups.flatMap((it) => [it, ...it.chart]).length;

// The buttons are found by what one click does, so this takes in any that's added later.
await inSample("Pressing each button that removes something, in every way", async (she) => {
  await she.click("1:500");
  const start = await she.savedJobs(), { loads, setups: [setup] } = start.metric;
  start.metric.loads = loads.slice(0, 3);
  start.metric.setups = ["A", "B", "C"].map((name) => ({ ...setup, name, chart: setup.chart.slice(0, 3) }));

  const removals = [], tried = new Set();
  for (const step of ["Drawing", "Crane", "Chart", "Loads"]) {
    await she.open(start);
    await she.click(step);
    for (const button of await she.labels(":is(.setups, .job-form) button")) {
      if (tried.has(button)) continue;
      tried.add(button);
      await she.click(step, button);
      const after = await she.savedJobs();
      if (size(after) < size(start)) removals.push({ step, button, after });
      if (JSON.stringify(after) !== JSON.stringify(start)) await she.open(start);
    }
  }
  assert.equal(removals.length, 7);

  const ways = [
    { name: "A double click", width: 1280, press: (button) => she.doubleClick(button) },
    { name: "A double click", width: 390, press: (button) => she.doubleClick(button) },
    { name: "A double tap", width: 390, press: (button) => she.tap(button, 2) },
  ];
  for (const { name, width, press } of ways) {
    await she.resize(width, 900);
    for (const { step, button, after } of removals) {
      await she.click(step);
      await press(button);
      assert.deepEqual(await she.savedJobs(), after, `${name} on "${button}" did more than one click, at ${width} px`);
      await she.press("ctrl+z");
      assert.deepEqual([await she.savedJobs(), await she.isDisabled("Undo")], [start, true]);
    }
  }
});

await inSample("Removing one row at each separate click, tap and key", async (she) => {
  await she.click("Chart");
  const click = () => she.click("Remove row 1"), tap = () => she.tap("Remove row 1");
  const enter = () => she.press("Enter"), space = () => she.press(" ");
  for (const [before, press] of [click, click, enter, enter, space, space, tap, tap].entries()) {
    await press();
    assert.equal(await rows(she), 9 - before);
  }
});
