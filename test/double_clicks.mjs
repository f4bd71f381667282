#!/usr/bin/env node
// Double-clicks the buttons that remove something. What the second click lands on depends on the layout.
import assert from "node:assert/strict";
import { setTimeout as sleep } from "node:timers/promises";
import { inSample } from "./support/person.mjs";

const count = async (she, selector) => (await she.texts(selector)).length;
const rows = (she) => count(she, ".chart-line:not(.heads)");
const setups = (she) => count(she, ".setups .setup-choice");

await inSample("Double-clicking a row's ✕, a load's, and Remove this setup", async (she) => {
  await she.click("Chart");
  await she.doubleClick("Remove row 3");
  assert.deepEqual([await rows(she), (await she.texts(".reach"))[0]], [9, "8 m"]);
  await she.click("Undo");
  assert.equal(await rows(she), 10);
  await she.doubleClick("Remove row 10");
  assert.deepEqual([await rows(she), await she.value("Radius 9")], [9, "18"]);

  await she.click("Loads");
  await she.doubleClick("Remove load 1");
  assert.deepEqual(await she.texts(".reaches .load-name"), ["1Rooftop chiller", "2Roof trusses", "3Bronze whale"]);

  await she.click("Add a setup", "Add a setup", "Add a setup");
  await she.doubleClick("Remove this setup");
  assert.equal(await setups(she), 3);
  for (const left of [2, 1]) {
    await sleep(1000);
    await she.click("Remove this setup");
    assert.equal(await setups(she), left);
  }
});
