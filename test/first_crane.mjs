#!/usr/bin/env node
// Follows the example in README.md, from a blank form to a mark on paper.
import assert from "node:assert/strict";
import { firstCrane } from "./support/jobs.mjs";
import { checkKit } from "./support/kits.mjs";
import { inSample } from "./support/person.mjs";
import { centimeters, checkRulers } from "./support/rulers.mjs";

await inSample("Making the README's crane", async (she) => {
  await she.follow(firstCrane.steps);
  assert.deepEqual(await she.texts(".reach, .sum"), ["10 m", "3,500 + 100 + 300 = 3,900 kg"]);
  assert.deepEqual(await she.labels(".result .primary"), ["Print 1 sheet"]);

  const sheets = await she.print();
  assert.deepEqual(sheets.map(({ width, height }) => [width, height].map(Math.round)), [[297, 210]]);
  checkRulers(sheets[0].inks, centimeters);
  checkKit(sheets, firstCrane, 200, [1, 1]);
});
