#!/usr/bin/env node
// Types a yard in feet and inches into the built site, prints it on Letter, and measures its pieces.
import assert from "node:assert/strict";
import { checkKit } from "./support/kits.mjs";
import { inSample } from "./support/person.mjs";
import { inDecimalFeet, inFeetAndInches, oddYard, withOddInches, yard } from "./support/the_yard.mjs";

await inSample("Printing the yard in feet and inches", async (she) => {
  await she.follow(inFeetAndInches);
  const sheets = await she.print();
  assert.deepEqual([sheets[0].width, sheets[0].height].map(Math.round), [279, 216]);
  assert(checkKit(sheets, yard, 120, [1, 1]).working.includes("Makes 1 of 3 lifts"));

  console.log("Printing it in decimal feet");
  await she.follow(inDecimalFeet);
  assert.deepEqual(await she.print(), sheets);

  console.log("Printing it with odd inches");
  await she.follow(withOddInches);
  assert(checkKit(await she.print(), oddYard, 120, [1, 1]).working.includes(`Short by 0' 1", 188% of chart`));
});
