#!/usr/bin/env node
// Kills the browser soon after she types, as a flat battery would, and opens the page again.
import assert from "node:assert/strict";
import { setTimeout as sleep } from "node:timers/promises";
import { click, type, withPage } from "./support/chromium.mjs";

async function typeAndDie(page, kill) {
  await click(page, "Drawing");
  await type(page, "Scale", "282.84");
  await sleep(4000); // Chromium holds plain local storage in memory for at least five seconds.
  kill();
}

// What a crash took comes back a moment after the page opens.
async function comeBack(page) {
  await click(page, "Drawing");
  const expression = "document.getElementById('ratio').value";
  const scale = async () => (await page("Runtime.evaluate", { expression })).result.value;
  for (let tries = 0; tries < 100 && (await scale()) !== "282.84"; tries++) await sleep(200);
  assert.equal(await scale(), "282.84");
}

await withPage(process.env.SITE, typeAndDie, comeBack);
