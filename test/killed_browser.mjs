#!/usr/bin/env node
// Kills the browser soon after she types, as a flat battery would, and opens the page again.
import assert from "node:assert/strict";
import { setTimeout as sleep } from "node:timers/promises";
import { inSample } from "./support/person.mjs";

async function typeAndDie(she, kill) {
  await she.fill("Scale", "282.84");
  await sleep(4000); // Chromium holds plain local storage in memory for at least five seconds.
  kill();
}

// What a crash took comes back a moment after the page opens.
async function comeBack(she) {
  for (let tries = 0; tries < 100 && (await she.value("Scale")) !== "282.84"; tries++) await sleep(200);
  assert.equal(await she.value("Scale"), "282.84");
}

await inSample("Killing the browser, and coming back", typeAndDie, comeBack);
