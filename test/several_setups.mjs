#!/usr/bin/env node
// Types a day with three setups into the built site, prints it to PDF, and makes each setup's pieces
// from the sheets that are headed by its name.
import assert from "node:assert/strict";
import { checkKit, checkWords } from "./support/kits.mjs";
import { inSample } from "./support/person.mjs";
import { legibleTexts, loadColors } from "./support/picture.mjs";
import { full, half, long, steps } from "./support/the_day.mjs";

const jobs = [full, half, long];

// Takes these steps and prints. Returns each run of sheets that have one title.
async function printRuns(she, before) {
  await she.follow(before);
  const runs = [];
  for (const sheet of await she.print()) {
    assert.deepEqual([sheet.width, sheet.height].map(Math.round), [297, 210]);
    const title = legibleTexts(sheet.inks)[0].text;
    if (runs.at(-1)?.title !== title) runs.push({ title, sheets: [] });
    runs.at(-1).sheets.push(sheet);
  }
  return runs;
}

function checkSetup({ title, sheets }, job) {
  assert.equal(title, job.setup);
  const texts = sheets.flatMap((sheet) => legibleTexts(sheet.inks)).map(({ text }) => text);
  assert.deepEqual(jobs.filter(({ setup }) => texts.includes(setup)), [job]);
  const { working } = checkKit(sheets, job, 100, [1, 2]);
  const needs = working.flatMap((text, i) => (text.startsWith("Needs ") ? [[text, working[i + 1]]] : []));
  assert.deepEqual(needs, job.loads.map((load) => [`Needs ${load.needed} m`, load.answer]));
  assert(working.includes(job.tally), "the working doesn't count the lifts");
}

// A column is all that starts straight below its setup's name.
function checkComparison({ title, sheets }, leftOut) {
  assert.deepEqual([title, sheets.length], ["The comparison", 1]);
  const texts = legibleTexts(sheets[0].inks);
  checkWords(title, texts, ["Only a planning aid. The crane's own chart and the lift plan decide every lift."]);
  for (const job of jobs) {
    const [left] = texts.find(({ text }) => text === job.setup).start;
    const column = texts.filter(({ start }) => Math.abs(start[0] - left) < 0.1).map(({ text }) => text);
    const rises = job.rises ? [`The capacity goes up ${job.rises}. No mark ends there. Check it against your chart.`] : [];
    const answers = job.loads.flatMap(({ reach, answer }) => [
      ...(reach ? [`${reach === job.radii[0] ? "only at " : ""}${reach} m`] : []),
      ...answer.split(", "),
    ]);
    const expected = job === leftOut ? ["Needs mending"] : [job.tally, ...rises, ...answers];
    assert.equal(column.join(" "), [job.setup, ...expected].join(" "));
  }
}

function checkAll(runs, leftOut) {
  const printed = jobs.filter((job) => job !== leftOut);
  assert.equal(runs.length, printed.length + 1);
  printed.forEach((job, i) => checkSetup(runs[i], job));
  checkComparison(runs.at(-1), leftOut);
}

await inSample("Printing all the setups", async (she) => {
  checkAll(await printRuns(she, [...steps, "All setups"]));

  console.log("Printing one");
  const runs = await printRuns(she, [half.setup, "This setup"]);
  assert.equal(runs.length, 1);
  checkSetup(runs[0], half);

  console.log("Printing all, with a mistake in one");
  checkAll(await printRuns(she, ["Chart", ["Capacity 3", ""], "All setups"]), half);

  console.log("Printing two loads that share a band");
  const asChiller = ["Loads", ["Load 4 weight", "3,900"], ["Load 4 rigging", "250"]];
  const [{ sheets }] = await printRuns(she, [long.setup, "This setup", ...asChiller, "Drawing", "1:200"]);
  const loads = long.loads.with(3, { ...long.loads[1], name: "Steel" });
  const { arm } = checkKit(sheets, { ...long, loads, lastReason: "Chart allows 4,480 kg (80%) there" }, 200, [1, 1]);
  for (const load of [1, 3]) {
    const onColor = arm.texts.filter(({ start }) => arm.colorAt(start) === loadColors[load]).map(({ text }) => text);
    assert.deepEqual(onColor.slice(0, 2), [loads[load].name, "18 m"]);
  }
});
