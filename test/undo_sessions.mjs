#!/usr/bin/env node
// Makes up sessions of real keys and clicks. However she undoes, the whole saved job has to be as it
// was before her last step, and every box has to show it. The browser's own undo changes nothing.
import assert from "node:assert/strict";
import { browsersOwnUndos, inSample } from "./support/person.mjs";

const seeds = [1, 2, 3];
const movesInSession = 70;

const unitsOf = (jobs) => (jobs.is_metric ? "metric" : "us");

// What a box should hold, by its id.
function entry(job, id) {
  const setup = job.setups[job.chosen], [, name, line] = id.match(/^(.*?)(?:-(\d+))?$/);
  if (line) return { ...setup.chart[line], ...job.loads[line], "load-name": job.loads[line]?.name }[name];
  return { ...job, ...setup, setup: setup.name }[name.replace("-", "_")];
}

async function checkBoxes(she, job) {
  const boxes = await she.run(() => {
    return [...document.querySelectorAll(".job-form :is(input, textarea)")].map(({ id, value }) => [id, value]);
  });
  assert.deepEqual(boxes, boxes.map(([id]) => [id, entry(job, id)]));
}

async function session(she, seed) {
  const pick = (list) => list[(seed = (seed * 48_271 + 12_345) % 2_147_483_647) % list.length];

  await she.click("ft · lb", "m · kg"); // Nothing is saved until something changes.
  let jobs = await she.savedJobs(), earlier = [];

  async function step(make) {
    earlier.push(jobs);
    await make();
    jobs = await she.savedJobs();
  }

  async function edit(make) {
    await she.click(pick(["Drawing", "Crane", "Chart", "Loads"]));
    const boxes = await she.labels(".job-form :is(input, textarea)");
    if (boxes.length > 0) await step(() => make(pick(boxes)));
  }

  async function clickOne(selector) {
    const buttons = await she.labels(selector);
    if (buttons.length > 0) await step(() => she.click(pick(buttons)));
  }

  // She stays at her setup if the step changed only what the setups share.
  async function undo(ask) {
    await ask();
    if (earlier.length === 0) return;
    const before = structuredClone(earlier.pop()), [was, is] = [before, jobs].map((it) => it[unitsOf(jobs)]);
    if (JSON.stringify(was.setups) === JSON.stringify(is.setups)) was.chosen = is.chosen;
    jobs = before;
  }

  const moves = {
    "type over a box": () => edit((box) => she.typeOver(box, pick(["5", "12"]))),
    "empty a box": () => edit(async (box) => (await she.typeOver(box, "17"), she.backspaceAway(box))),
    "use a button of the form": () => clickOne(".job-form .lines button, .job-form .lines + button, .made-up button"),
    "add or remove a setup": () => clickOne(".setups .row button"),
    "choose a setup": async () => {
      const job = jobs[unitsOf(jobs)], index = pick([...job.setups.keys()]);
      await she.click(`.setups .setup-choice:nth-child(${index + 1})`);
      jobs = { ...jobs, [unitsOf(jobs)]: { ...job, chosen: index } };
    },
    "change the units": async () => {
      await she.click("Drawing", jobs.is_metric ? "ft · lb" : "m · kg");
      [jobs, earlier] = [{ ...jobs, is_metric: !jobs.is_metric }, []];
    },
    "click Undo": () => undo(() => she.click("Undo")),
    "press Ctrl+Z": () => undo(() => she.press("ctrl+z")),
    "press ⌘Z": () => undo(() => she.press("meta+z", { commands: ["undo"] })),
    "ask for the browser's own undo": async () => {
      for (const _ of Array(3)) await pick(browsersOwnUndos(she))();
    },
  };

  const made = [];
  while (made.length < movesInSession) {
    made.push(pick(Object.keys(moves)));
    try {
      await moves[made.at(-1)]();
      assert.deepEqual(await she.savedJobs(), jobs);
      assert.equal(await she.isDisabled("Undo"), earlier.length === 0);
      await checkBoxes(she, jobs[unitsOf(jobs)]);
    } catch (error) {
      console.log(`After: ${made.join(", ")}`);
      throw error;
    }
  }
}

for (const seed of seeds) await inSample(`Session ${seed}`, (she) => session(she, seed));
