#!/usr/bin/env node
// Prints the built site to PDF, cuts out the parts, glues them by their diamonds, and then reads and
// measures the finished pieces. Only what shows counts. Lengths are in millimeters.
import assert from "node:assert/strict";
import { click, type, withPage } from "./support/chromium.mjs";
import { bigCrane, busyDay, sampleInFeet, sampleInMeters, slipsInFeet } from "./support/jobs.mjs";
import { measureArm, measureBase } from "./support/measuring.mjs";
import { readPages } from "./support/pdf.mjs";
import { legibleTexts, overlap } from "./support/picture.mjs";
import { cutParts, cutPiece, glue } from "./support/scissors.mjs";

// Each print is a scale, a paper, and how many parts the base and the arm then come in.
const cases = [
  { job: sampleInMeters, prints: [[200, "A4", 1, 1], [40, "A4", 4, 3], [15, "A3", 6, 5]] },
  { job: sampleInFeet, prints: [[96, "Letter", 1, 2], [600, "11 × 17", 1, 1]] },
  { job: slipsInFeet, prints: [[96, "Letter", 1, 2], [1200, "Letter", 1, 1]] },
  {
    job: busyDay,
    prints: [[50, "A4", 2, 3], [100, "Letter", 1, 2], [282.84, "A4", 1, 1], [1250, "A4", 1, 1]],
  },
  { job: bigCrane, prints: [[200, "A4", 1, 1], [500, "A4", 1, 1], [1000, "A4", 1, 1], [1250, "A4", 1, 1]] },
];

function checkWords(figure, texts, phrases) {
  for (const [i, one] of texts.entries()) {
    for (const other of texts.slice(0, i)) {
      const { width, height } = overlap(one.box, other.box);
      assert(width < 0 || height < 0, `${figure} has "${one.text}" over "${other.text}"`);
    }
  }
  const legible = texts.map(({ text }) => text);
  for (const phrase of phrases) {
    assert(legible.includes(phrase), `${figure} doesn't show "${phrase}", but only: ${legible.join(" | ")}`);
    legible.splice(legible.indexOf(phrase), 1);
  }
}

// The sentence may run over several lines.
const says = (piece, sentence) => piece.texts.map(({ text }) => text).join(" ").includes(sentence);

function check(sheets, job, ratio, counts) {
  const parts = sheets.flatMap(cutParts), pieces = ["Base", "Arm"];
  assert.deepEqual(pieces.map((piece) => parts.filter(({ name }) => name.startsWith(piece)).length), counts);
  const [base, arm] = pieces.map((piece) => cutPiece(glue(parts, piece, job.setup)));
  const onPaper = (length) => (length * job.unitSize) / ratio;
  measureBase(base, job, onPaper);
  measureArm(arm, job, onPaper);

  const onBoth = ["PLANNING AID ONLY · not a lift plan", job.setup, "FICTIONAL CHART · no real crane"];
  const reach = (load, lead) => `${load.reach === job.radii[0] ? "only at" : lead} ${load.reach} ${job.unit}`;
  const key = job.loads.flatMap((load) => [load.name, load.gross, load.warning ?? reach(load, "to")]);
  const working = job.loads.flatMap((load, i) => [
    `${i + 1}. ${load.name}`,
    load.warning ? "NO MARK" : reach(load, "Out to"),
  ]);
  checkWords("The base", base.texts, [...onBoth, `Tail swing ${job.tailSwing} ${job.unit} · Scale 1:${ratio}`]);
  const nearest = `No load may go nearer than ${job.radii[0]} ${job.unit}`;
  checkWords("The arm", arm.texts, [...onBoth, `Scale 1:${ratio} · ${job.facts}`, nearest, ...key]);
  const flag = `FICTIONAL: ${job.fictional.join(", ")}`;
  for (const piece of [base, arm]) assert(says(piece, flag), `a piece doesn't show "${flag}"`);
  const rises = `The capacity goes up ${job.rises}. No mark ends there.`;
  if (job.rises) assert(says(arm, rises), `the arm doesn't show "${rises}"`);
  const inWorking = legibleTexts(glue(parts, "The working", job.setup));
  checkWords("The working", inWorking, [...working, job.lastReason]);
  assert(inWorking.some(({ text }) => text.endsWith(job.lastRow)), "the chart's last row doesn't show");
}

await withPage(process.env.SITE, async (page) => {
  await click(page, "See the sheets");
  for (const { job, prints } of cases) {
    for (const step of [...job.steps, "Crane", ["Setup name", job.setup], "Drawing"]) {
      await (Array.isArray(step) ? type(page, ...step) : click(page, step));
    }
    for (const [ratio, paper, ...counts] of prints) {
      console.log(`Making ${job.setup} at 1:${ratio} on ${paper}`);
      await type(page, "Scale", `${ratio}`);
      await click(page, paper);
      const { data } = await page("Page.printToPDF", { preferCSSPageSize: true });
      check(readPages(Buffer.from(data, "base64")), job, ratio, counts);
    }
  }
});
