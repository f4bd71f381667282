// Makes one setup's pieces from its sheets, and reads and measures them.
import assert from "node:assert/strict";
import { inWords, measureArm, measureBase } from "./measuring.mjs";
import { legibleTexts, overlap } from "./picture.mjs";
import { cutParts, cutPiece, glue } from "./scissors.mjs";

export function checkWords(figure, texts, phrases) {
  for (const [i, one] of texts.entries()) {
    for (const other of texts.slice(0, i)) {
      const { width, height } = overlap(one.box, other.box);
      assert(width < 0 || height < 0, `${figure} has "${one.text}" over "${other.text}"`);
    }
  }
  const legible = texts.map(({ text }) => text);
  for (const phrase of phrases) {
    assert(legible.includes(phrase), `${figure} doesn't show "${phrase}", but only: ${legible.join(" | ")}`);
    legible.splice(legible.indexOf(phrase), 1);
  }
}

// The sentence may run over several lines.
const says = (piece, sentence) => piece.texts.map(({ text }) => text).join(" ").includes(sentence);

// `counts` is how many parts the base and the arm come in. Returns the arm, and the working's texts.
export function checkKit(sheets, job, ratio, counts) {
  const parts = sheets.flatMap(cutParts), pieces = ["Base", "Arm"];
  assert.deepEqual(pieces.map((piece) => parts.filter(({ name }) => name.startsWith(piece)).length), counts);
  const [base, arm] = pieces.map((piece) => cutPiece(glue(parts, piece, job.setup)));
  const onPaper = (length) => (length * job.unitSize) / ratio;
  measureBase(base, job, onPaper);
  measureArm(arm, job, onPaper);

  const flags = job.isReal ? [] : ["FICTIONAL CHART · no real crane"];
  const onBoth = ["PLANNING AID ONLY · not a lift plan", job.setup, ...flags];
  const reach = (load, lead) => `${load.reach === job.radii[0] ? "only at" : lead} ${inWords(job, load.reach)}`;
  const key = job.loads.flatMap((load) => [load.name, load.gross, load.warning ?? reach(load, "to")]);
  const working = job.loads.flatMap((load, i) => [
    `${i + 1}. ${load.name}`,
    load.warning ? "NO MARK" : reach(load, "Out to"),
  ]);
  checkWords("The base", base.texts, [...onBoth, `Tail swing ${inWords(job, job.tailSwing)} · Scale 1:${ratio}`]);
  const nearest = `No load may go nearer than ${inWords(job, job.radii[0])}`;
  checkWords("The arm", arm.texts, [...onBoth, `Scale 1:${ratio} · ${job.facts}`, nearest, ...key]);
  for (const piece of [base, arm]) {
    if (job.isReal) assert(!says(piece, "FICTIONAL"), "a real crane is flagged");
    else assert(says(piece, `FICTIONAL: ${job.fictional.join(", ")}`), "a piece doesn't name its fictional figures");
  }
  const rises = `The capacity goes up ${job.rises}. No mark ends there.`;
  if (job.rises) assert(says(arm, rises), `the arm doesn't show "${rises}"`);
  const inWorking = legibleTexts(glue(parts, "The working", job.setup));
  checkWords("The working", inWorking, [...working, job.lastReason, ...flags]);
  if (job.isReal) assert(!says({ texts: inWorking }, "FICTIONAL"), "a real crane's working is flagged");
  assert(inWorking.some(({ text }) => text.endsWith(job.lastRow)), "the chart's last row doesn't show");
  return { arm, working: inWorking.map(({ text }) => text) };
}
