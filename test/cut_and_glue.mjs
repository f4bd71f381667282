#!/usr/bin/env node
// Prints the built site to PDF, cuts out the parts, glues them by their diamonds, and then reads and
// measures the finished pieces. Only what shows counts. Lengths are in millimeters.
import { bigCrane, busyDay, sampleInFeet, sampleInMeters, slipsInFeet } from "./support/jobs.mjs";
import { checkKit } from "./support/kits.mjs";
import { inSample } from "./support/person.mjs";

// Each print is a scale, a paper, and how many parts the base and the arm then come in.
const cases = [
  { job: sampleInMeters, prints: [[200, "A4", 1, 1], [40, "A4", 4, 3], [15, "A3", 6, 5]] },
  { job: sampleInFeet, prints: [[96, "Letter", 1, 2], [600, "11 × 17", 1, 1]] },
  { job: slipsInFeet, prints: [[96, "Letter", 1, 2], [1200, "Letter", 1, 1]] },
  {
    job: busyDay,
    prints: [[50, "A4", 2, 3], [100, "Letter", 1, 2], [282.84, "A4", 1, 1], [1250, "A4", 1, 1]],
  },
  { job: bigCrane, prints: [[200, "A4", 1, 1], [500, "A4", 1, 1], [1000, "A4", 1, 1], [1250, "A4", 1, 1]] },
];

await inSample("Making each job's pieces", async (she) => {
  await she.click("See the sheets");
  for (const { job, prints } of cases) {
    await she.follow([...job.steps, "Crane", ["Setup name", job.setup], "Drawing"]);
    for (const [ratio, paper, ...counts] of prints) {
      console.log(`Making ${job.setup} at 1:${ratio} on ${paper}`);
      await she.follow([["Scale", `${ratio}`], paper]);
      checkKit(await she.print(), job, ratio, counts);
    }
  }
});
