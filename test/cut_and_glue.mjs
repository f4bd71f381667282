#!/usr/bin/env node
// Prints the built site to PDF, cuts out the parts, glues them by their diamonds, and then reads and
// measures the finished pieces. Only what shows counts. Lengths are in millimeters.
import { click, type, withPage } from "./support/chromium.mjs";
import { bigCrane, busyDay, sampleInFeet, sampleInMeters, slipsInFeet } from "./support/jobs.mjs";
import { checkKit } from "./support/kits.mjs";
import { readPages } from "./support/pdf.mjs";

// Each print is a scale, a paper, and how many parts the base and the arm then come in.
const cases = [
  { job: sampleInMeters, prints: [[200, "A4", 1, 1], [40, "A4", 4, 3], [15, "A3", 6, 5]] },
  { job: sampleInFeet, prints: [[96, "Letter", 1, 2], [600, "11 × 17", 1, 1]] },
  { job: slipsInFeet, prints: [[96, "Letter", 1, 2], [1200, "Letter", 1, 1]] },
  {
    job: busyDay,
    prints: [[50, "A4", 2, 3], [100, "Letter", 1, 2], [282.84, "A4", 1, 1], [1250, "A4", 1, 1]],
  },
  { job: bigCrane, prints: [[200, "A4", 1, 1], [500, "A4", 1, 1], [1000, "A4", 1, 1], [1250, "A4", 1, 1]] },
];

await withPage(process.env.SITE, async (page) => {
  await click(page, "See the sheets");
  for (const { job, prints } of cases) {
    for (const step of [...job.steps, "Crane", ["Setup name", job.setup], "Drawing"]) {
      await (Array.isArray(step) ? type(page, ...step) : click(page, step));
    }
    for (const [ratio, paper, ...counts] of prints) {
      console.log(`Making ${job.setup} at 1:${ratio} on ${paper}`);
      await type(page, "Scale", `${ratio}`);
      await click(page, paper);
      const { data } = await page("Page.printToPDF", { preferCSSPageSize: true });
      checkKit(readPages(Buffer.from(data, "base64")), job, ratio, counts);
    }
  }
});
