#!/usr/bin/env node
// Prints the sample's chart under another name, and looks for the flag on each sheet.
import assert from "node:assert/strict";
import { checkWords } from "./support/kits.mjs";
import { inSample } from "./support/person.mjs";
import { legibleTexts } from "./support/picture.mjs";

const flag = "FICTIONAL CHART · no real crane";

const textsOnSheets = async (she) => (await she.print()).map((sheet) => legibleTexts(sheet.inks));

await inSample("Printing the working on a sheet of its own", async (she) => {
  await she.click("1:50", "Crane");
  await she.typeOver("Setup name", "Unit 7");
  await she.typeOver("Hook block", "300");
  checkWords("Sheet 4", (await textsOnSheets(she))[3], ["The working", "Chart allows 7,777 kg there", flag]);

  await she.click("Loads");
  await she.typeOver("Load 1 needed radius", "8");
  checkWords("Sheet 4", (await textsOnSheets(she))[3], ["The working", "Makes 1 of 4 lifts", flag]);
});

// A chart of 300 rows makes a working that runs over two sheets, with the sample's rows at its end.
await inSample("Printing so that the sample's capacities fall on different sheets", async (she) => {
  await she.click("1:500");
  const sample = await she.savedJobs();
  const madeUp = new RegExp(sample.metric.setups[0].chart.map(({ capacity }) => `${capacity}\\skg`).join("|"));
  for (const ratio of ["50", "200"]) {
    for (const needed of ["", "8"]) {
      for (const extraRows of [0, 290]) {
        const jobs = structuredClone(sample), { loads, setups: [setup] } = jobs.metric;
        [jobs.metric.ratio, loads[0].needed, setup.name] = [ratio, needed, "Unit 7"];
        for (let row = 1; row <= extraRows; row++) setup.chart.push({ radius: `${row / 100}`, capacity: "30,000" });
        await she.open(jobs);

        const sheets = (await textsOnSheets(she)).filter((texts) => texts.some(({ text }) => madeUp.test(text)));
        assert.equal(sheets.length, extraRows > 0 ? 2 : 1);
        for (const texts of sheets) {
          const inWorking = texts.slice(texts.findIndex(({ text }) => text.startsWith("The working")));
          checkWords(`At 1:${ratio}, ${inWorking[0].text}`, inWorking, [flag]);
        }
      }
    }
  }
});
