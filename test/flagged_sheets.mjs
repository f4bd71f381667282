#!/usr/bin/env node
// Prints the sample's chart under another name, and reads the flag on the sheets of the working.
import { checkWords } from "./support/kits.mjs";
import { readPages } from "./support/pdf.mjs";
import { inSample } from "./support/person.mjs";
import { legibleTexts } from "./support/picture.mjs";

const flag = "FICTIONAL CHART · no real crane";

// Returns the texts that can be read on each sheet.
async function print(she) {
  await she.run(() => {});
  const { data } = await she.page("Page.printToPDF", { preferCSSPageSize: true });
  return readPages(Buffer.from(data, "base64")).map((sheet) => legibleTexts(sheet.inks));
}

await inSample("Printing the working on a sheet of its own", async (she) => {
  await she.click("1:50", "Crane");
  await she.typeOver("Setup name", "Unit 7");
  await she.typeOver("Hook block", "300");
  checkWords("Sheet 4", (await print(she))[3], ["The working", "Chart allows 7,777 kg there", flag]);

  await she.click("Loads");
  await she.typeOver("Load 1 needed radius", "8");
  checkWords("Sheet 4", (await print(she))[3], ["The working", "Makes 1 of 4 lifts", flag]);
});
