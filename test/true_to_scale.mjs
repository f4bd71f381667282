#!/usr/bin/env node
// Prints the built site to PDF and measures it. A page test can't see what happens here: a browser
// that shrinks a sheet to fit, picks the wrong paper, or adds a blank page.
import assert from "node:assert/strict";
import { inSample } from "./support/person.mjs";
import { findFill, legibleTexts, loadColors } from "./support/picture.mjs";
import { centimeters, checkRulers, checkScaleBar, inches } from "./support/rulers.mjs";

const tooHeavyColor = loadColors[3];

// The sample's loads reach 8, 12 and 18 m, or 30, 40 and 60 ft. Every length here is in millimeters.
const cases = [
  { clicks: [], paper: [297, 210], sheets: 1, marks: [40, 60, 90],
    ruler: centimeters, bar: ["20 m at 1:200", 100] },
  { clicks: ["1:50"], paper: [297, 210], sheets: 4, marks: [160, 240, 360],
    ruler: centimeters, bar: ["5 m at 1:50", 100] },
  { clicks: ["1:100", "A3"], paper: [420, 297], sheets: 1, marks: [80, 120, 180],
    ruler: centimeters, bar: ["10 m at 1:100", 100] },
  { clicks: ["ft · lb", "11 × 17"], paper: [432, 279], sheets: 1, marks: [38.1, 50.8, 76.2],
    ruler: inches, bar: ["50 ft at 1:240", 63.5] },
  { clicks: ["1 in = 10 ft", "Letter"], paper: [279, 216], sheets: 2, marks: [76.2, 101.6, 152.4],
    ruler: inches, bar: ["20 ft at 1:120", 50.8] },
];

function check(sheets, expected) {
  assert.equal(sheets.length, expected.sheets);
  for (const [index, sheet] of sheets.entries()) {
    assert.deepEqual([sheet.width, sheet.height].map(Math.round), expected.paper);
    checkRulers(sheet.inks, expected.ruler);
    checkScaleBar(sheet.inks, expected.bar);
    assert(!sheet.inks.some((ink) => ink.color === tooHeavyColor), "the whale has a mark");

    const texts = legibleTexts(sheet.inks);
    const heading = ["Origami OC-1000", "Only a planning aid.", `Sheet ${index + 1} of ${sheets.length} `];
    for (const start of [...heading, "1. Cut ", "2. Push a pin ", "3. A load may go "]) {
      assert(texts.some(({ text }) => text.startsWith(start)), `"${start}" can't be read`);
    }
  }
  expected.marks.forEach((radius, load) => {
    const isTrue = sheets.some((sheet) => findFill(sheet.inks, loadColors[load], 2 * radius, 2 * radius));
    assert(isTrue, `no mark is ${radius} mm from the pin`);
  });
}

await inSample("Printing on each paper", async (she) => {
  await she.click("See the sheets");
  for (const expected of cases) {
    console.log("Printing after", expected.clicks);
    await she.click(...expected.clicks);
    check(await she.print(), expected);
  }

  console.log("Printing with something else on the page, as a browser's extension might add");
  await she.run(() => document.body.appendChild(document.createElement("p")).append("Hi"));
  assert.equal((await she.print()).length, cases.at(-1).sheets);

  console.log("Printing while the page says that it can't save");
  await she.run(() => {
    Storage.prototype.setItem = () => { throw new Error("full"); };
  });
  await she.click("1 in = 20 ft");
  assert.equal((await she.print()).length, 1);
});
