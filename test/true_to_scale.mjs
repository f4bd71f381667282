#!/usr/bin/env node
// Prints the built site to PDF and measures it. A page test can't see what happens here: a browser
// that shrinks a sheet to fit, picks the wrong paper, or adds a blank page.
import assert from "node:assert/strict";
import { click, withPage } from "./support/chromium.mjs";
import { readPages } from "./support/pdf.mjs";

const rulerColor = "#ffc928";
const loadColors = ["#d6247f", "#1668dc", "#0a8a4c"];
const tooHeavyColor = "#e06200";

// The sample's loads reach 8, 12 and 18 m, or 30, 40 and 60 ft. Every length here is in millimeters.
const cases = [
  { clicks: [], paper: [297, 210], sheets: 1, ruler: 100, marks: [40, 60, 90] },
  { clicks: ["1:50"], paper: [297, 210], sheets: 3, ruler: 100, marks: [160, 240, 360] },
  { clicks: ["1:100", "A3"], paper: [420, 297], sheets: 1, ruler: 100, marks: [80, 120, 180] },
  { clicks: ["ft · lb", "11 × 17"], paper: [432, 279], sheets: 1, ruler: 101.6, marks: [38.1, 50.8, 76.2] },
  { clicks: ["1 in = 10 ft", "Letter"], paper: [279, 216], sheets: 2, ruler: 101.6, marks: [76.2, 101.6, 152.4] },
];

function hasShape(sheet, color, width, height) {
  const isNear = (a, b) => Math.abs(a - b) < 0.05;
  return sheet.shapes.some((it) => it.color === color && isNear(it.width, width) && isNear(it.height, height));
}

function check(sheets, expected) {
  assert.equal(sheets.length, expected.sheets);
  for (const sheet of sheets) {
    assert.deepEqual([sheet.width, sheet.height].map(Math.round), expected.paper);
    assert(hasShape(sheet, rulerColor, expected.ruler, 5), "the ruler along the sheet is off");
    assert(hasShape(sheet, rulerColor, 5, expected.ruler), "the ruler up the side is off");
    assert(!sheet.shapes.some((shape) => shape.color === tooHeavyColor), "the whale has a mark");
  }
  expected.marks.forEach((radius, load) => {
    const isTrue = sheets.some((sheet) => hasShape(sheet, loadColors[load], 2 * radius, 2 * radius));
    assert(isTrue, `no mark is ${radius} mm from the pin`);
  });
}

await withPage(process.env.SITE, async (page) => {
  await click(page, "See the sheets");
  for (const expected of cases) {
    console.log("Printing after", expected.clicks);
    for (const text of expected.clicks) await click(page, text);
    const { data } = await page("Page.printToPDF", { preferCSSPageSize: true });
    check(readPages(Buffer.from(data, "base64")), expected);
  }
});
