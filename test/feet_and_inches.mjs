#!/usr/bin/env node
// Types a yard in feet and inches into the built site, prints it on Letter, and measures its pieces.
import assert from "node:assert/strict";
import { checkKit } from "./support/kits.mjs";
import { inSample } from "./support/person.mjs";

// The fields are as in support/jobs.mjs. At 1 in = 10 ft, the pads are 0.25 in square, the tail swing
// is 1.375 in from the pin, and the marks are 3.075, 2 and 4.525 in from it.
const yard = {
  setup: "Truck crane", isReal: true, unit: "ft", unitSize: 304.8,
  spread: 23.5, front: 15.25, rear: 10.75, pad: 2.5, tailSwing: 13.75,
  radii: [10, 12.5, 20, 30.75, 45.25],
  lastRow: "8,000 lb at 45.25 ft",
  facts: "Hook 600 lb · Up to 100% of chart",
  loads: [
    { name: "Chiller", gross: "15,000 lb", reach: 30.75 },
    { name: "Stair", gross: "29,000 lb", reach: 20 },
    { name: "Steel", gross: "5,800 lb", reach: 45.25 },
  ],
  lastReason: "Chart allows 8,000 lb there",
};

// The yard with some lengths that no decimal equals.
const oddYard = {
  ...yard,
  spread: 23 + 7 / 12, tailSwing: 13 + 10 / 12,
  radii: [10 + 1 / 12, 12.5, 20, 30 + 8 / 12, 45.25],
  loads: yard.loads.with(0, { ...yard.loads[0], reach: 30 + 8 / 12 }),
};

const loads = [["Chiller", "14,000", "400"], ["Stair", "28,000", "400"], ["Steel", "5,000", "200"]];
const allButLengths = [
  "ft · lb", "Start my own crane", "1 in = 10 ft",
  "Crane", ["Setup name", yard.setup], ["Hook block", "600"],
  "Chart",
  ...["60,000", "48,000", "30,000", "16,000", "8,000"].flatMap((capacity, i) => [
    ...(i > 0 ? ["Add a radius"] : []), [`Capacity ${i + 1}`, capacity],
  ]),
  "Loads",
  ...loads.flatMap((load, i) => [
    ...(i > 0 ? ["Add a load"] : []),
    ...["name", "weight", "rigging"].map((box, at) => [`Load ${i + 1} ${box}`, load[at]]),
  ]),
];

const measureBoxes = ["Outrigger spread", "Pin to front pads", "Pin to rear pads", "Pad size", "Tail swing radius"];
const lengths = (measures, radii, needed) => [
  "Crane", ...measures.map((text, i) => [measureBoxes[i], text]),
  "Chart", ...radii.map((text, i) => [`Radius ${i + 1}`, text]),
  "Loads", ...needed.map((text, i) => [`Load ${i + 1} needed radius`, text]),
];

await inSample("Printing the yard in feet and inches", async (she) => {
  await she.follow([...allButLengths, ...lengths(
    [`23' 6"`, `15' 3"`, `10' 9"`, `30"`, `13' 9"`],
    [`10'`, `12' 6"`, "20", `30' 9"`, `45'-3"`],
    [`30' 9"`, "20 ft 6 in", `9' 9"`],
  )]);
  const sheets = await she.print();
  assert.deepEqual([sheets[0].width, sheets[0].height].map(Math.round), [279, 216]);
  assert(checkKit(sheets, yard, 120, [1, 1]).working.includes("Makes 1 of 3 lifts"));

  console.log("Printing it in decimal feet");
  await she.follow(lengths(
    ["23.5", "15.25", "10.75", "2.5", "13.75"],
    ["10", "12.5", "20", "30.75", "45.25"],
    ["30.75", "20.5", "9.75"],
  ));
  assert.deepEqual(await she.print(), sheets);

  console.log("Printing it with odd inches");
  await she.follow([
    "Crane", ["Outrigger spread", `23' 7"`], ["Tail swing radius", `166"`],
    "Chart", ["Radius 1", `10' 1"`], ["Radius 4", `30' 8"`],
  ]);
  assert(checkKit(await she.print(), oddYard, 120, [1, 1]).working.includes(`Short by 0' 1", 188% of chart`));
});
