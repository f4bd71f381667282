// Jobs to print, with answers that were worked out by hand. Lengths are in the job's `unit`, which
// is `unitSize` millimeters. Its `steps` are for a person to follow.
import { typeChart, typeLoads, typeMeasures } from "./steps.mjs";

const sixFigures = ["outrigger spread", "front distance", "rear distance", "pad size", "tail swing", "hook"];

export const sampleInMeters = {
  setup: "Unit 7",
  steps: ["m · kg"],
  unit: "m",
  unitSize: 1000,
  spread: 6.4, front: 4.4, rear: 3, pad: 1.2, tailSwing: 3.8,
  fictional: sixFigures,
  radii: [3, 4, 6, 8, 10, 12, 14, 16, 18, 20],
  lastRow: "1,777 kg at 20 m",
  facts: "Hook 250 kg · Up to 100% of chart",
  loads: [
    { name: "Precast stair", gross: "6,630 kg", reach: 8 },
    { name: "Rooftop chiller", gross: "3,570 kg", reach: 12 },
    { name: "Roof trusses", gross: "1,840 kg", reach: 18 },
    { name: "Bronze whale", gross: "22,650 kg", warning: "TOO HEAVY" },
  ],
  lastReason: "Too heavy: chart allows 22,222 kg at 3 m",
};

export const sampleInFeet = {
  setup: "Unit 8",
  steps: ["ft · lb"],
  unit: "ft",
  unitSize: 304.8,
  spread: 22, front: 15, rear: 10, pad: 4, tailSwing: 13,
  fictional: sixFigures,
  radii: [10, 15, 20, 30, 40, 50, 60, 70],
  lastRow: "3,555 lb at 70 ft",
  facts: "Hook 550 lb · Up to 100% of chart",
  loads: [
    { name: "Precast stair", gross: "14,650 lb", reach: 30 },
    { name: "Rooftop chiller", gross: "7,230 lb", reach: 40 },
    { name: "Roof trusses", gross: "4,050 lb", reach: 60 },
    { name: "Bronze whale", gross: "56,450 lb", warning: "TOO HEAVY" },
  ],
  lastReason: "Too heavy: chart allows 55,555 lb at 10 ft",
};

// The sample in feet, with extra digits in two rows. The stair and the chiller step back from them,
// the trusses pass them, and a lighter whale can't leave the first radius.
export const slipsInFeet = {
  ...sampleInFeet,
  steps: ["Chart", ["Capacity 5", "99,990"], ["Capacity 6", "666,600"], "Loads", ["Load 4 weight", "50,000"]],
  rises: "at 40 ft and at 50 ft",
  loads: [
    { name: "Precast stair", gross: "14,650 lb", reach: 30 },
    { name: "Rooftop chiller", gross: "7,230 lb", reach: 30 },
    { name: "Roof trusses", gross: "4,050 lb", reach: 60 },
    { name: "Bronze whale", gross: "51,450 lb", reach: 10 },
  ],
  lastReason: "Chart allows 55,555 lb there",
};

const sampleLoadsAsTheyAre = [[], [], [], []];
const unnamedLoads = [["16,416", "0"], ["13,000", "83"], ["15,000", "100"], ["1,000", "82"], ["3,500", "100"], ["500", ""]]
  .map((weights) => ["", ...weights]);

// Ten loads at 75% of the chart, which allows 16,666 kg at 3 m, 13,332 at 4, and 1,332 at 20. Three
// can't leave the first radius, two share 10 m, one gets to the end of the boom, and two have warnings.
export const busyDay = {
  ...sampleInMeters,
  setup: "Unit 9",
  steps: ["m · kg", "Chart", ["Plan up to", "75"], ...typeLoads([...sampleLoadsAsTheyAre, ...unnamedLoads], 4)],
  facts: "Hook 250 kg · Up to 75% of chart",
  loads: [
    { name: "Precast stair", gross: "6,630 kg", reach: 6 },
    { name: "Rooftop chiller", gross: "3,570 kg", reach: 10 },
    { name: "Roof trusses", gross: "1,840 kg", reach: 16 },
    { name: "Bronze whale", gross: "22,650 kg", warning: "TOO HEAVY" },
    { name: "Load 5", gross: "16,666 kg", reach: 3 },
    { name: "Load 6", gross: "13,333 kg", reach: 3 },
    { name: "Load 7", gross: "15,350 kg", reach: 3 },
    { name: "Load 8", gross: "1,332 kg", reach: 20 },
    { name: "Load 9", gross: "3,850 kg", reach: 10 },
    { name: "Load 10", gross: "?", warning: "NO WEIGHT" },
  ],
  lastReason: "A weight is missing or can't be read",
};

// The busy day again, with a wide boom and a chart that starts close to the pin.
export const bigCrane = {
  ...busyDay,
  setup: "Unit 10",
  steps: ["Crane", ["Tail swing radius", "6"], "Chart", "Add a radius", ["Radius 11", "2.5"], ["Capacity 11", "22,222"]],
  tailSwing: 6,
  fictional: sixFigures.filter((name) => name !== "tail swing"),
  radii: [2.5, ...busyDay.radii],
};

// The example in README.md. At 1:200, the beam's mark is 50 mm from the pin.
export const firstCrane = {
  setup: "Unit 7",
  steps: [
    "Start my own crane", "1:200",
    ...typeMeasures(["7", "4", "3.5", "1", "4.25"]), ["Setup name", "Unit 7"], ["Hook block", "300"],
    ...typeChart([["5", "9,000"], ["10", "4,000"], ["15", "2,000"]], 1),
    ...typeLoads([["Beam", "3,500", "100"]], 1),
  ],
  isReal: true,
  unit: "m",
  unitSize: 1000,
  spread: 7, front: 4, rear: 3.5, pad: 1, tailSwing: 4.25,
  radii: [5, 10, 15],
  lastRow: "2,000 kg at 15 m",
  facts: "Hook 300 kg · Up to 100% of chart",
  loads: [{ name: "Beam", gross: "3,900 kg", reach: 10 }],
  lastReason: "Chart allows 4,000 kg there",
};
