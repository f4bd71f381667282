// Jobs to print, with answers that were worked out by hand. Lengths are in the job's `unit`, which
// is `unitSize` millimeters. A step is a button to click, or a box and what to type in it.

export const sampleInMeters = {
  setup: "Unit 7",
  steps: ["m · kg"],
  unit: "m",
  unitSize: 1000,
  tailSwing: 3.8,
  facts: "Hook 250 kg · Up to 100% of chart",
  loads: [
    { name: "Precast stair", gross: "6,630 kg", reach: 8 },
    { name: "Rooftop chiller", gross: "3,570 kg", reach: 12 },
    { name: "Roof trusses", gross: "1,840 kg", reach: 18 },
    { name: "Bronze whale", gross: "22,650 kg", warning: "TOO HEAVY" },
  ],
  lastReason: "Too heavy: chart allows 22,222 kg at 3 m",
};

export const sampleInFeet = {
  setup: "Unit 8",
  steps: ["ft · lb"],
  unit: "ft",
  unitSize: 304.8,
  tailSwing: 13,
  facts: "Hook 550 lb · Up to 100% of chart",
  loads: [
    { name: "Precast stair", gross: "14,650 lb", reach: 30 },
    { name: "Rooftop chiller", gross: "7,230 lb", reach: 40 },
    { name: "Roof trusses", gross: "4,050 lb", reach: 60 },
    { name: "Bronze whale", gross: "56,450 lb", warning: "TOO HEAVY" },
  ],
  lastReason: "Too heavy: chart allows 55,555 lb at 10 ft",
};
