// Lists of steps that fill in the form, for a person to follow.

const measureBoxes = ["Outrigger spread", "Pin to front pads", "Pin to rear pads", "Pad size", "Tail swing radius"];
const loadBoxes = ["name", "weight", "rigging", "needed radius"];

// The texts are in the order of the boxes. If there are fewer, the last boxes are left as they are.
const fillBoxes = (boxes, texts) => texts.map((text, at) => [boxes[at], text]);

export const typeMeasures = (texts) => ["Crane", ...fillBoxes(measureBoxes, texts)];

// Each row is a radius and a capacity. The chart has `had` rows already, and gets more as needed.
export const typeChart = (rows, had) => [
  "Chart",
  ...rows.flatMap((row, i) => [
    ...(i < had ? [] : ["Add a radius"]),
    ...fillBoxes([`Radius ${i + 1}`, `Capacity ${i + 1}`], row),
  ]),
];

// The same for the loads.
export const typeLoads = (loads, had) => [
  "Loads",
  ...loads.flatMap((load, i) => [
    ...(i < had ? [] : ["Add a load"]),
    ...fillBoxes(loadBoxes.map((box) => `Load ${i + 1} ${box}`), load),
  ]),
];
