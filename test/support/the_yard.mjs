// A yard whose lengths were copied in feet and inches. The answers were worked out by hand.
import { typeChart, typeLoads, typeMeasures } from "./steps.mjs";

// The fields are as in jobs.mjs. At 1 in = 10 ft, the pads are 0.25 in square, the tail swing
// is 1.375 in from the pin, and the marks are 3.075, 2 and 4.525 in from it.
export const yard = {
  setup: "Truck crane", isReal: true, unit: "ft", unitSize: 304.8,
  spread: 23.5, front: 15.25, rear: 10.75, pad: 2.5, tailSwing: 13.75,
  radii: [10, 12.5, 20, 30.75, 45.25],
  lastRow: "8,000 lb at 45.25 ft",
  facts: "Hook 600 lb · Up to 100% of chart",
  loads: [
    { name: "Chiller", gross: "15,000 lb", reach: 30.75 },
    { name: "Stair", gross: "29,000 lb", reach: 20 },
    { name: "Steel", gross: "5,800 lb", reach: 45.25 },
  ],
  lastReason: "Chart allows 8,000 lb there",
};

// The yard with some lengths that no decimal equals.
export const oddYard = {
  ...yard,
  spread: 23 + 7 / 12, tailSwing: 13 + 10 / 12,
  radii: [10 + 1 / 12, 12.5, 20, 30 + 8 / 12, 45.25],
  loads: yard.loads.with(0, { ...yard.loads[0], reach: 30 + 8 / 12 }),
};

const capacities = ["60,000", "48,000", "30,000", "16,000", "8,000"];
const loads = [["Chiller", "14,000", "400"], ["Stair", "28,000", "400"], ["Steel", "5,000", "200"]];

// These make the yard from the sample.
export const inFeetAndInches = [
  "ft · lb", "Start my own crane", "1 in = 10 ft",
  ...typeMeasures([`23' 6"`, `15' 3"`, `10' 9"`, `30"`, `13' 9"`]), ["Setup name", yard.setup], ["Hook block", "600"],
  ...typeChart([`10'`, `12' 6"`, "20", `30' 9"`, `45'-3"`].map((radius, i) => [radius, capacities[i]]), 1),
  ...typeLoads([`30' 9"`, "20 ft 6 in", `9' 9"`].map((needed, i) => [...loads[i], needed]), 1),
];

// These type its lengths over again.
export const inDecimalFeet = [
  ...typeMeasures(["23.5", "15.25", "10.75", "2.5", "13.75"]),
  ...typeChart(["10", "12.5", "20", "30.75", "45.25"].map((radius) => [radius]), 5),
  ...typeLoads(["30.75", "20.5", "9.75"].map((needed, i) => [...loads[i], needed]), 3),
];

// And these turn it into the odd yard.
export const withOddInches = [
  "Crane", ["Outrigger spread", `23' 7"`], ["Tail swing radius", `166"`],
  "Chart", ["Radius 1", `10' 1"`], ["Radius 4", `30' 8"`],
];
