// A day with three setups, at 80% of their charts. The answers were worked out by hand, and the
// fields are as in jobs.mjs. Each load's answer is its gross weight, its reach and its words.
import { typeChart, typeLoads } from "./steps.mjs";

const loads = [
  ["Generator", "8,800", "350", "10"],
  ["Chiller", "3,900", "250", "14.5"],
  ["Stair", "12,000", "300", "5"],
  ["Steel", "1,500", "100", "24"],
];

function setup(name, spread, hook, chart, made, answers, rest) {
  const rows = chart.split(" · ").map((row) => row.split(": "));
  return {
    setup: name, isReal: true, unit: "m", unitSize: 1000,
    spread, front: 4.9, rear: 3.1, pad: 1.5, tailSwing: 4.1, hook, rows,
    radii: rows.map(([radius]) => Number(radius)),
    lastRow: `${rows.at(-1)[1]} kg at ${rows.at(-1)[0]} m`,
    facts: `Hook ${hook} kg · Up to 80% of chart`,
    tally: `Makes ${made} of 4 lifts`,
    loads: answers.map(([gross, reach, answer], i) => ({
      name: loads[i][0], needed: loads[i][3], gross: `${gross} kg`, reach, answer, warning: reach ? undefined : "TOO HEAVY",
    })),
    ...rest,
  };
}

export const full = setup("Full outriggers", 7, 450,
  "4: 30,000 · 6: 22,000 · 8: 16,000 · 10: 12,000 · 14: 8,000 · 18: 5,500 · 22: 4,000", 2, [
    ["9,600", 10, "Makes it, 80% of chart"],
    ["4,600", 14, "Short by 0.5 m, 84% of chart"],
    ["12,750", 8, "Makes it, 58% of chart"],
    ["2,050", 22, "Short by 2 m"],
  ], { lastReason: "Chart allows 3,200 kg (80%) there" });

export const half = setup("Half outriggers", 5, 300,
  "4: 24,000 · 6: 15,000 · 8: 10,000 · 10: 7,000 · 14: 4,200 · 18: 2,600", 0, [
    ["9,450", 6, "Short by 4 m, 135% of chart"],
    ["4,450", 10, "Short by 4.5 m, 172% of chart"],
    ["12,600", 4, "Short by 1 m, 84% of chart"],
    ["1,900", 18, "Short by 6 m"],
  ], { lastReason: "Chart allows 2,080 kg (80%) there" });

export const long = setup("Long boom", 7, 200,
  "6: 14,000 · 8: 14,500 · 10: 11,000 · 14: 7,800 · 18: 5,600 · 22: 4,200 · 28: 2,800", 2, [
    ["9,350", 6, "Short by 4 m, 85% of chart"],
    ["4,350", 18, "Makes it, 78% of chart"],
    ["12,500", undefined, "Too heavy"],
    ["1,800", 28, "Makes it, 65% of chart"],
  ], { lastReason: "Chart allows 2,240 kg (80%) there", rises: "at 8 m" });

// `had` is how many rows the setup's chart starts with.
const typeSetup = (job, had) => [
  "Crane", ["Setup name", job.setup], ["Outrigger spread", `${job.spread}`], ["Hook block", `${job.hook}`],
  ...typeChart(job.rows, had),
];

// The pads and the tail swing are typed once, and copied to the other setups.
export const steps = [
  "Start my own crane", "1:100", ...typeSetup(full, 1), ["Plan up to", "80"],
  "Crane", ["Pin to front pads", "4.9"], ["Pin to rear pads", "3.1"], ["Pad size", "1.5"], ["Tail swing radius", "4.1"],
  "Add a setup", ...typeSetup(half, 7), ["Radius 7", ""],
  "Add a setup", ...typeSetup(long, 7),
  ...typeLoads(loads, 1),
];
