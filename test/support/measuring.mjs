// Measures a finished piece from its pin, by the colors that show. `onPaper` turns one of the job's
// lengths into millimeters.
import assert from "node:assert/strict";
import { black, distance, isNear, loadColors, red, tolerance, white } from "./picture.mjs";

const steps = (from, to, count) => Array.from({ length: count + 1 }, (_, i) => from + ((to - from) * i) / count);
const onCircle = (radius, y) => [Math.sqrt(radius ** 2 - y ** 2), y];

// A length as the pieces give it. One that two decimals can't give is in feet and whole inches.
export function inWords(job, length) {
  if (Number(length.toFixed(2)) === length) return `${length} ${job.unit}`;
  return `${Math.floor(length)}' ${Math.round((length % 1) * 12)}"`;
}

export function measureBase(base, job, onPaper) {
  // The tail swing's line is 0.6 wide, and is drawn over the pads.
  const tailSwing = onPaper(job.tailSwing);
  for (const angle of steps(0, 2 * Math.PI, 97)) {
    for (const radius of [tailSwing - 0.3 + tolerance, tailSwing + 0.3 - tolerance]) {
      assert.equal(base.colorAt([radius * Math.cos(angle), radius * Math.sin(angle)]), red, "the tail swing is off");
    }
  }

  const halfPad = onPaper(job.pad) / 2;
  for (const x of [-job.front, job.rear].map(onPaper)) {
    for (const y of [-job.spread / 2, job.spread / 2].map(onPaper)) {
      for (const [across, down] of [[1, 0.7], [-0.7, 1], [-1, -0.7], [0.7, -1]]) {
        const [inside, outside] = [-0.01, 0.01].map((by) => [x + across * (halfPad + by), y + down * (halfPad + by)]);
        if (Math.abs(Math.hypot(...inside) - tailSwing) < 0.3 + tolerance) continue;
        assert(base.colorAt(inside) === black && base.colorAt(outside) !== black, `no pad has an edge at ${inside}`);
      }
    }
  }
}

export function measureArm(arm, job, onPaper) {
  // The lines around the counterweight and the boom are 0.4 wide, which is most of a tiny counterweight.
  const tailSwing = onPaper(job.tailSwing);
  const sidesOf = (edge) => [edge - tolerance, edge + tolerance].map((x) => arm.colorAt([x, 0]));
  assert.deepEqual(sidesOf(-tailSwing - 0.2), [white, black], "the counterweight's back is off");
  if (tailSwing > 3) assert.deepEqual(sidesOf(-tailSwing + 0.2), [black, red], "the counterweight is off");

  const end = onPaper(job.radii.at(-1));
  const halfBoom = steps(0, 20, 400).find((y) => arm.colorAt([end, -y]) !== black) - 0.2;
  assert(halfBoom > 2, "the boom doesn't end at the chart's last radius");
  measureMarks(arm, job, onPaper, halfBoom);
  measureTicks(arm, job, onPaper, halfBoom);
  readLabels(arm, job, onPaper);
}

// Each circle around the pin crosses the colors of just the loads whose mark is the next one out.
// One that's inside the chart's first radius crosses none.
function measureMarks(arm, job, onPaper, halfBoom) {
  const marks = job.loads.map((load) => (load.warning ? -Infinity : onPaper(load.reach)));
  const [first, end] = [job.radii[0], job.radii.at(-1)].map(onPaper);
  const edges = [first, ...marks, end].filter((radius) => radius > 0);
  const besideEdges = edges.flatMap((edge) => [edge - tolerance - (edge === end ? 0.2 : 0), edge + tolerance]);
  const between = steps(0, end, 180).filter((radius) => edges.every((edge) => Math.abs(radius - edge) > 0.25));

  const crosshair = Math.min(1.5, first / 2) + 0.1;
  for (const radius of [...besideEdges, ...between].filter((it) => it > crosshair)) {
    const half = Math.min(halfBoom - 0.3, radius * 0.99);
    const showing = steps(-half, half, 40).map((y) => arm.colorAt(onCircle(radius, y)));
    const next = radius < first ? NaN : Math.min(...marks.filter((mark) => mark >= radius));
    const numbers = (isWanted) => loadColors.flatMap((color, load) => (isWanted(color, load) ? [load + 1] : []));
    const [found, wanted] = [numbers((color) => showing.includes(color)), numbers((_, load) => marks[load] === next)];
    assert.deepEqual(found, wanted, `${radius} mm from the pin shows loads [${found}], and not [${wanted}]`);
  }
}

// A tick is 0.3 wide. Each lies along a listed radius, and each radius that's clear of the boom has one.
function measureTicks(arm, job, onPaper, halfBoom) {
  const radii = job.radii.map(onPaper);
  const ticks = arm.strokes.filter((ink) => ink.color === black && isNear(ink.thickness, 0.3));
  for (const point of ticks.flatMap((ink) => ink.paths.flat())) {
    const out = Math.hypot(...point);
    assert(radii.some((radius) => isNear(radius, out)), `a tick is ${out} mm from the pin, at no listed radius`);
  }
  for (const radius of radii.filter((it) => it > halfBoom + 1.1)) {
    const sides = [radius - 0.1, radius + 0.1].map((it) => arm.colorAt(onCircle(it, halfBoom + 0.9)));
    assert.deepEqual(sides, [black, black], `no tick is ${radius} mm from the pin`);
  }
}

// What's written on a load's color is about that load, and its badge points at its mark.
function readLabels(arm, job, onPaper) {
  job.loads.forEach((load, index) => {
    const labels = arm.texts.filter(({ start }) => arm.colorAt(start) === loadColors[index]);
    const [number, reach] = [`${index + 1}`, load.reach && inWords(job, load.reach)];
    for (const { text } of labels) assert([number, load.name, reach].includes(text), `load ${number} says "${text}"`);
    const badges = labels.filter(({ text }) => text === number);
    assert.equal(badges.length, load.warning ? 0 : 2, `load ${number} should have a badge on the boom and in the key, or neither`);
    if (load.warning) return;

    const mark = onPaper(load.reach);
    assert(badges[0].start[0] < mark, `load ${number}'s badge is beyond its mark`);
    const [end, atBadge] = arm.strokes.find((ink) => ink.color === loadColors[index]).paths[0];
    const out = Math.hypot(...end);
    assert(isNear(out, mark), `load ${number}'s line ends ${out} mm from the pin, and not ${mark}`);
    assert(distance(atBadge, badges[0].start) < 2, `load ${number}'s line doesn't come from its badge`);

    // Just short of its end, only the line of a load with the same reach may cover it.
    const nearEnd = end.map((it, axis) => it + ((atBadge[axis] - it) * 0.2) / distance(end, atBadge));
    const pointing = job.loads[loadColors.indexOf(arm.colorAt(nearEnd))];
    assert.equal(pointing?.reach, load.reach, `no line leads from a badge to load ${number}'s mark`);
  });
}
