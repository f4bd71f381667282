// Holds a true ruler against the ones that are printed on a sheet. Lengths are in millimeters.
import assert from "node:assert/strict";
import { black, colorAt, distance, findFill, holds, legibleTexts, tolerance, white, yellow } from "./picture.mjs";

// `count` numbered divisions, each `step` long and cut into `ticks`.
export const centimeters = { name: "10 cm", count: 10, step: 10, ticks: 10 };
export const inches = { name: "4 inches", count: 4, step: 25.4, ticks: 8 };

export function checkRulers(picture, rule) {
  const length = rule.count * rule.step;
  const [along, up] = [findFill(picture, yellow, length, 5), findFill(picture, yellow, 5, length)];
  assert(along, "the ruler along the sheet is off");
  assert(up, "the ruler up the side is off");
  checkTicks(picture, rule, along.box, (out, down) => [along.box.left + out, along.box.top + down]);
  checkTicks(picture, rule, up.box, (out, down) => [up.box.left + down, up.box.bottom - out]);
  const captions = legibleTexts(picture).filter(({ text }) => text.startsWith(`Check ruler: exactly ${rule.name}.`));
  assert.equal(captions.length, 2);
}

// `at` gives the point that's so far out along the bar, and so far in from its ticked edge.
function checkTicks(picture, rule, bar, at) {
  const isOnBar = (ink) => ink.paths.flat().every((point) => holds(bar, point, tolerance) && holds(ink.clip, point, tolerance));
  const ticks = picture.filter((ink) => ink.kind === "stroke" && isOnBar(ink)).flatMap((ink) => ink.paths);
  assert.equal(ticks.length, rule.count * rule.ticks + 1);
  ticks.forEach(([from, to], tick) => {
    const [out, length] = [(tick * rule.step) / rule.ticks, distance(from, to)];
    assert(distance(from, at(out, 0)) + distance(to, at(out, length)) < tolerance, `tick ${tick} isn't at ${out} mm`);
    assert.equal(colorAt(picture, at(out + 0.02, 1)), black, `tick ${tick} doesn't show`);
    assert.equal(length > 3, tick % rule.ticks === 0, "the long ticks aren't the numbered ones");
  });

  const numbers = legibleTexts(picture).filter(isOnBar);
  assert.equal(numbers.length, rule.count);
  numbers.forEach(({ text, paths }, i) => {
    assert.equal(text, `${i + 1}`);
    assert(distance(paths.at(-1)[0], at((i + 1) * rule.step, 4)) < 2, `${text} isn't beside its tick`);
  });
}

// The bar is five equal blocks, black and white by turns.
export function checkScaleBar(picture, [name, length]) {
  const caption = legibleTexts(picture).find(({ text }) => text.startsWith(`${name}. `));
  assert(caption, `no scale bar says ${name}`);
  const above = [caption.box.left + 1, caption.box.top - 2.5];
  const { left } = picture.findLast((ink) => ink.kind === "stroke" && holds(ink.box, above)).box;
  const colorOutAt = (out) => colorAt(picture, [left + out, above[1]]);
  for (const block of [1, 2, 3, 4]) {
    const sides = [-tolerance, tolerance].map((side) => colorOutAt((block * length) / 5 + side));
    assert.deepEqual(sides, block % 2 ? [black, white] : [white, black], `the scale bar's block ${block} is off`);
  }
  assert.deepEqual([colorOutAt(length), colorOutAt(length + 0.1)], [black, white], "the scale bar's end is off");
}
