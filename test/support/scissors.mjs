// Does with the sheets what they tell a person to do. It goes only by what's printed: the captions,
// the dashed boxes, the words on the flaps, the diamonds, the outlines and the crosshairs.
import assert from "node:assert/strict";
import {
  black, boxAround, colorAt, distance, encloses, holds, isNear, isSameText, legibleTexts, overlap, tolerance, white,
} from "./picture.mjs";

const flapGray = "#e6e8ec";
const halfDash = 0.1;

const plus = (a, b) => [a[0] + b[0], a[1] + b[1]];
const minus = (a, b) => [a[0] - b[0], a[1] - b[1]];
const midway = (a, b) => [(a[0] + b[0]) / 2, (a[1] + b[1]) / 2];
const corners = (box, inset = 0) => [[box.left + inset, box.top + inset], [box.right - inset, box.bottom - inset]];
const center = (box) => midway(...corners(box));
const isBlackFill = (ink) => ink.kind === "fill" && ink.color === black;
const isDashedBox = (ink) => isBlackFill(ink) && ink.paths.length > 10; // Each dash is a path.
const isOnEdge = (box, point) => holds(box, point, tolerance) && !holds(box, point, -tolerance);

function moved(picture, by) {
  const moveBox = (box) => boxAround(corners(box).map((corner) => plus(corner, by)));
  return picture.map((ink) => {
    const paths = ink.paths.map((path) => path.map((point) => plus(point, by)));
    return { ...ink, paths, start: ink.start && plus(ink.start, by), box: moveBox(ink.box), clip: moveBox(ink.clip) };
  });
}

// The paper comes too, and hides whatever it's glued over.
function cutAlong(picture, box) {
  const edge = [[box.left, box.top], [box.right, box.top], [box.right, box.bottom], [box.left, box.bottom]];
  const inks = picture.filter((ink) => !isDashedBox(ink)).map((ink) => ({ ...ink, clip: overlap(ink.clip, box) }));
  const isLeft = (ink) => Math.min(overlap(ink.clip, ink.box).width, overlap(ink.clip, ink.box).height) > -(ink.thickness ?? 0);
  const kept = inks.filter((ink) => ink.clip.width > 0 && ink.clip.height > 0 && isLeft(ink));
  return [{ kind: "fill", color: white, paths: [edge], box, clip: box }, ...kept];
}

// A part is the dashed box under its caption, or else all that's there before the next caption.
export function cutParts(sheet) {
  const captions = legibleTexts(sheet.inks).filter(({ text }) => /^(Base|Arm|The working)( \d+ of \d+)?$/.test(text));
  return captions.map(({ text: name, box: { left, bottom } }, i) => {
    const dashes = sheet.inks.find((ink) => isDashedBox(ink) && holds(ink.box, [left + 1, bottom + 3]));
    assert.equal(Boolean(dashes), name.includes(" of "), `${name} should be in a dashed box just if it has a join`);
    const below = [[left - 1, bottom + 1], [sheet.width, captions[i + 1]?.box.top ?? sheet.height]];
    const box = boxAround(dashes ? corners(dashes.box, halfDash) : below);
    const picture = cutAlong(sheet.inks, box);
    return { name, box, picture, halves: halfDiamonds(picture) };
  });
}

// `middle` is where the whole diamond's center will be, and `toTip` leads from there to the tip.
function halfDiamonds(picture) {
  return picture.filter(isBlackFill).flatMap((ink) => ink.paths).flatMap((path) => {
    const points = path.filter((point, i) => path.findIndex((other) => distance(point, other) < 1e-3) === i);
    if (points.length !== 3) return [];
    const [middle, tip] = [midway(points[0], points[2]), points[1]];
    return colorAt(picture, midway(middle, tip)) === black ? [{ middle, toTip: minus(tip, middle) }] : [];
  });
}

// How far `upper` has to move to close the diamonds at this flap of `lower`.
function closeDiamonds(lower, flap, upper) {
  const join = `${upper.name} on ${lower.name}`;
  const below = lower.halves.filter((half) => isOnEdge(flap, half.middle));
  assert.equal(below.length, 2, `${join}: the flap's edge lacks its half diamonds`);
  const faces = (half) => distance(plus(half.toTip, below[0].toTip), [0, 0]) < tolerance;
  const above = upper.halves.filter((half) => faces(half) && isOnEdge(upper.box, half.middle));
  assert.equal(above.length, 2, `${join}: the cut edge lacks its half diamonds`);

  const [to, from] = [below, above].map((halves) => corners(boxAround(halves.map((half) => half.middle))));
  const shift = minus(to[0], from[0]);
  assert(distance(plus(from[1], shift), to[1]) < tolerance, `${join}: only one diamond closes`);
  const hidesFlap = corners(flap).every((corner) => holds(upper.box, minus(corner, shift), tolerance));
  assert(hidesFlap, `${join}: with the diamonds closed, it's out of line`);
  return shift;
}

// Joins a figure's parts into one picture. Each flap has to name this setup.
export function glue(allParts, figure, setup) {
  const parts = allParts.filter(({ name }) => name.startsWith(figure));
  const places = new Map([[parts[0], [0, 0]]]);
  for (const lower of parts) {
    assert(places.has(lower), `no flap asks for ${lower.name}`);
    for (const flap of lower.picture.filter((ink) => ink.color === flapGray)) {
      const onFlap = legibleTexts(lower.picture).filter(({ box }) => holds(flap.box, center(box)));
      const [words, ...setupLines] = onFlap.map(({ text }) => text);
      assert.equal(setupLines.join(" "), setup, `a flap of ${lower.name} doesn't name its setup`);
      const upper = parts.find(({ name }) => words === `Glue ${name.replace(` of ${parts.length}`, "")} here`);
      assert(upper, `a flap of ${lower.name} says ${words}`);
      const place = plus(places.get(lower), closeDiamonds(lower, flap.box, upper));
      assert(distance(places.get(upper) ?? place, place) < tolerance, `${upper.name} can't meet both its neighbors`);
      places.set(upper, place);
    }
  }
  return parts.flatMap((part) => moved(part.picture, places.get(part))).map(withWholeText);
}

// Chromium leaves out the letters that are far outside a part, so each has only some of a text.
function withWholeText(ink, _, picture) {
  if (ink.kind !== "text") return ink;
  const letters = [], paths = [];
  for (const copy of picture.filter((other) => isSameText(other, ink))) {
    for (const [i, path] of copy.paths.entries()) {
      if (paths.some((known) => distance(known[0], path[0]) < tolerance)) continue;
      letters.push(copy.letters[i]);
      paths.push(path);
    }
  }
  return { ...ink, letters, paths, text: letters.join(""), box: boxAround(paths.flat()) };
}

// Cuts around a piece's outline. Points are then measured from its pin, and have no color outside it.
export function cutPiece(glued) {
  const isCrosshair = ({ kind, paths }) =>
    kind === "stroke" && paths.length === 2 && distance(midway(...paths[0]), midway(...paths[1])) < 1e-3;
  const pins = glued.filter(isCrosshair).map(({ box }) => center(box));
  assert(pins.length > 0 && colorAt(glued, pins[0]) === black, "no crosshair shows");
  const picture = moved(glued, minus([0, 0], pins[0]));

  // The line to cut along is the outer rim of these wide strokes.
  const outline = picture.filter((ink) => ink.color === black && isNear(ink.thickness, 2.5));
  const isKept = (point) => outline.some((ink) => encloses(ink.paths, point)) || colorAt(outline, point) === black;

  // The sheet's footer may have come along, but any text that's near the piece belongs on it.
  const around = boxAround(outline.flatMap((ink) => ink.paths.flat()));
  const texts = legibleTexts(picture).filter(({ paths }) => paths.flat().some((point) => holds(around, point, 2)));
  for (const { text, paths } of texts) assert(paths.flat().every(isKept), `"${text}" at ${paths[0][0]} is cut off`);
  return {
    colorAt: (point) => (isKept(point) ? colorAt(picture, point) : undefined),
    strokes: picture.filter(({ kind }) => kind === "stroke"),
    texts,
  };
}
