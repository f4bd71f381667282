// What shows on paper, once each ink has been cropped, and covered by those that come after it.
//
// A picture is a list of inks, in the order they're painted. Each has a `color`, `paths` of points,
// the `box` around those, and the box that it's cropped to, `clip`. Its `kind` is "fill", "stroke"
// with a `thickness`, or "text". A `text` has a `start`, and a path from the foot to the top of each
// of its `letters`.

export const black = "#1d2433";
export const white = "#ffffff";
export const yellow = "#ffc928";
export const red = "#d21f1f";
export const loadColors = [
  "#d6247f", "#1668dc", "#0a8a4c", "#e06200", "#7a3fd1", "#008494", "#8a5a2b", "#6b8500", "#1f2f70", "#7d1548",
];

// In millimeters.
export const tolerance = 0.05;

export const isNear = (a, b) => Math.abs(a - b) < tolerance;
export const distance = (a, b) => Math.hypot(a[0] - b[0], a[1] - b[1]);

function box(left, top, right, bottom) {
  return { left, top, right, bottom, width: right - left, height: bottom - top };
}

export function boxAround(points) {
  const [xs, ys] = [0, 1].map((axis) => points.map((point) => point[axis]));
  return box(Math.min(...xs), Math.min(...ys), Math.max(...xs), Math.max(...ys));
}

export function overlap(a, b) {
  const { max, min } = Math;
  return box(max(a.left, b.left), max(a.top, b.top), min(a.right, b.right), min(a.bottom, b.bottom));
}

export function holds({ left, top, right, bottom }, [x, y], margin = 0) {
  return left - margin <= x && x <= right + margin && top - margin <= y && y <= bottom + margin;
}

export function findFill(picture, color, width, height) {
  return picture.find(
    (ink) => ink.kind === "fill" && ink.color === color && isNear(ink.box.width, width) && isNear(ink.box.height, height),
  );
}

export function encloses(paths, [x, y]) {
  let windings = 0;
  for (const path of paths) {
    path.forEach(([toX, toY], i) => {
      const [fromX, fromY] = path.at(i - 1);
      const crosses = fromY <= y !== toY <= y && x < fromX + ((y - fromY) * (toX - fromX)) / (toY - fromY);
      if (crosses) windings += Math.sign(toY - fromY);
    });
  }
  return windings !== 0;
}

function distanceToLine(point, from, to) {
  const [across, down] = [to[0] - from[0], to[1] - from[1]];
  const along = ((point[0] - from[0]) * across + (point[1] - from[1]) * down) / (across ** 2 + down ** 2 || 1);
  const share = Math.min(Math.max(along, 0), 1);
  return distance(point, [from[0] + share * across, from[1] + share * down]);
}

function covers(ink, point) {
  const reach = (ink.thickness ?? 0) / 2;
  if (ink.kind === "text" || !holds(ink.clip, point) || !holds(ink.box, point, reach)) return false;
  if (ink.kind === "fill") return encloses(ink.paths, point);
  return ink.paths.some((path) => path.some((to, i) => i > 0 && distanceToLine(point, path[i - 1], to) <= reach));
}

// This looks through any lettering.
export function colorAt(picture, point) {
  return picture.findLast((ink) => covers(ink, point))?.color ?? white;
}

export const isSameText = (a, b) => a.kind === "text" && b.kind === "text" && distance(a.start, b.start) < tolerance;

// The texts that can be read: no letter is cropped, painted over, or on its own color. A text that
// runs over a join is painted on both parts, and each letter has to show on one of them.
export function legibleTexts(picture) {
  const showsAt = (ink, point) =>
    holds(ink.clip, point, tolerance) &&
    picture.findLastIndex((other) => covers(other, point)) < picture.indexOf(ink) &&
    colorAt(picture, point) !== ink.color;
  return picture.filter((ink) => {
    if (ink.kind !== "text") return false;
    const copies = picture.filter((it) => isSameText(it, ink));
    return ink === copies[0] && ink.paths.flat().every((point) => copies.some((copy) => showsAt(copy, point)));
  });
}
