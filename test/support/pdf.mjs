// Reads just enough of a PDF from Chromium to measure its pages and their filled shapes.
import { inflateSync } from "node:zlib";

const millimeters = (points) => (points * 25.4) / 72;

// Gives each page's width and height, and its shapes as { color, width, height }, in millimeters.
export function readPages(pdf) {
  const text = pdf.toString("latin1");
  const pages = text.matchAll(/\/MediaBox \[0 0 ([\d.]+) ([\d.]+)\][^]*?\/Contents (\d+) 0 R/g);
  return [...pages].map(([, width, height, contents]) => {
    const start = text.indexOf("stream\n", text.indexOf(`\n${contents} 0 obj`)) + "stream\n".length;
    const drawing = inflateSync(pdf.subarray(start)).toString("latin1");
    return { width: millimeters(width), height: millimeters(height), shapes: filledShapes(drawing) };
  });
}

// Only sizes matter here, so the transforms leave out their translations.
function filledShapes(drawing) {
  const shapes = [], saved = [];
  let state = { matrix: [1, 0, 0, 1], color: "#000000" }, numbers = [], points = [];
  const apply = (x, y) => {
    const [a, b, c, d] = state.matrix;
    return [a * x + c * y, b * x + d * y];
  };
  for (const word of drawing.split(/\s+/)) {
    if (!Number.isNaN(Number(word))) {
      numbers.push(Number(word));
      continue;
    }
    const [a, b, c, d] = numbers;
    if (word === "q") saved.push(state);
    if (word === "Q") state = saved.pop();
    if (word === "cm") state = { ...state, matrix: [...apply(a, b), ...apply(c, d)] };
    if (word === "rg") state = { ...state, color: hexColor(numbers) };
    if (word === "re") points.push(apply(a, b), apply(a + c, b + d));
    if (["m", "l", "c"].includes(word)) points.push(apply(...numbers.slice(-2)));
    if (word === "f") shapes.push({ color: state.color, width: span(points, 0), height: span(points, 1) });
    if (["f", "f*", "S", "n"].includes(word)) points = [];
    numbers = [];
  }
  return shapes;
}

function hexColor(levels) {
  return "#" + Buffer.from(levels.map((level) => Math.round(level * 255))).toString("hex");
}

function span(points, axis) {
  const places = points.map((point) => point[axis]);
  return millimeters(Math.max(...places) - Math.min(...places));
}
