// Reads just enough of a PDF from Chromium to list what's painted on its pages, and where.
// Points are [x, y], in millimeters from a page's top left corner.
import { inflateSync } from "node:zlib";
import { boxAround, overlap } from "./picture.mjs";

const millimetersInPoint = 25.4 / 72;

// Gives each page's width and height, and its inks, as picture.mjs describes them.
export function readPages(pdf) {
  const text = pdf.toString("latin1");
  const after = (word, object) => text.indexOf(word, text.indexOf(`\n${object} 0 obj`)) + word.length;
  const file = {
    number: (object, key) => parseFloat(text.slice(after(key, object))),
    stream: (object) => {
      const start = after("stream\n", object);
      const isPacked = text.slice(after("<<", object), start).includes("/FlateDecode"); // A blank page's isn't.
      return isPacked ? inflateSync(pdf.subarray(start)).toString("latin1") : text.slice(start, text.indexOf("endstream", start));
    },
  };
  const pages = text.matchAll(/\/MediaBox \[0 0 ([\d.]+) ([\d.]+)\][^]*?\/Contents (\d+) 0 R/g);
  return [...pages].map(([, across, down, contents]) => {
    const [width, height] = [across * millimetersInPoint, down * millimetersInPoint];
    return { width, height, inks: readInks(file, contents, width, height) };
  });
}

function readInks(file, contents, width, height) {
  const inks = [], saved = [];
  let state = {
    matrix: [millimetersInPoint, 0, 0, -millimetersInPoint, 0, height],
    clip: boxAround([[0, 0], [width, height]]),
  };
  let paths = [], letters, start, pen;
  const place = (x, y) => apply(state.matrix, x, y);
  const paint = (ink) => inks.push({ ...ink, paths, box: boxAround(paths.flat()), clip: state.clip });

  for (const [operator, operands] of operations(file.stream(contents))) {
    const numbers = operands.map(Number), [a, b, c, d, e, f] = numbers;
    const named = operands[0]?.slice(2); // Chromium names object 6 as /G6 or /F6.
    switch (operator) {
      case "q": saved.push({ ...state }); break;
      case "Q": state = saved.pop(); break;
      case "cm": state.matrix = multiply(state.matrix, numbers); break;
      case "rg": state.fill = hexColor(numbers); break;
      case "RG": state.stroke = hexColor(numbers); break;
      case "gs":
        if (file.number(named, "/ca") !== 1) throw new Error("can't read ink that's see-through");
        state.style = named;
        break;
      case "m": paths.push([place(a, b)]); break;
      case "l": paths.at(-1).push(place(a, b)); break;
      case "c": paths.at(-1).push(...curve(paths.at(-1).at(-1), place(a, b), place(c, d), place(e, f))); break;
      case "h": paths.at(-1).push(paths.at(-1)[0]); break;
      case "re": paths.push([place(a, b), place(a + c, b), place(a + c, b + d), place(a, b + d), place(a, b)]); break;
      case "W": case "W*": state.clip = overlap(state.clip, boxAround(paths.flat())); break;
      case "f": paint({ kind: "fill", color: state.fill }); break;
      case "S": {
        const thickness = file.number(state.style, "/LW") * Math.hypot(state.matrix[0], state.matrix[1]);
        paint({ kind: "stroke", color: state.stroke, thickness });
        break;
      }
      case "BT": letters = []; break;
      case "Tf": state.font = { letters: readLetters(file.stream(file.number(named, "/ToUnicode"))), size: b }; break;
      case "Tm": [pen, start] = [numbers, place(e, f)]; break;
      case "Td": pen = multiply(pen, [1, 0, 0, 1, a, b]); break;
      case "Tj":
        letters.push(operands[0].match(/\w{4}/g).map((glyph) => state.font.letters[parseInt(glyph, 16)]).join(""));
        paths.push([[0.05, 0], [0.25, 0.7]].map((at) => place(...apply(pen, ...at.map((em) => em * state.font.size)))));
        break;
      case "ET":
        if (letters.length > 0) paint({ kind: "text", color: state.fill, start, letters, text: letters.join("") });
        break;
      case "n": case "BDC": case "EMC": break;
      default: throw new Error(`can't read the operator ${operator}, which might hide something`);
    }
    if (["f", "S", "n", "ET"].includes(operator)) paths = [];
  }
  return inks;
}

function* operations(drawing) {
  let operands = [];
  for (const word of drawing.replace(/<<[^]*?>>\s*BDC/g, " BDC").trim().split(/\s+/)) {
    if (/^[a-z]/i.test(word)) {
      yield [word, operands];
      operands = [];
    } else {
      operands.push(word);
    }
  }
}

// The letter for each of a font's glyphs. A line gives one glyph, or the first and last of a run.
function readLetters(table) {
  const letters = [];
  for (const [line] of table.split("endcodespacerange")[1].matchAll(/^<.*>$/gm)) {
    const codes = line.match(/\w+/g).map((code) => parseInt(code, 16));
    for (let glyph = codes[0]; glyph <= codes.at(-2); glyph++) {
      letters[glyph] = String.fromCharCode(codes.at(-1) + glyph - codes[0]).normalize("NFKC");
    }
  }
  return letters;
}

function apply([a, b, c, d, e, f], x, y) {
  return [a * x + c * y + e, b * x + d * y + f];
}

function multiply(outer, [a, b, c, d, e, f]) {
  const turn = [...outer.slice(0, 4), 0, 0];
  return [...apply(turn, a, b), ...apply(turn, c, d), ...apply(outer, e, f)];
}

// Chromium draws a circle as many short curves, so four straight steps follow each closely.
function curve(from, first, second, to) {
  return [0.25, 0.5, 0.75, 1].map((t) => {
    const s = 1 - t;
    return [0, 1].map((i) => s ** 3 * from[i] + 3 * s * t * (s * first[i] + t * second[i]) + t ** 3 * to[i]);
  });
}

function hexColor(levels) {
  return "#" + Buffer.from(levels.map((level) => Math.round(level * 255))).toString("hex");
}
