#!/usr/bin/env node
// Presses Ctrl+Z in the built site. The browser has an undo of its own, which page tests don't have.
import assert from "node:assert/strict";
import { browsersOwnUndos, inSample } from "./support/person.mjs";

const chosen = (she) => she.texts(".setups [aria-pressed=true]");
const flagCount = async (she) => (await she.texts(".made-up")).length;
const chooseFirst = (she) => she.click(".setups .setup-choice");

await inSample("Undoing a row's removal, and then the emptying of its radius", async (she) => {
  await she.click("Loads");
  await she.typeOver("Load 3 weight", "1400");
  await she.typeOver("Load 3 needed radius", "30");
  await she.click("Chart");
  await she.backspaceAway("Radius 9");
  await she.click("Remove row 9");
  await she.press("ctrl+z");
  assert.deepEqual([await she.value("Radius 9"), await she.value("Capacity 9")], ["", "2,222"]);
  assert.equal(await she.value("Radius 10"), "20");
  assert.deepEqual(await she.texts(".stage"), []);

  await she.press("ctrl+z");
  for (const _ of ["before a reload", "after one"]) {
    assert.equal(await she.value("Radius 9"), "18");
    assert.deepEqual(await she.texts(".across tr:nth-child(3) .answer > *"), ["20 m", "Short by 10 m"]);
    await she.reload();
    await she.click("Chart");
  }
});

await inSample("Undoing from another setup, and from the other units", async (she) => {
  await she.click("Add a setup");
  await she.typeOver("Setup name", "Half");
  await she.backspaceAway("Pin to rear pads");
  await chooseFirst(she);
  await she.press("ctrl+z");
  assert.deepEqual(await chosen(she), ["Half"]);
  assert.deepEqual([await she.value("Pin to rear pads"), await flagCount(she)], ["3", 6]);
  await chooseFirst(she);
  assert.deepEqual([await she.value("Pin to rear pads"), await flagCount(she)], ["3", 6]);

  await she.click("Drawing");
  await she.backspaceAway("Scale");
  await she.click("ft · lb");
  await she.press("ctrl+z");
  assert.equal(await she.value("Scale"), "240");
  await she.click("m · kg");
  assert.equal(await she.value("Scale"), "");
});

await inSample("Undoing a figure that was typed over one of the sample's", async (she) => {
  const checkUntouched = async () => {
    assert.deepEqual([await she.value("Tail swing radius"), await flagCount(she)], ["3.8", 6]);
  };
  await she.click("Crane");
  await she.typeOver("Tail swing radius", "5");
  await she.press("ctrl+z");
  await checkUntouched();
  assert(await she.isDisabled("Undo"));

  await she.typeOver("Tail swing radius", "5");
  await she.click("Undo");
  for (const press of [() => she.press("ctrl+z"), ...browsersOwnUndos(she)]) {
    await press();
    await checkUntouched();
    assert(await she.isDisabled("Undo"));
  }

  await she.click("Add a setup");
  await she.typeOver("Tail swing radius", "4.5");
  await chooseFirst(she);
  await she.press("ctrl+z");
  assert.deepEqual(await chosen(she), ["Setup 2 (no name yet)"]);
  await checkUntouched();
  await chooseFirst(she);
  await checkUntouched();
});

await inSample("Cutting and pasting, and undoing each", async (she) => {
  const measures = async () => [await she.value("Pad size"), await she.value("Pin to rear pads")];
  await she.click("Crane", "Pad size");
  for (const key of ["ctrl+a", "ctrl+x"]) await she.press(key);
  await she.click("Pin to rear pads");
  for (const key of ["ctrl+a", "ctrl+v"]) await she.press(key);
  assert.deepEqual(await measures(), ["", "1.2"]);
  for (const earlier of [["", "3"], ["1.2", "3"]]) {
    await she.press("ctrl+z");
    assert.deepEqual(await measures(), earlier);
  }
});

await inSample("Typing on after the Undo in the browser's menu", async (she) => {
  await she.click("Crane");
  await she.typeOver("Pad size", "2");
  await she.click("Hook block");
  await she.press("End");
  await she.press("Unidentified", { commands: ["undo"] });
  await she.press("0");
  assert.deepEqual([await she.value("Pad size"), await she.value("Hook block")], ["2", "2500"]);
});
