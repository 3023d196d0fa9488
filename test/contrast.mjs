#!/usr/bin/env node
// Looks at the page with forced colors, as in a high contrast theme, on black and on white.
import assert from "node:assert/strict";
import { runChecks } from "./support/browser.mjs";
import {
  boxesOf,
  changesFrom,
  expectRingsToMatchTheLegend,
  pixelsWhere,
} from "./support/colors.mjs";
import { endDays, openGame, practice, reducedMotion } from "./support/games.mjs";

// These are WCAG's ratios.
const [plainShape, plainText] = [3, 4.5];

function contrast(a, b) {
  const linear = (part) => (part <= 10 ? part / 3294 : ((part / 255 + 0.055) / 1.055) ** 2.4);
  const light = ([r, g, b]) => 0.2126 * linear(r) + 0.7152 * linear(g) + 0.0722 * linear(b) + 0.05;
  return Math.max(light(a) / light(b), light(b) / light(a));
}

const isPlainShape = (a, b) => contrast(a, b) >= plainShape;

const forcedColors = (scheme) => ({
  ...reducedMotion,
  "forced-colors": "active",
  "prefers-color-scheme": scheme,
});

async function choicesTurnsAndTheMapArePlain(page) {
  for (const scheme of ["dark", "light"]) {
    await openGame(page, "Pepper", [...endDays(7), "settle"], forcedColors(scheme));
    const { colorAt } = await page.picture();
    const standsOut = (x, y, ratio = plainShape) => contrast(colorAt(x, y), colorAt(2, 2)) >= ratio;

    const tiles = await boxesOf(page, ".choices label");
    const filled = tiles.filter((tile) => standsOut(tile.left + tile.width / 2, tile.top + 3));
    assert.deepEqual(filled.map((tile) => tile.text), ["Spoon drawer", "Inched", "Far off"]);

    const turns = await boxesOf(page, ".turns i");
    const areUnspent = turns.map(({ x, y, width }) => standsOut(x + width / 2, y + width / 2));
    assert.deepEqual(areUnspent, [true, true, true, false]);

    await expectRingsToMatchTheLegend(page);
    for (const heading of await boxesOf(page, ".across, .down")) {
      const ink = pixelsWhere(heading, (x, y) => standsOut(x, y, plainText)).length;
      assert(ink >= 5 * heading.text.length, `"${heading.text}" is faint in ${scheme}`);
    }

    // Near its corner, the frame is clear of the rings.
    const [frame] = await boxesOf(page, ".planned rect");
    const corner = { ...frame, right: frame.left + 6, bottom: frame.top + 6 };
    assert(pixelsWhere(corner, standsOut).length >= 6, `the cursor is faint in ${scheme}`);
  }
}

// What the page shows without words, or draws on its bare background, and how to take each away.
const cues = [
  ["label:has(:checked)", (tile) => (tile.control.checked = false)],
  ["label:has(:focus-visible)", (tile) => tile.control.blur()],
  [".turns .spent", (turn) => turn.classList.remove("spent")],
  [".moves .primary", (button) => button.classList.remove("primary")],
  [".moves .risky", (button) => button.classList.remove("risky")],
  [".signs .bad", (sign) => sign.classList.remove("bad")],
  [".legend i, .planned rect, .pin", (shape) => (shape.style.visibility = "hidden")],
  [".across, .down", (heading) => (heading.style.visibility = "hidden")],
  ["label:has(:enabled) .glyph, .diary .glyph", (glyph) => (glyph.style.visibility = "hidden")],
];

// Fewer pixels than this would be a speck.
const fewestPixels = 20;

async function everyCueIsPlain(page) {
  const faint = new Set();
  await page.resize(1280, 1100);
  for (const scheme of ["dark", "light"]) {
    await openGame(page, "Biscuit", [practice(0, 0, 3), practice(5, 3, 0)], forcedColors(scheme));
    for (const [selector, remove] of cues) {
      await page.load();
      await page.run(() => document.querySelector(":checked").focus({ focusVisible: true }));
      const boxes = await boxesOf(page, selector);
      assert(boxes.length > 0, `there's no ${selector}`);
      const removeAll = `(target) => document.querySelectorAll(target).forEach(${remove})`;
      const changedIn = await changesFrom(page, () => page.run(removeAll, selector), isPlainShape);
      for (const { left, right, top, bottom } of boxes) {
        const around = { left: left - 3, right: right + 3, top: top - 3, bottom: bottom + 3 };
        if (changedIn(around).length < fewestPixels) faint.add(`${selector} in ${scheme}`);
      }
    }
  }

  assert.deepEqual([...faint], []);
}

await runChecks([everyCueIsPlain, choicesTurnsAndTheMapArePlain]);
