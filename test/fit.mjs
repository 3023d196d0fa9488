#!/usr/bin/env node
// Measures every word on the page, at every width. Stet's page tests can only measure elements.
import assert from "node:assert/strict";
import { runChecks } from "./support/browser.mjs";
import { endDays, openGame, practice, reducedMotion } from "./support/games.mjs";

// The page stops growing before the widest of these.
const [narrowest, widest] = [280, 1400];

// Runs in the page. A word has to be on one line, and inside every box that it belongs to.
function findMisfits() {
  const misfits = [];
  const root = document.documentElement;
  if (root.scrollWidth > root.clientWidth) misfits.push("the page scrolls sideways");
  const top = document.querySelector("dialog[open]") ?? document.body;
  const texts = document.createTreeWalker(top, NodeFilter.SHOW_TEXT);
  const range = new Range();
  for (let text; (text = texts.nextNode()); ) {
    if (text.parentElement.closest("svg, .sr-only")) continue;
    const boxes = [];
    for (let box = text.parentElement; box !== top; box = box.parentElement) {
      if (box.clientHeight > 0) boxes.push([box, box.getBoundingClientRect()]);
    }

    for (const { 0: word, index } of text.data.matchAll(/[^\s-]+/g)) {
      range.setStart(text, index);
      range.setEnd(text, index + word.length);
      const [line, nextLine] = range.getClientRects();
      if (!line) continue;
      if (nextLine) misfits.push(`"${word}" is broken`);

      // Letters are taller than a tight line, so it's their middle that has to be inside.
      const middle = line.top + line.height / 2;
      for (const [box, { left, right, top, bottom }] of boxes) {
        const margin = box.clientLeft - 0.1;
        const fitsAcross = left + margin <= line.left && line.right <= right - margin;
        if (fitsAcross && top <= middle && middle <= bottom) continue;
        misfits.push(`"${word}" runs past its ${box.localName}`);
        break;
      }
    }
  }

  return [...new Set(misfits)];
}

async function expectToFit(page, step) {
  const failures = [];
  for (let width = narrowest; width <= widest; width += step) {
    await page.resize(width, 800);
    const misfits = await page.run(findMisfits);
    if (misfits.length > 0) failures.push(`${width}: ${misfits.join(", ")}`);
  }

  assert(failures.length === 0, `at ${failures.length} widths:\n${failures.join("\n")}`);
}

// This has the longest words on the signs, the tiles and the buttons.
async function aPanicFitsEveryWidth(page) {
  await openGame(page, "Biscuit", [practice(3, 5, 0), practice(3, 5, 0)], reducedMotion);
  await expectToFit(page, 1);
}

async function theOtherScreensFit(page) {
  for (const moves of [
    [practice(0, 0, 3), ...endDays(5)],
    [practice(5, 0, 3), ...endDays(7), "settle"],
    endDays(18),
  ]) {
    await openGame(page, "Pepper", moves, reducedMotion);
    await expectToFit(page, 20);
  }

  await page.click("How to read him");
  await page.until(() => !!document.querySelector("dialog[open]"));
  await expectToFit(page, 20);
  await page.run(() => localStorage.clear());
  await page.load();
  await expectToFit(page, 20);
}

await runChecks([aPanicFitsEveryWidth, theOtherScreensFit]);
