#!/usr/bin/env node
// Looks at what the page really paints. Stet's page tests finish every animation before they look,
// and can't see colors or opacity.
import assert from "node:assert/strict";
import { runChecks } from "./support/browser.mjs";
import { boxesOf, changesFrom, expectRingsToMatchTheLegend } from "./support/colors.mjs";
import { endDays, openGame, play, reducedMotion } from "./support/games.mjs";

// Fewer pixels than this would be a speck, and not a ripple.
const fewestPixels = 100;

const fullMotion = { "prefers-reduced-motion": "no-preference" };

function moveTo(time) {
  for (const animation of document.getAnimations()) animation.currentTime = time;
}

async function makeHeard(page, button) {
  // Playing out the last noise's ripples means that this one has to send its own.
  await page.run(moveTo, 60_000);
  assert((await play(page, button)) > 0, `"${button}" brought no noise`);
}

function setVisibility(target, value) {
  document.querySelector(target).style.visibility = value;
}

// The pixels of a frame that the first of these elements plainly paints.
async function paintOf(page, selector, frame = ".scene") {
  const changedIn = await changesFrom(page, () => page.run(setVisibility, selector, "hidden"));
  await page.run(setVisibility, selector, "");
  const [box] = await boxesOf(page, frame);
  return changedIn(box);
}

// How far some paint reaches from the noise that drew it.
async function reachOf(page, selector, paint) {
  const [originX, originY] = await page.run((target) => {
    const { e, f } = document.querySelector(target).closest(".burst").getScreenCTM();
    return [e, f];
  }, selector);
  return paint.reduce((most, { x, y }) => Math.max(most, Math.hypot(x - originX, y - originY)), 0);
}

async function expectRipplesToSpread(page, noise, { selector = ".ripples", delay = 0 } = {}) {
  let lastReach = 0;
  for (const time of [150, 450]) {
    await page.run(moveTo, delay + time);
    const paint = await paintOf(page, selector);
    assert(paint.length >= fewestPixels, `no ripples are seen ${time} ms after ${noise}`);
    const reach = await reachOf(page, selector, paint);
    assert(reach > lastReach + 20, `the ripples from ${noise} don't spread`);
    lastReach = reach;
  }
}

async function eachNoiseSendsOutRipples(page) {
  await openGame(page, "Biscuit", [], fullMotion);
  for (const choice of ["Stockpot lid", "Dropped", "Beside him"]) await page.click(choice);
  for (const [button, noise] of [
    ["Make the noise", "a dropped lid"],
    ["Push on anyway", "the same lid again"],
    ["End the day", "an accident"],
  ]) {
    await makeHeard(page, button);
    await expectRipplesToSpread(page, noise);
  }

  await openGame(page, "Pepper", endDays(5), fullMotion);
  await makeHeard(page, "End the day");
  await expectRipplesToSpread(page, "the stone saw");
  await makeHeard(page, "End the day");
  await expectRipplesToSpread(page, "a sneeze");
  const second = { selector: ".burst ~ .burst .ripples", delay: 1000 };
  await expectRipplesToSpread(page, "the stone saw after a sneeze", second);
}

async function stillRipplesAreSeenWithReducedMotion(page) {
  await openGame(page, "Pepper", endDays(5), reducedMotion);
  for (const noise of ["the stone saw", "an accident"]) {
    await makeHeard(page, "End the day");
    const paint = await paintOf(page, ".burst .halo");
    assert(paint.length >= fewestPixels, `no still ripple is seen around ${noise}`);
  }

  const second = await paintOf(page, ".burst ~ .burst .halo");
  assert(second.length >= fewestPixels, "no still ripple is seen around the saw after an accident");
}

async function aTuckedTailIsPlainInItsCloseUp(page) {
  for (const name of ["Biscuit", "Pepper", "Moss"]) {
    await openGame(page, name, [], reducedMotion);
    for (const choice of ["Stockpot lid", "Dropped", "Beside him"]) await page.click(choice);
    await makeHeard(page, "Make the noise");
    const paint = await paintOf(page, ".rump .tucked-tail", ".rump");
    const [lens] = await boxesOf(page, ".rump");
    const share = paint.length / (Math.PI * (lens.width / 2) ** 2);
    assert(share >= 0.15, `${name}'s tucked tail is only ${share} of its close-up`);
  }
}

async function theMarksCanBeToldApart(page) {
  // Once the game is over, no planned noise is drawn over the rings.
  await openGame(page, "Pepper", endDays(18), reducedMotion);
  await expectRingsToMatchTheLegend(page);
}

await runChecks([
  eachNoiseSendsOutRipples,
  stillRipplesAreSeenWithReducedMotion,
  aTuckedTailIsPlainInItsCloseUp,
  theMarksCanBeToldApart,
]);
