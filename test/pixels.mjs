#!/usr/bin/env node
// Looks at what the page really paints. Stet's page tests finish every animation before they look,
// and can't see colors or opacity.
import assert from "node:assert/strict";
import { runChecks } from "./support/browser.mjs";
import { difference, expectRingsToMatchTheLegend, plainDifference } from "./support/colors.mjs";
import { endDays, openSaved } from "./support/games.mjs";

// Fewer pixels than this would be a speck, and not a ripple.
const fewestPixels = 100;

async function openGame(page, { name, days, motion }) {
  await page.setMedia({ "prefers-reduced-motion": motion });
  await openSaved(page, name, endDays(days));

  // From here an animation only moves when it's told to, so a slow machine can't miss one.
  await page.send("Animation.setPlaybackRate", { playbackRate: 0 });
}

function moveTo(time) {
  for (const animation of document.getAnimations()) animation.currentTime = time;
}

async function makeHeard(page, button) {
  // Playing out the last noise's ripples means that this one has to send its own.
  await page.run(moveTo, 60_000);
  const heard = await page.run(() => document.querySelectorAll(".diary li").length);
  await page.click(button);
  await page.until((count) => document.querySelectorAll(".diary li").length > count, heard);
}

// How many of the scene's pixels something plainly changes, and how far they reach from the noise.
async function paintOf(page, selector) {
  const setVisibility = (target, value) => {
    document.querySelector(target).style.visibility = value;
  };
  const shown = await page.picture();
  await page.run(setVisibility, selector, "hidden");
  const hidden = await page.picture();
  await page.run(setVisibility, selector, "");
  const { scene, originX, originY } = await page.run((target) => {
    const { e, f } = document.querySelector(target).closest(".burst").getScreenCTM();
    const scene = document.querySelector(".scene").getBoundingClientRect().toJSON();
    return { scene, originX: e, originY: f };
  }, selector);

  const paint = { pixels: 0, reach: 0 };
  for (let y = scene.top; y < scene.bottom; y++) {
    for (let x = scene.left; x < scene.right; x++) {
      if (difference(shown.colorAt(x, y), hidden.colorAt(x, y)) < plainDifference) continue;
      paint.pixels += 1;
      paint.reach = Math.max(paint.reach, Math.hypot(x - originX, y - originY));
    }
  }

  return paint;
}

async function expectRipplesToSpread(page, noise, { selector = ".ripples", delay = 0 } = {}) {
  let reach = 0;
  for (const time of [150, 450]) {
    await page.run(moveTo, delay + time);
    const paint = await paintOf(page, selector);
    assert(paint.pixels >= fewestPixels, `no ripples are seen ${time} ms after ${noise}`);
    assert(paint.reach > reach + 20, `the ripples from ${noise} don't spread`);
    reach = paint.reach;
  }
}

async function eachNoiseSendsOutRipples(page) {
  await openGame(page, { name: "Biscuit", days: 0, motion: "no-preference" });
  for (const choice of ["Stockpot lid", "Dropped", "Beside him"]) await page.click(choice);
  for (const [button, noise] of [
    ["Make the noise", "a dropped lid"],
    ["Push on anyway", "the same lid again"],
    ["End the day", "an accident"],
  ]) {
    await makeHeard(page, button);
    await expectRipplesToSpread(page, noise);
  }

  await openGame(page, { name: "Pepper", days: 5, motion: "no-preference" });
  await makeHeard(page, "End the day");
  await expectRipplesToSpread(page, "the stone saw");
  await makeHeard(page, "End the day");
  await expectRipplesToSpread(page, "a sneeze");
  const second = { selector: ".burst ~ .burst .ripples", delay: 1000 };
  await expectRipplesToSpread(page, "the stone saw after a sneeze", second);
}

async function stillRipplesAreSeenWithReducedMotion(page) {
  await openGame(page, { name: "Pepper", days: 5, motion: "reduce" });
  for (const noise of ["the stone saw", "an accident"]) {
    await makeHeard(page, "End the day");
    const paint = await paintOf(page, ".burst .halo");
    assert(paint.pixels >= fewestPixels, `no still ripple is seen around ${noise}`);
  }

  const second = await paintOf(page, ".burst ~ .burst .halo");
  assert(second.pixels >= fewestPixels, "no still ripple is seen around the saw after an accident");
}

// How much of the close-up would plainly change if his tucked tail weren't drawn.
async function shareOfTuckedTail(page) {
  const shown = await page.picture();
  const lens = await page.run(() => {
    document.querySelector(".rump .tucked-tail").style.visibility = "hidden";
    return document.querySelector(".rump").getBoundingClientRect().toJSON();
  });
  const hidden = await page.picture();
  let pixels = 0;
  for (let y = lens.top; y < lens.bottom; y++) {
    for (let x = lens.left; x < lens.right; x++) {
      if (difference(shown.colorAt(x, y), hidden.colorAt(x, y)) >= plainDifference) pixels += 1;
    }
  }

  return pixels / (Math.PI * (lens.width / 2) ** 2);
}

async function aTuckedTailIsPlainInItsCloseUp(page) {
  for (const name of ["Biscuit", "Pepper", "Moss"]) {
    await openGame(page, { name, days: 0, motion: "reduce" });
    for (const choice of ["Stockpot lid", "Dropped", "Beside him"]) await page.click(choice);
    await makeHeard(page, "Make the noise");
    const share = await shareOfTuckedTail(page);
    assert(share >= 0.15, `${name}'s tucked tail is only ${share} of its close-up`);
  }
}

async function theMarksCanBeToldApart(page) {
  // Once the game is over, no planned noise is drawn over the rings.
  await openGame(page, { name: "Pepper", days: 18, motion: "reduce" });
  await expectRingsToMatchTheLegend(page);
}

await runChecks([
  eachNoiseSendsOutRipples,
  stillRipplesAreSeenWithReducedMotion,
  aTuckedTailIsPlainInItsCloseUp,
  theMarksCanBeToldApart,
]);
