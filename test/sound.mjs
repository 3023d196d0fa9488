#!/usr/bin/env node
// Listens to what the page really plays. Stet's page tests only see which sounds are asked for.
import assert from "node:assert/strict";
import { runChecks } from "./support/browser.mjs";
import { endDays, openGame, play } from "./support/games.mjs";

// Runs in the page, and gives it a tape in place of the speakers. The tape only moves when it's
// told to, so a slow machine hears just what a fast one does.
function loadTape(seconds) {
  // Chromium renders 128 samples at a time, which at this rate is a hundredth of a second.
  const rate = 12_800;
  const context = new OfflineAudioContext(1, rate * seconds, rate);
  let recording = null;
  window.AudioContext = function () {
    return context;
  };

  function roll() {
    if (recording) context.resume();
    else recording = context.startRendering();
  }

  window.tape = {
    async playTo(time) {
      const stopped = context.suspend(time);
      roll();
      await stopped;
      return context.currentTime;
    },

    // The loudest sample in each hundredth of a second.
    async finish() {
      roll();
      const samples = (await recording).getChannelData(0);
      return Array.from({ length: 100 * seconds }, (_, i) =>
        Math.max(...samples.subarray(128 * i, 128 * (i + 1)).map(Math.abs)),
      );
    },
  };
}

// Opens a game on a tape of that many seconds. Times on it are in hundredths of a second.
async function listen(page, name, moves, seconds) {
  await openGame(page, name, moves);
  await page.run(loadTape, seconds);
  return {
    now: 0,

    async wait(time) {
      const reached = await page.run((to) => tape.playTo(to), (this.now + time) / 100);
      this.now = Math.round(100 * reached);
    },

    async turnSound(isOn) {
      await page.click("Sound");
      await page.until((on) => !!document.querySelector(`[aria-pressed="${on}"]`), isOn);
    },

    hasTurns: () => page.run(() => !!document.querySelector(".turns i:not(.spent)")),

    play: (button) => play(page, button),

    async finish() {
      const peaks = await page.run(() => tape.finish());
      return (from, to) => Math.max(0, ...peaks.slice(from, to));
    },
  };
}

// The faintest noise that the page plays peaks at about 0.02.
const audible = 0.01;

async function turningSoundOffStopsKeepingGoing(page) {
  const player = await listen(page, "Biscuit", [], 10);
  for (const choice of ["Teapot lid", "Slid", "Beside him"]) await page.click(choice);
  await player.turnSound(true);
  assert.equal(await player.play("Keep going"), 4);
  await player.wait(33);
  const offAt = player.now;
  await player.turnSound(false);
  await player.wait(50);
  await player.turnSound(true);
  await player.wait(500);

  // The morning's accident is over before the next noise is made.
  const nextDayAt = player.now;
  await player.play("End the day");
  await player.wait(250);
  const noiseAt = player.now;
  await player.play("Make the noise");

  const loudest = await player.finish();
  assert(loudest(0, offAt) > audible, "the first noise wasn't heard");
  assert.equal(loudest(offAt, nextDayAt), 0, "something was heard after sound was turned off");
  assert(loudest(noiseAt) > audible, "a noise that was made afterward wasn't heard");
}

async function turningSoundOffStopsAMorningsSecondNoise(page) {
  const player = await listen(page, "Pepper", endDays(4), 4);
  await player.turnSound(true);
  assert.equal(await player.play("End the day"), 2);
  await player.wait(10);
  await player.turnSound(false);

  const loudest = await player.finish();
  assert(loudest(0, player.now) > audible, "the accident wasn't heard");
  assert.equal(loudest(player.now), 0, "something was heard after sound was turned off");
}

// Draws whole numbers below a limit, the same ones for each seed.
function dice(seed) {
  let state = seed;
  return (limit) => (state = (state * 48271) % 2147483647) % limit;
}

// Plays at random, flicking the sound on and off. Gives each noise's start, and when it was cut off.
async function playAtRandom(player, draw) {
  const noises = [];
  let isOn = false;
  for (let step = 0; step < 24; step++) {
    if (draw(2) === 0) {
      await player.turnSound((isOn = !isOn));
      if (!isOn) for (const noise of noises) noise.cutAt ??= player.now;
    } else {
      const buttons = ["End the day", "Keep going", "Let him settle", "Move his bed"];
      const count = await player.play((await player.hasTurns()) ? buttons[draw(4)] : buttons[0]);
      for (let i = 0; i < count && isOn; i++) noises.push({ start: player.now + 100 * i });
    }

    await player.wait(1 + draw(120));
  }

  return noises;
}

async function aNoiseIsHeardJustUntilSoundIsTurnedOff(page) {
  // Any noise is loudest within the first of these times, and is over within the second.
  const [rise, length] = [71, 221];
  const tried = { heard: 0, cutShort: 0, neverBegun: 0 };
  for (const seed of [1, 2, 3]) {
    const player = await listen(page, "Pepper", endDays(3), 36);
    const noises = await playAtRandom(player, dice(seed));
    const loudest = await player.finish();
    const endOf = ({ start, cutAt = Infinity }) => Math.min(start + length, cutAt);
    for (let time = 0; time < 3600; time++) {
      if (noises.some((noise) => noise.start <= time && time < endOf(noise))) continue;
      assert.equal(loudest(time, time + 1), 0, `with seed ${seed}, a sound at ${time / 100} s`);
    }

    for (const noise of noises) {
      const time = endOf(noise) - noise.start;
      tried[time <= 0 ? "neverBegun" : time < rise ? "cutShort" : "heard"] += 1;
      if (time < rise) continue;
      const peak = loudest(noise.start, noise.start + rise);
      assert(peak > audible, `with seed ${seed}, no sound at ${noise.start / 100} s`);
    }
  }

  assert(Object.values(tried).every((count) => count > 0), `only ${JSON.stringify(tried)}`);
}

await runChecks([
  aNoiseIsHeardJustUntilSoundIsTurnedOff,
  turningSoundOffStopsKeepingGoing,
  turningSoundOffStopsAMorningsSecondNoise,
]);
