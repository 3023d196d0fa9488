// Opens the page on a saved game, and plays it.
const storageKey = "dog-next-to-construction";

export const reducedMotion = { "prefers-reduced-motion": "reduce" };

export const endDays = (days) => Array(days).fill("next_day");

export const practice = (depth, suddenness, distance) => ({
  practice: { depth, suddenness, distance },
});

// The page writes the save, so that it has today's mark. mornings.tests lists the accidents that
// this seed brings. `media` is what the page's media queries see.
export async function openGame(page, name, moves, media = {}) {
  await page.setMedia(media);
  await page.run(() => localStorage.clear());
  await page.load();
  await page.click(`Take ${name} home`);
  await page.until((key) => key in localStorage, storageKey);
  await page.run(
    (key, moves) => {
      const { adoption } = JSON.parse(localStorage[key]);
      localStorage[key] = JSON.stringify({ adoption: { ...adoption, seed: 7, moves } });
    },
    storageKey,
    moves,
  );
  await page.load();

  // From here an animation only moves when it's told to, so a slow machine can't miss one.
  await page.send("Animation.setPlaybackRate", { playbackRate: 0 });
}

// Every move changes this.
function dayAndTurns() {
  return [...document.querySelectorAll(".today, .turns")].map((it) => it.textContent).join();
}

// Presses a move's button, and gives the number of noises that the move brought.
export async function play(page, button) {
  const diarySize = () => page.run(() => document.querySelectorAll(".diary li").length);
  const [heard, before] = [await diarySize(), await page.run(dayAndTurns)];
  await page.click(button);
  await page.until(`(before) => (${dayAndTurns})() !== before`, before);
  return (await diarySize()) - heard;
}
