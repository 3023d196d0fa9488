// Opens the page on a saved game.
const storageKey = "dog-next-to-construction";

export const endDays = (days) => Array(days).fill("next_day");

export const practice = (depth, suddenness, distance) => ({
  practice: { depth, suddenness, distance },
});

// The page writes the save, so that it has today's mark. mornings.tests lists the accidents that
// this seed brings.
export async function openSaved(page, name, moves) {
  await page.run(() => localStorage.clear());
  await page.load();
  await page.click(`Take ${name} home`);
  await page.until((key) => key in localStorage, storageKey);
  await page.run(
    (key, moves) => {
      const { adoption } = JSON.parse(localStorage[key]);
      localStorage[key] = JSON.stringify({ adoption: { ...adoption, seed: 7, moves } });
    },
    storageKey,
    moves,
  );
  await page.load();
}
