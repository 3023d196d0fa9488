// Compares the colors that the page paints, and finds the pixels that something changes.
import assert from "node:assert/strict";

// Colors count as different if they're this far apart in red, green and blue. The closest of the
// map's marks are 73 apart.
const plainDifference = 40;

const lookDifferent = (a, b) =>
  Math.hypot(a[0] - b[0], a[1] - b[1], a[2] - b[2]) >= plainDifference;

export function boxesOf(page, selector) {
  const measure = (target) =>
    [...document.querySelectorAll(target)].map((element) => ({
      ...element.getBoundingClientRect().toJSON(),
      text: element.textContent,
    }));
  return page.run(measure, selector);
}

export function pixelsWhere({ left, right, top, bottom }, isWanted) {
  const pixels = [];
  for (let y = top; y < bottom; y++) {
    for (let x = left; x < right; x++) if (isWanted(x, y)) pixels.push({ x, y });
  }

  return pixels;
}

// Something can be seen if taking it away changes the picture. This calls `takeAway`, and gives a
// function that lists the pixels of a box that plainly changed.
export async function changesFrom(page, takeAway, isPlain = lookDifferent) {
  const before = await page.picture();
  await takeAway();
  const after = await page.picture();
  return (box) => pixelsWhere(box, (x, y) => isPlain(before.colorAt(x, y), after.colorAt(x, y)));
}

// The middle of each swatch in the legend, and a point on the left of each ring. The cursor is drawn
// over the rings of the planned noise.
function findMarks() {
  const markOf = (element) => [...element.classList].find((name) => name.startsWith("mark-"));
  const swatches = [...document.querySelectorAll(".legend i")].map((swatch) => {
    const { x, y, width, height } = swatch.getBoundingClientRect();
    return { mark: markOf(swatch), x: x + width / 2, y: y + height / 2 };
  });
  const rings = [...document.querySelectorAll(".ripple:not(:has(.planned)) .ring")].map((ring) => {
    const radiusOf = (element) => (element.matches(".ring") ? element.r.baseVal.value : 0);
    const middle = (radiusOf(ring) + radiusOf(ring.nextElementSibling)) / 2;
    const { x, y } = new DOMPoint(-middle, 0).matrixTransform(ring.getScreenCTM());
    return { mark: markOf(ring), x, y };
  });
  return { swatches, rings };
}

export async function expectRingsToMatchTheLegend(page) {
  const { swatches, rings } = await page.run(findMarks);
  const picture = await page.picture();
  assert.equal(swatches.length, 4);
  assert.equal(new Set(rings.map((ring) => ring.mark)).size, 4);
  for (const spot of [...swatches, ...rings]) {
    const color = picture.colorAt(spot.x, spot.y);
    const marks = swatches
      .filter((swatch) => !lookDifferent(color, picture.colorAt(swatch.x, swatch.y)))
      .map((swatch) => swatch.mark);
    assert.deepEqual(marks, [spot.mark], `${spot.mark} looks like the legend's [${marks}]`);
  }
}
