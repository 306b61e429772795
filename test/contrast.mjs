#!/usr/bin/env node
// In a high-contrast theme, light or dark, the game has to be plain to see.
import { contrast, withTab } from "./chromium.mjs";

const themes = ["light", "dark"];

function expect(isSo, what) {
  if (isSo) return;
  console.error(`Failed: ${what}`);
  process.exitCode = 1;
}

const middle = box => box.y + box.height / 2;

// The luminance of each pixel in a row.
function row(picture, y, from, to) {
  return Array.from({ length: Math.floor(to - from) }, (_, i) => picture(from + i, y));
}

const standsOut = (pixel, ground) => contrast(pixel, ground) >= 3;
const edges = pixels => pixels.filter((pixel, i) => i > 0 && standsOut(pixel, pixels[i - 1])).length;

async function checkChosenSize(tab, theme) {
  const picture = await tab.picture();
  const [small, , great] = await tab.boxes(".segmented button");
  const [plain, chosen] = [small, great].map(box => picture(box.x + 6, middle(box)));
  expect(standsOut(chosen, plain), `${theme}: the chosen size is marked`);
  const name = row(picture, middle(great), great.x + 6, great.right - 6);
  expect(name.some(pixel => contrast(pixel, chosen) >= 4.5), `${theme}: its name can be read`);
}

async function checkFork(tab, theme) {
  const picture = await tab.picture();
  const [left, right] = await tab.boxes(".current");
  const ground = picture(left.x + 8, middle(left));
  const isSolid = pixels => pixels.every(pixel => standsOut(pixel, ground));

  const [outlines, samples, shares] =
    await Promise.all([".remembered", ".sampled", ".shared"].map(bar => tab.boxes(bar)));
  let spills = 0;
  for (const [i, outline] of outlines.entries()) {
    const along = (y, from, to) => row(picture, y, from + 4, to - 4);
    const top = along(Math.round(outline.y), outline.x, outline.right);
    const gap = along(Math.round(outline.y) + 3, outline.x, outline.right);
    const bar = along(middle(outline), outline.x, shares[i].right);
    expect(isSolid(top), `${theme}: outline ${i} has an edge`);
    expect(isSolid(bar) && !isSolid(gap), `${theme}: bar ${i} is solid, and apart from its outline`);
    if (samples[i].right < outline.right + 20) continue;
    spills += 1;
    const spill = along(middle(outline), outline.right, samples[i].right);
    expect(edges(spill) >= 2, `${theme}: what spills past outline ${i} is striped`);
  }
  expect(outlines.length === 8 && spills === 3, `${theme}: three of the eight bars spill`);

  const [strength] = await tab.boxes(".strength .bar");
  const filled = row(picture, middle(strength), strength.x + 2, strength.right - 2);
  expect(isSolid(filled), `${theme}: her strength's bar is full`);

  const [strip] = await tab.boxes(".strip");
  const parts = row(picture, middle(strip), strip.x + 4, strip.right - 4);
  expect(edges(parts) === 6, `${theme}: three lines divide the strip into four parts`);

  const border = card => {
    return row(picture, middle(card), card.x, card.x + 8).filter(pixel => standsOut(pixel, ground));
  };
  expect(border(right).length >= border(left).length + 2, `${theme}: the right card is marked`);
}

async function inEachTheme(tab, check) {
  for (const theme of themes) {
    await tab.forceColors(theme);
    await check(tab, theme);
  }
}

await withTab(async tab => {
  await tab.resize(1100, 700);
  await tab.visit("/?river=2024&size=great");
  await inEachTheme(tab, checkChosenSize);
  for (const [button, seconds] of [["Swim in from the sea", 8], ["Taste left", 3], ["Taste right", 3]]) {
    await tab.press(button);
    await tab.wait(seconds);
  }
  await inEachTheme(tab, checkFork);
});
