#!/usr/bin/env node
// In a high-contrast theme, light or dark, the game has to be plain to see.
import { contrast, withTab } from "./chromium.mjs";

const themes = ["light", "dark"];

// The window is tall enough for the whole of the help.
const width = 1100, height = 1000;

function expect(isSo, what) {
  if (isSo) return;
  console.error(`Failed: ${what}`);
  process.exitCode = 1;
}

const middle = box => box.y + box.height / 2;

// The luminance of each pixel in a row.
function row(picture, y, from, to) {
  return Array.from({ length: Math.floor(to - from) }, (_, i) => picture(from + i, y));
}

const standsOut = (pixel, ground) => contrast(pixel, ground) >= 3;
const edges = pixels => pixels.filter((pixel, i) => i > 0 && standsOut(pixel, pixels[i - 1])).length;

async function checkChosenSize(tab, theme) {
  const picture = await tab.picture();
  const [small, , great] = await tab.boxes(".segmented button");
  const [plain, chosen] = [small, great].map(box => picture(box.x + 6, middle(box)));
  expect(standsOut(chosen, plain), `${theme}: the chosen size is marked`);
  const name = row(picture, middle(great), great.x + 6, great.right - 6);
  expect(name.some(pixel => contrast(pixel, chosen) >= 4.5), `${theme}: its name can be read`);
}

async function checkFork(tab, theme) {
  const picture = await tab.picture();
  const [left, right] = await tab.boxes(".current");
  const ground = picture(left.x + 8, middle(left));
  const isSolid = pixels => pixels.every(pixel => standsOut(pixel, ground));

  const [outlines, samples, shares] =
    await Promise.all([".remembered", ".sampled", ".shared"].map(bar => tab.boxes(bar)));
  let spills = 0;
  for (const [i, outline] of outlines.entries()) {
    const along = (y, from, to) => row(picture, y, from + 4, to - 4);
    const top = along(Math.round(outline.y), outline.x, outline.right);
    const gap = along(Math.round(outline.y) + 3, outline.x, outline.right);
    const bar = along(middle(outline), outline.x, shares[i].right);
    expect(isSolid(top), `${theme}: outline ${i} has an edge`);
    expect(isSolid(bar) && !isSolid(gap), `${theme}: bar ${i} is solid, and apart from its outline`);
    if (samples[i].right < outline.right + 20) continue;
    spills += 1;
    const spill = along(middle(outline), outline.right, samples[i].right);
    expect(edges(spill) >= 2, `${theme}: what spills past outline ${i} is striped`);
  }
  expect(outlines.length === 8 && spills === 3, `${theme}: three of the eight bars spill`);

  const [strength] = await tab.boxes(".strength .bar");
  const filled = row(picture, middle(strength), strength.x + 2, strength.right - 2);
  expect(isSolid(filled), `${theme}: her strength's bar is full`);

  const [strip] = await tab.boxes(".strip");
  const parts = row(picture, middle(strip), strip.x + 4, strip.right - 4);
  expect(edges(parts) === 6, `${theme}: three lines divide the strip into four parts`);

  const border = card => {
    return row(picture, middle(card), card.x, card.x + 8).filter(pixel => standsOut(pixel, ground));
  };
  expect(border(right).length >= border(left).length + 2, `${theme}: the right card is marked`);
}

// This runs in the page. It lists each word, icon and shape, and each state that only its looks
// tell of, with a way to take it away and put it back. Parts that may overlap get different turns.
function findParts() {
  const screen = document.querySelector("dialog") ?? document.querySelector("main");
  const hasWords = it => [...it.childNodes].some(node => node.nodeType === 3 && node.data.trim());
  const parts = [];
  function add(it, turn, toggle) {
    const name = [it.parentElement, it].map(it => [it.localName, ...it.classList].join(".")).join(" ");
    parts.push({ name, turn, toggle, box: it.getBoundingClientRect().toJSON() });
  }

  for (const it of screen.querySelectorAll(":not(canvas, svg *, :disabled, :disabled *)")) {
    if (it.childElementCount > 0 && it.localName !== "svg" && !hasWords(it)) continue;
    const turn = it.childElementCount > 0 ? "whole" : [...it.parentElement.children].indexOf(it) % 3;
    add(it, turn, isGone => it.style.visibility = isGone ? "hidden" : "");
  }
  for (const state of ["here", "too-much"]) {
    for (const it of screen.querySelectorAll(`.${state}`)) {
      add(it, state, isGone => it.classList.toggle(state, !isGone));
    }
  }
  for (const it of screen.querySelectorAll("[aria-pressed=true]")) {
    add(it, "pressed", isGone => it.ariaPressed = !isGone);
  }
  window.parts = parts;
  return parts;
}

// For each part, the contrast with what would be there without it, where that's the highest.
async function contrasts(tab, parts, theme) {
  const toggle = (turn, isGone) => parts.forEach(part => part.turn === turn && part.toggle(isGone));
  await tab.forceColors(theme);
  const whole = await tab.picture(), without = new Map();
  for (const turn of new Set(parts.map(part => part.turn))) {
    await tab.run(toggle, turn, true);
    without.set(turn, await tab.picture());
    await tab.run(toggle, turn, false);
  }

  return parts.map(({ box, turn }) => {
    let most = 1;
    for (let y = Math.max(0, box.y); y < Math.min(height, box.bottom); y++) {
      for (let x = box.x; x < box.right; x++) {
        most = Math.max(most, contrast(whole(x, y), without.get(turn)(x, y)));
      }
    }
    return most;
  });
}

// Whatever shows in the page's own colors, however faintly, has to stand out in forced ones.
async function checkNothingIsLost(tab, screen) {
  const parts = await tab.run(findParts);
  const shows = (await contrasts(tab, parts, "none")).map(usual => usual > 1.3);
  expect(shows.filter(Boolean).length >= 10, `${screen}: its parts were found`);
  for (const theme of themes) {
    const forced = await contrasts(tab, parts, theme);
    const lost = new Set(parts.filter((_, i) => shows[i] && forced[i] < 3).map(part => part.name));
    expect(lost.size === 0, `${theme}: ${screen} loses ${[...lost].join(", ")}`);
  }
}

async function inEachTheme(tab, check) {
  for (const theme of themes) {
    await tab.forceColors(theme);
    await check(tab, theme);
  }
}

await withTab(async tab => {
  async function press(button, seconds) {
    await tab.press(button);
    await tab.wait(seconds);
  }

  await tab.resize(width, height);
  await tab.visit("/?river=2024&size=great");
  await inEachTheme(tab, checkChosenSize);
  await tab.hover("[aria-pressed=true]");
  await inEachTheme(tab, checkChosenSize);
  await checkNothingIsLost(tab, "the first screen");
  await press("Swim in from the sea", 8);
  await press("Taste left", 3);
  await press("Taste right", 3);
  await inEachTheme(tab, checkFork);
  await checkNothingIsLost(tab, "a fork");

  // Six wrong turns leave her too weak for a hint, and one more leaves her spent. It's a long swim,
  // and a small window is quicker to paint.
  await tab.resize(390, 700);
  await tab.visit("/?river=10&size=small");
  await press("Swim in from the sea", 8);
  for (let turns = 0; turns < 6; turns++) {
    await tab.waitFor("Clear skies");
    await press("Swim up right", 7);
    await press("Drop back", 7);
  }
  await tab.resize(width, height);
  await tab.waitFor("Clear skies");
  await press("Taste left", 3);
  expect((await tab.boxes(".too-much, .low")).length === 2, "she's too weak for a hint");
  await checkNothingIsLost(tab, "a fork where she's weak");
  await press("Pause and help", 1);
  await checkNothingIsLost(tab, "the help");
  await press("Swim on", 1);
  await tab.waitFor("Clear skies");
  await press("Swim up right", 7);
  await tab.waitFor("Her strength gave out");
  await tab.wait(1);
  await checkNothingIsLost(tab, "the ending");
});
