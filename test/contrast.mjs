#!/usr/bin/env node
// With forced colors, as a high-contrast theme sets them, the pattern can still be read.
import assert from "node:assert/strict";
import { withPage } from "./support/chromium.mjs";

// Two pictures plainly differ if this share of their pixels have a contrast of 3 to 1 or more.
const plainly = 0.2;

// Two pictures of a step, as luminances. `whole` has all of its place in the line, and `middle` has
// just its inside, where an outline makes no difference.
async function look({ send, run }, part, number) {
  const place = await run(async (part, number) => {
    await new Promise(requestAnimationFrame);
    for (const animation of document.getAnimations()) animation.finish();
    const step = document.querySelector(`[aria-label="${part} on step ${number}"]`);
    const box = step.getBoundingClientRect(), side = step.offsetWidth + 2;
    const [x, y] = [box.x + (box.width - side) / 2, box.y + (box.height - side) / 2];
    return { x, y, side };
  }, part, number);

  const { data } = await send("Page.captureScreenshot");
  return run(async (png, { x, y, side }) => {
    const bytes = Uint8Array.from(atob(png), (letter) => letter.charCodeAt(0));
    const screen = await createImageBitmap(new Blob([bytes]));
    const crop = (margin) => {
      const source = [x + margin, y + margin, side - 2 * margin, side - 2 * margin];
      const pen = new OffscreenCanvas(48, 48).getContext("2d");
      pen.drawImage(screen, ...source.map((length) => length * devicePixelRatio), 0, 0, 48, 48);
      const light = [...pen.getImageData(0, 0, 48, 48).data].map((value) => (value / 255) ** 2.2);
      return Array.from({ length: 48 * 48 }, (_, k) =>
        0.2126 * light[4 * k] + 0.7152 * light[4 * k + 1] + 0.0722 * light[4 * k + 2]);
    };
    return { whole: crop(0), middle: crop(side * 0.32) };
  }, data, place);
}

function difference(one, other) {
  const contrast = (a, b) => (Math.max(a, b) + 0.05) / (Math.min(a, b) + 0.05);
  return one.filter((light, k) => contrast(light, other[k]) >= 3).length / one.length;
}

function expectToDiffer(what, one, other) {
  const share = difference(one, other);
  if (share >= plainly) return;
  console.error(`failed: ${what} differ in only ${Math.round(share * 100)}% of their pixels`);
  process.exitCode = 1;
}

// Every part's steps, in each state: the one that she's on, one on a beat, and one between beats.
async function compareEveryState(tab, where) {
  const numbers = [1, 5, 6];
  const lookAtAll = async (part) => {
    const pictures = [];
    for (const number of numbers) pictures.push(await look(tab, part, number));
    return pictures;
  };

  await tab.press("h");
  for (const [part, switchKey] of [["Spoons", "1"], ["Heel", "2"], ["Roll", "3"]]) {
    const empty = await lookAtAll(part);
    for (const number of numbers) {
      await tab.run((label) => document.querySelector(`[aria-label="${label}"]`).click(), `${part} on step ${number}`);
    }

    const ticked = await lookAtAll(part);
    await tab.press(switchKey);
    const states = Object.entries({ empty, ticked, dimmed: await lookAtAll(part) });

    for (const [k, [state, pictures]] of states.entries()) {
      const [now, onBeat] = pictures;
      expectToDiffer(`${where}: ${part}, ${state}, with her on it and not,`, now.whole, onBeat.whole);
      for (const [otherState, others] of states.slice(0, k)) {
        for (const [one, other] of pictures.flatMap((one) => others.map((other) => [one, other]))) {
          expectToDiffer(`${where}: ${part}, ${state} and ${otherState},`, one.middle, other.middle);
        }
      }
    }
  }
}

for (const theme of ["light", "dark"]) {
  const media = { "forced-colors": "active", "prefers-color-scheme": theme };

  await withPage({ width: 1280, height: 720, media }, async (tab) => {
    const heelPlaying = await look(tab, "Heel", 1);
    await tab.press("2");
    const heelOut = await look(tab, "Heel", 1);
    const [ticked, empty] = [await look(tab, "Spoons", 1), await look(tab, "Spoons", 2)];
    const heelEmpty = await look(tab, "Heel", 2);
    const [now, later] = [await look(tab, "Roll", 1), await look(tab, "Roll", 5)];
    expectToDiffer(`${theme}: Spoons 1 and 2`, ticked.middle, empty.middle);
    expectToDiffer(`${theme}: Heel 1, sitting out, and Heel 2`, heelOut.middle, heelEmpty.middle);
    expectToDiffer(`${theme}: Heel 1, playing and sitting out,`, heelPlaying.middle, heelOut.middle);
    expectToDiffer(`${theme}: Roll 1, which she's on, and Roll 5`, now.whole, later.whole);
  });

  for (const [width, height] of [[1280, 720], [740, 360]]) {
    await withPage({ width, height, media }, (tab) => compareEveryState(tab, `${theme}, ${width} wide`));
  }
}

// Without such a theme, the steps keep the colors of what they bring up, and have no ring.
await withPage({ width: 1280, height: 720 }, async (tab) => {
  await tab.press("2");
  const looks = await tab.run((labels) => labels.map((label) => {
    for (const animation of document.getAnimations()) animation.finish();
    const style = getComputedStyle(document.querySelector(`[aria-label="${label}"]`));
    return [style.backgroundColor, style.opacity, style.scale, style.boxShadow];
  }), ["Spoons on step 1", "Spoons on step 2", "Heel on step 5", "Roll on step 5"]);

  assert.deepEqual(looks, [
    ["rgb(255, 216, 74)", "1", "1.12", "none"],
    ["rgba(0, 0, 0, 0)", "1", "0.86", "none"],
    ["rgb(255, 132, 52)", "0.45", "0.86", "none"],
    ["rgb(75, 54, 39)", "1", "0.86", "none"],
  ]);
});
