#!/usr/bin/env node
// With a mouse, a large bowl's Eat button shows only when it's wanted, and a small one's always does.
import assert from "node:assert/strict";
import { withPage } from "./support/chromium.mjs";

// Ladles a bowl, once she has left step 1, by when the picture has been measured.
async function ladle({ press, until }) {
  await until(() => !document.querySelector(".step").classList.contains("now"));
  await press("b");
  await until(() => document.querySelector(".eat") !== null);
}

function boxOf({ run }, selector) {
  return run((selector) => document.querySelector(selector).getBoundingClientRect().toJSON(), selector);
}

const middleOf = (box) => ({ x: box.x + box.width / 2, y: box.y + box.height / 2 });

// The button's opacity while the pointer is away from the bowl, on it, and away again.
async function opacities({ send, run }, bowl) {
  const away = { x: 100, y: 100 }, seen = [];
  for (const point of [away, middleOf(bowl), away]) {
    await send("Input.dispatchMouseEvent", { type: "mouseMoved", ...point });
    seen.push(await run(async () => {
      await new Promise(requestAnimationFrame);
      for (const animation of document.getAnimations()) animation.finish();
      return getComputedStyle(document.querySelector(".eat")).opacity;
    }));
  }

  return seen;
}

await withPage({ width: 1280, height: 720, hasGpu: true }, async (tab) => {
  await ladle(tab);
  const [bowl, button] = [await boxOf(tab, ".again"), await boxOf(tab, ".eat")];
  const [from, to] = [middleOf(bowl), middleOf(button)];
  const offRim = Math.hypot(to.x - from.x, to.y - from.y) - bowl.width / 2;
  assert.ok(Math.abs(offRim) < button.width / 4, `its middle is ${offRim} pixels from the rim`);
  assert.deepEqual(await opacities(tab, bowl), ["0", "1", "0"]);
});

await withPage({ width: 800, height: 490, hasGpu: true }, async (tab) => {
  await ladle(tab);
  const [bowl, button] = [await boxOf(tab, ".again"), await boxOf(tab, ".eat")];
  assert.ok(button.top >= bowl.bottom, "it's wholly beneath the bowl");
  assert.ok(button.bottom <= (await boxOf(tab, "canvas")).bottom, "none of it is cut off");
  assert.deepEqual(await opacities(tab, bowl), ["1", "1", "1"]);
});
