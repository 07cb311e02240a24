#!/usr/bin/env node
// Twins are equally hard only if the ground makes no difference to how a patch looks on screen. A
// page test reads a canvas's own pixels, and can't see a style that dims, blurs or covers it. So
// this shows the same mud on two shores of the built site, and compares screenshots.
import assert from "node:assert/strict";
import { click, load, until, withTab } from "./shared/chromium.mjs";

// A seed gives a position the same mud at either length, and with this one these are all empty.
const seed = 3;
const cases = [
  { position: 16, short: "The Long Flats", full: "Ferry Landing" },
  { position: 50, short: "Heron Reach", full: "The Long Flats" },
  { position: 86, short: "Drowned Village", full: "The Long Flats" },
];

// One for each layout in style.css.
const windows = [[1280, 800], [390, 800], [844, 390]];

async function look(send, address, length, position) {
  const answers = Array(position).fill({ choice: "wave_on", ms: 900 });
  await load(send, address, { seed, length, ms_so_far: 0, answers });
  await click(send, ".saved");
  await click(send, ".field .caption .primary");

  const seen = await until(send, `(() => {
    const mud = document.querySelector(".field .mud");
    const { x, y, width, height } = mud.getBoundingClientRect();
    return mud.width >= 800 && {
      shore: document.querySelector("h1").textContent,
      box: { x: x + scrollX, y: y + scrollY, width, height },
      isStill: document.getAnimations().every(({ effect }) => !effect.target.contains(mud)),
    };
  })()`);
  const { data } = await send("Page.captureScreenshot", { clip: { ...seen.box, scale: 1 } });

  // Otherwise the page would save its time as it closed, perhaps over the next survey.
  await click(send, "[aria-label=Pause]");
  return { ...seen, picture: data };
}

async function compareShores(send, address) {
  for (const [width, height] of windows) {
    const screen = { width, height, deviceScaleFactor: 1, mobile: false };
    await send("Emulation.setDeviceMetricsOverride", screen);
    const pictures = new Set();
    for (const { position, short, full } of cases) {
      const one = await look(send, address, "short", position);
      const other = await look(send, address, "full", position);
      const which = `${short} and ${full}, at ${width} by ${height}`;
      assert.deepEqual([one.shore, other.shore], [short, full]);
      assert.deepEqual(one.box, other.box, `the patch has another size or place on ${which}`);
      assert(one.isStill && other.isStill, `the patch is animated on one of ${which}`);
      assert(one.picture === other.picture, `the same mud looks different on ${which}`);
      pictures.add(one.picture);
    }

    assert.equal(pictures.size, cases.length, "the screenshots don't show the mud");
  }
}

await withTab(compareShores);
