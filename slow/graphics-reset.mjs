#!/usr/bin/env node
// A reset of the browser's graphics wipes every canvas, including any that aren't on the page. A
// page test can't cause one, so this crashes Chromium's graphics process under the built site.
import assert from "node:assert/strict";
import { setTimeout as sleep } from "node:timers/promises";
import { click, load, savedSurvey, until, withTab } from "../test/shared/chromium.mjs";

// These accelerate the canvases on a machine with no GPU, however often it crashes.
const flags = [
  "--use-angle=swiftshader",
  "--enable-unsafe-swiftshader",
  "--ignore-gpu-blocklist",
  "--enable-gpu-rasterization",
  "--disable-gpu-process-crash-limit",
];

function wavedOn(count) {
  const answers = Array(count).fill({ choice: "wave_on", ms: 900 });
  return { seed: 6, length: "short", ms_so_far: 0, answers };
}

const shows = (send, words) => until(send, `document.body.innerText.includes("${words}")`);

// Every 23rd byte of each canvas's pixels, once the close-ups have had their turns to be painted.
// They're read from a copy, since Chromium stops accelerating a canvas that's read often.
async function pictures(send) {
  const samples = await until(send, `(() => {
    const all = [...document.querySelectorAll("canvas")];
    return all.every((it) => it.hasAttribute("width")) && all.map((it) => {
      const copy = new OffscreenCanvas(it.width, it.height);
      const pen = copy.getContext("2d", { willReadFrequently: true });
      pen.drawImage(it, 0, 0);
      const { data } = pen.getImageData(0, 0, it.width, it.height);
      const sample = Array.from({ length: data.length / 23 }, (_, i) => data[23 * i]);
      return btoa(sample.map((byte) => String.fromCharCode(byte)).join(""));
    });
  })()`);
  return samples.map((text) => Buffer.from(text, "base64"));
}

// A GPU doesn't always paint the same strokes to the last bit, and patches have differed by 1 part
// in 20,000. Mud with no grit differs by 1 in 30.
function areAlike(pictures, others) {
  return pictures.length === others.length && pictures.every((bytes, i) => {
    const whole = bytes.reduce((sum, byte) => sum + byte, 0);
    const change = bytes.reduce((sum, byte, at) => sum + Math.abs(byte - others[i][at]), 0);
    return bytes.length === others[i].length && change < whole / 2000;
  });
}

// Waits for long enough that a patch which has been painted is being timed.
async function threeFrames(send) {
  const frame = { expression: "new Promise(requestAnimationFrame)", awaitPromise: true };
  for (let i = 0; i < 3; i++) await send("Runtime.evaluate", frame);
}

// Returns once the page has heard that its canvases are lost.
async function crash(send) {
  await until(send, `(window.isLost = false,
    addEventListener("contextlost", () => (isLost = true), { capture: true, once: true }), true)`);
  await send("Browser.crashGpuProcess");
  await until(send, "isLost");
}

// Presses the mouse at a spot of the patch, which is 800 across.
async function mark(send, spot) {
  const box = await until(send, `document.querySelector(".mud").getBoundingClientRect().toJSON()`);
  const at = { x: box.x + (spot.x * box.width) / 800, y: box.y + (spot.y * box.height) / 800 };
  for (const type of ["mousePressed", "mouseReleased"]) {
    await send("Input.dispatchMouseEvent", { type, ...at, button: "left", clickCount: 1 });
  }
}

const guitar = { x: 668, y: 115 };

// Searches Ferry Landing's patch 4, and returns the pictures there and at patch 5.
async function findGuitar(send, address, isReset) {
  await load(send, address, wavedOn(3));
  await click(send, ".saved");
  let uncovered = Date.now();
  await click(send, ".field .caption .primary");
  await pictures(send);
  await threeFrames(send);
  await sleep(3000);

  // A slow machine stretches the waits, so the most that the clock may say is measured.
  let mostMs = 0;
  if (isReset) {
    await crash(send);
    mostMs += Date.now() - uncovered;
    await shows(send, "Taking a breather");
    await until(send, `document.querySelector(".mud") === null`);
    await sleep(6000);
    assert.equal((await savedSurvey(send)).answers.length, 3, "the reset recorded an answer");
    uncovered = Date.now();
    await click(send, ".field .caption .primary");
  }

  const atGuitar = await pictures(send);
  await threeFrames(send);
  await sleep(1000);
  await mark(send, guitar);
  mostMs += Date.now() - uncovered;
  await shows(send, "Patch 5 of 14");
  await until(send, `document.querySelector(".latest strong").textContent === "A guitar"`);
  const { ms } = (await savedSurvey(send)).answers[3];
  assert(3990 < ms && ms <= mostMs, `it took ${ms} ms, and showed for at most ${mostMs}`);

  const atNext = await pictures(send);
  await click(send, "[aria-label=Pause]");
  return [...atGuitar, ...atNext];
}

// Each screen, with the survey that it's opened on, and what's pressed to get there. The ended one
// has a find, a miss and a pair of twins.
const ended = { ...wavedOn(50), is_cut_short: true };
ended.answers[3] = { choice: { mark: guitar }, ms: 900 };
const screens = [
  ["home", wavedOn(3), [".caption button"]],
  ["a pause", { ...ended, is_cut_short: false }, [".saved"]],
  ["the results and a second look", ended, [".saved", ".close-up"]],
  ["the record", ended, [".open-record"]],
];

// Whatever canvases a screen has, they all come back as they were.
async function resetScreen(send, address, [name, book, presses]) {
  await load(send, address, book);
  for (const selector of presses) await click(send, selector);
  await threeFrames(send);
  const before = await pictures(send);
  assert(before.length > 0, `there's no canvas in ${name}`);
  await crash(send);
  for (let tries = 0; !areAlike(before, await pictures(send)); tries++) {
    assert(tries < 20, `a picture didn't come back in ${name}`);
    await sleep(1000);
  }
}

await withTab(async (send, address) => {
  const screen = { width: 1280, height: 800, deviceScaleFactor: 1, mobile: false };
  await send("Emulation.setDeviceMetricsOverride", screen);
  for (const each of screens) await resetScreen(send, address, each);
  const undisturbed = await findGuitar(send, address, false);
  assert(areAlike(undisturbed, await findGuitar(send, address, true)), "a picture has changed");
}, flags);
